import csv
import ./gardens { Picks, any_garden, garden_of }

test "a file that isn't a pedigree is refused" {
  expect read(each("", ",,\n", ";;\n;;\n")) fails Refusal.no_palms
  expect garden_of("") fails Refusal.no_palms
  expect read("palm,seed parent\nC,A") fails Refusal.not_one_column("pollen parent")
  expect read("palm,Palm,seed parent,pollen parent") fails Refusal.not_one_column("palm")
  expect garden_of("{each("", "0", "self", "Selfed")},A,B") fails Refusal.unnamed_palm(2)
  expect garden_of(each(",A,", ",,B")) fails Refusal.unnamed_palm(2)
  expect garden_of(each("C,A", "C,A,B,D")) fails csv.ParseError { line: 2, kind: :wrong_cell_count }
}

test "a pedigree that's written out reads back the same" (first: Picks, rest: List<Picks>) {
  palms = any_garden([first] + rest).palms
  rows = palms.map(palm => {
    seed = palm.seed.map(id => palms[id].name) else ""
    pollen = palm.pollen.map(id => palms[id].name) else ""
    "{palm.name},{seed},{pollen}"
  })

  expect garden_of(rows.join("\n")).palms == palms
}

test "any rows are read or refused, without a panic" (rows: Text) {
  _ = garden_of(rows) catch _ { return }
}
