import ./gardens {
  id_of, season, season_list, season_rows, season_with_loop, selfed_line, with_blank_rows,
}
import ./records

fn Crosses.after_x(self, garden: Pedigree, seed: Str, pollen: Str) -> Crosses? {
  var families = Families()
  @toggled(Pair { seed: id_of(garden, seed), pollen: id_of(garden, pollen) }, garden, edit families)
}

test "the reverse of a cross is another one, which comes last, and goes when it's toggled again" {
  garden = season()
  (crosses, changed) = read(season_list, garden)
  expect changed == 0 and crosses.file_text(garden) == season_list
  expect ["H1", "L1", "D1"].map(name => crosses.uses_of(id_of(garden, name))) == [2, 1, 0]
  longer = crosses.after_x(garden, "H1", "D1") else panic("it has a figure")
  expect longer.file_text(garden) == "{season_list}H1,D1,0.125\n"
  expect longer.after_x(garden, "H1", "D1") == crosses
}

test "a figure is saved with all of its digits" {
  expect Crosses().after_x(selfed_line(), "S20", "S20")?.file_text(selfed_line())
    == "seed parent,pollen parent,inbreeding\nS20,S20,0.999999523162841796875\n"
}

test "the figures follow a corrected pedigree" {
  garden = records.read(season_rows.replace("H1,Deli,LaMe", "H1,Deli,AVROS"))
  (crosses, changed) = read(season_list, garden)
  expect changed == 2 and crosses.file_text(garden) == season_list.replace("0.125", "0.25")
}

test "a cross that has come to depend on a loop stays until it's removed, and can't come back" {
  garden = season_with_loop()
  (crosses, changed) = read(season_list, garden)
  expect changed == 2 and crosses.file_text(garden) == season_list.replace("0.125", "")
  expect read(crosses.file_text(garden), garden) == (crosses, 0)
  shorter = crosses.after_x(garden, "D1", "H1") else panic("it can be removed")
  expect shorter.all.size == 2 and shorter.after_x(garden, "D1", "H1") is none
}

test "a figure has changed if its text differs at all" {
  text = season_list.replace("L1,0", "L1,{each("", "0.0", " 0", "0%", "tall")}")
  expect read(text, season()) == (read(season_list, season()).0, 1)
}

test "a list that has been through a spreadsheet is the same list" {
  text = "\u{feff}Seed_Parent, pollen parent,INBREEDING\r\nd1, l1 ,0\r\n,,\r\n\"D1\",H1,0.125\r\nD2,H1,0.125"
  expect read(text, season()) == read(season_list, season())
}

test "a list still opens if it was saved when a row's byte-order mark was a part of the name" {
  garden = records.read(season_rows.replace("\nH1", "\n\u{feff}H1"))
  expect read(season_list.replace("H1", "\u{feff}H1"), garden) == read(season_list, season())
}

test "blank rows change no cross, wherever they are, and count as lines" (blanks: List<(u8, u8)>) {
  rows = with_blank_rows(season_list.lines().map(row => Text(row)), blanks)
  text = rows.join("\n").replace("|", ",")
  expect read(text, season()) == read(season_list, season())
  expect read("{text}\nD9,L1,0", season()) fails Refusal.unknown_palm(rows.size + 1, "D9")
}

test "a list with other headings is refused" {
  text = each(
    "",
    ",,\n",
    season_rows,
    "D1,L1,0\n",
    "seed parent,pollen parent\n",
    "pollen parent,seed parent,inbreeding\n",
    "seed parent;pollen parent;inbreeding\n",
    "seed parent,pollen parent,inbreeding,notes\n",
  )
  expect read(text, season()) fails Refusal.other_headings(1)
}

test "a wrong row is refused, with its line" {
  name = each("D9", "", "self")
  expect read("{season_list}{name},L1,0", season()) fails Refusal.unknown_palm(5, name)
  expect read("{season_list}L1,{name},0", season()) fails Refusal.unknown_palm(5, name)
  expect read("{season_list}d1, h1 ,0.125", season()) fails Refusal.listed_twice(5, 3)
  expect read("{season_list}{each("E1,L1", "E1,L1,0,tall")}", season()) fails csv.ParseError {
    line: 5,
    kind: :wrong_cell_count,
  }
}

test "ditto marks don't swallow a cross" {
  expect read("{season_list}E1,L1,\"\nD2,L1,\"\n", season()) fails Refusal.figure_runs_on(5)
  expect read("{season_list}E1,\",0\nR1,\",0\n", season()) fails Refusal.unknown_palm(5, _)
}

// Reads a pedigree of founders that have these names, and then saves and reopens a list for it.
fn expect_to_reopen(names: [Text], choices: [(u8, u8)]) {
  var writer = csv.Writer.for_programs(';')

  // At the start of a row, a name would lose its byte-order mark.
  writer.write_row(["seed parent", "palm", "pollen parent"])
  for name in names { writer.write_row(["", name, ""]) }

  // The pedigree refuses some names, such as those that mean an unknown parent.
  garden = records.read(writer.take_text()) catch _ { return }
  var crosses = Crosses(), families = Families()
  for (seed, pollen) in choices {
    pair = Pair { seed: seed % garden.palms.size, pollen: pollen % garden.palms.size }
    crosses = crosses.toggled(pair, garden, edit families) else panic("there are no loops")
  }

  expect read(crosses.file_text(garden), garden) == (crosses, 0)
}

const awkward_names: List<Text> = [
  "Deli, tall",
  `12" bunch`,
  `"x"`,
  ",\nx",
  "a\r\nb",
  "a\rb",
  "a\tb",
  "=1+2",
  "'=1+2",
  "007",
  "1/8",
  "\u{feff}x",
  "#x",
  "seed parent",
  "pollen parent",
  "inbreeding",
  "İ",
  "Straße",
  "e\u{301}",
  "椰",
]

test "a list reopens the same with any two awkward names" {
  (first, second) = (each(awkward_names), each(awkward_names))
  expect_to_reopen([first, second], [(1, 0), (0, 0), (0, 1), (1, 1)])
}

test "a list reopens the same whatever the palms' names" (
  names: [Text; 3],
  choices: List<(u8, u8)>,
) {
  expect_to_reopen(names.map(name => if name.is_blank() { "{name}x" } else { name }), choices)
}

test "any rows are read or refused, without a panic" (rows: Text) {
  _ = read(season_list + rows, season()) catch _ { return }
}
