import ./gardens { Picks, any_garden, garden_of, garden_without_loops }
import ./models { follow }

fn described(garden: Pedigree, a: PalmId, b: PalmId) -> Text? {
  lines = (try founder_shares(garden, a, b)).map(entry => match entry.source {
    :founder(id) => "{garden.palms[id].name} {entry.share.exact()}"
    :unknown_parent(id, side) => "{side.name} of {garden.palms[id].name} {entry.share.exact()}"
  })

  lines.join(", ")
}

test "a founder is all its own, and selfing changes nothing" {
  garden = garden_of("S2,S1,S1\nS1,A,A\nA,,")
  id = each(0, 1, 2)
  expect described(garden, id, id) == "A 1"
}

test "a founder that's reached by several paths gets them all" {
  garden = garden_of("E,D,A\nD,C,A\nC,A,B")
  expect described(garden, 0, 0) == "A 7/8, B 1/8"
  expect described(garden, 0, 2) == "A 11/16, B 5/16"
}

test "each unknown parent is listed by itself" {
  garden = garden_of("E,C,D\nC,A,\nD,,A")
  expect described(garden, 0, 0) == "A 1/2, pollen of C 1/4, seed of D 1/4"
}

test "there are no shares for a palm on a loop, its descendants or a cross with them" {
  garden = garden_of("L,L,A\nM,L,A\nA,,")
  id = each(0, 1)
  expect described(garden, id, each(id, 2)) is none and described(garden, 2, id) is none
  expect described(garden, 2, 2) == "A 1"
}

test "a hundred backcrosses leave an exact trace" {
  rows = List.filled_by(100, at => "C{at},C{at + 1},A")
  expect described(garden_of(rows.join("\n")), 0, 0)
    == "A 1267650600228229401496703205375/1267650600228229401496703205376, "
      + "C100 1/1267650600228229401496703205376"
}

fn expect_shares_of_every_path(garden: Pedigree) {
  for a in 0..garden.palms.size {
    for b in 0..=a {
      shares = founder_shares(garden, a, b) else continue
      var totals = Map<Source, Int>()
      follow(garden, a, 1 << 19, edit totals)
      follow(garden, b, 1 << 19, edit totals)
      expect shares.size == totals.size
      expect Map.of(shares, entry => (entry.source, entry.share.as_mean().part_of(1 << 20)))
        == totals
    }
  }
}

test "the shares agree with walking every path" (picks: [Picks; 10]) {
  expect_shares_of_every_path(garden_without_loops(picks))
  expect_shares_of_every_path(any_garden(picks))
}
