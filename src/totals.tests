import ./fraction { Mean }
import ./gardens { Picks, each_garden, season, season_list }
import ./models { follow, loops_behind }

test "each cross counts equally" {
  totals = totals_of(season(), crosses.read(season_list, season()).0.all) else panic("it has none")
  expect Mean { total: totals.inbreeding, count: 3 }.exact() == "1/12"
  expect totals.shares.map(entry => (entry.source, Mean { total: entry.share, count: 3 }.exact()))
    == [(:founder(0), "5/12"), (:founder(2), "1/3"), (:founder(1), "1/4")]
}

test "the totals are those of every path, unless the list is empty or depends on a loop" (
  picks: [Picks; 7],
  choices: List<(u8, u8)>,
) {
  garden = each_garden(picks)
  pairs = choices.map(((seed, pollen)) => Pair { seed: seed % 7, pollen: pollen % 7 })
  listed = pairs.map(pair => {
    Cross { pair, inbreeding: inbreeding.of_offspring(garden, pair.seed, pair.pollen) }
  })

  parents = pairs.flat_map(pair => [pair.seed, pair.pollen])
  found = totals_of(garden, listed)
  expect (found is none) == (pairs.is_empty() or not loops_behind(garden, parents).is_empty())
  totals = found else return

  // Each cross has 256 parts.
  var expected = Map<Source, Int>()
  for parent in parents { follow(garden, parent, 128, edit expected) }
  expect Map.of(totals.shares, entry => (entry.source, entry.share.as_mean().part_of(256)))
    == expected
  expect totals.shares.map(entry => entry.share.as_mean().part_of(256))
    == expected.values().sorted().reversed()
  expect totals.inbreeding.as_mean().part_of(1 << 20) == listed.sum(
    cross => cross.inbreeding?.as_mean().part_of(1 << 20) else panic("there are no loops")
  )
}
