import ./gardens {
  Picks, each_garden, garden_of, id_of, ids_of, season, season_rows, season_with_loop, selfed_line,
}
import ./records

fn ranking_for(garden: Pedigree, mother: Str) -> List<Text> {
  var families = Families()
  rank(garden, id_of(garden, mother), edit families).map(candidate => {
    "{garden.palms[candidate.palm].name} {candidate.inbreeding?.percent() else "none"}"
  })
}

test "the least related pollen comes first, and the mother is among the candidates" {
  expect ranking_for(records.read(season_rows + each("", "\nd2,Deli,AVROS,")), "D1")
    == ["L1 0.00%", "R1 12.50%", "H1 12.50%", "D2 25.00%", "E1 37.50%", "D1 50.00%"]
}

test "a mother needn't be a candidate" {
  expect ranking_for(season(), "AVROS")
    == ["R1 0.00%", "H1 0.00%", "L1 0.00%", "D1 25.00%", "D2 25.00%", "E1 25.00%"]
}

test "a candidate that depends on a loop comes last, with no figure" {
  expect ranking_for(season_with_loop(), "D1")
    == ["L1 0.00%", "R1 12.50%", "D2 25.00%", "E1 37.50%", "D1 50.00%", "H1 none"]
}

test "figures that read alike are ranked by their exact values" {
  rows = ranking_for(selfed_line(), "S20")
  expect rows[..2] == ["S0 50.00%", "S1 75.00%"]
  expect rows.map(row => Text(row.cut(' ').0)) == List.filled_by(21, at => "S{at}")
  expect rows.count(row => row.ends_with(">99.99%")) == 7
}

test "ties keep the order of the first rows, though a palm is named sooner as a parent" {
  expect ranking_for(garden_of("M,,\nZ,B,A\nA,,\nB,,\nZ,B,A"), "M")
    == ["Z 0.00%", "A 0.00%", "B 0.00%", "M 50.00%"]
}

test "each ranking has every candidate once, in order, with the figure that marking the pair gives" (
  picks: [Picks; 12],
  chosen: [Bool; 12],
) {
  whole = each_garden(picks)
  candidates = ids_of(whole).filter(id => chosen[id])
  garden = Pedigree(whole.palms, named_candidates: Set.of(candidates))
  var families = Families()
  for mother in ids_of(garden).filter(id => garden.has_figures(id)) {
    expected = candidates.map(palm => {
      Candidate { palm, inbreeding: inbreeding.of_offspring(garden, mother, palm) }
    })

    // No figure of twelve palms has more halvings than this.
    expect rank(garden, mother, edit families) == expected.sorted_by(
      row => (row.inbreeding?.as_mean().part_of(1 << 30) else (1 << 31), row.palm)
    )
  }
}
