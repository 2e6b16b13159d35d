import ./gardens { Picks, each_garden, garden_of, id_of, ids_of, patchy, patchy_rows }
import ./models { loops_behind }
import ./records

fn count_of(garden: Pedigree, name: Str) -> Size? { count(garden, id_of(garden, name)) }

test "a founder has none, whether it has a row or not" {
  expect count_of(patchy(), each("LaMe", "Ekona")) == 0
}

test "a palm counts for each place that it fills" {
  expect count_of(patchy(), "E1") == 6 and count_of(patchy(), "S1") == 14
}

test "an unknown parent leaves its place empty, and all those above it" {
  expect count_of(patchy(), "O1") == 3 and count_of(patchy(), "T1") == 11
}

test "a parent that has no row fills its own place" { expect count_of(patchy(), "N1") == 4 }

test "a gap stops counting once it's behind the great-grandparents" {
  garden = records.read("{patchy_rows}\nU1,O1,self,\nU2,U1,self,\nU3,U2,self,")
  (name, filled) = each(("U1", 8), ("U2", 10), ("U3", 14))
  expect count_of(garden, name) == filled
}

test "a palm that depends on a loop has no count, however far back the loop is" {
  garden = garden_of("L,L,L\nA,L,self\nB,A,self\nC,B,self\nD,C,self")
  expect count_of(garden, each("L", "A", "D")) is none
}

// The model fills in a chart, where the parents of place n are in places 2n + 1 and 2n + 2.
fn chart_of(garden: Pedigree, palm: PalmId) -> List<PalmId?> {
  var chart: List<PalmId?> = [palm]
  for place in 0..7 {
    record = chart[place].map(id => garden.palms[id])
    chart += [record?.seed, record?.pollen]
  }

  chart
}

test "the count is that of a chart of three generations, unless a loop withholds it" (
  picks: [Picks; 10],
) {
  garden = each_garden(picks)
  for palm in ids_of(garden) {
    filled = chart_of(garden, palm)[1..].count(place => place is not none)
    is_sound = loops_behind(garden, [palm]).is_empty()
    expect count(garden, palm) == if is_sound { some(filled) } else { none }
  }
}
