import ./gardens { garden_of, ids_of, season_rows }
import ./records { read }

test "a parent may come after its offspring, or have no row" {
  expect garden_of("C,A,B\nA,,").palms == [
    Palm { name: "C", seed: 1, pollen: 2, line: 2 },
    Palm { name: "A", line: 3 },
    Palm { name: "B" },
  ]
}

test "case and spaces around a name don't make another palm" {
  expect garden_of("C, lm2t ,Lm2T\nLM2T,,").palms
    == [Palm { name: "C", seed: 1, pollen: 1, line: 2 }, Palm { name: "LM2T", line: 3 }]
}

test "a row may be repeated, but not contradicted" {
  expect garden_of("C,A,B\nc,a,b").palms.size == 3
  parents = each("B,A", "D,B", ",B", "A,D", "A,", "A,self", ",")
  expect garden_of("C,A,B\nD,,\nC,{parents}") fails Refusal.different_parents(4, "C", 2)
}

// Each is a way to write a row's two parents, and then the parents that it means.
const spellings: List<(Text, Text)> = [
  (",", "? ?"),
  ("NA,op", "? ?"),
  ("A,", "A ?"),
  (",A", "? A"),
  ("B,", "B ?"),
  (",B", "? B"),
  ("A,A", "A A"),
  ("a,self", "A A"),
  ("B,self", "B B"),
  ("A,B", "A B"),
  (" a , b ", "A B"),
  ("B,A", "B A"),
]

test "rows for one palm are accepted only if they all mean the same parents" {
  (first, second, third) = (each(spellings), each(spellings), each(spellings))
  rows = "C,{first.0}\nA,,\nc,{second.0}\nB,,\nC,{third.0}"
  if second.1 != first.1 {
    expect garden_of(rows) fails Refusal.different_parents(4, "C", 2)
  } else if third.1 != first.1 {
    expect garden_of(rows) fails Refusal.different_parents(6, "C", 2)
  } else {
    palms = garden_of(rows).palms
    names =
      [palms[0].seed, palms[0].pollen].map(parent => parent.map(id => palms[id].name) else "?")
    expect names.join(" ") == first.1 and palms.size == 3 and palms[0].line == 2
  }
}

fn candidates_of(text: Str) -> Text {
  garden = read(text)
  ids_of(garden).filter(id => garden.is_candidate(id)).map(id => garden.palms[id].name).join(" ")
}

test "the candidates are the palms that have a row that says yes" {
  expect candidates_of(season_rows + each("", "\nd2,Deli,AVROS,")) == "D1 D2 R1 H1 L1 E1"
  expect candidates_of("Pollen_Candidate,palm,seed parent,pollen parent\n Yes ,C,A,B") == "C"
}

test "without that column, they're the palms that have a row" {
  expect candidates_of("palm,seed parent,pollen parent\nC,A,B\nA,,") == "C A"
}

test "if one table has that column, the rows of the others are blank" {
  plain = "palm,seed parent,pollen parent\nA,,\n"
  (rows, expected) = each(("B,,,yes\n", "B"), ("B,,,\n", ""), ("", ""))
  named = "palm,seed parent,pollen parent,pollen candidate\n{rows}"
  expect candidates_of(each(plain + named, named + plain)) == expected
}

test "yes and no for one palm are refused at the later row, and a blank agrees with either" {
  answers = List.filled_by(3, _ => Text(each("yes", "no", "")))
  text = "palm,seed parent,pollen parent,pollen candidate\nC,,,{answers.join("\nc,,,")}"
  if (answers.find("yes"), answers.find("no")) is (some(yes), some(no)) {
    expect read(text) fails Refusal.yes_and_no(max(yes, no) + 2, "C", min(yes, no) + 2)
  } else {
    expect candidates_of(text) == if answers.has("yes") { "C" } else { "" }
  }
}
