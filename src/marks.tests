import ./gardens { Picks, garden_of, garden_without_loops, ids_of }
import ./models { is_ancestor, is_in_lineage }

fn names_lit(rows: Str, marks: Marks, light: Light) -> Text {
  garden = garden_of(rows)
  lit = marks.highlight(garden).lights.filter((_, each) => each == light).keys()
  lit.map(id => garden.palms[id].name).sorted().join(" ")
}

const cousins = "X,P,C\nY,Q,D\nP,A,B\nQ,A,B\nA,G,"

test "a mark moves, comes off, and can share a palm with the other" {
  var marks = Marks {}
  marks.toggle(:a, 1)
  marks.toggle(:a, 2)
  marks.toggle(:b, 2)
  expect marks.pair() == (2, 2)
  marks.toggle(:a, 2)
  expect marks == Marks { b: 2 } and marks.pair() is none
}

test "one mark lights its whole ancestry" {
  expect names_lit(cousins, Marks { b: 0 }, :line_to(:b)) == "A B C G P X"
}

test "two marks light what they share, and only the lines that lead there" {
  marks = Marks { a: 0, b: 1 }
  expect names_lit(cousins, marks, :shared) == "A B G"
  expect names_lit(cousins, marks, :line_to(:a)) == "P X"
  expect names_lit(cousins, marks, :line_to(:b)) == "Q Y"
  expect marks.highlight(garden_of(cousins)).shared[0] == 4
}

test "a cross that depends on a loop lights only its marks" {
  expect Marks { a: 0, b: 1 }.highlight(garden_of("X,X,A\nY,A,")).lights.keys() == [0, 1]
}

test "the lights agree with a plain search" (picks: [Picks; 9], first: u8, second: u8) {
  garden = garden_without_loops(picks)
  (a, b) = (PalmId(first % 9), PalmId(second % 9))
  highlight = Marks { a, b }.highlight(garden)
  ids = ids_of(garden)
  of_a = ids.filter(id => is_in_lineage(garden, id, a))
  of_b = ids.filter(id => is_in_lineage(garden, id, b))
  shared = of_a.filter(id => of_b.has(id))
  expect highlight.shared.sorted() == shared
  for id in ids {
    is_on_line = id == a or id == b or shared.any(ancestor => is_ancestor(garden, ancestor, id))
    light = highlight.lights.get(id)
    expect (light == :shared) == shared.has(id)
    expect (light == :line_to(:a)) == (is_on_line and of_a.has(id) and not of_b.has(id))
    expect (light == :line_to(:b)) == (is_on_line and of_b.has(id) and not of_a.has(id))
  }
}
