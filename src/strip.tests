import ./gardens { Picks, any_garden, garden_of, garden_without_loops, is_ancestor }
import ./screens { frame_after, strip_rows }

// The rows that follow the one that starts with `title`, as far as the total.
fn rows_under(title: Str, rows: [Text]) -> List<Text> {
  first = rows.find_where(row => row.starts_with(title)) else panic("no {title} in {rows}")
  total = rows.find_where(row => row.starts_with("Total")) else panic("no total in {rows}")
  copy rows[first + 1..=total]
}

test "an unknown parent is named by its side and its offspring" {
  rows = strip_rows(frame_after(garden_of("E,C,D\nC,A,\nD,,F\nF,,A"), "/E\r", (100, 24)))
  expect rows_under("Founder shares of E", rows) == [
    "A 3/8 37.50% █▉",
    "Unknown parents",
    "pollen of C 1/4 25.00% █▎",
    "seed of D 1/4 25.00% █▎",
    "seed of F 1/8 12.50% ▋",
    "Total 1 100.00% █████",
  ]
}

// The model walks every path, in parts of which 256 make one, and names where each one ends.
fn follow(garden: Pedigree, id: PalmId, parts: Int, edit totals: Map<Text, Int>) {
  palm = garden.palms[id]
  if palm.seed is none and palm.pollen is none {
    totals.get_or_insert(palm.name, 0) += parts
    return
  }

  for (side, parent) in [("seed", palm.seed), ("pollen", palm.pollen)] {
    if parent is some(known) {
      follow(garden, known, parts / 2, edit totals)
    } else {
      totals.get_or_insert("{side} of {palm.name}", 0) += parts / 2
    }
  }
}

fn figures_for(parts: Int) -> Text {
  divisor = parts.gcd(256)
  exact = if parts == 256 { "1" } else { "{parts / divisor}/{256 / divisor}" }
  hundredths = (parts * 10_000 + 128) / 256
  "{exact} {hundredths / 100}.{(hundredths % 100).zero_pad(2)}%"
}

fn expect_shares(garden: Pedigree, a: PalmId, b: PalmId, rows: [Text]) {
  var totals = Map<Text, Int>()
  follow(garden, a, 128, edit totals)
  follow(garden, b, 128, edit totals)
  expected = totals.keys().map(name => "{name} {figures_for(totals[name])}")
  founders = expected.filter(row => not row.contains(" of ")).sorted()
  unknown = expected.filter(row => row.contains(" of ")).sorted()

  // This leaves off the bars.
  shown = rows.map(row => Text(row[..row.find('%').map(at => at + 1) else row.size]))
  expect shown.last() == "Total 1 100.00%"
  groups = shown[..shown.size - 1].split_where(row => row == "Unknown parents")
  expect groups.map(group => group.sorted())
    == if unknown.is_empty() { [founders] } else { [founders, unknown] }
}

fn depends_on_loop(garden: Pedigree, id: PalmId) -> Bool {
  List.filled_by(garden.palms.size, other => PalmId(other)).any(other => {
    is_ancestor(garden, other, other) and is_ancestor(garden, other, id)
  })
}

test "the strip lists each source once with its share, unless a loop withholds them" (
  picks: [Picks; 7],
  first: u8,
  second: u8,
) {
  garden = if each(true, false) { any_garden(picks) } else { garden_without_loops(picks) }
  is_cross = each(true, false)
  a = PalmId(first % 7)
  b = if is_cross { PalmId(second % 7) } else { a }
  frame = frame_after(garden, if is_cross { "/P{a}\ra/P{b}\rb" } else { "/P{a}\r" }, (100, 40))
  if depends_on_loop(garden, a) or depends_on_loop(garden, b) {
    expect frame.text().contains("Not given") and not frame.text().contains("%")
  } else {
    title = if is_cross { "Founder shares of the offspring" } else { "Founder shares of P{a}" }
    expect_shares(garden, a, b, rows_under(title, strip_rows(frame)))
  }
}

test "the cursor's palm has its own parents, each on its side" {
  rows = strip_rows(frame_after(garden_of("C,,A"), "/C\r", (100, 24)))
  expect rows[..3] == ["C", "Seed parent unknown", "Pollen parent A"]
}
