import ./gardens {
  Picks, each_garden, full_ancestry, garden_of, garden_without_loops, half_sibs, ids_of, patchy,
  patchy_rows, season, season_with_loop,
}
import ./inbreeding
import ./models { follow, is_in_lineage, loops_behind }
import ./recorded
import ./records
import ./screens {
  counts_that_stand_out, dialog_rows, frame_after, render, strip_rows, strip_text, text_after,
}

test "the strip has exact shares, with unknown parents apart" {
  expect strip_text(half_sibs(), "ll") == """
    X1
    Seed parent D2
    Pollen parent T1
    Line 7 of the file
    ──────────────────────────────────
    Own inbreeding 1/8 12.50% ▋
    Recorded 5/14
    Founder shares of X1
    Avros 1/2 50.00% ██▌
    Deli 1/4 25.00% █▎
    Unknown parents
    pollen of T1 1/4 25.00% █▎
    Total 1 100.00% █████
    """
}

test "a long fraction is shown whole" {
  backcrosses = List.filled_by(70, at => "C{at},C{at + 1},A").join("\n")
  expect strip_text(garden_of(backcrosses), "l".repeat(70))
    .replace("\n", "")
    .contains("1/1180591620717411303424")
}

test "a palm that depends on a loop has no shares" {
  text = strip_text(garden_of("L,L,A\nM,L,A"), each("l", "lj"))
  expect text.contains("Not given") and not text.contains("%")
}

// The rows that follow the one that starts with `title`, as far as the total.
fn rows_under(title: Str, rows: [Text]) -> List<Text> {
  first = rows.find_where(row => row.starts_with(title)) else panic("no {title} in {rows}")
  total = rows.find_where(row => row.starts_with("Total")) else panic("no total in {rows}")
  copy rows[first + 1..=total]
}

test "an unknown parent is named by its side and its offspring" {
  rows = strip_rows(frame_after(garden_of("E,C,D\nC,A,\nD,,F\nF,,A"), "/E\r"))
  expect rows_under("Founder shares of E", rows) == [
    "A 3/8 37.50% █▉",
    "Unknown parents",
    "pollen of C 1/4 25.00% █▎",
    "seed of D 1/4 25.00% █▎",
    "seed of F 1/8 12.50% ▋",
    "Total 1 100.00% █████",
  ]
}

// It takes 256 parts to make one.
fn figures_for(parts: Int) -> Text {
  divisor = parts.gcd(256)
  exact = if parts == 256 { "1" } else { "{parts / divisor}/{256 / divisor}" }
  hundredths = (parts * 10_000 + 128) / 256
  "{exact} {hundredths / 100}.{(hundredths % 100).zero_pad(2)}%"
}

fn expect_shares(garden: Pedigree, a: PalmId, b: PalmId, rows: [Text]) {
  var totals = Map<Source, Int>()
  follow(garden, a, 128, edit totals)
  follow(garden, b, 128, edit totals)
  expected = totals.map((source, parts) => match source {
    :founder(id) => "P{id} {figures_for(parts)}"
    :unknown_parent(id, :seed) => "seed of P{id} {figures_for(parts)}"
    :unknown_parent(id, :pollen) => "pollen of P{id} {figures_for(parts)}"
  })

  founders = expected.filter(row => not row.contains(" of ")).sorted()
  unknown = expected.filter(row => row.contains(" of ")).sorted()

  // This leaves off the bars.
  shown = rows.map(row => Text(row[..row.find('%').map(at => at + 1) else row.size]))
  expect shown.last() == "Total 1 100.00%"
  groups = shown[..shown.size - 1].split_where(row => row == "Unknown parents")
  expect groups.map(group => group.sorted())
    == if unknown.is_empty() { [founders] } else { [founders, unknown] }
}

test "the strip lists each source once with its share, unless a loop withholds them" (
  picks: [Picks; 7],
  first: u8,
  second: u8,
) {
  garden = each_garden(picks)
  is_cross = each(true, false)
  a = PalmId(first % 7)
  b = if is_cross { PalmId(second % 7) } else { a }
  frame = frame_after(garden, if is_cross { "/P{a}\ra/P{b}\rb" } else { "/P{a}\r" }, (100, 40))
  looped = loops_behind(garden, [a, b])
  if not looped.is_empty() {
    reason = strip_rows(frame).join(" ")
    expect looped.any(id => reason.contains("Not given, because P{id} is recorded as its own"))
    expect not frame.text().contains("%")
  } else {
    title = if is_cross { "Founder shares of the offspring" } else { "Founder shares of P{a}" }
    expect_shares(garden, a, b, rows_under(title, strip_rows(frame)))
  }
}

test "a cross is withheld because of either mark, and the strip names the loop" {
  frame = frame_after(garden_of("L,L,\nM,L,\nA,,"), each("/M\ra/A\rb", "/A\ra/M\rb"))
  expect strip_rows(frame).join(" ").contains("Not given, because L is recorded as its own")
  expect not frame.text().contains("%")
}

// Returns a row's fraction and percentage. A fraction that doesn't fit is in the next row.
fn figures_in(rows: [Text], name: Str) -> (Text, Text) {
  at = rows.find_where(row => row.starts_with(name)) else panic("no {name} in {rows}")
  words = rows[at].words().list()
  if words[1].ends_with("%") { (rows[at + 1], words[1]) } else { (words[1], words[2]) }
}

test "the strip and the top row have the cross's inbreeding, and all its shared ancestors" (
  picks: [Picks; 7],
  first: u8,
  second: u8,
) {
  garden = garden_without_loops(picks)
  (a, b) = (PalmId(first % 7), PalmId(second % 7))
  chance = inbreeding.of_offspring(garden, a, b) else panic("there are no loops")
  shared = ids_of(garden).filter(id => [a, b].all(palm => is_in_lineage(garden, id, palm)))
  count = shared.size.with_noun("shared ancestor", "shared ancestors")

  frame = frame_after(garden, "/P{a}\ra/P{b}\rb", (100, 40))
  expect frame.text().lines()[0].trim()
    == "A: P{a}  × B: P{b}   expected inbreeding {chance.percent()}   ◆ {count}"
  rows = strip_rows(frame)
  expect figures_in(rows, "Inbreeding") == (chance.exact(), chance.percent())
  expect rows.filter(row => row.starts_with("◆")).sorted() == shared.map(id => "◆ P{id}")
}

test "a palm's own inbreeding is above its founder shares" {
  (name, figures) =
    each(("E1", "1/4 25.00%"), ("L1", "1/2 50.00%"), ("D1", "0 0.00%"), ("Deli", "0 0.00%"))
  rows = strip_rows(frame_after(season(), "/{name}\r", (80, 24)))
  expect rows[5].starts_with("Own inbreeding {figures}") and rows[7] == "Founder shares of {name}"
}

test "a palm that's its own ancestor has no inbreeding" {
  text = text_after(season_with_loop(), "/H1\r", (80, 24))
  expect text.contains("Not given") and not text.contains("inbreeding")
}

test "a palm's own inbreeding is that of its parents' cross, whichever palms came before" (
  picks: [Picks; 9],
  visits: [u8; 5],
) {
  garden = garden_without_loops(picks)
  palm = garden.palms[visits[4] % 9]
  chance = if (palm.seed, palm.pollen) is (some(seed), some(pollen)) {
    inbreeding.of_offspring(garden, seed, pollen) else panic("there are no loops")
  } else {
    fraction.zero()
  }

  keys = visits.map(visit => "/P{visit % 9}\r").join("")
  rows = strip_rows(frame_after(garden, keys, (100, 40))).map(row => Text(row.trim_prefix("Own ")))
  expect figures_in(rows, "inbreeding") == (chance.exact(), chance.percent())
}

test "a palm's count of recorded ancestors is above its founder shares, and stands out below 14" {
  garden = records.read("{patchy_rows}\nU1,O1,self,\nU2,U1,self,\nU3,U2,self,")
  (name, filled) = each(("T1", 11), ("D2", 2), ("Ekona", 0), ("U1", 8), ("U2", 10), ("U3", 14))
  frame = frame_after(garden, "/{name}\r", (80, 24))
  expect strip_rows(frame)[6..8] == ["Recorded {filled}/14", "Founder shares of {name}"]
  expect counts_that_stand_out(frame) == if name == "U3" { [] } else { ["{filled}/14"] }
}

test "the offspring has no count, and Tab gives that of the palm under the cursor" {
  keys = "/D1\ra/O1\rb/T1\r"
  expect not text_after(patchy(), keys, (80, 24)).contains("Recorded")
  expect strip_rows(frame_after(patchy(), "{keys}\t", (80, 24))).has("Recorded 11/14")
}

test "a palm's count is the same in the strip and in every mother's ranking, or is in neither" (
  picks: [Picks; 6],
  choice: u8,
) {
  garden = each_garden(picks)
  palm = PalmId(choice % 6)
  count = recorded.count(garden, palm).map(filled => "{filled}/14")
  expect count_in(strip_rows(frame_after(garden, "/P{palm}\r", (80, 24))).join(" ")) == count
  for mother in ids_of(garden).filter(id => garden.has_figures(id)) {
    rows = dialog_rows(frame_after(garden, "/P{mother}\rr", (80, 24)))
    expect rows.filter(row => row.starts_with("P{palm} ")).map(row => count_in(row)) == [count]
  }
}

fn count_in(text: Str) -> Text? { text.words().first_where(word => word.ends_with("/14")) }

test "the cursor's palm has its own parents, each on its side" {
  rows = strip_rows(frame_after(garden_of("C,,A"), "/C\r"))
  expect rows[..3] == ["C", "Seed parent unknown", "Pollen parent A"]
}

test "a long list of shares scrolls, and starts again for another palm" {
  garden = full_ancestry(5)
  expect not strip_text(garden, "lllll").contains("Total")
  expect strip_text(garden, "lllll]]]]").contains("Total 1")
  expect not strip_text(garden, "lllll]]]][[[[").contains("Total")
  expect strip_text(garden, "lllll]]]]hl").contains("Founder shares of P1")
}

// In this test and the next, P1 has eight founders, from P8 to P15.
test "scrolling on a short screen doesn't pass over a founder" {
  seen =
    ["", "]"].flat_map(keys => strip_rows(frame_after(full_ancestry(3), "lll{keys}", (80, 11))))
  expect seen.any(row => row.starts_with("P10 1/8"))
}

test "scrolling either way shows every share, on any screen that has a row for them" {
  (rows, has_cross, key) = (each(9..=18), each(true, false), each("]", "["))
  var app = App(full_ancestry(3)), session = ui.Session.new((80, rows))
  _ = render(edit session, edit app)
  session.send_keys(if has_cross { "lllab" } else { "lll" })
  if key == "[" { session.send_keys("]".repeat(30)) }
  var seen = List<Text>()
  for _ in 0..30 {
    seen += strip_rows(render(edit session, edit app))
    session.send_keys(key)
  }

  for founder in 8..=15 { expect seen.any(row => row.starts_with("P{founder} 1/8")) }
  expect seen.any(row => row.starts_with("Total 1"))
}
