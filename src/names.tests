// These read generated names off each part of the screen that shows one.
import extra/term_ui as ui
import extra/tui { Frame, display_width }
import ./gardens { garden_of }
import ./screens { frame_after, strip_rows, text_after }

// A name repeats its pattern, between letters that keep it apart from the other's.
data Pattern { pieces: [u8; 3], count: u8 }

const pieces: List<Text> = ["M", "0", "-", ".", " ", "é", "e\u{301}", "椰"]

fn Pattern.name(self, letter: Str) -> Text {
  middle = List.filled_by(@count % 70, at => pieces[@pieces[at % 3] % pieces.size])
  "{letter}{middle.join("")}{letter}"
}

// A screen of 80 columns or more, with the cursor on the offspring of two founders.
fn frame_of(seed: Str, pollen: Str, keys: Str, extra_columns: u8) -> Frame {
  garden = garden_of("{seed},,\n{pollen},,\nC,{seed},{pollen}")
  frame_after(garden, "l{keys}", (80 + Int(extra_columns) % 100, 30))
}

// A name that's been cut has its own start and end, and at least half of what's shown is its end.
fn expect_whole_or_cut_in_the_middle(shown: Str, name: Str) {
  if shown == name { return }
  (start, some(end)) = shown.cut_text("…") else panic("{shown} isn't {name}")
  expect name.starts_with(start) and name.ends_with(end) and not start.is_empty()
  expect 2 * display_width(end) >= display_width(shown)
}

// A wide character can't be split, so a name that's cut may be a column short.
fn expect_as_on_the_map(shown: Str, name: Str) {
  expect_whole_or_cut_in_the_middle(shown, name)
  expect if display_width(name) <= 40 { shown == name } else { 39 <= display_width(shown) <= 40 }
}

fn between(text: Str, before: Str, after: Str) -> Text {
  rest = text.cut_text(before).1 else panic("no {before} in {text}")
  rest.cut_text(after).0
}

fn without_spaces(text: Str) -> Text { text.words().list().join("") }

test "the map has a name whole up to 40 columns, and otherwise keeps its end" (
  first: Pattern,
  second: Pattern,
  columns: u8,
) {
  (seed, pollen) = (first.name("S"), second.name("P"))
  zoom = each("", "--")
  on_seed = ui.highlighted_text(frame_of(seed, pollen, "{zoom}s", columns))
  expect_as_on_the_map(between(on_seed, "○ ", "\n"), seed)
  below_top_row = frame_of(seed, pollen, zoom, columns).text().lines()[1..].join("\n")
  expect_as_on_the_map(between(below_top_row, "♂ ", "│").trim(), pollen)
}

test "the top row has the inbreeding, and cuts no more of the names than that takes" (
  first: Pattern,
  second: Pattern,
  columns: u8,
) {
  (seed, pollen) = (first.name("S"), second.name("P"))
  frame = frame_of(seed, pollen, "salpb", columns)
  top = frame.text().lines()[0]
  (a, b) = (between(top, " A: ", "  × B: "), between(top, "× B: ", "   expected"))
  row = " A: {a}  × B: {b}   expected inbreeding 0.00%"
  expect top.starts_with(row)
  expect_whole_or_cut_in_the_middle(a, seed)
  expect_whole_or_cut_in_the_middle(b, pollen)

  lost = display_width(seed + pollen) - display_width(a + b)
  if display_width(row) + lost <= frame.columns {
    expect (a, b) == (seed, pollen)
  } else {
    expect display_width(row) >= frame.columns - 2
    expect display_width(a) >= min(display_width(seed), 19)
    expect display_width(b) >= min(display_width(pollen), 19)
  }
}

test "the strip has both parents' names whole" (first: Pattern, second: Pattern, columns: u8) {
  (seed, pollen) = (first.name("S"), second.name("P"))
  lines = frame_of(seed, pollen, "", columns).text().lines()
  strip = lines.filter_map(line => line.split_text("│").last()).join("")
  expect without_spaces(between(strip, "Seed parent", "Line 4"))
    == without_spaces("{seed} Pollen parent {pollen}")
}

test "the list of palms that were found has each name whole" (pattern: Pattern) {
  name = pattern.name("S")
  selected = ui.highlighted_text(frame_of(name, "P", "/S", 0))
  expect without_spaces(selected).contains(without_spaces(name))
}

test "any two texts are fitted into any room" (first: Text, second: Text, room: u8) {
  (a, b) = shorten_both(first, second, room % 40)
  expect display_width(a) + display_width(b) <= room % 40
}

test "a tab or a line break in a name doesn't push the inbreeding off the top row" {
  name = "\"Deli{each("\t", "\n")}dura{"\t7".repeat(each(0..20))}\""
  expect frame_of(name, "P", "sab", 0).text().lines()[0].contains("expected inbreeding 50.00%")
}

test "on a narrow screen, the top row still has the end of each name" {
  garden = garden_of("Deli-dura-Banting-0001,,\nDeli-dura-Banting-0002,,")
  top = text_after(garden, "ajb", (each(28..80), 24)).lines()[0]
  expect top.contains("0001  × B: D") and top.contains("0002")
}

test "panning by columns on 80 columns keeps a name whole, and takes the cursor along" {
  padding = "x".repeat(each(30..=39))
  garden = garden_of("A{padding},,\nB{padding},A{padding},\nC{padding},B{padding},")
  (keys, letter) = each(("llL", "C"), ("llLH", "B"), ("LLLHH", "A"))
  expect ui.highlighted_text(frame_after(garden, keys, (80, 24))) == "○ {letter}{padding}"
}

test "on 80 columns, a heading has its sign and the whole of a name, even after a pan" {
  pollen = "P".repeat(each(36..=40))
  garden = garden_of("S,,\n{pollen},,\nC,S,{pollen}")
  frame = frame_after(garden, each("l", "lL"), (80, 24))
  expect frame.text().contains("♂ {pollen}") and ui.highlighted_text(frame) == "○ C"
}

test "long names don't push the inbreeding off the top row" {
  name = "Dura ".repeat(30)
  expect text_after(garden_of("{name},,"), "ab").lines()[0].contains("expected inbreeding 50.00%")
}

const m1 = "MPOB-PK-2019-TRIAL0.395-0001"
const m2 = "MPOB-PK-2019-TRIAL0.395-0002"

// The two trial palms are marked, and the cursor is on their offspring.
fn trial_frame(columns: Int) -> Frame {
  garden = garden_of("Deli,,\nAVROS,,\n{m1},Deli,AVROS\n{m2},Deli,AVROS\nE1,{m1},{m2}")
  frame_after(garden, "/{m1}\ra/{m2}\rb/E1\r", (columns, 24))
}

test "trial names are whole on the map and in the top row of a wide screen" {
  text = trial_frame(160).text()
  expect text.contains("A {m1} ") and text.contains("B {m2} ") and text.contains("× ♂ {m2} ")
  expect text.starts_with(" A: {m1}  × B: {m2}   expected inbreeding 25.00%")
}

test "on 80 columns, trial names lose their middles to the inbreeding" {
  expect trial_frame(80).text().lines()[0]
    == " A: MPOB-PK-2…0.395-0001  × B: MPOB-PK-2…0.395-0002   expected inbreeding 25.00%"
}

test "the strip has the whole of each parent's trial name" {
  expect strip_rows(trial_frame(each(80, 160)))[..5]
    == ["E1", "Seed parent", m1, "Pollen parent", m2]
}

test "names of 60 characters are cut to 40 on the map, and keep their ends" {
  start = "Elaeis-guineensis-Deli-dura-Banting-selection-trial-204-"
  garden = garden_of("{start}0001,,\n{start}0002,,")
  for ending in ["0001", "0002"] {
    expect text_after(garden, "").contains("○ Elaeis-guineensis-D…ction-trial-204-{ending} ")
  }
}
