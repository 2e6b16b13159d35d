import unicode
import ./ancestry { founder_shares }
import ./gardens {
  Picks, each_garden, family_rows, full_ancestry, garden_of, garden_without_loops, half_sibs,
  nursery, sibs_rows,
}
import ./inbreeding
import ./key_codes { down, end, escape, page_down, right, shift_down }
import ./pedigree { Pedigree }
import ./records
import ./screens {
  dialog_rows, frame_after, render, strip_rows, strip_text, text_after, under_cursor,
}

// The first rows of the map, with its titles.
fn map_rows(garden: Pedigree, keys: Str, count: Size) -> Text {
  lines = text_after(garden, keys).lines()[1..=count]
  lines.map(line => Text(tui.truncate(line, 61).trim_suffix("…").trim_end())).join("\n")
}

test "palms are drawn by generation, and the cursor's lines lead to both parents" {
  expect map_rows(half_sibs(), "ll", 6) == """
        Founders            Gen 1               Gen 2
        ○ Deli ───────────┬─× ♂ Avros
                          ├─○ D1
                          ╰─○ D2 ─────────────┬─× ♂ T1
        ○ Avros ──────────┬─× ♂ unknown ⢀⠔⠁   ╰─○ X1
                          ╰─○ T1 ⠒⠒⠒⠒⠒⠒⠒⠁
    """
}

test "the cursor moves within a generation, and to the nearest palm of the next" {
  expect under_cursor(half_sibs(), "") == "○ Deli"
  expect under_cursor(half_sibs(), "hk") == "○ Deli"
  expect under_cursor(half_sibs(), "{right}j") == "○ D2"
  expect under_cursor(half_sibs(), "jl") == "○ T1"
  expect under_cursor(half_sibs(), "llll") == "○ X1"
  expect under_cursor(nursery(), "l{page_down}") == "○ S21"
  expect under_cursor(nursery(), "l{end}j") == "○ S99"
}

test "panning slides the map, and takes the cursor along" {
  expect not text_after(nursery(), "l{shift_down}").contains("○ S9 ")
  expect under_cursor(nursery(), "lJ") == "○ S10"
  expect under_cursor(nursery(), "JJJJJJJJJJJJ") == "○ S79"
}

test "the titles move with their columns when the terminal is resized" {
  selfings = List.filled_by(5, at => "S{at + 1},S{at},self").join("\n")
  var app = App(garden_of("S0,,\n{selfings}")), session = ui.Session.new((80, 24))
  _ = render(edit session, edit app)
  session.send_keys("lllll")
  expect render(edit session, edit app).text().lines()[1].trim().starts_with("Gen 4")
  session.resize((160, 24))
  expect render(edit session, edit app).text().lines()[1].trim().starts_with("Founders")
}

test "zooming out collapses a family, and zooming in comes back to the same palm" {
  expect under_cursor(nursery(), "ljjj-") == "▤ 100 palms"
  expect under_cursor(nursery(), "ljjj------") == "▤ 100"
  expect under_cursor(nursery(), "ljjj------++++") == "○ S3"
}

test "= zooms in, as + does" {
  expect text_after(records.read(sibs_rows), "--=", (80, 24))
    .lines()[23]
    .contains("large families collapsed")
}

test "each key that closes the help or the problems leaves the screen as it was, and doesn't quit" {
  (opening, closing) =
    each(("?", "?"), ("?", "\r"), ("?", "q"), ("!", "!"), ("!", escape), ("!", "q"))
  var app = App(records.read(sibs_rows)), session = ui.Session.new((80, 24))
  _ = render(edit session, edit app)
  session.send_keys("--=")
  before = render(edit session, edit app)
  session.send_keys(opening)
  expect not dialog_rows(render(edit session, edit app)).is_empty()
  session.send_keys(closing, uses_alt: false)
  expect render(edit session, edit app).runs() == before.runs() and not session.has_quit()
}

test "the strip has exact shares, with unknown parents apart" {
  expect strip_text(half_sibs(), "ll") == """
    X1
    Seed parent D2
    Pollen parent T1
    Line 7 of the file
    ──────────────────────────────────
    Own inbreeding 1/8 12.50% ▋
    Recorded 5/14
    Founder shares of X1
    Avros 1/2 50.00% ██▌
    Deli 1/4 25.00% █▎
    Unknown parents
    pollen of T1 1/4 25.00% █▎
    Total 1 100.00% █████
    """
}

test "a long fraction is shown whole" {
  backcrosses = List.filled_by(70, at => "C{at},C{at + 1},A").join("\n")
  expect strip_text(garden_of(backcrosses), "l".repeat(70))
    .replace("\n", "")
    .contains("1/1180591620717411303424")
}

test "a long list of shares scrolls, and starts again for another palm" {
  garden = full_ancestry(5)
  expect not strip_text(garden, "lllll").contains("Total")
  expect strip_text(garden, "lllll]]]]").contains("Total 1")
  expect not strip_text(garden, "lllll]]]][[[[").contains("Total")
  expect strip_text(garden, "lllll]]]]hl").contains("Founder shares of P1")
}

test "a palm that depends on a loop has no shares" {
  text = strip_text(garden_of("L,L,A\nM,L,A"), each("l", "lj"))
  expect text.contains("Not given") and not text.contains("%")
}

test "two marks light their common ancestry, and give the offspring's figures" {
  keys = "ljajb"
  expect text_after(half_sibs(), keys)
    .starts_with(" A: D2  × B: T1   expected inbreeding 12.50%   ◆ 1 shared ancestor")
  expect strip_text(half_sibs(), keys).ends_with("""
    Offspring of A × B
    Inbreeding 1/8 12.50% ▋

    Founder shares of the offspring
    Avros 1/2 50.00% ██▌
    Deli 1/4 25.00% █▎
    Unknown parents
    pollen of T1 1/4 25.00% █▎
    Total 1 100.00% █████

    Shared ancestors
    ◆ Avros
    """)
  expect strip_text(half_sibs(), "{keys}\t").contains("Founder shares of T1")
  expect map_rows(half_sibs(), keys, 6) == """
        Founders            Gen 1               Gen 2
        ○ Deli ───────────┬─× ♂ Avros
                     ⢠⠊   ├─○ D1
                    ⡠⠃    ╰─A D2 ─────────────┬─× ♂ T1
        ◆ Avros ──────────┬─× ♂ unknown ⢀⠔⠁   ╰─○ X1
                          ╰─B T1 ⠒⠒⠒⠒⠒⠒⠒⠁
    """
}

test "the top row names each mark in the color of its lines" {
  runs = frame_after(half_sibs(), "ljajb").runs()[0]
  expect runs.first_where(run => run.text.contains("A: D2"))?.style.color == :cyan
  expect runs.first_where(run => run.text.contains("B: T1"))?.style.color == :magenta
}

test "both marks on one palm are a selfing" {
  expect under_cursor(half_sibs(), "ab") == "⊗ Deli"
  expect strip_text(half_sibs(), "ab").contains("Inbreeding 1/2 50.00%")
}

test "the figures follow the marks as they move or come off" {
  expect text_after(half_sibs(), "ljajbkkb").contains("inbreeding 25.00%")
  unmarked = text_after(half_sibs(), "ljajb{each("b", "c")}")
  expect not unmarked.replace("Own inbreeding", "").lower_ascii().contains("inbreeding")
}

test "lit palms stay out of collapsed families, which can't be marked" {
  text = text_after(nursery(), "lajb-jja")
  expect text.contains("A S0") and text.contains("B S1") and text.contains("▤ 98 palms")
  expect text.contains("Zoom in with +")
  expect not text_after(nursery(), "lajb-jjak").contains("Zoom in with +")
}

test "a title counts the shared ancestors that are out of view" {
  expect text_after(nursery(), "la{end}b").contains("Founders ↑2")
}

test "a cross that depends on a loop has no figures" {
  text = text_after(garden_of("L,L,A\nM,L,A"), "aljb")
  expect text.contains("no figures, because of a loop") and not text.contains("%")
}

test "s and p go to the parents, and n goes round the shared ancestors" {
  expect under_cursor(half_sibs(), "lls") == "○ D2"
  expect under_cursor(half_sibs(), "llps") == "○ Avros"
  expect text_after(half_sibs(), "llpp").contains("Its pollen parent is unknown.")
  expect under_cursor(half_sibs(), "lajbn") == "◆ Deli"
  expect under_cursor(half_sibs(), "lajbnn") == "◆ Avros"
  expect under_cursor(half_sibs(), "lajbnnn") == "◆ Deli"
}

test "a palm is found by name, even in a collapsed family" {
  expect under_cursor(nursery(), "--/s4\r") == "○ S4"
  expect under_cursor(nursery(), "/s4{down}\r") == "○ S40"
  expect text_after(nursery(), "--/s4\r").contains("▤ 99 palms")
  expect text_after(nursery(), "/qa-\r").contains("0 matches")
  expect under_cursor(nursery(), "/s4{escape}") == "○ Deli"
}

test "a name with an accent finds that palm, and not one that's spelled without" {
  expect under_cursor(garden_of("La Me,,\nLa Mé,,"), "/La Mé\r") == "○ La Mé"
}

// No two of these are one palm, though many look alike or contain one another.
const similar_names: List<Text> = [
  "Me",
  "Mé",
  "Me\u{300}",
  "Me1",
  "Mé1",
  "Me10",
  "1Me",
  "Straße",
  "Strase",
  "ΟΔΟΣ",
  "한",
  "한1",
]

test "a whole name finds its own palm, however the file would let it be spelled" {
  names = if each(true, false) { similar_names } else { similar_names.reversed() }
  name = each(names)
  typed = each(name, unicode.upper(name), unicode.lower(name), unicode.nfd(name), "\u{a0}{name} ")
  var app = App(garden_of(names.map(each_name => "{each_name},,").join("\n")))
  var session = ui.Session.new((80, 24))
  _ = render(edit session, edit app)
  session.send_keys("/{typed}\r")
  expect not render(edit session, edit app).text().contains("Find a palm")
  expect app.pedigree.palms[app.cursor].name == name
}

test "f hides all but the marked palms and their ancestors" {
  focused = "la{end}bkf"
  expect under_cursor(nursery(), focused) == "A S0"
  expect text_after(nursery(), focused).contains("B S99")
    and not text_after(nursery(), focused).contains("○")
  expect text_after(nursery(), "{focused}{each("f", "c", "ajb", "/s7\r")}").contains("102 palms")
  expect text_after(nursery(), "f").contains("Mark a palm")
}

// X and Y are related through Z, so X's other parent, S4, isn't lit when they're marked.
fn nursery_with_cross() -> Pedigree { garden_of("{family_rows(100)}\nZ,,\nX,S4,Z\nY,Z,") }

test "a palm that was jumped to stays out of its family when f brings the others back" {
  expect under_cursor(nursery_with_cross(), "--/X\ra/Y\rbf/S4\rf") == "○ S4"
}

test "while the cursor stays on a palm that was jumped to, only a zoom collapses it" (
  keys: [u8; 3],
) {
  var app = App(nursery_with_cross()), session = ui.Session.new((80, 12))
  _ = render(edit session, edit app)
  zoom = each("-", "--")
  marks = each("", "/X\ra", "/X\ra/Y\rb", "/X\ra/Y\rbf")
  session.send_keys("{zoom}{marks}{each("/S4\r", "/S7\r", "/X\rs")}")
  _ = render(edit session, edit app)
  jumped_to = app.cursor
  for key in keys {
    session.send_keys("{Char("fabc\t"[key % 5])}")
    _ = render(edit session, edit app)
    if app.cursor != jumped_to { return }
    expect app.cursor_spot().palms == [jumped_to]
  }
}

test "each palm that's its own ancestor is reported, with the record to check" {
  garden = garden_of("A,,\nK,L,A\nL,A,K\nM,L,A\nS,S,S\nC,A,Typo")
  expect text_after(garden, "").contains("↻ 3 palms are their own ancestors, so 4 have no figures.")
  report = text_after(garden, "!")
  expect report.contains("Line 3: K is its own ancestor, through its seed parent L.")
  expect report.contains("Line 4: L is its own ancestor, through its pollen parent K.")
  expect report.contains(
    "Line 6: S is its own ancestor, through its seed parent S and its pollen parent S."
  )
  expect report.contains("Typo is named as a parent but has no row") and not report.contains("M is")
  expect under_cursor(garden, "!{down}\r") == "↻ L"
  expect strip_text(garden, "/m\r").replace("\n", " ").contains("because L is recorded as its own")
}

test "parents that have no row are reported, and sound records aren't" {
  expect text_after(garden_of("C,A,B"), "").contains("2 parents have no row in the file.")
  expect not text_after(half_sibs(), "").contains("Press !")
  expect text_after(half_sibs(), "!\r").contains("None were found.")
}

test "a database's empty parents aren't a founder that two palms share" {
  garden = garden_of("Deli,NULL,NULL\nAVROS,{each("NULL,NULL", "#N/A,.")}")
  expect text_after(garden, "ajb").contains("expected inbreeding 0.00%   ◆ 0 shared ancestors")
  expect strip_text(garden, "ajb").ends_with("""
    Founder shares of the offspring
    Deli 1/2 50.00% ██▌
    AVROS 1/2 50.00% ██▌
    Total 1 100.00% █████
    """)
  expect text_after(garden, "").contains(" 2 palms")
    and text_after(garden, "!").contains("None were found.")
}

test "open pollination is by two unknown parents, but a name that begins with open is one palm" {
  expect strip_text(garden_of("Deli,,\nD1,Deli,none\nD2,Deli, Open Pollinated "), "/D1\ra/D2\rb")
    .contains("""
      Inbreeding 1/8 12.50% ▋

      Founder shares of the offspring
      Deli 1/2 50.00% ██▌
      Unknown parents
      pollen of D1 1/4 25.00% █▎
      pollen of D2 1/4 25.00% █▎
      """)

  garden = garden_of("Deli,,\nD1,Deli,Open-7\nD2,Deli,Open-7")
  expect strip_text(garden, "/D1\ra/D2\rb").contains("Inbreeding 1/4 ")
  expect text_after(garden, "!").contains("Open-7 is named as a parent but has no row")
}

test "quoted notes that aren't ditto marks are read, with or without line breaks" {
  garden = records.read("""
    palm,seed parent,pollen parent,notes
    Deli,,,""
    AVROS,,,", tall"
    D1,Deli,AVROS,"tall,
    thin shell"
    D2,Deli,AVROS,
    """)
  text = text_after(garden, "/D1\ra/D2\rb!")
  expect text.contains(" 4 palms") and text.contains("None were found.")
  expect text.contains("expected inbreeding 25.00%")
}

test "? lists the keys until it's closed" {
  expect text_after(half_sibs(), "").contains("? keys")
  expect text_after(half_sibs(), "?").contains("zoom out and in")
  expect text_after(half_sibs(), "?a{escape}") == text_after(half_sibs(), "")
}

test "the help is whole on 80 by 24, and has the ranking, the crossing list and the count" {
  text = text_after(half_sibs(), "?", (80, 24))
  for words in [
    "move the cursor", "rank the pollen", "list or unlist", "--list CROSSES", "Enter  Esc",
    "own inbreeding", "♀  ♂", "Recorded 11/14", "great-grandparents",
  ] {
    expect text.contains(words)
  }

  expect not dialog_rows(frame_after(half_sibs(), "?", (80, 24))).any(row => row.contains("…"))
}

test "long names don't push the inbreeding off the top row" {
  name = "Dura ".repeat(30)
  expect text_after(garden_of("{name},,"), "ab").lines()[0].contains("expected inbreeding 50.00%")
}

const m1 = "MPOB-PK-2019-TRIAL0.395-0001"
const m2 = "MPOB-PK-2019-TRIAL0.395-0002"

// The two trial palms are marked, and the cursor is on their offspring.
fn trial_frame(columns: Int) -> tui.Frame {
  garden = garden_of("Deli,,\nAVROS,,\n{m1},Deli,AVROS\n{m2},Deli,AVROS\nE1,{m1},{m2}")
  frame_after(garden, "/{m1}\ra/{m2}\rb/E1\r", (columns, 24))
}

test "trial names are whole on the map and in the top row of a wide screen" {
  text = trial_frame(160).text()
  expect text.contains("A {m1} ") and text.contains("B {m2} ") and text.contains("× ♂ {m2} ")
  expect text.starts_with(" A: {m1}  × B: {m2}   expected inbreeding 25.00%")
}

test "on 80 columns, trial names lose their middles to the inbreeding" {
  expect trial_frame(80).text().lines()[0]
    == " A: MPOB-PK-2…0.395-0001  × B: MPOB-PK-2…0.395-0002   expected inbreeding 25.00%"
}

test "the strip has the whole of each parent's trial name" {
  expect strip_rows(trial_frame(each(80, 160)))[..5]
    == ["E1", "Seed parent", m1, "Pollen parent", m2]
}

test "names of 60 characters are cut to 40 on the map, and keep their ends" {
  start = "Elaeis-guineensis-Deli-dura-Banting-selection-trial-204-"
  garden = garden_of("{start}0001,,\n{start}0002,,")
  for ending in ["0001", "0002"] {
    expect text_after(garden, "").contains("○ Elaeis-guineensis-D…ction-trial-204-{ending} ")
  }
}

test "each palm is drawn once" (picks: [Picks; 12]) {
  var app = App(each_garden(picks))
  var session = ui.Session.new((320, 40))
  text = render(edit session, edit app).text().replace("↻", "○").replace("\n", " ")
  for palm in app.pedigree.palms { expect text.count("○ {palm.name} ") == 1 }
}

fn expect_nothing_stale(app: App) {
  pedigree = app.pedigree.value
  expect app.cursor_spot().palms.has(app.cursor)
  expect app.shares.value == founder_shares(pedigree, app.cursor, app.cursor)
  expect app.highlight.value == app.marks.highlight(pedigree)
  for palm, _ in app.highlight.lights {
    expect app.layout.spot(app.layout.place_of(palm)).palms == [palm]
  }

  (a, b) = app.marks.pair() else {
    expect app.offspring is none
    return
  }

  expect app.offspring?.inbreeding == inbreeding.of_offspring(pedigree, a, b)
  expect app.offspring?.shares == founder_shares(pedigree, a, b)
}

// Keys that are chosen evenly would seldom mark two palms.
const busy_keys = "ababjjllkhf-+nsp"

test "any keys keep the figures and lights current, on a screen of any size" (
  first: Picks,
  rest: List<Picks>,
  choices: List<u8>,
  columns: u8,
  rows: u8,
) {
  picks = [first] + rest
  var app = App(each_garden(picks))
  var session = ui.Session.new((Int(columns) % 130, Int(rows) % 30))
  _ = render(edit session, edit app)
  for choice in choices.first_items(40) {
    events = session.active_events()
    if choice % 2 == 0 {
      session.send_event(events[choice / 2 % events.size])
    } else {
      session.send_event(:key(:char(Char(busy_keys[choice / 2 % busy_keys.size])), :plain))
    }

    _ = render(edit session, edit app)
    expect_nothing_stale(app)
  }
}

// Each cell that isn't blank, with its column and row. The scroll bar is left out, since its length
// is the library's estimate, which changes as more of a list's items are measured.
fn cells_of(frame: tui.Frame) -> List<(Size, Size, Char, Style)> {
  var cells = List<(Size, Size, Char, Style)>()
  for y, runs in frame.runs() {
    for x, (char, style) in runs.flat_map(
      run => run.text.char_list().map(char => (char, run.style))
    ) {
      if char != '┃' and (char, style) != (' ', Style {}) { cells.push((x, y, char, style)) }
    }
  }

  cells
}

test "the first frame after a key or a resize is complete, so drawing it again changes nothing" (
  picks: [Picks; 10],
  steps: [(u8, u8, u8); 4],
) {
  var app = App(garden_without_loops(picks)), session = ui.Session.new((60, 10))
  _ = render(edit session, edit app)
  for (key, columns, rows) in steps {
    for is_resize in [false, true] {
      if is_resize {
        session.resize((Int(columns) % 130, Int(rows) % 30))
      } else {
        session.send_keys("ll{Char(busy_keys[key % busy_keys.size])}")
      }

      first = cells_of(render(edit session, edit app))
      expect cells_of(render(edit session, edit app)) == first
    }
  }
}
