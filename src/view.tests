// These test the keys on the map, and what has to hold of the whole screen.
import ./ancestry { founder_shares }
import ./gardens {
  Picks, each_garden, family_rows, garden_of, garden_without_loops, half_sibs, nursery, sibs_rows,
}
import ./inbreeding
import ./key_codes { end, escape, page_down, right, shift_down }
import ./pedigree { Pedigree }
import ./records
import ./screens {
  dialog_rows, frame_after, map_rows, render, strip_text, text_after, under_cursor,
}

test "the cursor moves within a generation, and to the nearest palm of the next" {
  expect under_cursor(half_sibs(), "") == "○ Deli"
  expect under_cursor(half_sibs(), "hk") == "○ Deli"
  expect under_cursor(half_sibs(), "{right}j") == "○ D2"
  expect under_cursor(half_sibs(), "jl") == "○ T1"
  expect under_cursor(half_sibs(), "llll") == "○ X1"
  expect under_cursor(nursery(), "l{page_down}") == "○ S21"
  expect under_cursor(nursery(), "l{end}j") == "○ S99"
}

test "panning slides the map, and takes the cursor along" {
  expect not text_after(nursery(), "l{shift_down}").contains("○ S9 ")
  expect under_cursor(nursery(), "lJ") == "○ S10"
  expect under_cursor(nursery(), "JJJJJJJJJJJJ") == "○ S79"
}

test "the titles move with their columns when the terminal is resized" {
  selfings = List.filled_by(5, at => "S{at + 1},S{at},self").join("\n")
  var app = App(garden_of("S0,,\n{selfings}")), session = ui.Session.new((80, 24))
  _ = render(edit session, edit app)
  session.send_keys("lllll")
  expect render(edit session, edit app).text().lines()[1].trim().starts_with("Gen 4")
  session.resize((160, 24))
  expect render(edit session, edit app).text().lines()[1].trim().starts_with("Founders")
}

test "zooming out collapses a family, and zooming in comes back to the same palm" {
  expect under_cursor(nursery(), "ljjj-") == "▤ 100 palms"
  expect under_cursor(nursery(), "ljjj------") == "▤ 100"
  expect under_cursor(nursery(), "ljjj------++++") == "○ S3"
}

test "= zooms in, as + does" {
  expect text_after(records.read(sibs_rows), "--=", (80, 24))
    .lines()[23]
    .contains("large families collapsed")
}

test "each key that closes the help or the problems leaves the screen as it was, and doesn't quit" {
  (opening, closing) =
    each(("?", "?"), ("?", "\r"), ("?", "q"), ("!", "!"), ("!", escape), ("!", "q"))
  var app = App(records.read(sibs_rows)), session = ui.Session.new((80, 24))
  _ = render(edit session, edit app)
  session.send_keys("--=")
  before = render(edit session, edit app)
  session.send_keys(opening)
  expect not dialog_rows(render(edit session, edit app)).is_empty()
  session.send_keys(closing, uses_alt: false)
  expect render(edit session, edit app).runs() == before.runs() and not session.has_quit()
}

test "two marks light their common ancestry, and give the offspring's figures" {
  keys = "ljajb"
  expect text_after(half_sibs(), keys)
    .starts_with(" A: D2  × B: T1   expected inbreeding 12.50%   ◆ 1 shared ancestor")
  expect strip_text(half_sibs(), keys).ends_with("""
    Offspring of A × B
    Inbreeding 1/8 12.50% ▋

    Founder shares of the offspring
    Avros 1/2 50.00% ██▌
    Deli 1/4 25.00% █▎
    Unknown parents
    pollen of T1 1/4 25.00% █▎
    Total 1 100.00% █████

    Shared ancestors
    ◆ Avros
    """)
  expect strip_text(half_sibs(), "{keys}\t").contains("Founder shares of T1")
  expect map_rows(half_sibs(), keys, 6) == """
        Founders            Gen 1               Gen 2
        ○ Deli ───────────┬─× ♂ Avros
                     ⢠⠊   ├─○ D1
                    ⡠⠃    ╰─A D2 ─────────────┬─× ♂ T1
        ◆ Avros ──────────┬─× ♂ unknown ⢀⠔⠁   ╰─○ X1
                          ╰─B T1 ⠒⠒⠒⠒⠒⠒⠒⠁
    """
}

test "the top row names each mark in the color of its lines" {
  runs = frame_after(half_sibs(), "ljajb").runs()[0]
  expect runs.first_where(run => run.text.contains("A: D2"))?.style.color == :cyan
  expect runs.first_where(run => run.text.contains("B: T1"))?.style.color == :magenta
}

test "both marks on one palm are a selfing" {
  expect under_cursor(half_sibs(), "ab") == "⊗ Deli"
  expect strip_text(half_sibs(), "ab").contains("Inbreeding 1/2 50.00%")
}

test "the figures follow the marks as they move or come off" {
  expect text_after(half_sibs(), "ljajbkkb").contains("inbreeding 25.00%")
  unmarked = text_after(half_sibs(), "ljajb{each("b", "c")}")
  expect not unmarked.replace("Own inbreeding", "").lower_ascii().contains("inbreeding")
}

test "lit palms stay out of collapsed families, which can't be marked" {
  text = text_after(nursery(), "lajb-jja")
  expect text.contains("A S0") and text.contains("B S1") and text.contains("▤ 98 palms")
  expect text.contains("Zoom in with +")
  expect not text_after(nursery(), "lajb-jjak").contains("Zoom in with +")
}

test "a cross that depends on a loop has no figures" {
  text = text_after(garden_of("L,L,A\nM,L,A"), "aljb")
  expect text.contains("no figures, because of a loop") and not text.contains("%")
}

test "s and p go to the parents, and n goes round the shared ancestors" {
  expect under_cursor(half_sibs(), "lls") == "○ D2"
  expect under_cursor(half_sibs(), "llps") == "○ Avros"
  expect text_after(half_sibs(), "llpp").contains("Its pollen parent is unknown.")
  expect under_cursor(half_sibs(), "lajbn") == "◆ Deli"
  expect under_cursor(half_sibs(), "lajbnn") == "◆ Avros"
  expect under_cursor(half_sibs(), "lajbnnn") == "◆ Deli"
}

test "f hides all but the marked palms and their ancestors" {
  focused = "la{end}bkf"
  expect under_cursor(nursery(), focused) == "A S0"
  expect text_after(nursery(), focused).contains("B S99")
    and not text_after(nursery(), focused).contains("○")
  expect text_after(nursery(), "{focused}{each("f", "c", "ajb", "/s7\r")}").contains("102 palms")
  expect text_after(nursery(), "f").contains("Mark a palm")
}

// X and Y are related through Z, so X's other parent, S4, isn't lit when they're marked.
fn nursery_with_cross() -> Pedigree { garden_of("{family_rows(100)}\nZ,,\nX,S4,Z\nY,Z,") }

test "a palm that was jumped to stays out of its family when f brings the others back" {
  expect under_cursor(nursery_with_cross(), "--/X\ra/Y\rbf/S4\rf") == "○ S4"
}

test "while the cursor stays on a palm that was jumped to, only a zoom collapses it" (
  keys: [u8; 3],
) {
  var app = App(nursery_with_cross()), session = ui.Session.new((80, 12))
  _ = render(edit session, edit app)
  zoom = each("-", "--")
  marks = each("", "/X\ra", "/X\ra/Y\rb", "/X\ra/Y\rbf")
  session.send_keys("{zoom}{marks}{each("/S4\r", "/S7\r", "/X\rs")}")
  _ = render(edit session, edit app)
  jumped_to = app.cursor
  for key in keys {
    session.send_keys("{Char("fabc\t"[key % 5])}")
    _ = render(edit session, edit app)
    if app.cursor != jumped_to { return }
    expect app.cursor_spot().palms == [jumped_to]
  }
}

fn expect_nothing_stale(app: App) {
  pedigree = app.pedigree.value
  expect app.cursor_spot().palms.has(app.cursor)
  expect app.shares.value == founder_shares(pedigree, app.cursor, app.cursor)
  expect app.highlight.value == app.marks.highlight(pedigree)
  for palm, _ in app.highlight.lights {
    expect app.layout.spot(app.layout.place_of(palm)).palms == [palm]
  }

  (a, b) = app.marks.pair() else {
    expect app.offspring is none
    return
  }

  expect app.offspring?.inbreeding == inbreeding.of_offspring(pedigree, a, b)
  expect app.offspring?.shares == founder_shares(pedigree, a, b)
}

// Keys that are chosen evenly would seldom mark two palms.
const busy_keys = "ababjjllkhf-+nsp"

test "any keys keep the figures and lights current, on a screen of any size" (
  first: Picks,
  rest: List<Picks>,
  choices: List<u8>,
  columns: u8,
  rows: u8,
) {
  picks = [first] + rest
  var app = App(each_garden(picks))
  var session = ui.Session.new((Int(columns) % 130, Int(rows) % 30))
  _ = render(edit session, edit app)
  for choice in choices.first_items(40) {
    events = session.active_events()
    if choice % 2 == 0 {
      session.send_event(events[choice / 2 % events.size])
    } else {
      session.send_event(:key(:char(Char(busy_keys[choice / 2 % busy_keys.size])), :plain))
    }

    _ = render(edit session, edit app)
    expect_nothing_stale(app)
  }
}

// Each cell that isn't blank, with its column and row. The scroll bar is left out, since its length
// is the library's estimate, which changes as more of a list's items are measured.
fn cells_of(frame: tui.Frame) -> List<(Size, Size, Char, Style)> {
  var cells = List<(Size, Size, Char, Style)>()
  for y, runs in frame.runs() {
    for x, (char, style) in runs.flat_map(
      run => run.text.char_list().map(char => (char, run.style))
    ) {
      if char != '┃' and (char, style) != (' ', Style {}) { cells.push((x, y, char, style)) }
    }
  }

  cells
}

test "the first frame after a key or a resize is complete, so drawing it again changes nothing" (
  picks: [Picks; 10],
  steps: [(u8, u8, u8); 4],
) {
  var app = App(garden_without_loops(picks)), session = ui.Session.new((60, 10))
  _ = render(edit session, edit app)
  for (key, columns, rows) in steps {
    for is_resize in [false, true] {
      if is_resize {
        session.resize((Int(columns) % 130, Int(rows) % 30))
      } else {
        session.send_keys("ll{Char(busy_keys[key % busy_keys.size])}")
      }

      first = cells_of(render(edit session, edit app))
      expect cells_of(render(edit session, edit app)) == first
    }
  }
}
