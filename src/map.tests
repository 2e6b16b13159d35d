// These read the map off the screen as a breeder would, and compare what it says with the records.
import extra/term_ui as ui
import ./gardens {
  Picks, each_garden, full_ancestry, garden_of, half_sibs, ids_of, nursery, season,
}
import ./key_codes { end }
import ./models { is_ancestor, is_in_lineage, loops_behind }
import ./pedigree { Palm }
import ./screens { frame_after, map_rows, render, text_after }

test "palms are drawn by generation, and the cursor's lines lead to both parents" {
  expect map_rows(half_sibs(), "ll", 6) == """
        Founders            Gen 1               Gen 2
        ○ Deli ───────────┬─× ♂ Avros
                          ├─○ D1
                          ╰─○ D2 ─────────────┬─× ♂ T1
        ○ Avros ──────────┬─× ♂ unknown ⢀⠔⠁   ╰─○ X1
                          ╰─○ T1 ⠒⠒⠒⠒⠒⠒⠒⠁
    """
}

test "each palm is drawn once" (picks: [Picks; 12]) {
  var app = App(each_garden(picks))
  var session = ui.Session.new((320, 40))
  text = render(edit session, edit app).text().replace("↻", "○").replace("\n", " ")
  for palm in app.pedigree.palms { expect text.count("○ {palm.name} ") == 1 }
}

type Cell { char: Char, style: Style }

// The map, from its row of titles down.
type Picture { rows: List<List<Cell>> }

// A map of ten palms fits whole on a screen of this size.
const screen_size = (260, 30)

fn picture_of(garden: Pedigree, keys: Str) -> Picture {
  frame = frame_after(garden, keys, screen_size)
  titles = if frame.text().lines()[1].contains("Press !") { 2 } else { 1 }
  rows = frame.runs()[titles..frame.rows - 1].map(runs => {
    cells = runs.flat_map(run => run.text.char_list().map(char => Cell { char, style: run.style }))
    copy cells.first_items(frame.columns - 37)
  })

  Picture { rows }
}

fn Picture.char_at(self, x: Int, y: Int) -> Char { @rows[y].get(x)?.char else ' ' }

// Returns the text that starts here, as far as the next line or the next column.
fn Picture.words_at(self, x: Int, y: Int) -> Text {
  var words = ""
  for at in x..x + 20 {
    char = @char_at(at, y)
    if words.ends_with("  ") or not (char is ' '..='~' | '×' | '♀' | '♂') { break }
    words.push_char(char)
  }

  words.trim()
}

// Returns where each palm's symbol is, which has to be in just one place.
fn Picture.find_palms(self, garden: Pedigree) -> List<Point> {
  var found = Map<Text, Point>()
  for y, row in @rows {
    for x, cell in row {
      if cell.char is '○' | '↻' | '◆' | '◐' | '◑' | '⊗' | 'A' | 'B' and y > 0 {
        expect found.put(@words_at(x + 2, y), Point { x, y }) is none
      }
    }
  }

  expect found.size == garden.palms.size
  garden.palms.map(palm => found[palm.name])
}

// Follows a solid line up, to where another comes in from the left.
fn Picture.junction_above(self, x: Int, from_y: Int) -> Int {
  var y = from_y
  while @char_at(x, y) is '│' | '├' | '╰' { y -= 1 }
  y
}

// Returns the seed and the pollen parent that the map gives a palm: the one that its solid line
// leads to, if it has such a line, and those in its family's heading.
fn Picture.parents_of(self, palm: Point) -> List<Text> {
  heading_y = @junction_above(palm.x - 2, palm.y)
  heading = @words_at(palm.x, heading_y)
  if heading.strip_prefix("♀ ") is some(both) {
    return both.split_text(" × ♂ ").map(name => Text(name))
  }

  hung_from = @words_at(palm.x - 18, @junction_above(palm.x - 4, heading_y))
  if heading.strip_prefix("× ♀ ") is some(seed) { return [seed, hung_from] }
  if heading.strip_prefix("× ♂ ") is some(pollen) { return [hung_from, pollen] }
  expect heading == "× itself"
  [hung_from, hung_from]
}

test "a family that hangs from its pollen parent names its seed parent" {
  garden = garden_of("Deli,,\nT1,Deli,Deli\nX1,{each("Deli", "")},T1")
  picture = picture_of(garden, "")
  seed = if garden.palms[2].seed is none { "unknown" } else { "Deli" }
  expect picture.parents_of(picture.find_palms(garden)[2]) == [seed, "T1"]
}

test "reciprocal families can be told apart" {
  lines = text_after(season(), "").lines()
  for (palm, heading) in [("R1", "× ♂ Deli"), ("H1", "× ♂ LaMe"), ("L1", "× itself")] {
    row = lines.find_where(line => line.contains("○ {palm}")) else panic("{palm} isn't drawn")
    expect lines[row - 1].contains(heading)
  }
}

test "the map gives each palm the parents that it has, in earlier columns" (picks: [Picks; 9]) {
  garden = each_garden(picks)
  picture = picture_of(garden, "")
  points = picture.find_palms(garden)
  for id, palm in garden.palms {
    recorded =
      [palm.seed, palm.pollen].map(parent => parent.map(known => "P{known}") else "unknown")
    title = picture.words_at(points[id].x, 0)
    if recorded == ["unknown", "unknown"] {
      expect title == "Founders"
    } else if garden.generations[id] is some(generation) {
      expect title == "Gen {generation}"
      expect picture.parents_of(points[id]) == recorded
      expect palm.parents().all(parent => points[parent].x < points[id].x)
    } else {
      expect title == "No generation"
      expect picture.parents_of(points[id]) == recorded
    }
  }
}

// A palm's symbol, its color, and the color of its name.
fn Picture.look_of(self, palm: Point) -> (Char, tui.Color, tui.Color) {
  row = @rows[palm.y]
  (row[palm.x].char, row[palm.x].style.color, row[palm.x + 2].style.color)
}

// How the README and the help say that a palm looks, while `a` and `b` are marked.
fn expected_look(garden: Pedigree, id: PalmId, a: PalmId, b: PalmId) -> (Char, tui.Color) {
  is_withheld = not loops_behind(garden, [a, b]).is_empty()
  shared = ids_of(garden).filter(other => {
    not is_withheld and [a, b].all(mark => is_in_lineage(garden, other, mark))
  })

  is_below_shared = shared.any(ancestor => is_ancestor(garden, ancestor, id))
  (symbol, color): (Char, tui.Color) = if shared.has(id) {
    ('◆', :yellow)
  } else if id == a or (is_below_shared and is_ancestor(garden, id, a)) {
    ('◐', :cyan)
  } else if id == b or (is_below_shared and is_ancestor(garden, id, b)) {
    ('◑', :magenta)
  } else if is_ancestor(garden, id, id) {
    ('↻', :red)
  } else {
    ('○', :usual)
  }

  (
    if id == a and id == b { '⊗' } else if id == a { 'A' } else if id == b { 'B' } else { symbol },
    color,
  )
}

test "shared ancestors, and the lines from them to each mark, have their own colors" {
  garden = garden_of("X,P,\nY,Q,D\nP,G,\nQ,G,")
  picture = picture_of(garden, "/X\ra/Y\rb")
  expect picture.find_palms(garden).map(point => picture.look_of(point)) == [
    ('A', :cyan, :cyan),
    ('B', :magenta, :magenta),
    ('◐', :cyan, :cyan),
    ('◑', :magenta, :magenta),
    ('○', :usual, :usual),
    ('◆', :yellow, :yellow),
  ]
}

test "two marks light the right palms, by symbol and by color" (
  picks: [Picks; 9],
  first: u8,
  second: u8,
) {
  garden = each_garden(picks)
  (a, b) = (PalmId(first % 9), PalmId(second % 9))
  picture = picture_of(garden, "/P{a}\ra/P{b}\rb")
  for id, point in picture.find_palms(garden) {
    (symbol, color) = expected_look(garden, id, a, b)
    expect picture.look_of(point) == (symbol, color, color)
  }
}

test "one mark colors all of its ancestors, and no others" (picks: [Picks; 9], chosen: u8) {
  garden = each_garden(picks)
  (key, color) = each(("a", tui.Color.cyan), ("b", tui.Color.magenta))
  marked = PalmId(chosen % 9)
  picture = picture_of(garden, "/P{marked}\r{key}")
  for id, point in picture.find_palms(garden) {
    expect (picture.look_of(point).1 == color) == is_in_lineage(garden, id, marked)
  }
}

test "the lines to a lit palm have its color, and those to an unlit parent don't" {
  garden = garden_of("G,,\nD,,\nP,G,\nQ,D,G\nX,P,\nY,Q,")
  picture = picture_of(garden, "/X\ra/Y\rb/G\r")
  points = picture.find_palms(garden)
  colors_before = points[2..].map(point => picture.rows[point.y][point.x - 1].style.color)
  expect colors_before == [:cyan, :magenta, :cyan, :magenta]
  expect picture.rows[points[1].y][points[1].x + 4].style == Tone.plain.style
}

// ## Panning and zooming

// Returns the rows that are drawn for the app's own view, with its titles. Dotted lines are left
// out, since they're only drawn if one end is in view.
fn rows_drawn(app: App) -> List<List<Char>> {
  var titles = Frame.new((app.camera.columns, 1))
  var frame = Frame.new((app.camera.columns, app.camera.rows))
  draw_titles(app, edit titles)
  draw(app, edit frame)
  (titles.runs() + frame.runs()).map(runs => {
    text = runs.map(run => run.text).join("").pad_end(frame.columns)
    text.char_list().map(char => if char is '\u{2800}'..='\u{28ff}' { ' ' } else { char })
  })
}

test "a view that's panned shows just that part of the whole map" (
  picks: [Picks; 14],
  across: u8,
  down: u8,
  columns: u8,
  rows: u8,
) {
  var app = App(each_garden(picks))
  app.zoom_out(each(0, 3))
  app.resize(Size(columns) % 60 + 1, Size(rows) % 8 + 1)
  app.pan(across % 6, down % 8)
  (camera, part) = (app.camera, rows_drawn(app))

  app.resize(360, 40)
  whole = rows_drawn(app)
  (x, y) = (camera.origin.x, camera.origin.y)
  expected = [whole[0]] + whole[y + 1..=y + camera.rows]
  expect part == expected.map(row => copy row[x..x + camera.columns])
}

test "the first zoom collapses a family of seven, but not one of six" {
  expect not text_after(nursery(6), "-").contains("▤")
  expect text_after(nursery(7), "-").contains("▤ 7 palms")
}

test "the overview numbers the generations, and shortens a large family's size" {
  text = text_after(nursery(2500), "---")
  expect text.contains("▤ 2k") and text.lines()[1].words().list()[..2] == ["G0", "G1"]
}

test "a title counts the shared ancestors that are out of view" {
  expect text_after(nursery(), "la{end}b").contains("Founders ↑2")
}

test "a title counts the shared ancestors that are below the view" {
  founders = List.filled_by(40, at => "F{at},,").join("\n")
  expect text_after(garden_of("{founders}\nX,F38,F39"), "/X\rab/F0\r").contains("Founders ↓2")
}

// Adds up the numbers that follow arrows in a title.
fn counted_in(title: Str) -> Int {
  title.words().list().sum(word => {
    digits = ["↑", "↓", "↕"].filter_map(arrow => word.strip_prefix(arrow)).first() else return 0
    digits.to_int() else panic("{title} runs into something else")
  })
}

test "a large count isn't cut short by the next title" {
  titles = text_after(full_ancestry(8), "/P1\rab---/P286\r").lines()[2]

  // There are 256 founders, and the map has 20 rows.
  expect counted_in(titles.cut_text("G1").0) == 236
}

test "each shared ancestor is either in view or counted in its column's title, at any zoom" {
  (zoom, first_x, pitch) = each(("", 4, 20), ("--", 4, 20), ("---", 2, 10))
  picture = picture_of(full_ancestry(8), "/P1\rab{zoom}/P{each(1, 20, 256, 270, 290, 384, 511)}\r")
  for generation in 0..=8 {
    x = first_x + generation * pitch
    title = picture.rows[0][x..x + pitch].map(cell => "{cell.char}").join("")
    in_view = picture.rows[1..].count(row => row[x].char is '◆' | '⊗')
    expect title.ends_with(" ") and in_view + counted_in(title) == 256 >> generation
  }
}

test "the heading of a family that has no generation names its pollen parent in full" {
  garden = garden_of("""
    LM2T,,
    LM2T.0001,LM2T,self
    LM2T.0102,LM2T.0001,self
    LM2T.0207,LM2T.0207,LM2T.0102
    """)
  expect text_after(garden, "lll", (80, 24)).contains("♀ LM2T.0207 × ♂ LM2T.0102")
}

test "panning to the right edge leaves nothing out of reach, however long the names are" (
  picks: [Picks; 6],
  name_size: u8,
  columns: u8,
) {
  garden = each_garden(picks)
  padding = "x".repeat(name_size % 44)
  var app = App(Pedigree(garden.palms.map(palm => Palm { ..palm, name: palm.name + padding })))
  app.zoom_out(each(0, 2, 3))
  app.resize(Size(columns) % 60 + 1, 20)
  app.pan(100, 0)
  (x, part) = (app.camera.origin.x, rows_drawn(app))

  app.resize(400, 20)
  rest = rows_drawn(app).map(row => copy row[x..])
  expect rest == part.map(row => row + List.filled(400 - x - row.size, ' '))
}
