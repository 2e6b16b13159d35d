// Draws the part of the map that's in view.
import extra/tui { Frame, Style }
import ./app { App }
import ./layout { Column, Family, Place, Spot }
import ./marks { Light }
import ./names
import ./pedigree { PalmId, Pedigree, Side }
import ./sheet { Point, Sheet, Tone }
import ./styles { warning_style }

pub fn draw(app: App, edit frame: Frame) {
  var sheet = Sheet(frame.columns, frame.rows)
  (first, end) = app.camera.columns_in_view(app.layout.value)

  // The lines into the next column begin in this one.
  for column in first..min(end + 1, app.layout.columns.size) { add_lines(app, column, edit sheet) }
  add_lines_of_descent(app, app.cursor, :cursor, _ => true, edit sheet)
  lights = app.highlight.lights
  for palm, light in lights {
    add_lines_of_descent(app, palm, tone_of(light), parent => lights.has(parent), edit sheet)
  }

  sheet.paint(edit frame)
  for column in first..end { draw_labels(app, column, edit frame) }
}

// Draws the row of titles that goes above the map.
pub fn draw_titles(app: App, edit frame: Frame) {
  (first, end) = app.camera.columns_in_view(app.layout.value)
  for column in first..end {
    title = match app.layout.columns[column].generation {
      none => if app.zoom.shows_names { "No generation" } else { "None" }
      some(0) => if app.zoom.shows_names { "Founders" } else { "G0" }
      some(number) => if app.zoom.shows_names { "Gen {number}" } else { "G{number}" }
    }

    x = x_of(app, column, app.camera.ruler.symbol)
    frame.put(x, 0, title, Style { bold: true, underline: true })

    // A space is left before the next title.
    room = max(app.camera.ruler.pitch() - title.size - 1, 0)
    frame.put(x + title.size, 0, shared_out_of_view(app, column, room), Tone.shared.style)
  }
}

// Says how many of a column's shared ancestors are above the view, and how many below. If that
// doesn't fit in `room` cells, it gives their sum.
fn shared_out_of_view(app: App, column: Size, room: Size) -> Text {
  var above = 0, below = 0
  for palm in app.highlight.shared {
    place = app.layout.place_of(palm)
    if place.column != column { continue }
    y = app.camera.point_of(app.layout.value, place).y
    if y < 0 { above += 1 } else if y >= app.camera.rows { below += 1 }
  }

  counts = (if above > 0 { " ↑{above}" } else { "" }) + (if below > 0 { " ↓{below}" } else { "" })
  if tui.display_width(counts) <= room { counts } else { tui.truncate(" ↕{above + below}", room) }
}

pub table tone_of(light: Light) -> Tone {
  :line_to(:a) => :line_a
  :line_to(:b) => :line_b
  :shared      => :shared
}

// These tell the lights apart on a terminal that has no color.
table symbol_of(light: Light) -> Str {
  :line_to(:a) => "◐"
  :line_to(:b) => "◑"
  :shared      => "◆"
}

fn x_of(app: App, column: Int, offset: Int) -> Int {
  app.camera.ruler.left_of(column) + offset - app.camera.origin.x
}

fn point_at(app: App, column: Int, offset: Int, row: Int) -> Point {
  Point { x: x_of(app, column, offset), y: row - app.camera.origin.y }
}

// Returns the positions of the items whose rows are in view, and of one more on each side, since
// their lines may pass through.
fn near_view<T>(app: App, items: [T], row_of: fn(T) -> Int) -> (Size, Size) {
  top = app.camera.origin.y
  first = items.partition_point(item => row_of(item) < top)
  end = items.partition_point(item => row_of(item) < top + app.camera.rows)
  (max(first - 1, 0), min(end + 1, items.size))
}

// ## Lines

fn add_lines(app: App, at: Size, edit sheet: Sheet) {
  column = app.layout.columns[at]
  (first_family, end_family) = near_view(app, column.families, family => family.row)
  (first_spot, end_spot) = near_view(app, column.spots, spot => spot.row)
  for family in column.families[first_family..end_family] {
    for side in Side.all {
      if family.parent(side) == app.cursor {
        add_line_to_parent(app, at, family, side, :cursor, edit sheet)
      } else if family.hangs_from == side {
        add_line_to_parent(app, at, family, side, :plain, edit sheet)
      }
    }

    for index in max(family.first_spot, first_spot)..min(family.end_spot, end_spot) {
      add_line_to_member(app, at, family, column.spots[index], :plain, edit sheet)
    }

    if app.zoom.shows_names {
      heading = point_at(app, at, app.camera.ruler.symbol - 1, family.row)
      sheet.elbow(point_at(app, at, app.camera.ruler.bracket, family.row), heading, :plain)
    }
  }
}

// Joins a palm to those of its parents that pass `is_wanted`.
fn add_lines_of_descent(
  app: App,
  palm: PalmId,
  tone: Tone,
  is_wanted: fn(PalmId) -> Bool,
  edit sheet: Sheet,
) {
  place = app.layout.place_of(palm)
  families = app.layout.columns[place.column].families
  family = families.get(families.partition_point(each => each.end_spot <= place.index)) else return
  for side in Side.all {
    if family.parent(side) is some(parent) and is_wanted(parent) {
      add_line_to_member(app, place.column, family, app.layout.spot(place), tone, edit sheet)
      add_line_to_parent(app, place.column, family, side, tone, edit sheet)
    }
  }
}

fn add_line_to_member(
  app: App,
  column: Size,
  family: Family,
  spot: Spot,
  tone: Tone,
  edit sheet: Sheet,
) {
  ruler = app.camera.ruler
  from = point_at(app, column, ruler.bracket, family.row)
  sheet.elbow(from, point_at(app, column, ruler.symbol - 1, spot.row), tone)
}

// The line to the parent that a family hangs from is solid. The one to its other parent is dotted,
// and would only be clutter if neither end were in view.
fn add_line_to_parent(
  app: App,
  column: Size,
  family: Family,
  side: Side,
  tone: Tone,
  edit sheet: Sheet,
) {
  parent = family.parent(side) else return
  place = app.layout.place_of(parent)
  (ruler, spot) = (app.camera.ruler, app.layout.spot(place))
  bracket = point_at(app, column, ruler.bracket, family.row)
  if place.column == column or not may_cross_view(app, spot.row, family.row) { return }

  start = point_at(app, place.column, ruler.label() + label_width(app, spot), spot.row)
  if family.hangs_from is some(solid) and family.parent(solid) == parent {
    fork = point_at(app, column, 0, spot.row)
    sheet.elbow(start, fork, tone)
    sheet.elbow(fork, bracket, tone)
  } else if sheet.has(start) or sheet.has(bracket) {
    gutter = point_at(app, place.column + 1, -ruler.gutter, spot.row)
    if start.x < gutter.x { sheet.curve(start, gutter, tone) }
    sheet.curve(gutter, point_at(app, column, -1, family.row), tone)
    sheet.elbow(point_at(app, column, 0, family.row), bracket, tone)
  }
}

fn may_cross_view(app: App, from_row: Int, to_row: Int) -> Bool {
  top = app.camera.origin.y
  max(from_row, to_row) >= top and min(from_row, to_row) < top + app.camera.rows
}

// ## Labels

fn draw_labels(app: App, at: Size, edit frame: Frame) {
  column = app.layout.columns[at]
  if app.zoom.shows_names {
    (first, end) = near_view(app, column.families, family => family.row)
    for family in column.families[first..end] {
      text = heading(app, family)
      point =
        point_at(app, at, app.camera.ruler.heading(column, tui.display_width(text)), family.row)
      frame.put(point.x, point.y, text, Style { ..Tone.plain.style, italic: true })
    }
  }

  (first, end) = near_view(app, column.spots, spot => spot.row)
  for index in first..end { draw_spot(app, Place { column: at, index }, edit frame) }
}

// Names the parents that no solid line leads to.
fn heading(app: App, family: Family) -> Text {
  match family.hangs_from {
    none => "♀ {short_name(app, family.seed)} × ♂ {short_name(app, family.pollen)}"
    _ if family.seed == family.pollen => "× itself"
    some(:seed) => "× ♂ {short_name(app, family.pollen)}"
    some(:pollen) => "× ♀ {short_name(app, family.seed)}"
  }
}

fn short_name(app: App, palm: PalmId?) -> Text {
  names.shorten(app.pedigree.palms[palm else return "unknown"].name, app.camera.ruler.label_width)
}

fn label(app: App, spot: Spot) -> Text {
  size = spot.palms.size
  if app.zoom.shows_names {
    if spot.is_collapsed() {
      size.with_noun("palm", "palms")
    } else {
      short_name(app, spot.palms[0])
    }
  } else if size >= 100_000 {
    "big"
  } else if size >= 1000 {
    "{size / 1000}k"
  } else if spot.is_collapsed() {
    "{size}"
  } else {
    ""
  }
}

// This counts the space after the label, if there is a label.
fn label_width(app: App, spot: Spot) -> Size {
  width = tui.display_width(label(app, spot))
  if width == 0 { 0 } else { width + 1 }
}

fn unlit_symbol_and_style(pedigree: Pedigree, palm: PalmId) -> (Str, Style) {
  if pedigree.loop_of(palm) is not none { ("↻", warning_style) } else { ("○", Style {}) }
}

fn symbol_and_style(app: App, spot: Spot) -> (Str, Style) {
  if spot.is_collapsed() { return ("▤", Style { color: :green }) }
  palm = spot.palms[0]
  light =
    app.highlight.lights.get(palm) else return unlit_symbol_and_style(app.pedigree.value, palm)
  symbol = match (app.marks.a == palm, app.marks.b == palm) {
    (true, true) => "⊗"  // as breeders write a selfing
    (true, false) => "A"
    (false, true) => "B"
    (false, false) => symbol_of(light)
  }

  (symbol, tone_of(light).style)
}

fn draw_spot(app: App, place: Place, edit frame: Frame) {
  spot = app.layout.spot(place)
  (symbol, style) = symbol_and_style(app, spot)
  point = app.camera.point_of(app.layout.value, place)
  text = "{symbol} {label(app, spot)}"
  is_selected = place == app.cursor_place()

  // The space keeps passing lines off the label.
  frame.put(point.x + tui.display_width(text.trim_end()), point.y, " ", Style {})
  frame.put(point.x, point.y, text.trim_end(), Style { ..style, reverse: is_selected })
}
