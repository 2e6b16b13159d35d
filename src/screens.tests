// Screens for the other tests. A Session runs the view with no terminal.
import extra/term_ui as ui
import extra/tui { Frame }
import ./app { App }
import ./pedigree { Pedigree }
import ./view

// This has room for three generations beside the strip.
const wide_screen = (100, 24)

pub fn render(edit session: ui.Session, edit app: App) -> Frame {
  session.render((edit provider) => with ui.View = edit provider { view.show(edit app) })
}

pub fn frame_after(take garden: Pedigree, keys: Str, size: (Int, Int) = wide_screen) -> Frame {
  var app = App(garden)
  type_into(edit app, keys, size)
}

pub fn type_into(edit app: App, keys: Str, size: (Int, Int) = (80, 24)) -> Frame {
  var session = ui.Session.new(size)
  _ = render(edit session, edit app)
  session.send_keys(keys, uses_alt: false)
  render(edit session, edit app)
}

pub fn text_after(garden: Pedigree, keys: Str, size: (Int, Int) = wide_screen) -> Text {
  frame_after(garden, keys, size).text()
}

pub fn under_cursor(garden: Pedigree, keys: Str) -> Text {
  ui.highlighted_text(frame_after(garden, keys)).lines()[0]
}

// The first rows of the map, with its titles.
pub fn map_rows(garden: Pedigree, keys: Str, count: Size) -> Text {
  lines = text_after(garden, keys).lines()[1..=count]
  lines.map(line => Text(tui.truncate(line, 61).trim_suffix("…").trim_end())).join("\n")
}

pub fn strip_text(garden: Pedigree, keys: Str) -> Text {
  strip_rows(frame_after(garden, keys)).join("\n").trim_end()
}

// The rows of the strip, with their runs of spaces closed up.
pub fn strip_rows(frame: Frame) -> List<Text> {
  border = frame.columns - 37
  var rows = List<Text>()
  for line in frame.text().lines() {
    chars = line.char_list()
    if chars.get(border) != '│' { continue }
    rows.push(chars[border + 1..].map(char => "{char}").join("").words().list().join(" "))
  }

  rows
}

// The counts of recorded ancestors that stand out, in a color and also on a screen that has none.
pub fn counts_that_stand_out(frame: Frame) -> List<Text> {
  frame.runs()
    .flat_map(row => row.filter(run => run.style.color != :usual and run.style.bold))
    .filter(run => run.text.contains("/14") and not run.style.dim)
    .map(run => Text(run.text.trim()))
}

// The rows inside a dialog's border, with their runs of spaces closed up, and without blank ones.
pub fn dialog_rows(frame: Frame) -> List<Text> {
  lines = frame.text().lines()
  top = lines.find_where(line => line.contains("╭")) else return []
  border = lines[top].char_list()
  (left, right) = (border.find('╭') else return [], border.find('╮') else return [])
  var rows = List<Text>()
  for line in lines[top + 1..] {
    chars = line.char_list()
    if chars[left] == '╰' { break }
    inside = chars[left + 1..right].filter(char => char != '┃').map(char => "{char}").join("")
    if not inside.is_blank() { rows.push(inside.words().list().join(" ")) }
  }

  rows
}

pub fn bottom_row_after(edit app: App, keys: Str) -> Text {
  type_into(edit app, keys).text().lines()[23]
}

// The rows of crosses that v shows, without what's beside them.
pub fn crosses_after(edit app: App, keys: Str) -> List<Text> {
  rows = dialog_rows(type_into(edit app, keys))
  rows[1..rows.size - 1].map(row => Text(row.cut_text("│").0.trim())).filter(row => row != "")
}
