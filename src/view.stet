// How the screen is divided, and what each key does.
import extra/term_ui as ui
import extra/tui { Run, Style }
import ./app { App, Move }
import ./finder { Finder }
import ./help
import ./map
import ./marks { Mark }
import ./pedigree { PalmId }
import ./problems { warning_style }
import ./sheet { Tone }
import ./strip

// Two names of this width leave room for the inbreeding in a row of 80 columns.
const marked_name_width = 18

const title_rows = 1

// This runs again after every key, so change the state only inside a handler.
pub fn show(edit app: App) {
  // These come first, so that Page Up and Page Down go to the map and not to the strip.
  handle_keys(edit app)
  ui.styled_text(summary(app), wraps: false)
  app.problems.value.show_banner()
  ui.row(() => {
    show_map(edit app)
    ui.separator()
    strip.show(app)
  })

  show_status(app)
  show_dialog(edit app)
}

fn show_dialog(edit app: App) {
  (pedigree, problems) = (app.pedigree, app.problems)
  outcome = match edit app.dialog {
    :closed => return
    :help => help.show()
    :find(finder) => finder.show(pedigree.value)
    :problems(selected) => problems.value.show_report(pedigree.value, edit selected)
  }

  if outcome is :chosen(palm) { app.go_to(palm) }
  if outcome is not :still_open { app.dialog = :closed }
}

// The top row, which has the marks and what comes of crossing them.
fn summary(app: App) -> List<Run> {
  marks: List<Run> = [
    mark_run(app, :a, app.marks.a),
    Run { text: "  ×" },
    mark_run(app, :b, app.marks.b),
  ]
  cross = app.cross else return marks
  chance = cross.inbreeding
    else return marks + [Run { text: "   no figures, because of a loop", style: warning_style }]

  shared = app.highlight.shared.size.with_noun("shared ancestor", "shared ancestors")
  marks + [
    Run {
      text: "   expected inbreeding {chance.percent()}   ◆ {shared}",
      style: Tone.shared.style,
    },
  ]
}

fn mark_run(app: App, mark: Mark, marked: PalmId?) -> Run {
  letter = mark.name.upper_ascii()
  palm = marked
    else return Run { text: " {letter}: press {mark.name} on a palm", style: Style { dim: true } }
  name = tui.truncate(app.pedigree.palms[palm].name, marked_name_width)
  Run { text: " {letter}: {name}", style: map.tone_of(:line_to(mark)).style }
}

fn show_status(app: App) {
  if not app.notice.is_empty() {
    return ui.label(" {app.notice}", style: Style { bold: true })
  }

  palms = if app.is_focused {
    "Marked ancestry"
  } else {
    app.pedigree.palms.size.with_noun("palm", "palms")
  }

  ui.row(style: Style { dim: true }, () => {
    ui.label(" {palms} · {app.zoom.title}", width: :fill)
    ui.label("-+ zoom  / find  ? keys  q quit ")
  })
}

// A new size can move the camera, so nothing is drawn until the app has been told of it.
fn show_map(edit app: App) {
  ui.with_size((columns, rows) => {
    app.resize(columns, max(rows - title_rows, 0))
    ui.canvas(height: :fixed(title_rows), (edit frame) => map.draw_titles(app, edit frame))
    ui.canvas((edit frame) => map.draw(app, edit frame))
  })
}

table Direction | arrow: tui.Key | letter: Char | capital: Char | move: Move | x: Int | y: Int {
  left          | :left          | 'h'          | 'H'           | :left      | -1     | 0
  down          | :down          | 'j'          | 'J'           | :down      | 0      | 1
  up            | :up            | 'k'          | 'K'           | :up        | 0      | -1
  right         | :right         | 'l'          | 'L'           | :right     | 1      | 0
}

fn is_typed(char: Char) -> Bool { ui.is_pressed(:char(char)) }

fn handle_keys(edit app: App) {
  ui.intercept_keys(_ => {
    app.notice.clear()
    false
  })

  for way in Direction.all {
    if ui.is_pressed(way.arrow) or is_typed(way.letter) { app.move_cursor(way.move) }
    if ui.is_pressed(way.arrow, mods: :shift) or is_typed(way.capital) { app.pan(way.x, way.y) }
  }

  if ui.is_pressed(:page_up) { app.move_cursor(:page_up) }
  if ui.is_pressed(:page_down) { app.move_cursor(:page_down) }
  if ui.is_pressed(:home) { app.move_cursor(:top) }
  if ui.is_pressed(:end) { app.move_cursor(:bottom) }
  if is_typed('-') { app.zoom_out(1) }
  if is_typed('+') or is_typed('=') { app.zoom_out(-1) }
  if is_typed('a') { app.toggle_mark(:a) }
  if is_typed('b') { app.toggle_mark(:b) }
  if is_typed('c') { app.clear_marks() }
  if ui.is_pressed(:tab) { app.strip_follows_cursor = not app.strip_follows_cursor }
  if is_typed('f') { app.toggle_focus() }
  if is_typed('n') { app.go_to_next_shared_ancestor() }
  if is_typed('s') { app.go_to_parent(:seed) }
  if is_typed('p') { app.go_to_parent(:pollen) }
  if is_typed('/') { app.dialog = :find(Finder()) }
  if is_typed('!') { app.dialog = :problems(0) }
  if is_typed('?') { app.dialog = :help }
  if is_typed('q') { ui.quit() }
}
