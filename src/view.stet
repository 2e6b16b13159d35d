// How the screen is divided, and what each key does.
import extra/term_ui as ui
import extra/tui { Run, Style }
import ./app { App, Move }
import ./crosses { Crosses, Pair }
import ./crosses_dialog
import ./finder { Finder }
import ./help
import ./map
import ./marks { Mark }
import ./names
import ./pedigree { PalmId }
import ./problems_dialog
import ./ranking_dialog
import ./sheet { Tone }
import ./strip
import ./styles { warning_style }

// On a narrow screen, the two marked names keep this many columns, even if the inbreeding is cut.
const least_room_for_names = 18

const title_rows = 1

// This runs again after every key, so change the state only inside a handler.
pub fn show(edit app: App) {
  // These come first, so that Page Up and Page Down go to the map and not to the strip.
  handle_keys(edit app)
  ui.with_size(
    height: :fixed(1),
    (columns, _) => ui.styled_text(summary(app, columns), wraps: false),
  )
  problems_dialog.show_banner(app.problems.value)
  ui.row(() => {
    show_map(edit app)
    ui.separator()
    strip.show(app)
  })

  show_status(app)
  show_dialog(edit app)
}

fn show_dialog(edit app: App) {
  (pedigree, problems, list) = (app.pedigree, app.problems, app.list)
  listed = list?.crosses else Crosses()
  var dialog = copy app.dialog
  outcome = match edit dialog {
    :closed => return
    :help => help.show()
    :find(finder) => finder.show(pedigree.value)
    :problems(selected) => problems_dialog.show(pedigree.value, problems.value, edit selected)
    :ranking(ranking) => ranking_dialog.show(pedigree.value, listed, app.notice, edit ranking)
    :crosses(view) => crosses_dialog.show(pedigree.value, app.notice, edit view)
  }

  app.set_dialog(dialog)
  match outcome {
    :still_open => return
    :toggled_cross(pair) => return app.toggle_cross(pair)
    :toggled_row(pair) => return app.toggle_row(pair)
    :canceled => {}
    :chosen(palm) => app.go_to(palm)
    :chosen_pair(pair) => app.mark_pair(pair)
  }

  app.set_dialog(:closed)
}

// The top row, which has the marks and what comes of crossing them. The inbreeding has the first
// call on its room, then the names, and last the count of shared ancestors.
fn summary(app: App, columns: Size) -> List<Run> {
  (a, b) = (name_run(app, :a, app.marks.a), name_run(app, :b, app.marks.b))
  figure = figure_run(app)
  after_labels = columns - " A:   × B: ".char_count()

  // A row that's too long gives its last column to an ellipsis.
  least_room = (after_labels - 1).clamp(0, least_room_for_names)
  room = max(after_labels - tui.display_width(figure.text), least_room)
  (short_a, short_b) = names.shorten_both(a.text, b.text, room)
  var runs: List<Run> = [
    Run { text: " A: {short_a}", style: a.style },
    Run { text: "  ×" },
    Run { text: " B: {short_b}", style: b.style },
    figure,
  ]

  has_room_left = runs.sum(run => tui.display_width(run.text)) < columns
  if has_room_left and app.offspring?.inbreeding is not none {
    shared = app.highlight.shared.size.with_noun("shared ancestor", "shared ancestors")
    runs.push(Run { text: "   ◆ {shared}", style: Tone.shared.style })
  }

  runs
}

fn name_run(app: App, mark: Mark, marked: PalmId?) -> Run {
  palm = marked else return Run { text: "press {mark.name} on a palm", style: Style { dim: true } }
  Run { text: app.pedigree.palms[palm].name, style: map.tone_of(:line_to(mark)).style }
}

fn figure_run(app: App) -> Run {
  offspring = app.offspring else return Run { text: "" }
  chance = offspring.inbreeding
    else return Run { text: "   no figures, because of a loop", style: warning_style }
  Run { text: "   expected inbreeding {chance.percent()}", style: Tone.shared.style }
}

fn show_status(app: App) {
  if not app.notice.is_empty() and app.dialog is :closed {
    return ui.label(" {app.notice}", style: Style { bold: true })
  }

  palms = if app.is_focused {
    "Marked ancestry"
  } else {
    app.pedigree.palms.size.with_noun("palm", "palms")
  }

  ui.row(style: Style { dim: true }, () => {
    ui.label(" {palms} · {app.zoom.title}", width: :fill)
    if (app.list, app.marked_pair()) is (some(list), some(pair)) {
      ui.label(if list.crosses.has(pair) { "✓ A × B is listed" } else { "A × B isn't listed" })
    } else {
      ui.label("-+ zoom  / find")
    }

    ui.label("  ? keys  q quit ")
  })
}

// A new size can move the camera, so nothing is drawn until the app has been told of it.
fn show_map(edit app: App) {
  ui.with_size((columns, rows) => {
    app.resize(columns, max(rows - title_rows, 0))
    ui.canvas(height: :fixed(title_rows), (edit frame) => map.draw_titles(app, edit frame))
    ui.canvas((edit frame) => map.draw(app, edit frame))
  })
}

table Direction | arrow: tui.Key | letter: Char | capital: Char | move: Move | x: Int | y: Int {
  left          | :left          | 'h'          | 'H'           | :left      | -1     | 0
  down          | :down          | 'j'          | 'J'           | :down      | 0      | 1
  up            | :up            | 'k'          | 'K'           | :up        | 0      | -1
  right         | :right         | 'l'          | 'L'           | :right     | 1      | 0
}

fn is_typed(char: Char) -> Bool { ui.is_pressed(:char(char)) }

fn handle_keys(edit app: App) {
  ui.intercept_keys(_ => {
    app.notice.clear()
    false
  })

  for way in Direction.all {
    if ui.is_pressed(way.arrow) or is_typed(way.letter) { app.move_cursor(way.move) }
    if ui.is_pressed(way.arrow, mods: :shift) or is_typed(way.capital) { app.pan(way.x, way.y) }
  }

  if ui.is_pressed(:page_up) { app.move_cursor(:page_up) }
  if ui.is_pressed(:page_down) { app.move_cursor(:page_down) }
  if ui.is_pressed(:home) { app.move_cursor(:top) }
  if ui.is_pressed(:end) { app.move_cursor(:bottom) }
  if is_typed('-') { app.zoom_out(1) }
  if is_typed('+') or is_typed('=') { app.zoom_out(-1) }
  if is_typed('a') { app.toggle_mark(:a) }
  if is_typed('b') { app.toggle_mark(:b) }
  if is_typed('c') { app.clear_marks() }
  if ui.is_pressed(:tab) { app.strip_follows_cursor = not app.strip_follows_cursor }
  if is_typed('f') { app.toggle_focus() }
  if is_typed('n') { app.go_to_next_shared_ancestor() }
  if is_typed('s') { app.go_to_parent(:seed) }
  if is_typed('p') { app.go_to_parent(:pollen) }
  if is_typed('r') { app.rank_pollen() }
  if is_typed('x') { app.toggle_cross(app.marked_pair()) }
  if is_typed('v') { app.view_list() }
  if is_typed('/') { app.set_dialog(:find(Finder())) }
  if is_typed('!') { app.set_dialog(:problems(0)) }
  if is_typed('?') { app.set_dialog(:help) }
  if is_typed('q') { ui.quit() }
}
