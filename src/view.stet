// How the screen is divided, and what each key does.
import extra/term_ui as ui
import extra/tui { Style }
import ./app { App, Move }
import ./map
import ./strip

// This runs again after every key, so change the state only inside a handler.
pub fn show(edit app: App) {
  // These come first, so that Page Up and Page Down go to the map and not to the strip.
  handle_keys(edit app)
  ui.row(() => {
    show_map(edit app)
    ui.separator()
    strip.show(app)
  })

  ui.label(
    " {app.pedigree.palms.size.with_noun("palm", "palms")} · {app.zoom.title}",
    style: Style { reverse: true },
  )
}

fn show_map(edit app: App) {
  ui.column(() => {
    ui.canvas(height: :fixed(1), (edit frame) => map.draw_titles(app, edit frame))
    ui.with_size((columns, rows) => {
      app.resize(columns, rows)
      ui.canvas((edit frame) => map.draw(app, edit frame))
    })
  })
}

table Direction | arrow: tui.Key | letter: Char | capital: Char | move: Move | x: Int | y: Int {
  left          | :left          | 'h'          | 'H'           | :left      | -1     | 0
  down          | :down          | 'j'          | 'J'           | :down      | 0      | 1
  up            | :up            | 'k'          | 'K'           | :up        | 0      | -1
  right         | :right         | 'l'          | 'L'           | :right     | 1      | 0
}

fn is_typed(char: Char) -> Bool { ui.is_pressed(:char(char)) }

fn handle_keys(edit app: App) {
  for way in Direction.all {
    if ui.is_pressed(way.arrow) or is_typed(way.letter) { app.move_cursor(way.move) }
    if ui.is_pressed(way.arrow, mods: :shift) or is_typed(way.capital) { app.pan(way.x, way.y) }
  }

  if ui.is_pressed(:page_up) { app.move_cursor(:page_up) }
  if ui.is_pressed(:page_down) { app.move_cursor(:page_down) }
  if ui.is_pressed(:home) { app.move_cursor(:top) }
  if ui.is_pressed(:end) { app.move_cursor(:bottom) }
  if is_typed('-') { app.zoom_out(1) }
  if is_typed('+') or is_typed('=') { app.zoom_out(-1) }
  if is_typed('q') { ui.quit() }
}
