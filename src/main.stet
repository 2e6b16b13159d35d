// palmmap FILE [--list CROSSES]
//
// Reads a pedigree, and shows it on the terminal until the user quits.
import cli
import io
import screen_io { ScreenIo }
import terminal
import extra/term_ui as ui
import ./app { App }
import ./list_file { ListFile }
import ./records
import ./view

// Shows a pedigree of palms as a map. FILE is a CSV with the columns palm, seed parent and pollen
// parent. An optional column, pollen candidate, says yes for the palms to rank as pollen.
data Options {
  file: cli.File,
  list: cli.File?,  // open this crossing list, or start it
}

Options is cli.Cli { file as "FILE", list as "--list CROSSES" }

// How long the program has to finish after a signal such as SIGTERM.
const time_to_stop = 5s

// Takes over the terminal, runs the view until it ends, and then puts the terminal back.
fn run_on_screen(edit app: App) -> ui.Ending {
  (ending, received) = terminal.full_screen(time_to_stop, screen => with ScreenIo = screen.io() {
    // This waits until there's a screen, so that she's told of it.
    app.save_fresh_figures()

    // Without the mouse, the terminal lets her select a figure and copy it.
    ui.run(
      edit app,
      ui.Options { uses_mouse: false },
      (edit draft, edit provider) => with ui.View = edit provider { view.show(edit draft) },
    )
  })

  // If a signal stopped the program, it exits by that signal once main has returned.
  if received is some(signal) { Signals.exit_with_signal(signal) }
  ending
}

fn main() -> u8 {
  // Nothing is written but the crossing list.
  claim never uses files except [files.read, ListFile.save]

  options = cli.read<Options>("palmmap") catch e { return cli.report(e) }
  pedigree = records.read(io.read_text(options.file.path())) catch e {
    return io.report(1, "palmmap: can't read the pedigree: {e}")
  }

  list = options.list.map(
    file => ListFile.open(file.path(), options.file.path(), pedigree)
  ) catch e {
    return io.report(1, "palmmap: can't read the crossing list: {e}")
  }

  var app = App(pedigree, list)
  ending = run_on_screen(edit app) catch e {
    return io.report(1, "palmmap: can't use the terminal: {e}")
  }

  match ending {
    :quit => 0
    :interrupted => 130  // as a shell reports Ctrl-C
  }
}
