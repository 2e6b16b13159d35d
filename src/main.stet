// palmmap FILE
//
// Reads a pedigree, and shows it on the terminal until the user quits.
import cli
import io
import screen_io { ScreenIo }
import terminal
import extra/term_ui as ui
import ./app { App }
import ./records
import ./view

// Shows a pedigree of palms as a map. FILE is a CSV with the columns palm, seed parent and pollen
// parent.
data Options { file: cli.File }

Options is cli.Cli { file as "FILE" }

// How long the program has to finish after a signal such as SIGTERM.
const time_to_stop = 5s

// Takes over the terminal, runs the view until it ends, and then puts the terminal back.
fn run_on_screen(edit app: App) -> ui.Ending {
  (ending, received) = terminal.full_screen(time_to_stop, screen => with ScreenIo = screen.io() {
    // Without the mouse, the terminal lets her select a figure and copy it.
    ui.run(
      edit app,
      ui.Options { uses_mouse: false },
      (edit draft, edit provider) => with ui.View = edit provider { view.show(edit draft) },
    )
  })

  // If a signal stopped the program, it exits by that signal once main has returned.
  if received is some(signal) { Signals.exit_with_signal(signal) }
  ending
}

fn main() -> u8 {
  // Her records are never changed.
  claim never uses files except [files.read]

  options = cli.read<Options>("palmmap") catch e { return cli.report(e) }
  pedigree = records.read(io.read_text(options.file.path())) catch e {
    return io.report(1, "palmmap: can't read the pedigree: {e}")
  }

  var app = App(pedigree)
  ending = run_on_screen(edit app) catch e {
    return io.report(1, "palmmap: can't use the terminal: {e}")
  }

  match ending {
    :quit => 0
    :interrupted => 130  // as a shell reports Ctrl-C
  }
}
