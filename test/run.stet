// Types into the built program, PROGRAM, on a terminal of its own, and checks what it draws and
// saves for a pedigree of a million palms.
import exec
import io
import net
import tasks
import extra/tui

// Plays the program's output on `screen`, which is a terminal emulator, until that shows `text`.
fn wait_for(terminal: net.Conn, edit screen: tui.Pane, text: Str) {
  while not screen.frame(0).text().contains(text) {
    output = tasks.limit_waits(60s, () => terminal.next()) catch _ { none }
    _ = screen.push(output else panic("it didn't show {text}, but {screen.frame(0).text()}"))
  }
}

const generations = 10
const palms_per_generation = 100_000
const families_per_generation = 500

// Each family is bred from two full sibs of the family before it, back to the same two founders.
fn huge_garden() -> Text {
  var rows = "palm,seed parent,pollen parent\nG0-0,,\nG0-1,,\n"
  for generation in 1..=generations {
    for palm in 0..palms_per_generation {
      seed = if generation == 1 { 0 } else { palm / 2 % families_per_generation * 2 }
      rows.add("G{generation}-{palm},G{generation - 1}-{seed},G{generation - 1}-{seed + 1}\n")
    }
  }

  rows
}

fn main() {
  program = Env.get("PROGRAM") else panic("PROGRAM isn't set")
  options = exec.Start {
    input: :terminal,
    output: :terminal,
    rows: 24,
    columns: 120,
    input_permit: exec.any_input(),
  }

  io.save("garden.csv", huge_garden())
  :started(child) =
    exec.start("{program} garden.csv --list crosses.csv", options) else panic("it didn't start")
  terminal = Exec.stream(child, :input) else panic("it has no terminal")
  var screen = tui.Pane.new(120, 24, 0)
  wait_for(terminal, edit screen, "1,000,002 palms")
  wait_for(terminal, edit screen, "Recorded 0/14")

  // This is the tenth term of Wright's series for crosses of full sibs.
  terminal.add("/G10-0\ra/G10-1\rb".bytes)
  wait_for(terminal, edit screen, "1815/2048")
  wait_for(terminal, edit screen, "20 shared ancestors")
  terminal.add("-".bytes)
  wait_for(terminal, edit screen, "▤ 198 palms")

  // Every palm is a candidate, and the mother herself comes last.
  terminal.add("r\x1b[Fx".bytes)
  wait_for(terminal, edit screen, "14/14     1 ✓ listed")
  terminal.add("qv".bytes)
  wait_for(terminal, edit screen, "Mean of 1 cross")

  // The cross keeps its row when it's removed, and a second x puts it back.
  terminal.add("x".bytes)
  wait_for(terminal, edit screen, "removed")
  terminal.add("x".bytes)
  wait_for(terminal, edit screen, "Mean of 1 cross")
  if io.read_text("crosses.csv")
      != "seed parent,pollen parent,inbreeding\nG10-1,G10-1,0.9296875\n" {
    panic("it saved {io.read_text("crosses.csv")}")
  }

  terminal.add("qq".bytes)

  // Read to the end, since it can't end while the terminal's buffer is full.
  while tasks.limit_waits(60s, () => terminal.next()) is not none {}
  if not exec.wait_for_end(child) is :exited(0) { panic("it didn't end cleanly") }
}
