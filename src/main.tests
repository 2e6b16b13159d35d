// These tests run the real main on a fake terminal. Time is simulated, so waiting takes no time.
import sockets { FakeSignals }
import system { FakeDisk, FakeEnv, FakeLog, FakeStdin, FakeStdout }
import unix { FakeTerminal }
import ./gardens { season_rows }

fn disk_with_garden() -> FakeDisk {
  var disk = FakeDisk.new()
  disk.files["garden.csv"] = copy "palm,seed parent,pollen parent\nTenera,Dura,Pisifera\n".bytes
  disk
}

with Env = FakeEnv { vars: Map(), arguments: ["garden.csv"] },
  Fs, Disk = disk_with_garden(),
  Log = FakeLog.new(),
  Signals = FakeSignals.new(),
  Stdin = FakeStdin { input: [], stays_open: true },
  Stdout, Console = FakeStdout.new(),
  Terminal = FakeTerminal.new()

test "q quits, and the terminal is put back" {
  // If the q were lost, the program would rightly keep running.
  run_as_written()
  Stdin.after(1s, "-")
  Stdin.after(2s, "q")
  expect main() == 0 and Terminal.mode is :normal
  expect Stdout.out.contains("Tenera")
}

test "Ctrl-C isn't a success" {
  run_as_written()
  Stdin.after(1s, "\x03")
  expect main() == 130
}

test "the terminal is put back after SIGTERM" {
  run_as_written()  // If the signal were lost, the program would rightly keep running.
  Signals.after(1s, :term)
  _ = main()
  expect Terminal.mode is :normal and Signals.exit_signal == :term
}

test "it says so if there's no terminal" {
  Terminal.attached = false
  expect main() == 1 and Log.lines.any(line => line.contains("can't use the terminal"))
}

test "a file that contradicts itself is refused, with its lines" {
  Fs.files["garden.csv"].extend("Tenera,Dura,Dura\n")
  expect main() == 1
  expect Log.lines
    == ["palmmap: can't read the pedigree: line 3: Tenera has different parents on line 2"]
}

test "a wrong answer for pollen candidate is refused, with its line" {
  Fs.files["garden.csv"] =
    copy "{season_rows}\n{each("D2,Deli,AVROS,no", "D3,Deli,AVROS,maybe")}".bytes
  Terminal.attached = false  // If the file were accepted, the program would wait for a key.
  expect main() == 1 and Log.lines.any(line => line.contains("line 11: "))
}

test "a palm that's named by a word for an unknown parent is refused" {
  Fs.files["garden.csv"].extend("None,Deli,\n")
  Terminal.attached = false  // If the file were accepted, the program would wait for a key.
  expect main() == 1 and Log.lines.any(line => line.contains("line 3: the palm has no name"))
}

test "a file in which ditto marks would swallow a row is refused, with the first one's line" {
  Fs.files["garden.csv"] = copy each(
    """
      palm,seed parent,pollen parent,notes
      Deli,,,
      AVROS,,,
      D1,Deli,AVROS,tall
      D2,Deli,AVROS,"
      D3,Deli,AVROS,"
      E1,D1,D3,
      """,
    """
      palm,seed parent,pollen parent
      Deli,,
      AVROS,,
      D1,Deli,AVROS
      D2,",AVROS
      D3,",AVROS
      """,
  ).bytes
  Terminal.attached = false  // If the file were accepted, the program would wait for a key.
  expect main() == 1
  expect Log.lines.any(line => line.contains("line 5: ") and line.contains("like a ditto mark"))
}

test "the disk is left as it was, whether the file is shown or refused" {
  run_as_written()
  row = each("Tenera,Dura,Pisifera\n", "Tenera,Tenera,Pisifera\n")
  Fs.files["garden.csv"].extend(row)
  before = copy Fs.files
  Stdin.after(1s, "alb-fq")
  _ = main()
  expect Fs.files == before
}

test "a missing file is reported" {
  Fs.files.clear()
  expect main() == 1 and Log.lines.any(line => line.contains("no such file"))
}
