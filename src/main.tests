// These tests run the real main on a fake terminal. Time is simulated, so waiting takes no time.
import file_details
import sockets { FakeSignals }
import system { FakeDisk, FakeEnv, FakeLog, FakeStdin, FakeStdout }
import unix { FakeTerminal }
import ./gardens { season_list, season_rows, sibs_rows }
import ./saved_lists { list_path, put_list, saved_list }

fn disk_with_garden() -> FakeDisk {
  var disk = FakeDisk.new()
  disk.files["garden.csv"] = copy "palm,seed parent,pollen parent\nTenera,Dura,Pisifera\n".bytes
  disk
}

with Env = FakeEnv { vars: Map(), arguments: ["garden.csv"] },
  Fs, Disk, FileInfo, FileControl = disk_with_garden(),
  Log = FakeLog.new(),
  Signals = FakeSignals.new(),
  Stdin = FakeStdin { input: [], stays_open: true },
  Stdout, Console = FakeStdout.new(),
  Terminal = FakeTerminal.new()

test "q quits, and the terminal is put back" {
  // If the q were lost, the program would rightly keep running.
  run_as_written()
  Stdin.after(1s, "-")
  Stdin.after(2s, "q")
  expect main() == 0 and Terminal.mode is :normal
  expect Stdout.out.contains("Tenera")
}

test "Ctrl-C isn't a success" {
  run_as_written()
  Stdin.after(1s, "\x03")
  expect main() == 130
}

test "the terminal is put back after SIGTERM" {
  run_as_written()  // If the signal were lost, the program would rightly keep running.
  Signals.after(1s, :term)
  _ = main()
  expect Terminal.mode is :normal and Signals.exit_signal == :term
}

test "it says so if there's no terminal" {
  Terminal.attached = false
  expect main() == 1 and Log.lines.any(line => line.contains("can't use the terminal"))
}

test "a file that contradicts itself is refused, with its lines" {
  Fs.files["garden.csv"].extend("Tenera,Dura,Dura\n")
  expect main() == 1
  expect Log.lines
    == ["palmmap: can't read the pedigree: line 3: Tenera has different parents on line 2"]
}

test "a wrong answer for pollen candidate is refused, with its line" {
  Fs.files["garden.csv"] =
    copy "{season_rows}\n{each("D2,Deli,AVROS,no", "D3,Deli,AVROS,maybe")}".bytes
  Terminal.attached = false  // If the file were accepted, the program would wait for a key.
  expect main() == 1 and Log.lines.any(line => line.contains("line 11: "))
}

test "a palm that's named by a word for an unknown parent is refused" {
  Fs.files["garden.csv"].extend("None,Deli,\n")
  Terminal.attached = false  // If the file were accepted, the program would wait for a key.
  expect main() == 1 and Log.lines.any(line => line.contains("line 3: the palm has no name"))
}

test "a file in which ditto marks would swallow a row is refused, with the first one's line" {
  Fs.files["garden.csv"] = copy each(
    """
      palm,seed parent,pollen parent,notes
      Deli,,,
      AVROS,,,
      D1,Deli,AVROS,tall
      D2,Deli,AVROS,"
      D3,Deli,AVROS,"
      E1,D1,D3,
      """,
    """
      palm,seed parent,pollen parent
      Deli,,
      AVROS,,
      D1,Deli,AVROS
      D2,",AVROS
      D3,",AVROS
      """,
  ).bytes
  Terminal.attached = false  // If the file were accepted, the program would wait for a key.
  expect main() == 1
  expect Log.lines.any(line => line.contains("line 5: ") and line.contains("like a ditto mark"))
}

test "a saved ditto mark, or a row that has run into headings, is refused with its line" {
  (row, words) = each(
    (`D2,"""",""""`, "like a ditto mark"),
    ("D2,Deli,palm,seed parent,pollen parent", "a row and headings may have run together"),
  )
  Fs.files["garden.csv"] = copy sibs_rows.replace("D2,Deli,AVROS", row).bytes
  Terminal.attached = false  // If the file were accepted, the program would wait for a key.
  expect main() == 1 and Log.lines.any(line => line.contains("line 5: ") and line.contains(words))
}

test "a ditto mark that would swallow rows is named before any fault but an earlier ditto mark" {
  (rows, line) = each(("A,,\nB,A", 4), ("A,,\nB,A,”", 3), ("A,\nB,A,”", 4))
  io.save("garden.csv", "palm,seed parent,pollen parent\n{rows}\nC,A,\"\nD,A,\"\n")
  Terminal.attached = false  // If the file were accepted, the program would wait for a key.
  expect main() == 1
  expect Log.lines.any(said => said.contains("line {line}: ") and said.contains("a ditto mark"))
}

test "the disk is left as it was, whether the file is shown or refused" {
  run_as_written()
  row = each("Tenera,Dura,Pisifera\n", "Tenera,Tenera,Pisifera\n")
  Fs.files["garden.csv"].extend(row)
  before = copy Fs.files
  Stdin.after(1s, "alb-fq")
  _ = main()
  expect Fs.files == before
}

test "a missing file is reported" {
  Fs.files.clear()
  expect main() == 1 and Log.lines.any(line => line.contains("no such file"))
}

// ## The crossing list

fn start_with_list(garden: Str, list: Text?) {
  run_as_written()
  Env.arguments = ["garden.csv", "--list", list_path]
  io.save("garden.csv", garden)
  put_list(list)
}

test "x starts the list with the marked cross" {
  start_with_list(season_rows, none)
  Stdin.after(1s, "/D2\ra/H1\rbx")
  Stdin.after(2s, "q")
  expect main() == 0 and saved_list() == "seed parent,pollen parent,inbreeding\nD2,H1,0.125\n"
  expect io.read_text("garden.csv") == season_rows
}

test "a list whose figures have changed is saved again, and she's told how many" {
  (row, figure) = each(("H1,Deli,AVROS", "0.25"), ("H1,H1,LaMe", ""))
  start_with_list(season_rows.replace("H1,Deli,LaMe", row), season_list)
  Stdin.after(1s, "q")
  expect main() == 0 and saved_list() == season_list.replace("0.125", figure)
  expect Stdout.out.contains("2 figures changed, and the crossing list was saved again.")
}

test "she's told if the new figures can't be saved" {
  stale = season_list.replace("L1,0", "L1,0.5")
  start_with_list(season_rows, stale)
  Fs.free_bytes = 0
  Stdin.after(1s, "q")
  expect main() == 0 and saved_list() == stale
  expect Stdout.out.contains("1 figure changed, but the list wasn't saved: ")
}

test "a list isn't written if its figures are right, or if there's no screen to tell her on" {
  has_screen = each(true, false)
  text = if has_screen { season_list.lower_ascii() } else { season_list.replace("0.125", "") }
  start_with_list(season_rows, text)
  Terminal.attached = has_screen
  Stdin.after(1s, "q")
  _ = main()
  expect saved_list() == text and not Stdout.out.contains("changed")
}

test "a list opens with a blank row above its headings, and isn't written" {
  text = ",,\nseed parent,pollen parent,inbreeding\nD1,D2,0.25\n"
  start_with_list(sibs_rows, text)
  Stdin.after(1s, "v")
  Stdin.after(2s, "qq")
  expect main() == 0 and saved_list() == text
  expect Stdout.out.contains("Mean of 1 cross") and Stdout.out.contains("D1 × D2")
}

test "a wrong list is refused with its line, and neither file changes" {
  (row, path, line) = each(
    ("D9,L1,0", list_path, 5),
    ("d1, h1 ,0.125", list_path, 5),
    ("", "garden.csv", 1),
    ("", "link.csv", 1),
  )
  start_with_list(season_rows, "{season_list}{row}\n")
  file_details.make_symlink("garden.csv", "link.csv")
  Env.arguments[2] = path
  before = copy Fs.files
  expect main() == 1 and Fs.files == before
  expect Log.lines[0].starts_with("palmmap: can't read the crossing list: line {line}: ")
}
