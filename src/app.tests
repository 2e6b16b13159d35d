// These keep a crossing list from the keyboard, on a screen of 80 by 24, and read what's saved.
import system { FakeDisk }
import ./gardens { season, season_list, season_with_loop }
import ./screens { dialog_rows, type_into }

const down = "\x1b[B"
const end = "\x1b[F"

with Fs, Disk, FileInfo, FileControl = FakeDisk.new()

fn viewer_of(take garden: Pedigree, list: Text?) -> App {
  io.make_folders("field")
  if list is some(text) { io.save("field/crosses.csv", text) }
  file = ListFile.open("field/crosses.csv", "garden.csv", garden)
  var app = App(garden, file)
  app.save_fresh_figures()
  app
}

fn saved_list() -> Text { io.read_text("field/crosses.csv") }

fn bottom_row_after(edit app: App, keys: Str) -> Text {
  type_into(edit app, keys).text().lines()[23]
}

test "x adds the marked cross or removes it, and the bottom row says whether it's listed" {
  var app = viewer_of(season(), season_list)
  expect bottom_row_after(edit app, "/D1\ra/H1\rb").contains("✓ A × B is listed")
  expect bottom_row_after(edit app, "/H1\ra/D1\rb").contains("A × B isn't listed")
  expect bottom_row_after(edit app, "x").contains("✓ A × B is listed")
  expect saved_list() == "{season_list}H1,D1,0.125\n"
  expect bottom_row_after(edit app, "x").contains("A × B isn't listed")
  expect saved_list() == season_list
}

test "x lists crosses from the ranking, which shows them and counts the uses of each pollen" {
  var app = viewer_of(season(), none)
  expect dialog_rows(type_into(edit app, "/D1\rrx{down}{down}x"))[2..5]
    == ["L1 0.00% 1 ✓ listed", "R1 12.50% 0", "H1 12.50% 1 ✓ listed"]
  _ = type_into(edit app, "q/D2\ra/H1\rbx")
  expect saved_list() == season_list
  expect dialog_rows(type_into(edit app, "/E1\rr"))[2..6]
    == ["L1 0.00% 1", "R1 12.50% 0", "H1 12.50% 2", "D1 37.50% 0"]
}

test "in the ranking, x removes a cross that has no figure, and won't add it again" {
  var app = viewer_of(season_with_loop(), season_list)
  expect dialog_rows(type_into(edit app, "/D1\rr{end}"))[7] == "H1 no figure 2 ✓ listed"
  frame = type_into(edit app, "xx")
  expect dialog_rows(frame)[7] == "H1 no figure 1" and frame.text().contains("can't be listed.")
}

test "a save that fails is told of below the ranking, at any height" {
  var app = viewer_of(season(), season_list)
  io.remove_tree("field")
  expect type_into(edit app, "rx", (80, each(8..60))).text().contains(" The list wasn't saved: ")
}

test "if the list's folder has gone, she's told, and the list stays as it was" {
  var app = viewer_of(season(), season_list)
  io.remove_tree("field")
  expect bottom_row_after(edit app, each("/H1\ra/D1\rbx", "/D1\ra/H1\rbx"))
    == " The list wasn't saved: no such file or folder."
  expect app.list?.crosses.file_text(season()) == season_list
}

test "x doesn't save over what something else has written" {
  var app = viewer_of(season(), season_list)
  io.save("field/crosses.csv", "{season_list}E1,L1,\n")
  expect bottom_row_after(edit app, "abx")
    == " The list wasn't saved: something else changed it, so open it again."
  expect saved_list() == "{season_list}E1,L1,\n"
}

test "a cross with no figures can be removed, but not added" {
  var app = viewer_of(season_with_loop(), season_list)
  expect bottom_row_after(edit app, "/D1\ra/H1\rbxx").contains("so it can't be listed.")
  expect saved_list() == "seed parent,pollen parent,inbreeding\nD1,L1,0\nD2,H1,\n"
}

test "x needs two marks" {
  var app = viewer_of(season(), season_list)
  expect bottom_row_after(edit app, each("x", "ax", "bx")).contains("Mark the seed parent with a")
  expect saved_list() == season_list
}

test "without a list, x only says how to start one" {
  var app = App(season())
  expect bottom_row_after(edit app, each("x", "abx", "rx")).contains("palmmap FILE --list CROSSES")
  expect Fs.files.is_empty()
}
