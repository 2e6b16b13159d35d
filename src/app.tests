// These keep a crossing list from the keyboard, on a screen of 80 by 24, and read what's saved.
import system { FakeDisk }
import extra/term_ui as ui
import ./gardens { Picks, each_garden, season, season_list, season_with_loop }
import ./key_codes { down, end, escape }
import ./records
import ./saved_lists { open_list, put_list, saved_list, viewer_of }
import ./screens { bottom_row_after, crosses_after, dialog_rows, render, type_into }

with Fs, Disk, FileInfo, FileControl = FakeDisk.new()

test "x adds the marked cross or removes it, and the bottom row says whether it's listed" {
  var app = viewer_of(season(), season_list)
  expect bottom_row_after(edit app, "/D1\ra/H1\rb").contains("✓ A × B is listed")
  expect bottom_row_after(edit app, "/H1\ra/D1\rb").contains("A × B isn't listed")
  expect bottom_row_after(edit app, "x").contains("✓ A × B is listed")
  expect saved_list() == "{season_list}H1,D1,0.125\n"
  expect bottom_row_after(edit app, "x").contains("A × B isn't listed")
  expect saved_list() == season_list
}

test "a save that fails is told of in the ranking and in the list, at any height" {
  var app = viewer_of(season(), season_list)
  io.remove_tree("field")
  frame = type_into(edit app, each("rx", "vx"), (80, each(8..60)))
  expect dialog_rows(frame).last() == "The list wasn't saved: no such file or folder."
}

test "if the list's folder has gone, she's told, and the list stays as it was" {
  var app = viewer_of(season(), season_list)
  io.remove_tree("field")
  expect bottom_row_after(edit app, each("/H1\ra/D1\rbx", "/D1\ra/H1\rbx"))
    == " The list wasn't saved: no such file or folder."
  expect crosses_after(edit app, "vx") == ["D1 × L1 0.00%", "D1 × H1 12.50%", "D2 × H1 12.50%"]
}

test "x doesn't save over what something else has written" {
  var app = viewer_of(season(), season_list)
  put_list("{season_list}E1,L1,\n")
  expect bottom_row_after(edit app, "abx")
    == " The list wasn't saved: something else changed it, so open it again."
  expect saved_list() == "{season_list}E1,L1,\n"
}

test "a cross with no figures can be removed, but not added" {
  var app = viewer_of(season_with_loop(), season_list)
  expect bottom_row_after(edit app, "/D1\ra/H1\rbxx").contains("so it can't be listed.")
  expect saved_list() == "seed parent,pollen parent,inbreeding\nD1,L1,0\nD2,H1,\n"
}

test "x needs two marks" {
  var app = viewer_of(season(), season_list)
  expect bottom_row_after(edit app, each("x", "ax", "bx")).contains("Mark the seed parent with a")
  expect saved_list() == season_list
}

test "without a list, x and v only say how to start one" {
  var app = App(season())
  expect bottom_row_after(edit app, each("x", "abx", "v")).contains("palmmap FILE --list CROSSES")
  expect dialog_rows(type_into(edit app, "rx")).last()?.contains("palmmap FILE --list CROSSES")
    == true
  expect Fs.files.is_empty()
}

const busy_keys: List<Text> = [
  "x",
  "x",
  "x",
  "r",
  "v",
  "a",
  "b",
  "j",
  "l",
  "-",
  "f",
  "]",
  "\r",
  escape,
  down,
  end,
]

test "after any keys, on a screen of any size, the saved list reopens as the viewer has it" (
  picks: [Picks; 7],
  choices: [u8; 24],
  columns: u8,
  rows: u8,
) {
  garden = each_garden(picks)
  var app = viewer_of(garden, none)
  var session = ui.Session.new((Int(columns) % 130, Int(rows) % 30))
  _ = render(edit session, edit app)
  for choice in choices {
    session.send_keys(busy_keys[choice % busy_keys.size], uses_alt: false)
    _ = render(edit session, edit app)
    reopened = open_list(garden)
    expect reopened.crosses == app.list?.crosses and reopened.stale_figures == 0
    if app.dialog is :crosses(view) {
      expect view.means.totals == totals.totals_of(garden, reopened.crosses.all)
      expect view.means.count == reopened.crosses.all.size
    }
  }
}

const sample_garden: [u8] = embed "../examples/garden.csv"

test "the example in README.md runs as it's shown" {
  var app = viewer_of(records.read(sample_garden.utf8_lossy()), none)
  marked = type_into(edit app, "/D5A.02\rb/D5D.04\ra").text()
  expect marked.contains("14 shared ancestors") and marked.contains("113/512  22.07%")
  expect dialog_rows(type_into(edit app, "xr"))[2].starts_with("AVROS 0.00%")
  expect type_into(edit app, "x{escape}v").text().contains("Inbreeding 113/1024  11.04%")
  expect saved_list()
    == "seed parent,pollen parent,inbreeding\nD5D.04,D5A.02,0.220703125\nD5D.04,AVROS,0\n"
}
