// These press keys under v, on a screen of 80 by 24, and read what's shown and what's saved.
import io
import system { FakeDisk }
import ./app { App }
import ./gardens { garden_of, season, season_list, season_rows, season_with_loop, sibs_rows }
import ./key_codes { down, end, escape, home, page_down, page_up, up }
import ./records
import ./saved_lists { list_path, put_list, saved_list, viewer_of }
import ./screens { bottom_row_after, crosses_after, dialog_rows, render, type_into }

with Fs, Disk, FileInfo, FileControl = FakeDisk.new()

// The rows that v shows beside the crosses.
fn means_after(edit app: App, keys: Str) -> List<Text> {
  rows = dialog_rows(type_into(edit app, keys))
  rows.filter_map(row => row.cut_text("│ ").1.map(beside => Text(beside)))
}

test "v shows the crosses in the order added, and x removes the selected one" {
  var app = viewer_of(season(), season_list)
  expect crosses_after(edit app, "/D1\rabxv")
    == ["D1 × L1 0.00%", "D1 × H1 12.50%", "D2 × H1 12.50%", "D1 × D1 50.00%"]
  expect crosses_after(edit app, "{down}x{end}xqv") == ["D1 × L1 0.00%", "D2 × H1 12.50%"]
  expect saved_list() == season_list.replace("D1,H1,0.125\n", "")
  expect crosses_after(edit app, "x{down}x") == ["D1 × L1 removed", "D2 × H1 removed"]
  expect crosses_after(edit app, "qvx\r") == ["No crosses are listed yet."]
  expect saved_list() == "seed parent,pollen parent,inbreeding\n"
}

const sibs_list = "seed parent,pollen parent,inbreeding\nDeli,AVROS,0\nD1,D1,0.5\nD1,D2,0.25\n"

test "under v, a removed cross keeps its row until v is closed, and x puts it back" {
  var app = viewer_of(records.read(sibs_rows), sibs_list)
  expect crosses_after(edit app, "v{down}x")
    == ["Deli × AVROS 0.00%", "D1 × D1 removed", "D1 × D2 25.00%"]
  expect ui.highlighted_text(type_into(edit app, "")).contains("D1 × D1")
  expect means_after(edit app, "")[..2] == ["Mean of 2 crosses", "Inbreeding 1/8 12.50% ▋"]
  expect saved_list() == sibs_list.replace("D1,D1,0.5\n", "")

  expect means_after(edit app, "x".repeat(29))[..2]
    == ["Mean of 3 crosses", "Inbreeding 1/4 25.00% █▎"]
  expect saved_list() == sibs_list

  _ = type_into(edit app, "x{down}x{up}x")
  expect saved_list() == sibs_list.replace("D1,D2,0.25\n", "")
  _ = type_into(edit app, escape)
  expect crosses_after(edit app, "v") == ["Deli × AVROS 0.00%", "D1 × D1 50.00%"]
}

// The viewer has v open, and D1 × D1 has just been removed there.
fn with_selfing_removed() -> App {
  var app = viewer_of(records.read(sibs_rows), sibs_list)
  _ = type_into(edit app, "v{down}x")
  app
}

test "once v is closed, the ranking doesn't count a removed cross, and adds it last" {
  var app = with_selfing_removed()
  expect dialog_rows(type_into(edit app, "q/D1\rr"))[4..6]
    == ["D2 25.00% 2/14 1 ✓ listed", "D1 50.00% 2/14 0"]
  _ = type_into(edit app, "{end}x")
  expect saved_list() == sibs_list.replace("D1,D1,0.5\n", "") + "D1,D1,0.5\n"
}

test "a removed cross isn't put back over what something else has written" {
  var app = with_selfing_removed()
  changed = sibs_list.replace("D1,D1,0.5\n", "") + "D2,D1,0.25\n"
  put_list(changed)
  expect dialog_rows(type_into(edit app, "x")).last()
    == "The list wasn't saved: something else changed it, so open it again."
  expect crosses_after(edit app, "") == ["Deli × AVROS 0.00%", "D1 × D1 removed", "D1 × D2 25.00%"]
  expect means_after(edit app, "")[0] == "Mean of 2 crosses"
  expect saved_list() == changed
}

test "putting a cross back saves a list that has gone anew, in its first order" {
  var app = with_selfing_removed()
  io.remove(list_path)
  _ = type_into(edit app, "x")
  expect saved_list() == sibs_list
}

test "the list's bottom row is whole, and says that x puts a cross back" {
  var app = viewer_of(season(), season_list)
  expect dialog_rows(type_into(edit app, each("v", "vx"))).last()
    == "Enter marks the pair · x removes or puts it back · [ ] scroll · Esc closes"
}

test "under an empty v, x doesn't list the marked cross, however small the screen is" {
  var app = viewer_of(season(), none)
  _ = type_into(edit app, "abvx", (each(0, 1, 3, 80), each(0, 1, 3, 24)))
  expect app.dialog is :crosses(_) and Fs.files.is_empty()
}

test "Enter marks a removed cross, which comes last if it's then added from the map" {
  var app = viewer_of(season(), season_list)
  expect bottom_row_after(edit app, "vx\r").contains("A × B isn't listed")
  expect crosses_after(edit app, "xv") == ["D1 × H1 12.50%", "D2 × H1 12.50%", "D1 × L1 0.00%"]
}

test "v has the crosses that depend on a loop, with no figure" {
  var app = viewer_of(season_with_loop(), season_list)
  expect crosses_after(edit app, "v") == ["D1 × L1 0.00%", "D1 × H1 no figure", "D2 × H1 no figure"]
}

test "Esc closes the list, and changes nothing" {
  var app = viewer_of(season(), season_list)
  before = type_into(edit app, "a").text()
  expect type_into(edit app, "v{down}bc{each(escape, "q")}").text() == before
}

// F0 is crossed with each of a hundred founders.
fn long_list() -> App {
  rows = List.filled_by(100, at => "F0,F{at},").join("\n")
  garden = garden_of(List.filled_by(100, at => "F{at},,").join("\n"))
  viewer_of(garden, "seed parent,pollen parent,inbreeding\n{rows}")
}

test "the keys move through a long list, and Enter marks the selected pair" {
  var app = long_list()
  (keys, pollen) = each(
    (down, "F1"),
    (page_down, "F17"),
    ("{end}{page_down}", "F99"),
    ("{end}{page_up}", "F82"),
    ("{end}{home}", "F0"),
  )
  text = type_into(edit app, "{each("", "jjabf")}v{keys}\r").text()
  expect text.starts_with(" A: F0  × B: {pollen} ") and not text.contains("Crossing list")
}

test "a row that's far down stays in view and selected, even as the means go and come back" {
  var app = long_list(), session = ui.Session.new((80, 24))
  _ = render(edit session, edit app)
  session.send_keys("v" + "x{down}".repeat(99))
  for ending in ["removed", "0.00%"] {
    session.send_keys("x")
    expect ui.highlighted_text(render(edit session, edit app))
      .words()
      .list()
      .join(" ")
      .contains("F0 × F99 {ending}")
  }

  session.send_keys("{up}x")
  _ = render(edit session, edit app)
  expect saved_list() == "seed parent,pollen parent,inbreeding\nF0,F98,0\nF0,F99,0\n"
}

test "the list has each name whole" {
  (seed, pollen) = ("S".repeat(each(28, 40, 90)), "P".repeat(each(28, 40, 90)))
  var app = viewer_of(garden_of("{seed},,\n{pollen},,"), none)
  expect crosses_after(edit app, "ajbxv").join("").replace(" ", "").replace("0.00%", "")
    == "{seed}×{pollen}"
}

test "v gives the mean inbreeding and founder shares of the whole list" {
  var app = viewer_of(season(), season_list)
  expect means_after(edit app, "v") == [
    "Mean of 3 crosses",
    "Inbreeding 1/12 8.33% ▍",
    "Founder shares of the list",
    "Deli 5/12 41.67% ██▏",
    "LaMe 1/3 33.33% █▋",
    "AVROS 1/4 25.00% █▎",
    "Total 1 100.00% █████",
  ]
}

test "the means follow each removal, and an empty list has none" {
  var app = viewer_of(season(), season_list)
  expect means_after(edit app, "vx")[..2] == ["Mean of 2 crosses", "Inbreeding 1/8 12.50% ▋"]
  expect means_after(edit app, "{down}x{down}x").is_empty()
  expect means_after(edit app, "x")[..2] == ["Mean of 1 cross", "Inbreeding 1/8 12.50% ▋"]
}

test "the mean follows a corrected pedigree" {
  garden = records.read(season_rows.replace("H1,Deli,LaMe", "H1,Deli,AVROS"))
  var app = viewer_of(garden, season_list)
  expect means_after(edit app, "v")[1].starts_with("Inbreeding 1/6 16.67%")
}

test "the means are withheld, with the reason, until no cross depends on a loop" {
  var app = viewer_of(season_with_loop(), season_list)
  for keys in ["v", "{end}x"] {
    expect means_after(edit app, keys)[1..].join(" ")
      == "Not given, because H1 is recorded as its own ancestor."
  }

  expect means_after(edit app, "{up}x")[..2] == ["Mean of 1 cross", "Inbreeding 0 0.00%"]
}

test "the list's unknown parents are apart from its founders, and from each other" {
  var app = viewer_of(garden_of("A,,\nB,A,\nC,A,"), none)
  expect means_after(edit app, "/B\rabx/C\rbxv")[3..] == [
    "A 1/2 50.00% ██▌",
    "Unknown parents",
    "pollen of B 3/8 37.50% █▉",
    "pollen of C 1/8 12.50% ▋",
    "Total 1 100.00% █████",
  ]
}

test "the list's shares scroll" {
  var app = long_list()
  expect not means_after(edit app, "v").join(" ").contains("Total")
  expect means_after(edit app, "]".repeat(30)).last() == "Total 1 100.00% █████"
  expect means_after(edit app, "]][[")[0] == "Mean of 100 crosses"
}

fn saved_rows() -> List<Text> {
  text = saved_list() else panic("the list has gone")
  text.lines()[1..].map(row => Text(row))
}

type Press = x | unsaved_x | up | down | reopen

test "under v, the file always has the rows that aren't removed, in their order" (
  presses: [Press; 12],
) {
  var app = viewer_of(if each(true, false) { season() } else { season_with_loop() }, season_list)
  var rows = saved_rows(), removed = Set<Text>(), selected = 0
  _ = type_into(edit app, "v")
  for press in presses {
    match press {
      :x => {
        _ = type_into(edit app, "x")
        if rows.get(selected) is some(row) {
          if removed.has(row) { _ = removed.swap_remove(row) } else { removed.add(row) }
        }
      }
      :unsaved_x => {
        io.rename("field", "away")
        expect type_into(edit app, "x").text().contains("wasn't saved") == not rows.is_empty()
        io.rename("away", "field")
      }
      :up => {
        _ = type_into(edit app, up)
        selected = max(selected - 1, 0)
      }
      :down => {
        _ = type_into(edit app, down)
        if selected + 1 < rows.size { selected += 1 }
      }
      :reopen => {
        _ = type_into(edit app, "qv")
        rows.retain(row => not removed.has(row))
        selected = 0
      }
    }

    expect saved_rows().join("\n") == rows.filter(row => not removed.has(row)).join("\n")
    if rows.is_empty() { return }
    expect crosses_after(edit app, "").map(row => row.ends_with(" removed"))
      == rows.map(row => removed.has(row))
  }
}
