import system { FakeDisk }
import ./gardens {
  garden_of, patchy, patchy_rows, season, season_list, season_rows, season_with_loop,
}
import ./key_codes { down, end, escape, home, page_down, page_up, up }
import ./records
import ./saved_lists { saved_list, viewer_of }
import ./screens {
  counts_that_stand_out, dialog_rows, frame_after, strip_rows, text_after, type_into,
}

with Fs, Disk, FileInfo, FileControl = FakeDisk.new()

test "r shows the candidates for the palm under the cursor" {
  expect dialog_rows(frame_after(season(), "/D1\rr", (80, 24)))[..8] == [
    "For D1",
    "Pollen parent Inbreeding Recorded Uses",
    "L1 0.00% 2/14 0",
    "R1 12.50% 2/14 0",
    "H1 12.50% 2/14 0",
    "D2 25.00% 2/14 0",
    "E1 37.50% 6/14 0",
    "D1 50.00% 2/14 0",
  ]
}

test "each row has its candidate's count of recorded ancestors, which breaks no tie" {
  expect dialog_rows(frame_after(patchy(), "/D1\rr", (80, 24)))[2..9] == [
    "LaMe 0.00% 0/14 0",
    "O1 12.50% 3/14 0",
    "T1 25.00% 11/14 0",
    "N1 25.00% 4/14 0",
    "E1 37.50% 6/14 0",
    "S1 37.50% 14/14 0",
    "D1 50.00% 2/14 0",
  ]
}

test "every count below 14 stands out, whichever row is selected" {
  frame = frame_after(patchy(), "/D1\rr{down.repeat(each(0..7))}", (80, 24))
  expect counts_that_stand_out(frame) == ["0/14", "3/14", "11/14", "4/14", "6/14", "2/14"]
}

test "one missing great-grandparent stands out, in the strip and in the ranking" {
  garden = garden_of("F,,\nA,F,self\nO,F,\nB,A,self\nC,A,O\nT,B,C")
  on_map = frame_after(garden, "/T\r", (80, 24))
  expect strip_rows(on_map).has("Recorded 13/14")
  ranked = frame_after(garden, "/T\rr", (80, 24))
  expect dialog_rows(ranked)[2..8] == [
    "O 31.25% 1/14 0",
    "F 43.75% 0/14 0",
    "C 56.25% 5/14 0",
    "A 62.50% 2/14 0",
    "B 68.75% 6/14 0",
    "T 75.00% 13/14 0",
  ]

  for frame in [on_map, ranked] {
    counts = frame.runs().flat_map(row => row.filter(run => run.text.contains("13/14")))
    expect counts.map(run => (run.style.color, run.style.bold)) == [(:red, true)]
  }
}

test "the counts follow a corrected pedigree" {
  garden = records.read(patchy_rows.replace("O1,D2,OP", "O1,D2,D1"))
  expect dialog_rows(frame_after(garden, "/D1\rr", (80, 24)))[2..9] == [
    "LaMe 0.00% 0/14 0",
    "N1 25.00% 4/14 0",
    "O1 37.50% 6/14 0",
    "E1 37.50% 6/14 0",
    "S1 37.50% 14/14 0",
    "T1 37.50% 14/14 0",
    "D1 50.00% 2/14 0",
  ]
}

test "Enter marks the mother A and the candidate B, whatever was marked before" {
  text = text_after(
    season(),
    "{each("", "/D1\ra/R1\rb", "/R1\ra/D1\rb", "abf")}/D1\rr{down}\r",
    (80, 24),
  )
  expect text.starts_with(" A: D1  × B: R1   expected inbreeding 12.50%")
  expect not text.contains("Pollen candidates")
}

test "Esc closes the ranking, and changes nothing" {
  expect text_after(season(), "/D1\rar{down}bc{each(escape, "q")}", (80, 24))
    == text_after(season(), "/D1\ra", (80, 24))
}

// A page is one row less than the 17 that are shown. The mother herself comes last.
test "the keys move through a long ranking" {
  founders = garden_of(List.filled_by(200, at => "F{at},,").join("\n"))
  (keys, pollen) = each(
    ("{down}{down}{up}", "F2"),
    (page_down, "F17"),
    ("{end}{page_up}", "F184"),
    (end, "F0"),
    ("{end}{home}", "F1"),
  )
  expect text_after(founders, "r{keys}\r", (80, 24)).starts_with(" A: F0  × B: {pollen} ")
}

test "a candidate that depends on a loop is shown last, with no figure and no count" {
  expect dialog_rows(frame_after(season_with_loop(), "/D1\rr", (80, 24)))[7] == "H1 no figure 0"
}

test "r says why there's no ranking" {
  (garden, keys, reason) = each(
    (
      season(),
      "/D1\r--",
      "That's a collapsed family. Zoom in with + to rank pollen for one of its palms.",
    ),
    (season_with_loop(), "/H1\r", "This palm depends on a loop"),
    (records.read(season_rows.lower_ascii().replace("yes", "")), "", "There are no candidates"),
  )
  (before, after) =
    (text_after(garden, keys, (80, 24)).lines(), text_after(garden, "{keys}r", (80, 24)).lines())
  expect after[..23] == before[..23] and after[23].contains(reason)
}

test "the ranking has each name whole" {
  name = "MPOB-PK-2019-TRIAL0.395-".repeat(each(1..=6)) + "0001"
  rows = dialog_rows(frame_after(garden_of("{name},,"), "r", (80, 24)))
  expect rows.join("").replace(" 50.00% 0/14 0", "").count(name) == 2
}

test "on 80 columns, a name of 40 takes one row" {
  name = "P".repeat(40)
  expect dialog_rows(frame_after(garden_of("{name},,"), "r", (80, 24)))[2] == "{name} 50.00% 0/14 0"
}

// ## With a crossing list

test "x lists crosses from the ranking, which shows them and counts the uses of each pollen" {
  var app = viewer_of(season(), none)
  expect dialog_rows(type_into(edit app, "/D1\rrx{down}{down}x"))[2..5]
    == ["L1 0.00% 2/14 1 ✓ listed", "R1 12.50% 2/14 0", "H1 12.50% 2/14 1 ✓ listed"]
  _ = type_into(edit app, "q/D2\ra/H1\rbx")
  expect saved_list() == season_list
  expect dialog_rows(type_into(edit app, "/E1\rr"))[2..6]
    == ["L1 0.00% 2/14 1", "R1 12.50% 2/14 0", "H1 12.50% 2/14 2", "D1 37.50% 2/14 0"]
}

test "a listed row has its count of recorded ancestors in view, and the count isn't saved" {
  var app = viewer_of(patchy(), none)
  expect dialog_rows(type_into(edit app, "/D1\rr{down}x"))[3] == "O1 12.50% 3/14 1 ✓ listed"
  expect saved_list() == "seed parent,pollen parent,inbreeding\nD1,O1,0.125\n"
}

test "in the ranking, x removes a cross that has no figure, and won't add it again" {
  var app = viewer_of(season_with_loop(), season_list)
  expect dialog_rows(type_into(edit app, "/D1\rr{end}"))[7] == "H1 no figure 2 ✓ listed"
  frame = type_into(edit app, "xx")
  expect dialog_rows(frame)[7] == "H1 no figure 1" and frame.text().contains("can't be listed.")
}
