import file_details
import system { FakeDisk }
import tasks
import ./crosses { Pair }
import ./gardens { season, season_list, season_rows }
import ./inbreeding { Families }

fn disk_with_season() -> FakeDisk {
  var disk = FakeDisk.new()
  disk.files["garden.csv"] = copy season_rows.bytes
  disk
}

with Fs, Disk, FileInfo, FileControl = disk_with_season()

fn open_list() -> ListFile { ListFile.open("crosses.csv", "garden.csv", season()) }

// Adds a selfing of one of the founders, and saves the list.
fn with_selfing(list: ListFile, palm: Size) -> ListFile {
  var families = Families()
  toggled = list.crosses.toggled(Pair { seed: palm, pollen: palm }, season(), edit families)
  list.save(toggled else panic("it has a figure"), season())
}

fn saved_text() -> Text? { Fs.files.get("crosses.csv")?.utf8_lossy() }

test "a new list has no file until it's changed, and then reopens as it was saved" {
  list = open_list()
  expect list.crosses.all.is_empty() and saved_text() is none
  saved = with_selfing(with_selfing(list, 1), 0)
  expect saved_text() == "seed parent,pollen parent,inbreeding\nAVROS,AVROS,0.5\nDeli,Deli,0.5\n"
  expect open_list().crosses == saved.crosses
}

test "a list that can't be read isn't taken for a new one" {
  io.save("crosses.csv", season_list)
  Fs.denied = ["crosses.csv"]
  expect open_list() fails io.Error { reason: :denied, .. }
}

test "a save that fails leaves the list as it was, and can be tried again" {
  if each(true, false) { io.save("crosses.csv", season_list) }
  (list, before) = (open_list(), saved_text())
  Fs.failing_changes = [each(0..20)]
  _ = with_selfing(list, 0) catch _ {
    expect saved_text() == before
      or (before is none and saved_text() == list.crosses.file_text(season()))
    with_selfing(list, 0)
  }

  expect open_list().crosses.all.size == list.crosses.all.size + 1
}

test "a power cut leaves the old list or the new one" {
  io.save("crosses.csv", season_list)
  list = open_list()
  Disk.power_loss_after = each(0..20)
  _ = with_selfing(list, 0) catch _ { list }
  Disk.restart(each(0..10))
  expect saved_text() == season_list or saved_text() == "{season_list}Deli,Deli,0.5\n"
}

test "the pedigree can't be opened as the list, by its own name or through a link" {
  file_details.make_symlink("garden.csv", "link.csv")
  expect ListFile.open(
    if each(true, false) { "garden.csv" } else { "link.csv" },
    "garden.csv",
    season(),
  ) fails crosses.Refusal.other_headings(1)
}

test "the pedigree isn't saved over, even if the list becomes a link to it later" {
  list = open_list()
  file_details.make_symlink("garden.csv", "crosses.csv")
  expect with_selfing(list, 0) fails Unsaved.is_the_pedigree
  expect io.read_text("garden.csv") == season_rows
}

test "of two viewers that save one list at the same time, one is told, and no cross is lost" {
  if each(true, false) { io.save("crosses.csv", season_list) }
  list = open_list()
  saved = tasks.map([0, 1], palm => {
    own = with_selfing(list, palm) catch Unsaved(_) { return none }
    some(own.crosses)
  })

  expect saved.filter_map(each_list => each_list) == [open_list().crosses]
}

test "a list whose file has gone is saved anew" {
  io.save("crosses.csv", season_list)
  list = open_list()
  io.remove("crosses.csv")
  _ = with_selfing(list, 0)
  expect saved_text() == "{season_list}Deli,Deli,0.5\n"
}
