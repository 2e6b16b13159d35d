import file_details
import system { FakeDisk }
import tasks
import ./crosses { Pair }
import ./gardens { season, season_list, season_rows }
import ./inbreeding { Families }
import ./saved_lists { list_path, open_list, put_list, saved_list }

fn disk_with_season() -> FakeDisk {
  var disk = FakeDisk.new()
  disk.files["garden.csv"] = copy season_rows.bytes
  disk
}

with Fs, Disk, FileInfo, FileControl = disk_with_season()

// Adds a selfing of one of the founders, and saves the list.
fn with_selfing(list: ListFile, palm: Size) -> ListFile {
  var families = Families()
  toggled = list.crosses.toggled(Pair { seed: palm, pollen: palm }, season(), edit families)
  list.save(toggled else panic("it has a figure"), season())
}

test "a new list has no file until it's changed, and then reopens as it was saved" {
  put_list(none)
  list = open_list(season())
  expect list.crosses.all.is_empty() and saved_list() is none
  saved = with_selfing(with_selfing(list, 1), 0)
  expect saved_list() == "seed parent,pollen parent,inbreeding\nAVROS,AVROS,0.5\nDeli,Deli,0.5\n"
  expect open_list(season()).crosses == saved.crosses
}

test "a list that can't be read isn't taken for a new one" {
  put_list(season_list)
  Fs.denied = [list_path]
  expect open_list(season()) fails io.Error { reason: :denied, .. }
}

test "a save that fails leaves the list as it was, and can be tried again" {
  put_list(if each(true, false) { season_list } else { none })
  (list, before) = (open_list(season()), saved_list())
  Fs.failing_changes = [each(0..20)]
  _ = with_selfing(list, 0) catch _ {
    expect saved_list() == before
      or (before is none and saved_list() == list.crosses.file_text(season()))
    with_selfing(list, 0)
  }

  expect open_list(season()).crosses.all.size == list.crosses.all.size + 1
}

test "a power cut leaves the old list or the new one" {
  put_list(season_list)
  list = open_list(season())
  Disk.power_loss_after = each(0..20)
  _ = with_selfing(list, 0) catch _ { list }
  Disk.restart(each(0..10))
  expect saved_list() == season_list or saved_list() == "{season_list}Deli,Deli,0.5\n"
}

test "the pedigree can't be opened as the list, by its own name or through a link" {
  file_details.make_symlink("garden.csv", "link.csv")
  expect ListFile.open(
    if each(true, false) { "garden.csv" } else { "link.csv" },
    "garden.csv",
    season(),
  ) fails crosses.Refusal.other_headings(1)
}

test "the pedigree isn't saved over, even if the list becomes a link to it later" {
  put_list(none)
  list = open_list(season())
  file_details.make_symlink("../garden.csv", list_path)
  expect with_selfing(list, 0) fails Unsaved.is_the_pedigree
  expect io.read_text("garden.csv") == season_rows
}

test "of two viewers that save one list at the same time, one is told, and no cross is lost" {
  put_list(if each(true, false) { season_list } else { none })
  list = open_list(season())
  saved = tasks.map([0, 1], palm => {
    own = with_selfing(list, palm) catch Unsaved(_) { return none }
    some(own.crosses)
  })

  expect saved.filter_map(each_list => each_list) == [open_list(season()).crosses]
}

test "a list whose file has gone is saved anew" {
  put_list(season_list)
  list = open_list(season())
  io.remove(list_path)
  _ = with_selfing(list, 0)
  expect saved_list() == "{season_list}Deli,Deli,0.5\n"
}
