// A crossing list's file, for the other tests. Each of those has to provide a fake disk.
import io
import ./app { App }
import ./list_file { ListFile }
import ./pedigree { Pedigree }

// It has a folder of its own, so that a test can make a save fail by taking that away.
pub const list_path = "field/crosses.csv"

// With none, there's only the folder.
pub fn put_list(list: Text?) {
  io.make_folders("field")
  if list is some(text) { io.save(list_path, text) }
}

pub fn saved_list() -> Text? {
  io.read_text(list_path) catch io.Error { reason: :missing, .. } { return none }
}

pub fn open_list(garden: Pedigree) -> ListFile { ListFile.open(list_path, "garden.csv", garden) }

// The viewer as main starts it, with this list.
pub fn viewer_of(take garden: Pedigree, list: Text?) -> App {
  put_list(list)
  file = open_list(garden)
  var app = App(garden, file)
  app.save_fresh_figures()
  app
}
