// Keeps the crossing list on disk. Nothing else in the program writes a file.
import io
import ./crosses { Crosses }
import ./pedigree { Pedigree }

pub type ListFile {
  path: Path,
  pedigree_path: Path,
  // What the file held when it was last read or saved.
  held: Text,
  pub readonly crosses: Crosses,
  // How many of the figures in the file are out of date.
  pub readonly stale_figures: Size,
}

pub type Unsaved = is_the_pedigree | changed_elsewhere

pub Unsaved is Shown {
  fn text(self) -> LogLine {
    match self {
      :is_the_pedigree => "its file is now the pedigree"
      :changed_elsewhere => "something else changed it, so open it again"
    }
  }
}

// This only reads. The pedigree's own file is refused for its headings.
pub fn ListFile.open(path: Path, pedigree_path: Path, pedigree: Pedigree) -> ListFile {
  claim if succeeds { result.crosses.are_current(pedigree) }

  text = io.read_text(path) catch io.Error { reason: :missing, .. } {
    Crosses().file_text(pedigree)
  }

  (listed, stale_figures) = crosses.read(text, pedigree)
  ListFile { path, pedigree_path, held: text, crosses: listed, stale_figures }
}

// Returns the list as it is once these crosses are saved.
pub fn ListFile.save(self, listed: Crosses, pedigree: Pedigree) -> ListFile {
  claim if succeeds {
    result.crosses == listed and ListFile.replace(text: result.held) returned _
  }

  claim never uses files except [ListFile.replace]

  text = listed.file_text(pedigree)
  @replace(@held, text) catch io.Error(failure) {
    // A failing disk may have put the new file in place all the same. If that can't be undone, the
    // first failure is still the one to report.
    if failure.reason is :other {
      @replace(text, @held) catch _ {}
    }

    fail failure
  }

  ListFile { ..self, held: text, crosses: listed, stale_figures: 0 }
}

// Saves `text`, unless there's a file that doesn't hold what's expected.
fn ListFile.replace(self, expected: Str, text: Str) {
  claim before io.update(path: written) {
    last io.is_same_file(written, @pedigree_path) returned false
  }

  claim if succeeds { io.update returned _ }
  claim never uses files except [files.read, io.update]

  // A link may have been changed since the list was opened.
  if io.is_same_file(@path, @pedigree_path) { fail Unsaved.is_the_pedigree }
  io.update(@path, found => {
    if found is some(bytes) and bytes != expected.bytes { fail Unsaved.changed_elsewhere }
    copy text.bytes
  })
}
