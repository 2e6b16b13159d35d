// Takes out the byte-order marks that joining files leaves, since each file may begin with one. A
// mark that's anywhere else is a part of its name.
import unicode

const mark = "\u{feff}"

// Repairs a pedigree's text before it's read. A mark may start a row, or end it where a file that
// begins with a blank line follows one that has no last line ending.
pub fn strip_from_rows(file: Str) -> Text {
  var text = "", quotes = 0
  for at, piece in file.split_text(mark) {
    is_quoted = quotes % 2 == 1
    is_at_an_edge = text.is_empty() or text.ends_with("\n") or piece.cut('\n').0.is_blank()
    if at > 0 and (is_quoted or not is_at_an_edge) { text.add(mark) }
    text.add(piece)
    quotes += piece.count("\"")
  }

  text
}

// A heading may still begin with a mark after that repair. It's in the middle of a row if the last
// file's final row has run into it, and such headings have to be recognized to be refused. It may
// also be inside quotes, or in a crossing list, whose text isn't repaired.
pub fn strip_from_heading(cell: Str) -> Str { unicode.trim(cell).trim_prefix(mark) }

// An older crossing list may have a name with the mark that its row in the pedigree has.
pub fn strip_from_listed_name(cell: Str) -> Text { cell.replace(mark, "") }
