// Finds the two kinds of ditto mark, for which a pedigree is refused.
//
// A saved mark is an ordinary cell, as a spreadsheet writes it, and would be taken for a palm. A
// bare mark is a quote that was typed straight into the file. It opens a quoted cell, which would
// swallow the rows below.
import csv
import unicode

// Straight and curled quotes, the double prime, and the ditto sign. README.md gives these too.
const marks: List<Char> = [
  '"', '\'', '\u{201c}', '\u{201d}', '\u{2018}', '\u{2019}', '\u{2033}', '\u{3003}',
]

pub fn is_saved_mark(cell: Str) -> Bool {
  cell.chars.all(char => char.is_space() or marks.has(char)) and not cell.is_blank()
}

// Returns where the quoted cell that opens at `opening` ends: at its closing quote, or else with
// the text. A doubled quote doesn't close it.
fn end_of_quoted_cell(text: [u8], opening: Size) -> Size {
  var at = opening + 1
  loop {
    at += text[at..].find_or_end('"')
    if text.get(at + 1) != '"' { return at }
    at += 2
  }
}

// Whether a cell that has this between its quotes was opened by a quote that stands alone, and runs
// on to a later line.
fn looks_like_a_ditto(quoted: Str, separator: csv.Separator) -> Bool {
  (first_line, some(_)) = quoted.cut('\n') else return false
  unicode.trim(first_line.cut(separator).0).is_empty()
}

// Returns the line of the first bare mark. The reader can't find it,
// since it doesn't show which quotes were doubled, and may fail at the end of such a cell before it
// returns the row.
pub fn find_bare_mark(text: Str, separator: csv.Separator) -> Size? {
  var from = 0
  while text.bytes[from..].find('"') is some(offset) {
    opening = from + offset

    // The reader refuses a quote that's inside a cell.
    if opening > 0 and text[opening - 1] != separator and text[opening - 1] != '\n' { return none }
    end = end_of_quoted_cell(text, opening)
    if looks_like_a_ditto(text[opening + 1..end], separator) {
      return text[..opening].count("\n") + 1
    }

    if end == text.size { break }
    from = end + 1
  }

  none
}
