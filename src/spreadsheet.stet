// What the pedigree and the crossing list both allow for, since either may come from a spreadsheet.
import csv
import unicode
import ./byte_order_marks

// Returns the text that a heading is matched by.
pub fn heading_key(cell: Str) -> Text {
  unicode.name_key(byte_order_marks.strip_from_heading(cell)).replace("_", " ").replace("-", " ")
}

// Reads the next row that isn't blank, or returns false if there's none. A spreadsheet saves an
// empty row as separators alone.
pub fn next_filled_row(edit reader: csv.Reader) -> Bool {
  while reader.next() {
    if not reader.row.all(cell => cell.is_blank()) { return true }
  }

  false
}
