// Reads the rows of a pedigree's table, or of several that have been joined.
import csv
import unicode
import ./palm_record { Record }
import ./refusal { Refusal }
import ./spreadsheet { heading_key, next_filled_row }

// All of the file's rows, and whether any of its tables has the column "pollen candidate".
pub data Rows { records: List<Record>, names_candidates: Bool }

fn find_column(headings: [Text], wanted: Str) -> Size {
  keys = headings.map(heading_key)
  if keys.count(key => key == wanted) > 1 { fail Refusal.not_one_column(wanted) }
  keys.find_where(key => key == wanted) else fail Refusal.not_one_column(wanted)
}

fn read_yes_or_no(cell: Str, line: Size) -> Bool? {
  match unicode.trim(cell).lower_ascii() {
    "yes" => true
    "no" => false
    "" => none
    else => fail Refusal.not_yes_or_no(line)
  }
}

// Where a row's three names and its answer are, and how many cells it has.
type Columns { palm: Size, seed: Size, pollen: Size, candidate: Size?, count: Size }

fn Columns.new(headings: [Text]) -> Columns {
  has_candidate = headings.any(cell => heading_key(cell) == "pollen candidate")
  Columns {
    palm: find_column(headings, "palm"),
    seed: find_column(headings, "seed parent"),
    pollen: find_column(headings, "pollen parent"),
    candidate: if has_candidate { find_column(headings, "pollen candidate") } else { none },
    count: headings.size,
  }
}

fn Columns.record_in(self, row: [Text], line: Size) -> Record {
  // This is often the only sign that a cell was split in two.
  if row.size != @count { fail csv.ParseError { line, kind: :wrong_cell_count } }
  var record = Record(line, row[@palm], row[@seed], row[@pollen])
  if @candidate is some(column) { record.is_candidate = read_yes_or_no(row[column], line) }
  record
}

fn has_the_headings(row: [Text]) -> Bool {
  ["palm", "seed parent", "pollen parent"].all(
    wanted => row.any(cell => heading_key(cell) == wanted)
  )
}

pub const separators: [csv.Separator; 4] = [',', ';', '\t', '|']

// A guess can be misled by other columns or by blank rows, so it's only for a file that none of
// these fits.
pub fn separator_of(text: Str) -> csv.Separator {
  for separator in separators {
    var reader = csv.reader(text, separator)

    // Quotes look misplaced with the wrong separator.
    has_row = next_filled_row(edit reader) catch _ { false }
    if has_row and has_the_headings(reader.row) { return separator }
  }

  csv.guess_separator(text)
}

// Whether the headings that have just been read have a palm's row of their own width next.
fn has_a_palm_next(reader: csv.Reader) -> Bool {
  var ahead = copy reader
  next_filled_row(edit ahead)
    and ahead.row.size == reader.row.size
    and not has_the_headings(ahead.row)
}

// Fails at the first row that has a fault.
pub fn read(text: Str, separator: csv.Separator) -> Rows {
  // A `named_reader` would refuse a file in which two of the other columns share a heading.
  var reader = csv.reader(text, separator), records = List<Record>()
  if text.is_blank() or not next_filled_row(edit reader) {
    return Rows { records, names_candidates: false }
  }

  var columns = Columns(reader.row), names_candidates = columns.candidate is not none
  while next_filled_row(edit reader) {
    row = reader.row
    if has_the_headings(row) {
      // Another table has been joined on. If the row before it had no line ending, that row's
      // cells are among these, and make them at least two more.
      if row.size >= columns.count + 2 and not has_a_palm_next(reader) {
        fail Refusal.run_together(reader.line)
      }

      columns = Columns(row)
      if columns.candidate is not none { names_candidates = true }
    } else {
      records.push(columns.record_in(row, reader.line))
    }
  }

  Rows { records, names_candidates }
}
