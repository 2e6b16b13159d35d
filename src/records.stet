// Reads the breeder's file, which is a table with a row for each palm.
import csv
import unicode
import ./byte_order_marks
import ./palm_record { Record }
import ./pedigree { Pedigree }
import ./refusal { Refusal }
import ./register { Register, has_contradiction, has_yes_and_no }
import ./spreadsheet { heading_key, next_filled_row }

// All of the file's rows, and whether any of its tables has the column "pollen candidate".
type Rows { records: List<Record>, names_candidates: Bool }

fn find_column(headings: [Text], wanted: Str) -> Size {
  keys = headings.map(heading_key)
  if keys.count(key => key == wanted) > 1 { fail Refusal.not_one_column(wanted) }
  keys.find_where(key => key == wanted) else fail Refusal.not_one_column(wanted)
}

fn read_yes_or_no(cell: Str, line: Size) -> Bool? {
  match unicode.trim(cell).lower_ascii() {
    "yes" => true
    "no" => false
    "" => none
    else => fail Refusal.not_yes_or_no(line)
  }
}

// Where a row's three names and its answer are, and how many cells it has.
type Columns { palm: Size, seed: Size, pollen: Size, candidate: Size?, count: Size }

fn Columns.new(headings: [Text]) -> Columns {
  has_candidate = headings.any(cell => heading_key(cell) == "pollen candidate")
  Columns {
    palm: find_column(headings, "palm"),
    seed: find_column(headings, "seed parent"),
    pollen: find_column(headings, "pollen parent"),
    candidate: if has_candidate { find_column(headings, "pollen candidate") } else { none },
    count: headings.size,
  }
}

fn Columns.record_in(self, row: [Text], line: Size) -> Record {
  // This is often the only sign that a cell was split in two.
  if row.size != @count { fail csv.ParseError { line, kind: :wrong_cell_count } }
  var record = Record(line, row[@palm], row[@seed], row[@pollen])
  if @candidate is some(column) { record.is_candidate = read_yes_or_no(row[column], line) }
  record
}

fn has_the_headings(row: [Text]) -> Bool {
  ["palm", "seed parent", "pollen parent"].all(
    wanted => row.any(cell => heading_key(cell) == wanted)
  )
}

const separators: [csv.Separator; 4] = [',', ';', '\t', '|']

// A guess can be misled by other columns or by blank rows, so it's only for a file that none of
// these fits.
fn separator_of(text: Str) -> csv.Separator {
  for separator in separators {
    var reader = csv.reader(text, separator)

    // Quotes look misplaced with the wrong separator.
    has_row = next_filled_row(edit reader) catch _ { false }
    if has_row and has_the_headings(reader.row) { return separator }
  }

  csv.guess_separator(text)
}

// Returns where the quoted cell that opens at `opening` ends: at its closing quote, or else with
// the text. A doubled quote doesn't close it.
fn end_of_quoted_cell(text: [u8], opening: Size) -> Size {
  var at = opening + 1
  loop {
    at += text[at..].find_or_end('"')
    if text.get(at + 1) != '"' { return at }
    at += 2
  }
}

// Whether a cell that has this between its quotes was opened by a quote that stands alone, and runs
// on to a later line.
fn looks_like_a_ditto(quoted: Str, separator: csv.Separator) -> Bool {
  (first_line, some(_)) = quoted.cut('\n') else return false
  unicode.trim(first_line.cut(separator).0).is_empty()
}

// Returns the line of the first ditto mark that opens a quoted cell. The reader can't find it,
// since it doesn't show which quotes were doubled, and may fail at the end of such a cell before it
// returns the row.
fn find_ditto_mark(text: Str, separator: csv.Separator) -> Size? {
  var from = 0
  while text.bytes[from..].find('"') is some(offset) {
    opening = from + offset

    // The reader refuses a quote that's inside a cell.
    if opening > 0 and text[opening - 1] != separator and text[opening - 1] != '\n' { return none }
    end = end_of_quoted_cell(text, opening)
    if looks_like_a_ditto(text[opening + 1..end], separator) {
      return text[..opening].count("\n") + 1
    }

    if end == text.size { break }
    from = end + 1
  }

  none
}

fn read_rows(file: Str) -> Rows {
  text = byte_order_marks.strip_from_rows(file)
  separator = separator_of(text)
  if find_ditto_mark(text, separator) is some(line) {
    // An earlier row may have a ditto mark for a name.
    _ = read_tables(text, separator) catch e {
      if e is Refusal(:ditto_mark(earlier)) and earlier < line { fail Refusal.ditto_mark(earlier) }
    }

    fail Refusal.ditto_mark(line)
  }

  read_tables(text, separator)
}

// Whether the headings that have just been read have a palm's row of their own width next.
fn has_a_palm_next(reader: csv.Reader) -> Bool {
  var ahead = copy reader
  next_filled_row(edit ahead)
    and ahead.row.size == reader.row.size
    and not has_the_headings(ahead.row)
}

fn read_tables(text: Str, separator: csv.Separator) -> Rows {
  // A `named_reader` would refuse a file in which two of the other columns share a heading.
  var reader = csv.reader(text, separator), records = List<Record>()
  if text.is_blank() or not next_filled_row(edit reader) {
    return Rows { records, names_candidates: false }
  }

  var columns = Columns(reader.row), names_candidates = columns.candidate is not none
  while next_filled_row(edit reader) {
    row = reader.row
    if has_the_headings(row) {
      // Another table has been joined on. If the row before it had no line ending, that row's
      // cells are among these, and make them at least two more.
      if row.size >= columns.count + 2 and not has_a_palm_next(reader) {
        fail Refusal.run_together(reader.line)
      }

      columns = Columns(row)
      if columns.candidate is not none { names_candidates = true }
    } else {
      records.push(columns.record_in(row, reader.line))
    }
  }

  Rows { records, names_candidates }
}

pub fn read(text: Str) -> Pedigree {
  // Rows that contradict each other are refused. Otherwise, the pedigree has what's registered.
  claim if read_rows(text) returns rows {
    fails
        == (rows.records.is_empty()
          or has_contradiction(rows.records)
          or has_yes_and_no(rows.records))
      and if succeeds and Register.of(rows.records) returns register {
        result.palms == register.palms
          and result.other_spellings == register.other_spellings
          and (result.named_candidates is not none) == rows.names_candidates
          and if result.named_candidates is some(named) {
            register.are_candidates(rows.records, named)
          }
      }
  }

  rows = read_rows(text)
  if rows.records.is_empty() { fail Refusal.no_palms }
  register = Register.of(rows.records)
  candidates = register.candidates_in(rows.records)
  register.into_pedigree(if rows.names_candidates { some(candidates) } else { none })
}
