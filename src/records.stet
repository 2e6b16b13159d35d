// Reads the breeder's file, which is a table with a row for each palm.
import csv
import unicode
import ./pedigree { Palm, PalmId, Pedigree, Spelling, parents_are_listed }

// Read as a name, any of these would make up a founder that relates all the palms that have it.
// README.md gives the whole list.
const words_for_unknown: List<Text> = [
  "", "?", "-", ".", "0", "na", "n/a", "#n/a", "nan", "null", "none", "nil", "unknown",
  "op", "open", "open pollinated", "open-pollinated",
]

const words_for_selfed: List<Text> = ["self", "selfed"]

// Straight and curled quotes, the double prime, and the ditto sign. README.md gives these too.
const ditto_marks: List<Char> = [
  '"', '\'', '\u{201c}', '\u{201d}', '\u{2018}', '\u{2019}', '\u{2033}', '\u{3003}',
]

pub const byte_order_mark = "\u{feff}"

pub type Refusal =
  | no_palms
  | not_one_column(Text)
  | ditto_mark(line: Size)
  | run_together(line: Size)
  | unnamed_palm(line: Size)
  | selfed_without_seed_parent(line: Size)
  | different_parents(line: Size, name: Text, first_line: Size)
  | not_yes_or_no(line: Size)
  | yes_and_no(line: Size, name: Text, first_line: Size)

pub Refusal is Shown {
  fn text(self) -> LogLine {
    match self {
      :no_palms => "there are no palms in it"
      :not_one_column(heading) => "the first row has to have exactly one column named {heading}"
      :ditto_mark(line) =>
        "line {line}: a quote that stands alone looks like a ditto mark, so write out what it means"
      :run_together(line) =>
        "line {line}: a row and headings may have run together, so check for a missing line break"
      :unnamed_palm(line) =>
        "line {line}: the palm has no name, or one that means unknown or selfed"
      :selfed_without_seed_parent(line) => "line {line}: a selfed palm needs its seed parent's name"
      :different_parents(line, name, first_line) =>
        "line {line}: {name} has different parents on line {first_line}"
      :not_yes_or_no(line) => "line {line}: pollen candidate has to be yes, no or blank"
      :yes_and_no(line, name, first_line) =>
        "line {line}: {name} has the opposite answer for pollen candidate on line {first_line}"
    }
  }
}

// A name as it was written, and the key that it's compared by.
type Name { text: Text, key: Text }

type Record { line: Size, palm: Name, seed: Name?, pollen: Name?, is_candidate: Bool? = none }

// All of the file's rows, and whether any of its tables has the column "pollen candidate".
type Rows { records: List<Record>, names_candidates: Bool }

fn Name.new(cell: Str) -> Name {
  Name { text: unicode.trim(cell), key: unicode.name_key(cell) }
}

fn Name.if_known(take self) -> Name? {
  if words_for_unknown.has(@key) { none } else { self }
}

fn Name.means_selfed(self) -> Bool { words_for_selfed.has(@key) }

fn has_only_ditto_marks(cell: Str) -> Bool {
  cell.chars.all(char => char.is_space() or ditto_marks.has(char)) and not cell.is_blank()
}

fn Record.new(line: Size, palm_cell: Str, seed_cell: Str, pollen_cell: Str) -> Record {
  if [palm_cell, seed_cell, pollen_cell].any(has_only_ditto_marks) { fail Refusal.ditto_mark(line) }

  palm = Name(palm_cell).if_known() else fail Refusal.unnamed_palm(line)
  if palm.means_selfed() { fail Refusal.unnamed_palm(line) }

  seed = Name(seed_cell).if_known()
  pollen = Name(pollen_cell).if_known()
  is_selfed = pollen is some(name) and name.means_selfed()
  if seed?.means_selfed() else is_selfed { fail Refusal.selfed_without_seed_parent(line) }
  Record { line, palm, seed, pollen: if is_selfed { seed } else { pollen } }
}

// Where files have been joined, each may still begin with its byte-order mark.
pub fn heading_key(cell: Str) -> Text {
  unicode.name_key(unicode.trim(cell).trim_prefix(byte_order_mark))
    .replace("_", " ")
    .replace("-", " ")
}

fn find_column(headings: [Text], wanted: Str) -> Size {
  keys = headings.map(heading_key)
  if keys.count(key => key == wanted) > 1 { fail Refusal.not_one_column(wanted) }
  keys.find_where(key => key == wanted) else fail Refusal.not_one_column(wanted)
}

fn read_yes_or_no(cell: Str, line: Size) -> Bool? {
  match unicode.trim(cell).lower_ascii() {
    "yes" => true
    "no" => false
    "" => none
    else => fail Refusal.not_yes_or_no(line)
  }
}

// Where a row's three names and its answer are, and how many cells it has.
type Columns { palm: Size, seed: Size, pollen: Size, candidate: Size?, count: Size }

fn Columns.new(headings: [Text]) -> Columns {
  has_candidate = headings.any(cell => heading_key(cell) == "pollen candidate")
  Columns {
    palm: find_column(headings, "palm"),
    seed: find_column(headings, "seed parent"),
    pollen: find_column(headings, "pollen parent"),
    candidate: if has_candidate { find_column(headings, "pollen candidate") } else { none },
    count: headings.size,
  }
}

fn Columns.record_in(self, row: [Text], line: Size) -> Record {
  // This is often the only sign that a cell was split in two.
  if row.size != @count { fail csv.ParseError { line, kind: :wrong_cell_count } }
  var record = Record(line, row[@palm], row[@seed], row[@pollen])
  if @candidate is some(column) { record.is_candidate = read_yes_or_no(row[column], line) }
  record
}

fn has_the_headings(row: [Text]) -> Bool {
  ["palm", "seed parent", "pollen parent"].all(
    wanted => row.any(cell => heading_key(cell) == wanted)
  )
}

// Reads the next row that isn't blank, or returns false if there's none. A spreadsheet saves an
// empty row as separators alone.
pub fn next_filled_row(edit reader: csv.Reader) -> Bool {
  while reader.next() {
    if not reader.row.all(cell => cell.is_blank()) { return true }
  }

  false
}

const separators: [csv.Separator; 4] = [',', ';', '\t', '|']

// A guess can be misled by other columns or by blank rows, so it's only for a file that none of
// these fits.
fn separator_of(text: Str) -> csv.Separator {
  for separator in separators {
    var reader = csv.reader(text, separator)

    // Quotes look misplaced with the wrong separator.
    has_row = next_filled_row(edit reader) catch _ { false }
    if has_row and has_the_headings(reader.row) { return separator }
  }

  csv.guess_separator(text)
}

// Returns where the quoted cell that opens at `opening` ends: at its closing quote, or else with
// the text. A doubled quote doesn't close it.
fn end_of_quoted_cell(text: [u8], opening: Size) -> Size {
  var at = opening + 1
  loop {
    at += text[at..].find_or_end('"')
    if text.get(at + 1) != '"' { return at }
    at += 2
  }
}

// Whether a cell that has this between its quotes was opened by a quote that stands alone, and runs
// on to a later line.
fn looks_like_a_ditto(quoted: Str, separator: csv.Separator) -> Bool {
  (first_line, some(_)) = quoted.cut('\n') else return false
  unicode.trim(first_line.cut(separator).0).is_empty()
}

// Returns the line of the first ditto mark that opens a quoted cell. The reader can't find it,
// since it doesn't show which quotes were doubled, and may fail at the end of such a cell before it
// returns the row.
fn find_ditto_mark(text: Str, separator: csv.Separator) -> Size? {
  var from = 0
  while text.bytes[from..].find('"') is some(offset) {
    opening = from + offset

    // The reader refuses a quote that's inside a cell.
    if opening > 0 and text[opening - 1] != separator and text[opening - 1] != '\n' { return none }
    end = end_of_quoted_cell(text, opening)
    if looks_like_a_ditto(text[opening + 1..end], separator) {
      return text[..opening].count("\n") + 1
    }

    if end == text.size { break }
    from = end + 1
  }

  none
}

// Takes out the byte-order marks that joining files leaves. One may start a row, or end it where a
// file that begins with a blank line follows one that has no last line ending.
fn without_byte_order_marks(file: Str) -> Text {
  var text = "", quotes = 0
  for at, piece in file.split_text(byte_order_mark) {
    is_quoted = quotes % 2 == 1
    is_at_an_edge = text.is_empty() or text.ends_with("\n") or piece.cut('\n').0.is_blank()
    if at > 0 and (is_quoted or not is_at_an_edge) { text.add(byte_order_mark) }
    text.add(piece)
    quotes += piece.count("\"")
  }

  text
}

fn read_rows(file: Str) -> Rows {
  text = without_byte_order_marks(file)
  separator = separator_of(text)
  if find_ditto_mark(text, separator) is some(line) {
    // An earlier row may have a ditto mark for a name.
    _ = read_tables(text, separator) catch e {
      if e is Refusal(:ditto_mark(earlier)) and earlier < line { fail Refusal.ditto_mark(earlier) }
    }

    fail Refusal.ditto_mark(line)
  }

  read_tables(text, separator)
}

// Whether the headings that have just been read have a palm's row of their own width next.
fn has_a_palm_next(reader: csv.Reader) -> Bool {
  var ahead = copy reader
  next_filled_row(edit ahead)
    and ahead.row.size == reader.row.size
    and not has_the_headings(ahead.row)
}

fn read_tables(text: Str, separator: csv.Separator) -> Rows {
  // A `named_reader` would refuse a file in which two of the other columns share a heading.
  var reader = csv.reader(text, separator), records = List<Record>()
  if text.is_blank() or not next_filled_row(edit reader) {
    return Rows { records, names_candidates: false }
  }

  var columns = Columns(reader.row), names_candidates = columns.candidate is not none
  while next_filled_row(edit reader) {
    row = reader.row
    if has_the_headings(row) {
      // Another table has been joined on. If the row before it had no line ending, that row's
      // cells are among these, and make them at least two more.
      if row.size >= columns.count + 2 and not has_a_palm_next(reader) {
        fail Refusal.run_together(reader.line)
      }

      columns = Columns(row)
      if columns.candidate is not none { names_candidates = true }
    } else {
      records.push(columns.record_in(row, reader.line))
    }
  }

  Rows { records, names_candidates }
}

// Two rows are about one palm, and differ in either parent. An unknown parent differs from a known
// one.
spec fn contradict(a: Record, b: Record) -> Bool {
  a.palm.key == b.palm.key and (a.seed?.key != b.seed?.key or a.pollen?.key != b.pollen?.key)
}

spec fn has_contradiction(records: [Record]) -> Bool {
  any a in records {
    any b in records { contradict(a, b) }
  }
}

type Register {
  palms: List<Palm> = [],
  ids: Map<Text, PalmId> = Map(),
  other_spellings: Map<Spelling, Size> = Map(),
}
  claim parents_are_listed(@palms)

  // Two names are never taken for one palm.
  claim every _, id in @ids { id < @palms.size }
  claim every key, id in @ids {
    every other_key, other_id in @ids { (key == other_key) == (id == other_id) }
  }

spec fn Register.is_named(self, palm: PalmId?, name: Name?) -> Bool {
  if name is some(known) { palm is not none and @ids.get(known.key) == palm } else { palm is none }
}

// The palm that has this key, if a row has been added for it.
spec fn Register.row_for(self, key: Text) -> Palm? {
  palm = try @palms.get(try @ids.get(key))
  if palm.line is none { none } else { palm }
}

// Whether the row's palm has the parents that the row names, each on its own side.
spec fn Register.agrees_with(self, record: Record) -> Bool {
  @row_for(record.palm.key) is some(palm)
    and @is_named(palm.seed, record.seed)
    and @is_named(palm.pollen, record.pollen)
}

// A palm that has no row is a founder.
spec fn Register.makes_up_no_parents(self) -> Bool {
  every palm in @palms {
    palm.line is not none or (palm.seed is none and palm.pollen is none)
  }
}

// Each name stands for the palm that it did before.
spec fn Register.keeps_names(self, before: Register) -> Bool {
  every key, id in before.ids { @ids.get(key) == id }
}

// Whether the row spells its palm's name as it's shown, or in a way that's been noted.
spec fn Register.knows_spelling(self, record: Record) -> Bool {
  palm = @ids.get(record.palm.key) else return false
  @palms[palm].name == record.palm.text
    or @other_spellings.has(Spelling { palm, name: record.palm.text })
}

// Adds the palm if it's new.
fn Register.id_of(edit self, name: Name) -> PalmId {
  claim @ids.get(name.key) == result and @keeps_names(old self)
  claim every key: Text { @row_for(key) == (old self).row_for(key) }
  claim if (old self).makes_up_no_parents() { @makes_up_no_parents() }

  if @ids.get(name.key) is some(id) { return id }
  id = @palms.size
  @ids[name.key] = id
  @palms.push(Palm { name: name.text })
  id
}

// Adds a row's palm if it's new, and otherwise notes a new way to spell it.
fn Register.add_name(edit self, record: Record) {
  palm = @id_of(record.palm)
  if record.palm.text == @palms[palm].name { return }
  _ = @other_spellings.get_or_insert(Spelling { palm, name: record.palm.text }, record.line)
}

fn Register.add(edit self, record: Record) {
  spec earlier = (old self).row_for(record.palm.key)
  claim fails == (earlier is not none and not (old self).agrees_with(record))
  claim if succeeds { @agrees_with(record) and @keeps_names(old self) }
  claim if succeeds {
    every key: Text {
      (key == record.palm.key and earlier is none) or @row_for(key) == (old self).row_for(key)
    }
  }

  claim if (old self).makes_up_no_parents() { @makes_up_no_parents() }

  id = @id_of(record.palm)
  seed = record.seed.map(name => @id_of(name))
  pollen = record.pollen.map(name => @id_of(name))
  edit palm = @palms[id]
  if palm.line is some(first_line) {
    if (palm.seed, palm.pollen) == (seed, pollen) { return }
    fail Refusal.different_parents(record.line, palm.name, first_line)
  }

  palm = Palm { ..palm, seed, pollen, line: record.line }
}

fn Register.of(records: [Record]) -> Register {
  claim fails == has_contradiction(records)
  claim if succeeds {
    result.makes_up_no_parents() and every record in records { result.agrees_with(record) }
  }

  claim if succeeds {
    every record in records { result.knows_spelling(record) }
  }

  // The palms come first, so that they keep their order and the spelling of their own rows.
  var register = Register {}
  for record in records { register.add_name(record) }

  for at, record in records {
    invariant every done in records[..at] { register.agrees_with(done) }
    invariant every key: Text {
      register.row_for(key) is none or records[..at].any(done => done.palm.key == key)
    }

    register.add(record)
  }

  register
}

// One row says that a palm is a candidate, and another that it isn't.
spec fn has_yes_and_no(records: [Record]) -> Bool {
  any a in records {
    any b in records {
      a.palm.key == b.palm.key and a.is_candidate == true and b.is_candidate == false
    }
  }
}

// Whether these are just the palms that have a row that says yes.
spec fn Register.are_candidates(self, records: [Record], palms: Set<PalmId>) -> Bool {
  every id: PalmId {
    palms.has(id) == records.any(row => row.is_candidate == true and @ids.get(row.palm.key) == id)
  }
}

fn Register.candidates_in(self, records: [Record]) -> Set<PalmId> {
  claim fails == has_yes_and_no(records)
  claim if succeeds { @are_candidates(records, result) }

  var candidates = Set<PalmId>(), first_answers = Map<PalmId, Size>()
  for at, record in records {
    invariant @are_candidates(records[..at], candidates)

    // Each answer so far agrees with its palm's first.
    invariant every id, first in first_answers {
      first < at
        and @ids.get(records[first].palm.key) == id
        and records[first].is_candidate is not none
    }

    invariant every done in records[..at] {
      if done.is_candidate is not none {
        @ids.get(done.palm.key) is some(id)
          and first_answers.get(id) is some(first)
          and records[first].is_candidate == done.is_candidate
      }
    }

    is_candidate = record.is_candidate else continue
    id = @ids[record.palm.key]
    first = records[first_answers.get_or_insert(id, at)]
    if first.is_candidate != is_candidate {
      fail Refusal.yes_and_no(record.line, @palms[id].name, first.line)
    }

    if is_candidate { candidates.add(id) }
  }

  candidates
}

pub fn read(text: Str) -> Pedigree {
  // Rows that contradict each other are refused. Otherwise, the pedigree has what's registered.
  claim if read_rows(text) returns rows {
    fails
        == (rows.records.is_empty()
          or has_contradiction(rows.records)
          or has_yes_and_no(rows.records))
      and if succeeds and Register.of(rows.records) returns register {
        result.palms == register.palms
          and result.other_spellings == register.other_spellings
          and (result.named_candidates is not none) == rows.names_candidates
          and if result.named_candidates is some(named) {
            register.are_candidates(rows.records, named)
          }
      }
  }

  rows = read_rows(text)
  if rows.records.is_empty() { fail Refusal.no_palms }
  register = Register.of(rows.records)
  candidates = register.candidates_in(rows.records)
  Pedigree(
    take register.palms,
    take register.other_spellings,
    if rows.names_candidates { some(candidates) } else { none },
  )
}
