// The breeder's crossing list, and the text that it's saved as.
import csv
import unicode
import ./byte_order_marks
import ./fraction { Fraction }
import ./inbreeding { Families, is_figure_for }
import ./pedigree { PalmId, Pedigree }
import ./spreadsheet { heading_key, next_filled_row }

// The reverse of a pair is another cross.
pub data Pair { seed: PalmId, pollen: PalmId }

// A cross has no figure if it has come to depend on a loop since it was listed.
pub data Cross { pair: Pair, inbreeding: Fraction? }

// These are in the order in which they were added.
pub type Crosses { pub readonly all: List<Cross> = [] }
  claim @all.all_distinct(cross => cross.pair)

// Each cross has the figure that the pedigree gives it now.
pub spec fn Crosses.are_current(self, pedigree: Pedigree) -> Bool {
  every cross in @all {
    is_figure_for(pedigree, cross.pair.seed, cross.pair.pollen, cross.inbreeding)
  }
}

pub fn Crosses.new() -> Crosses { Crosses {} }

pub fn Crosses.has(self, pair: Pair) -> Bool { @all.any(cross => cross.pair == pair) }

pub fn Crosses.uses_of(self, pollen: PalmId) -> Size {
  @all.count(cross => cross.pair.pollen == pollen)
}

pub fn Crosses.without(self, pairs: Set<Pair>) -> Crosses {
  Crosses { all: @all.filter(cross => not pairs.has(cross.pair)) }
}

// Returns the list without this cross if it has it, and otherwise with it at the end. It's none if
// that would add a cross that has no figure.
pub fn Crosses.toggled(self, pair: Pair, pedigree: Pedigree, edit families: Families) -> Crosses? {
  proved require families.are_right(pedigree)
  claim families.are_right(pedigree)
  claim (result is none)
    == (not @has(pair) and is_figure_for(pedigree, pair.seed, pair.pollen, none))

  // Only that cross comes or goes, and the others keep their order.
  claim if result is some(after) {
    after.has(pair) == not @has(pair)
      and after.all.filter(cross => cross.pair != pair) == @all.filter(cross => cross.pair != pair)
      and (@has(pair) or after.all.last()?.pair == pair)
      and if @are_current(pedigree) { after.are_current(pedigree) }
  }

  if @has(pair) {
    return Crosses { all: @all.filter(cross => cross.pair != pair) }
  }

  inbreeding = try families.of_offspring(pedigree, pair.seed, pair.pollen)
  Crosses { all: @all + [Cross { pair, inbreeding }] }
}

// ## The text

const headings: List<Text> = ["seed parent", "pollen parent", "inbreeding"]

// A spreadsheet would take 1/8 for a date.
fn Cross.figure_text(self) -> Text { @inbreeding?.as_decimal() else "" }

pub fn Crosses.file_text(self, pedigree: Pedigree) -> Text {
  // A writer `for_people` would change some names, which then wouldn't match the pedigree's.
  var writer = csv.Writer.for_programs(',', line_ending: :lf)
  writer.write_row(headings)
  for cross in @all {
    (seed, pollen) = (pedigree.palms[cross.pair.seed], pedigree.palms[cross.pair.pollen])
    writer.write_row([seed.name, pollen.name, cross.figure_text()])
  }

  writer.take_text()
}

pub type Refusal =
  | other_headings(line: Size)
  | unknown_palm(line: Size, name: Text)
  | listed_twice(line: Size, first_line: Size)
  | figure_runs_on(line: Size)

pub Refusal is Shown {
  fn text(self) -> LogLine {
    match self {
      :other_headings(line) =>
        "line {line}: the headings have to be just seed parent,pollen parent,inbreeding"
      :unknown_palm(line, name) => "line {line}: the pedigree has no palm named {name}"
      :listed_twice(line, first_line) => "line {line}: this cross is on line {first_line} too"
      :figure_runs_on(line) =>
        "line {line}: the inbreeding runs on to the next line, as it would after a ditto mark"
    }
  }
}

type SavedRow { line: Size, figure: Text }

fn palm_named(cell: Str, ids: Map<Text, PalmId>, line: Size) -> PalmId {
  if ids.get(unicode.name_key(cell)) is some(palm) { return palm }
  ids.get(unicode.name_key(byte_order_marks.strip_from_listed_name(cell)))
    else fail Refusal.unknown_palm(line, unicode.trim(cell))
}

fn read_rows(text: Str, pedigree: Pedigree) -> Map<Pair, SavedRow> {
  var reader = csv.reader(text, ',')
  if not next_filled_row(edit reader) { fail Refusal.other_headings(1) }
  if reader.row.map(heading_key) != headings { fail Refusal.other_headings(reader.line) }

  var ids = Map<Text, PalmId>(), rows = Map<Pair, SavedRow>()
  for id, palm in pedigree.palms { ids[unicode.name_key(palm.name)] = id }
  while next_filled_row(edit reader) {
    line = reader.line
    [seed, pollen, figure] = reader.row else fail csv.ParseError { line, kind: :wrong_cell_count }
    pair = Pair { seed: palm_named(seed, ids, line), pollen: palm_named(pollen, ids, line) }
    if rows.get(pair) is some(first) { fail Refusal.listed_twice(line, first.line) }

    // The figure is about to be replaced, and the rows that it has swallowed would go with it.
    if figure.has('\n') { fail Refusal.figure_runs_on(line) }
    rows[pair] = SavedRow { line, figure }
  }

  rows
}

// Returns the crosses with their figures worked out afresh, and how many differ from the text's.
pub fn read(text: Str, pedigree: Pedigree) -> (Crosses, Size) {
  claim if succeeds { result.0.are_current(pedigree) }

  var all = List<Cross>(), changed: Size = 0, families = Families()
  for pair, row in read_rows(text, pedigree) {
    cross = Cross { pair, inbreeding: families.of_offspring(pedigree, pair.seed, pair.pollen) }
    if cross.figure_text() != row.figure { changed += 1 }
    all.push(cross)
  }

  (Crosses { all }, changed)
}
