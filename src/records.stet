// Reads the breeder's file, which is a table with a row for each palm.
import csv
import unicode
import ./pedigree { Palm, PalmId, Pedigree }

// Read as a name, any of these would make up a founder that relates all the palms that have it.
const words_for_unknown: List<Text> = ["", "?", "-", "0", "na", "n/a", "unknown", "op"]
const words_for_selfed: List<Text> = ["self", "selfed"]

pub type Refusal =
  | no_palms
  | not_one_column(Text)
  | unnamed_palm(line: Size)
  | selfed_without_seed_parent(line: Size)
  | different_parents(line: Size, name: Text, first_line: Size)

pub Refusal is Shown {
  fn text(self) -> LogLine {
    match self {
      :no_palms => "there are no palms in it"
      :not_one_column(heading) => "the first row has to have exactly one column named {heading}"
      :unnamed_palm(line) =>
        "line {line}: the palm has no name, or one that means unknown or selfed"
      :selfed_without_seed_parent(line) => "line {line}: a selfed palm needs its seed parent's name"
      :different_parents(line, name, first_line) =>
        "line {line}: {name} has different parents on line {first_line}"
    }
  }
}

// A name as it was written, and the key that it's compared by.
type Name { text: Text, key: Text }

type Record { line: Size, palm: Name, seed: Name?, pollen: Name? }

fn Name.new(cell: Str) -> Name {
  Name { text: unicode.trim(cell), key: unicode.name_key(cell) }
}

fn Name.if_known(take self) -> Name? {
  if words_for_unknown.has(@key) { none } else { self }
}

fn Name.means_selfed(self) -> Bool { words_for_selfed.has(@key) }

fn Record.new(line: Size, palm_cell: Str, seed_cell: Str, pollen_cell: Str) -> Record {
  palm = Name(palm_cell).if_known() else fail Refusal.unnamed_palm(line)
  if palm.means_selfed() { fail Refusal.unnamed_palm(line) }

  seed = Name(seed_cell).if_known()
  pollen = Name(pollen_cell).if_known()
  is_selfed = pollen is some(name) and name.means_selfed()
  if seed?.means_selfed() else is_selfed { fail Refusal.selfed_without_seed_parent(line) }
  Record { line, palm, seed, pollen: if is_selfed { seed } else { pollen } }
}

fn find_column(headings: [Text], wanted: Str) -> Size {
  keys = headings.map(heading => unicode.name_key(heading).replace("_", " ").replace("-", " "))
  if keys.count(key => key == wanted) > 1 { fail Refusal.not_one_column(wanted) }
  keys.find_where(key => key == wanted) else fail Refusal.not_one_column(wanted)
}

fn read_records(text: Str) -> List<Record> {
  if text.is_blank() { return [] }
  var reader = csv.named_reader(text, csv.guess_separator(text)), records = List<Record>()
  palm = find_column(reader.names, "palm")
  seed = find_column(reader.names, "seed parent")
  pollen = find_column(reader.names, "pollen parent")
  while reader.next() {
    row = reader.row
    if row.all(cell => cell.is_blank()) { continue }  // Spreadsheets leave such rows at the end.
    records.push(Record(reader.line, row[palm], row[seed], row[pollen]))
  }

  records
}

type Register { palms: List<Palm> = [], ids: Map<Text, PalmId> = Map() }

// Adds the palm if it's new.
fn Register.id_of(edit self, name: Name) -> PalmId {
  if @ids.get(name.key) is some(id) { return id }
  id = @palms.size
  @ids[name.key] = id
  @palms.push(Palm { name: name.text })
  id
}

fn Register.add(edit self, record: Record) {
  id = @id_of(record.palm)
  seed = record.seed.map(name => @id_of(name))
  pollen = record.pollen.map(name => @id_of(name))
  edit palm = @palms[id]
  if palm.line is some(first_line) {
    if (palm.seed, palm.pollen) == (seed, pollen) { return }
    fail Refusal.different_parents(record.line, palm.name, first_line)
  }

  palm = Palm { ..palm, seed, pollen, line: record.line }
}

pub fn read(text: Str) -> Pedigree {
  records = read_records(text)
  if records.is_empty() { fail Refusal.no_palms }

  // The palms come first, so that they keep their order and the spelling of their own rows.
  var register = Register {}
  for record in records { _ = register.id_of(record.palm) }
  for record in records { register.add(record) }
  Pedigree(take register.palms)
}
