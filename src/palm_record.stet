// What one row of the pedigree says: a palm, and parents that may be unknown or selfed.
import unicode
import ./ditto_marks { is_saved_mark }
import ./refusal { Refusal }

// Read as a name, any of these would make up a founder that relates all the palms that have it.
// README.md gives the whole list.
const words_for_unknown: List<Text> = [
  "", "?", "-", ".", "0", "na", "n/a", "#n/a", "nan", "null", "none", "nil", "unknown",
  "op", "open", "open pollinated", "open-pollinated",
]

const words_for_selfed: List<Text> = ["self", "selfed"]

// A name as it was written, and the key that it's compared by.
pub data Name { text: Text, key: Text }

pub data Record { line: Size, palm: Name, seed: Name?, pollen: Name?, is_candidate: Bool? = none }

fn Name.new(cell: Str) -> Name {
  Name { text: unicode.trim(cell), key: unicode.name_key(cell) }
}

fn Name.if_known(take self) -> Name? {
  if words_for_unknown.has(@key) { none } else { self }
}

fn Name.means_selfed(self) -> Bool { words_for_selfed.has(@key) }

pub fn Record.new(line: Size, palm_cell: Str, seed_cell: Str, pollen_cell: Str) -> Record {
  if [palm_cell, seed_cell, pollen_cell].any(is_saved_mark) { fail Refusal.ditto_mark(line) }

  palm = Name(palm_cell).if_known() else fail Refusal.unnamed_palm(line)
  if palm.means_selfed() { fail Refusal.unnamed_palm(line) }

  seed = Name(seed_cell).if_known()
  pollen = Name(pollen_cell).if_known()
  is_selfed = pollen is some(name) and name.means_selfed()
  if seed?.means_selfed() else is_selfed { fail Refusal.selfed_without_seed_parent(line) }
  Record { line, palm, seed, pollen: if is_selfed { seed } else { pollen } }
}
