// Reads the breeder's file, which is a table with a row for each palm.
//
// Of a file's faults, the first in this order is the one that it's refused for:
// 1. A bare ditto mark, since it makes nonsense of the rows below. But if the first faulty row is
//    above it, and has a saved ditto mark, that row's line is given.
// 2. The first row that has a fault of its own.
// 3. Having no palms, then different parents for one palm, and then both yes and no.
import ./byte_order_marks
import ./ditto_marks { find_bare_mark }
import ./pedigree { Pedigree }
import ./refusal { Refusal }
import ./register { Register, has_contradiction, has_yes_and_no }
import ./tables { Rows }

fn read_rows(file: Str) -> Rows {
  text = byte_order_marks.strip_from_rows(file)
  separator = tables.separator_of(text)
  bare_mark = find_bare_mark(text, separator)
  rows = tables.read(text, separator) catch fault {
    line = bare_mark else fail fault
    if fault is Refusal(:ditto_mark(saved_mark)) and saved_mark < line { fail fault }
    fail Refusal.ditto_mark(line)
  }

  if bare_mark is some(line) { fail Refusal.ditto_mark(line) }
  rows
}

pub fn read(text: Str) -> Pedigree {
  // Rows that contradict each other are refused. Otherwise, the pedigree has what's registered.
  claim if read_rows(text) returns rows {
    fails
        == (rows.records.is_empty()
          or has_contradiction(rows.records)
          or has_yes_and_no(rows.records))
      and if succeeds and Register.of(rows.records) returns register {
        result.palms == register.palms
          and result.other_spellings == register.other_spellings
          and (result.named_candidates is not none) == rows.names_candidates
          and if result.named_candidates is some(named) {
            register.are_candidates(rows.records, named)
          }
      }
  }

  rows = read_rows(text)
  if rows.records.is_empty() { fail Refusal.no_palms }
  register = Register.of(rows.records)
  candidates = register.candidates_in(rows.records)
  register.into_pedigree(if rows.names_candidates { some(candidates) } else { none })
}
