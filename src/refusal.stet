// Why a pedigree's file is refused. If it has several faults, records.stet decides which is given.

pub type Refusal =
  | no_palms
  | not_one_column(Text)
  | ditto_mark(line: Size)
  | run_together(line: Size)
  | unnamed_palm(line: Size)
  | selfed_without_seed_parent(line: Size)
  | different_parents(line: Size, name: Text, first_line: Size)
  | not_yes_or_no(line: Size)
  | yes_and_no(line: Size, name: Text, first_line: Size)

pub Refusal is Shown {
  fn text(self) -> LogLine {
    match self {
      :no_palms => "there are no palms in it"
      :not_one_column(heading) => "the first row has to have exactly one column named {heading}"
      :ditto_mark(line) =>
        "line {line}: a quote that stands alone looks like a ditto mark, so write out what it means"
      :run_together(line) =>
        "line {line}: a row and headings may have run together, so check for a missing line break"
      :unnamed_palm(line) =>
        "line {line}: the palm has no name, or one that means unknown or selfed"
      :selfed_without_seed_parent(line) => "line {line}: a selfed palm needs its seed parent's name"
      :different_parents(line, name, first_line) =>
        "line {line}: {name} has different parents on line {first_line}"
      :not_yes_or_no(line) => "line {line}: pollen candidate has to be yes, no or blank"
      :yes_and_no(line, name, first_line) =>
        "line {line}: {name} has the opposite answer for pollen candidate on line {first_line}"
    }
  }
}
