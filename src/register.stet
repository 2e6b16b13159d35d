// Makes one palm of all the rows that name it, and refuses rows that contradict each other.
import ./palm_record { Name, Record }
import ./pedigree { Palm, PalmId, Pedigree, Spelling, parents_are_listed }
import ./refusal { Refusal }

// Two rows are about one palm, and differ in either parent. An unknown parent differs from a known
// one.
spec fn contradict(a: Record, b: Record) -> Bool {
  a.palm.key == b.palm.key and (a.seed?.key != b.seed?.key or a.pollen?.key != b.pollen?.key)
}

pub spec fn has_contradiction(records: [Record]) -> Bool {
  any a in records {
    any b in records { contradict(a, b) }
  }
}

pub type Register {
  pub readonly palms: List<Palm> = [],
  ids: Map<Text, PalmId> = Map(),
  pub readonly other_spellings: Map<Spelling, Size> = Map(),
}
  claim parents_are_listed(@palms)

  // Two names are never taken for one palm.
  claim every _, id in @ids { id < @palms.size }
  claim every key, id in @ids {
    every other_key, other_id in @ids { (key == other_key) == (id == other_id) }
  }

spec fn Register.is_named(self, palm: PalmId?, name: Name?) -> Bool {
  if name is some(known) { palm is not none and @ids.get(known.key) == palm } else { palm is none }
}

// The palm that has this key, if a row has been added for it.
spec fn Register.row_for(self, key: Text) -> Palm? {
  palm = try @palms.get(try @ids.get(key))
  if palm.line is none { none } else { palm }
}

// Whether the row's palm has the parents that the row names, each on its own side.
spec fn Register.agrees_with(self, record: Record) -> Bool {
  @row_for(record.palm.key) is some(palm)
    and @is_named(palm.seed, record.seed)
    and @is_named(palm.pollen, record.pollen)
}

// A palm that has no row is a founder.
spec fn Register.makes_up_no_parents(self) -> Bool {
  every palm in @palms {
    palm.line is not none or (palm.seed is none and palm.pollen is none)
  }
}

// Each name stands for the palm that it did before.
spec fn Register.keeps_names(self, before: Register) -> Bool {
  every key, id in before.ids { @ids.get(key) == id }
}

// Whether the row spells its palm's name as it's shown, or in a way that's been noted.
spec fn Register.knows_spelling(self, record: Record) -> Bool {
  palm = @ids.get(record.palm.key) else return false
  @palms[palm].name == record.palm.text
    or @other_spellings.has(Spelling { palm, name: record.palm.text })
}

// Adds the palm if it's new.
fn Register.id_of(edit self, name: Name) -> PalmId {
  claim @ids.get(name.key) == result and @keeps_names(old self)
  claim every key: Text { @row_for(key) == (old self).row_for(key) }
  claim if (old self).makes_up_no_parents() { @makes_up_no_parents() }

  if @ids.get(name.key) is some(id) { return id }
  id = @palms.size
  @ids[name.key] = id
  @palms.push(Palm { name: name.text })
  id
}

// Adds a row's palm if it's new, and otherwise notes a new way to spell it.
fn Register.add_name(edit self, record: Record) {
  palm = @id_of(record.palm)
  if record.palm.text == @palms[palm].name { return }
  _ = @other_spellings.get_or_insert(Spelling { palm, name: record.palm.text }, record.line)
}

fn Register.add(edit self, record: Record) {
  spec earlier = (old self).row_for(record.palm.key)
  claim fails == (earlier is not none and not (old self).agrees_with(record))
  claim if succeeds { @agrees_with(record) and @keeps_names(old self) }
  claim if succeeds {
    every key: Text {
      (key == record.palm.key and earlier is none) or @row_for(key) == (old self).row_for(key)
    }
  }

  claim if (old self).makes_up_no_parents() { @makes_up_no_parents() }

  id = @id_of(record.palm)
  seed = record.seed.map(name => @id_of(name))
  pollen = record.pollen.map(name => @id_of(name))
  edit palm = @palms[id]
  if palm.line is some(first_line) {
    if (palm.seed, palm.pollen) == (seed, pollen) { return }
    fail Refusal.different_parents(record.line, palm.name, first_line)
  }

  palm = Palm { ..palm, seed, pollen, line: record.line }
}

pub fn Register.of(records: [Record]) -> Register {
  claim fails == has_contradiction(records)
  claim if succeeds {
    result.makes_up_no_parents() and every record in records { result.agrees_with(record) }
  }

  claim if succeeds {
    every record in records { result.knows_spelling(record) }
  }

  // The palms come first, so that they keep their order and the spelling of their own rows.
  var register = Register {}
  for record in records { register.add_name(record) }

  for at, record in records {
    invariant every done in records[..at] { register.agrees_with(done) }
    invariant every key: Text {
      register.row_for(key) is none or records[..at].any(done => done.palm.key == key)
    }

    register.add(record)
  }

  register
}

// One row says that a palm is a candidate, and another that it isn't.
pub spec fn has_yes_and_no(records: [Record]) -> Bool {
  any a in records {
    any b in records {
      a.palm.key == b.palm.key and a.is_candidate == true and b.is_candidate == false
    }
  }
}

// Whether these are just the palms that have a row that says yes.
pub spec fn Register.are_candidates(self, records: [Record], palms: Set<PalmId>) -> Bool {
  every id: PalmId {
    palms.has(id) == records.any(row => row.is_candidate == true and @ids.get(row.palm.key) == id)
  }
}

pub fn Register.candidates_in(self, records: [Record]) -> Set<PalmId> {
  claim fails == has_yes_and_no(records)
  claim if succeeds { @are_candidates(records, result) }

  var candidates = Set<PalmId>(), first_answers = Map<PalmId, Size>()
  for at, record in records {
    invariant @are_candidates(records[..at], candidates)

    // Each answer so far agrees with its palm's first.
    invariant every id, first in first_answers {
      first < at
        and @ids.get(records[first].palm.key) == id
        and records[first].is_candidate is not none
    }

    invariant every done in records[..at] {
      if done.is_candidate is not none {
        @ids.get(done.palm.key) is some(id)
          and first_answers.get(id) is some(first)
          and records[first].is_candidate == done.is_candidate
      }
    }

    is_candidate = record.is_candidate else continue
    id = @ids[record.palm.key]
    first = records[first_answers.get_or_insert(id, at)]
    if first.is_candidate != is_candidate {
      fail Refusal.yes_and_no(record.line, @palms[id].name, first.line)
    }

    if is_candidate { candidates.add(id) }
  }

  candidates
}

pub fn Register.into_pedigree(take self, take named_candidates: Set<PalmId>?) -> Pedigree {
  Pedigree(take @palms, take @other_spellings, named_candidates)
}
