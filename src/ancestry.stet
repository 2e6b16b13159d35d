// Follows genes back through the pedigree, to say what share of them comes from each ancestor.
part proofs/ancestry

import big { power }
import ./fraction { Fraction }
import ./heredity { palm_of, parts_from, parts_through, scale_for }
import ./pedigree { Palm, PalmId, Pedigree, Side, comes_before }

// The chance that a copy of a gene came down through `palm`, by any path.
pub data Contribution { palm: PalmId, generation: Size, share: Fraction }

// Offspring come before their parents.
pub fn comes_first(a: Contribution, b: Contribution) -> Bool {
  (a.generation, a.palm) > (b.generation, b.palm)
}

fn Contribution.new(pedigree: Pedigree, palm: PalmId, take share: Fraction) -> Contribution {
  generation = pedigree.generations[palm] else panic("only palms that have figures are followed")
  Contribution { palm, generation, share }
}

// The chance that a copy of a gene in an offspring of `a` and `b` came down through `ancestor`.
pub spec fn parts_given(pedigree: Pedigree, ancestor: PalmId, a: PalmId, b: PalmId) -> Int {
  parts_through(pedigree.palms, ancestor, a, scale_for(pedigree) - 1)
    + parts_through(pedigree.palms, ancestor, b, scale_for(pedigree) - 1)
}

// Each palm that gives anything to the offspring is listed once, with exactly what it gives.
pub spec fn are_contributions(
  pedigree: Pedigree,
  a: PalmId,
  b: PalmId,
  paths: [Contribution],
) -> Bool {
  paths.strictly_sorted(comes_first)
    and (every path in paths {
      fits(pedigree, path)
        and path.share.in_parts(scale_for(pedigree)) == parts_given(pedigree, path.palm, a, b)
    })
    and every id in 0..pedigree.palms.size {
      parts_given(pedigree, id, a, b) == 0 or paths.any(path => path.palm == id)
    }
}

// The share can be halved for each generation that's left, and once more for an unknown parent.
pub spec fn fits(pedigree: Pedigree, path: Contribution) -> Bool {
  path.palm < pedigree.palms.size
    and pedigree.generations[path.palm] == path.generation
    and path.share.numerator.value() > 0
    and path.share.halvings + path.generation < scale_for(pedigree)
}

// Returns what `a`, `b` and each of their ancestors give to an offspring of the two, in the order
// of `comes_first`. Both have to have figures.
pub fn contributions(pedigree: Pedigree, a: PalmId, b: PalmId) -> List<Contribution> {
  require pedigree.has_figures(a), pedigree.has_figures(b)
  claim are_contributions(pedigree, a, b, result)
  claim parts_ended(pedigree, result) == power(2, scale_for(pedigree))

  var waiting = Heap<Contribution>(), found = List<Contribution>()
  pass_half_to(a, pedigree, fraction.one(), edit waiting)
  pass_half_to(b, pedigree, fraction.one(), edit waiting)
  while take_next(pedigree, edit waiting) is some(path) {
    // Palms come out in order, so one that's been found can't be reached again.
    invariant is_queue(pedigree, waiting.items()) and all_fit(pedigree, found)
    invariant found.strictly_sorted(comes_first)
    invariant if found.last() is some(last) { all_come_after(last, waiting.items()) }

    // No part is lost or counted twice, in all or on the way to any one palm.
    invariant parts_in(pedigree, waiting.items()) + parts_ended(pedigree, found)
      == power(2, scale_for(pedigree))
    invariant every id: PalmId {
      parts_bound_for(pedigree, id, waiting.items()) + parts_found_at(pedigree, id, found)
        == parts_given(pedigree, id, a, b)
    }

    pass_to_parents(pedigree, path, edit waiting)
    found.push(path)
  }

  proof each_is_found_once(pedigree, a, b, found)
  found
}

// Takes out all the paths that have come to the next palm, and adds them up. That's done before its
// parents are visited, since there can be exponentially many.
fn take_next(_pedigree: Pedigree, edit waiting: Heap<Contribution>) -> Contribution? {
  spec before = (old waiting).items()
  proved require is_queue(_pedigree, before)
  claim is_queue(_pedigree, waiting.items())
  claim if result is none { before.is_empty() and waiting.is_empty() }
  claim if result is some(path) {
    is_taken_from(_pedigree, before, path, waiting.items())
      and all_come_after(path, waiting.items())
  }

  var path = try waiting.pop(comes_first)
  while waiting.peek()?.palm == path.palm {
    invariant is_queue(_pedigree, waiting.items())
    invariant is_taken_from(_pedigree, before, path, waiting.items())
    invariant every each in waiting.items() { not comes_first(each, path) }

    other = waiting.pop(comes_first) else panic("it was just seen")
    merged = Contribution { ..path, share: path.share.add(other.share) }
    proof merging_keeps_parts(_pedigree, path, other, merged)
    path = merged
  }

  path
}

fn pass_to_parents(pedigree: Pedigree, path: Contribution, edit waiting: Heap<Contribution>) {
  spec before = (old waiting).items()
  proved require is_queue(pedigree, before), fits(pedigree, path), all_come_after(path, before)
  claim is_queue(pedigree, waiting.items()) and all_come_after(path, waiting.items())
  claim parts_in(pedigree, waiting.items()) + parts_ending_at(pedigree, path)
    == parts_in(pedigree, before) + path.share.in_parts(scale_for(pedigree))
  claim every id: PalmId {
    parts_bound_for(pedigree, id, waiting.items()) + parts_at(pedigree, id, path)
      == parts_bound_for(pedigree, id, before) + parts_reaching(pedigree, id, path)
  }

  palm = pedigree.palms[path.palm]

  // Each half goes back at least one generation, so there's still room to halve it.
  prove comes_before(pedigree.generations, palm.seed, path.generation)
    and comes_before(pedigree.generations, palm.pollen, path.generation)
  pass_half_to(palm.seed, pedigree, path.share, edit waiting)
  pass_half_to(palm.pollen, pedigree, path.share, edit waiting)

  // The share splits into two exact halves.
  proof splitting_keeps_parts(pedigree, path)
}

fn pass_half_to(
  parent: PalmId?,
  pedigree: Pedigree,
  share: Fraction,
  edit waiting: Heap<Contribution>,
) {
  spec before = (old waiting).items()
  spec scale = scale_for(pedigree)
  proved require is_queue(pedigree, before), share.numerator.value() > 0
  proved require comes_before(pedigree.generations, parent, scale - share.halvings - 1)
  claim is_queue(pedigree, waiting.items())
  claim every each in waiting.items() { each.palm == parent or before.has(each) }
  claim parts_in(pedigree, waiting.items())
    == parts_in(pedigree, before) + if parent is none { 0 } else { share.in_parts(scale - 1) }
  claim every id: PalmId {
    parts_bound_for(pedigree, id, waiting.items())
      == parts_bound_for(pedigree, id, before) + half_reaching(pedigree, id, parent, share)
  }

  if parent is some(id) {
    waiting.push(Contribution(pedigree, id, share.half()), comes_first)
  }
}

// Where the records of a gene's descent end.
pub type Source = founder(PalmId) | unknown_parent(of: PalmId, side: Side)

pub data Share { source: Source, share: Fraction }

// Returns the part of a contribution that the records can't follow any further back.
fn share_ending_at(palm: Palm, contribution: Contribution) -> Share? {
  (id, share) = (contribution.palm, contribution.share)
  match (palm.seed, palm.pollen) {
    (none, none) => Share { source: :founder(id), share }
    (none, some(_)) => Share { source: :unknown_parent(id, :seed), share: share.half() }
    (some(_), none) => Share { source: :unknown_parent(id, :pollen), share: share.half() }
    (some(_), some(_)) => none
  }
}

pub spec fn add_up_to_one(shares: [Share], scale: Int) -> Bool {
  (every entry in shares { entry.share.halvings <= scale })
    and shares.sum(entry => entry.share.in_parts(scale)) == power(2, scale)
}

// A founder has no known parent. An unknown parent is the missing one of a palm that has the other.
pub spec fn is_recorded(palms: [Palm], source: Source) -> Bool {
  palm = palms.get(palm_of(source)) else return false
  match source {
    :founder(_) => palm.seed is none and palm.pollen is none
    :unknown_parent(_, :seed) => palm.seed is none and palm.pollen is not none
    :unknown_parent(_, :pollen) => palm.seed is not none and palm.pollen is none
  }
}

// The chance that a copy of a gene in an offspring of `a` and `b` came from `source`.
pub spec fn parts_due(pedigree: Pedigree, source: Source, a: PalmId, b: PalmId) -> Int {
  parts_from(pedigree.palms, source, a, scale_for(pedigree) - 1)
    + parts_from(pedigree.palms, source, b, scale_for(pedigree) - 1)
}

pub spec fn is_due(pedigree: Pedigree, a: PalmId, b: PalmId, entry: Share) -> Bool {
  parts = entry.share.in_parts(scale_for(pedigree))
  is_recorded(pedigree.palms, entry.source)
    and entry.share.halvings <= scale_for(pedigree)
    and parts == parts_due(pedigree, entry.source, a, b)
    and parts > 0
}

// Returns the founder shares of an offspring of `a` and `b`, the largest first. Selfing doesn't
// change them, so pass one palm twice to get its own.
pub fn founder_shares(pedigree: Pedigree, a: PalmId, b: PalmId) -> List<Share>? {
  claim (result is not none) == (pedigree.has_figures(a) and pedigree.has_figures(b))
  claim if result is some(shares) { add_up_to_one(shares, scale_for(pedigree)) }

  // Each source that gives anything is listed once, as what it is and with exactly its share.
  claim if result is some(shares) {
    shares.all_distinct(entry => entry.source)
      and (every entry in shares { is_due(pedigree, a, b, entry) })
      and every source: Source {
        parts_due(pedigree, source, a, b) == 0 or shares.any(entry => entry.source == source)
      }
  }

  if not (pedigree.has_figures(a) and pedigree.has_figures(b)) { return none }
  spec scale = scale_for(pedigree)
  ancestors = contributions(pedigree, a, b)
  var shares = List<Share>()
  for at, contribution in reverse ancestors {
    invariant shares.sum(entry => entry.share.in_parts(scale))
      == parts_ended(pedigree, ancestors[at..])
    invariant shares.all_distinct(entry => entry.source)
    invariant every entry in shares {
      is_due(pedigree, a, b, entry)
        and any done in at..ancestors.size { ancestors[done].palm == palm_of(entry.source) }
    }

    invariant every done in at..ancestors.size {
      every source: Source {
        if palm_of(source) == ancestors[done].palm and is_recorded(pedigree.palms, source) {
          shares.any(entry => entry.source == source)
        }
      }
    }

    if share_ending_at(pedigree.palms[contribution.palm], contribution) is some(share) {
      proof due_is_what_comes_through(pedigree, share.source, a, b)
      prove is_due(pedigree, a, b, share)
      shares.push(share)
    }
  }

  prove every source: Source {
    parts_due(pedigree, source, a, b) == 0 or shares.any(entry => entry.source == source)
  } by {
    due_is_what_comes_through(pedigree, source, a, b)
  }

  shares.sort_with((first, second) => first.share.compare(second.share) > 0)
  shares
}
