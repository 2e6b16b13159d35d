// Follows genes back through the pedigree, to say what share of them comes from each ancestor.
import ./fraction { Fraction }
import ./pedigree { Palm, PalmId, Pedigree, Side }

// The chance that a copy of a gene came down through `palm`, by any path.
pub data Contribution { palm: PalmId, generation: Size, share: Fraction }

// Offspring come before their parents.
pub fn comes_first(a: Contribution, b: Contribution) -> Bool {
  (a.generation, a.palm) > (b.generation, b.palm)
}

fn Contribution.new(pedigree: Pedigree, palm: PalmId, take share: Fraction) -> Contribution {
  generation = pedigree.generations[palm] else panic("only palms that have figures are followed")
  Contribution { palm, generation, share }
}

// Returns what `a`, `b` and each of their ancestors give to an offspring of the two, in the order
// of `comes_first`. Both have to have figures.
pub fn contributions(pedigree: Pedigree, a: PalmId, b: PalmId) -> List<Contribution> {
  var waiting = Heap<Contribution>(), found = List<Contribution>()
  waiting.push(Contribution(pedigree, a, fraction.one().half()), comes_first)
  waiting.push(Contribution(pedigree, b, fraction.one().half()), comes_first)

  // The paths to an ancestor are added up before its parents are visited, since there can be
  // exponentially many of them.
  while waiting.pop(comes_first) is some(path) {
    if waiting.peek()?.palm == path.palm {
      other = waiting.pop(comes_first) else panic("it was just seen")
      waiting.push(Contribution { ..path, share: path.share.add(other.share) }, comes_first)
      continue
    }

    palm = pedigree.palms[path.palm]
    if palm.seed is some(seed) {
      waiting.push(Contribution(pedigree, seed, path.share.half()), comes_first)
    }

    if palm.pollen is some(pollen) {
      waiting.push(Contribution(pedigree, pollen, path.share.half()), comes_first)
    }

    found.push(path)
  }

  found
}

// Where the records of a gene's descent end.
pub type Source = founder(PalmId) | unknown_parent(of: PalmId, side: Side)

pub data Share { source: Source, share: Fraction }

// Returns the part of a contribution that the records can't follow any further back.
fn share_ending_at(palm: Palm, contribution: Contribution) -> Share? {
  (id, share) = (contribution.palm, contribution.share)
  match (palm.seed, palm.pollen) {
    (none, none) => Share { source: :founder(id), share }
    (none, some(_)) => Share { source: :unknown_parent(id, :seed), share: share.half() }
    (some(_), none) => Share { source: :unknown_parent(id, :pollen), share: share.half() }
    (some(_), some(_)) => none
  }
}

// Returns the founder shares of an offspring of `a` and `b`, the largest first. Selfing doesn't
// change them, so pass one palm twice to get its own.
pub fn founder_shares(pedigree: Pedigree, a: PalmId, b: PalmId) -> List<Share>? {
  claim (result is not none) == (pedigree.has_figures(a) and pedigree.has_figures(b))

  if not (pedigree.has_figures(a) and pedigree.has_figures(b)) { return none }
  var shares = List<Share>()
  for contribution in reverse contributions(pedigree, a, b) {
    if share_ending_at(pedigree.palms[contribution.palm], contribution) is some(share) {
      shares.push(share)
    }
  }

  shares.sort_with((first, second) => first.share.compare(second.share) > 0)
  shares
}
