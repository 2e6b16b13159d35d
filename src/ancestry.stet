// Follows genes back through the pedigree, to say what share of them comes from each ancestor.
import big { power }
import ./fraction { Fraction }
import ./pedigree { Palm, PalmId, Pedigree, Side, comes_before }

// The chance that a copy of a gene came down through `palm`, by any path.
pub data Contribution { palm: PalmId, generation: Size, share: Fraction }

// Offspring come before their parents.
pub fn comes_first(a: Contribution, b: Contribution) -> Bool {
  (a.generation, a.palm) > (b.generation, b.palm)
}

fn Contribution.new(pedigree: Pedigree, palm: PalmId, take share: Fraction) -> Contribution {
  generation = pedigree.generations[palm] else panic("only palms that have figures are followed")
  Contribution { palm, generation, share }
}

// Every share in an offspring of `a` and `b` is a whole number of parts, if 2^this make one.
pub spec fn scale_for(pedigree: Pedigree, a: PalmId, b: PalmId) -> Int {
  max(pedigree.generations[a] else 0, pedigree.generations[b] else 0) + 2
}

// The share can be halved for each generation that's left, and once more for an unknown parent.
spec fn fits(pedigree: Pedigree, path: Contribution, scale: Int) -> Bool {
  path.palm < pedigree.palms.size
    and pedigree.generations[path.palm] == path.generation
    and path.share.halvings + path.generation < scale
}

// The parts of a contribution that come from the palm's unknown parents, if it has any.
spec fn parts_ending_at(palms: [Palm], path: Contribution, scale: Int) -> Int {
  palm = palms.get(path.palm) else return 0
  half = path.share.in_parts(scale - 1)
  (if palm.seed is none { half } else { 0 }) + (if palm.pollen is none { half } else { 0 })
}

spec fn parts_ended(pedigree: Pedigree, paths: [Contribution], scale: Int) -> Int {
  paths.sum(path => parts_ending_at(pedigree.palms, path, scale))
}

spec fn parts_in(waiting: Heap<Contribution>, scale: Int) -> Int {
  waiting.items().sum(path => path.share.in_parts(scale))
}

fn pass_half_to(
  parent: PalmId?,
  pedigree: Pedigree,
  share: Fraction,
  edit waiting: Heap<Contribution>,
) {
  claim every scale: Int {
    parts_in(waiting, scale)
      == parts_in(old waiting, scale) + if parent is none { 0 } else { share.in_parts(scale - 1) }
  }

  if parent is some(id) {
    waiting.push(Contribution(pedigree, id, share.half()), comes_first)
  }
}

// Returns what `a`, `b` and each of their ancestors give to an offspring of the two, in the order
// of `comes_first`. Both have to have figures.
pub fn contributions(pedigree: Pedigree, a: PalmId, b: PalmId) -> List<Contribution> {
  require pedigree.has_figures(a), pedigree.has_figures(b)
  spec scale = scale_for(pedigree, a, b)
  claim every path in result { fits(pedigree, path, scale) }
  claim parts_ended(pedigree, result, scale) == power(2, scale)

  var waiting = Heap<Contribution>(), found = List<Contribution>()
  pass_half_to(a, pedigree, fraction.one(), edit waiting)
  pass_half_to(b, pedigree, fraction.one(), edit waiting)

  // The paths to an ancestor are added up before its parents are visited, since there can be
  // exponentially many of them.
  while waiting.pop(comes_first) is some(path) {
    invariant every each in waiting.items() { fits(pedigree, each, scale) }
    invariant parts_in(waiting, scale) + parts_ended(pedigree, found, scale) == power(2, scale)

    spec rest = parts_in(waiting, scale)
    spec parts = path.share.in_parts(scale)
    prove rest + parts + parts_ended(pedigree, found, scale) == power(2, scale)
    if waiting.peek()?.palm == path.palm {
      other = waiting.pop(comes_first) else panic("it was just seen")
      share = path.share.add(other.share)
      prove share.in_parts(scale) == parts + other.share.in_parts(scale) by {
        fraction.rescale(path.share, share.halvings, scale)
        fraction.rescale(other.share, share.halvings, scale)
      }

      prove parts_in(waiting, scale) == rest - other.share.in_parts(scale)
      waiting.push(Contribution { ..path, share }, comes_first)
      prove parts_in(waiting, scale) == rest + parts
      continue
    }

    palm = pedigree.palms[path.palm]

    // The share splits into two exact halves.
    prove 2 * path.share.in_parts(scale - 1) == parts

    // Each half goes back at least one generation, so there's still room to halve it.
    prove comes_before(pedigree.generations, palm.seed, path.generation)
      and comes_before(pedigree.generations, palm.pollen, path.generation)
    prove every each in waiting.items() { fits(pedigree, each, scale) }
    pass_half_to(palm.seed, pedigree, path.share, edit waiting)
    prove every each in waiting.items() { fits(pedigree, each, scale) }
    pass_half_to(palm.pollen, pedigree, path.share, edit waiting)
    found.push(path)
  }

  found
}

// Where the records of a gene's descent end.
pub type Source = founder(PalmId) | unknown_parent(of: PalmId, side: Side)

pub data Share { source: Source, share: Fraction }

// Returns the part of a contribution that the records can't follow any further back.
fn share_ending_at(palm: Palm, contribution: Contribution) -> Share? {
  (id, share) = (contribution.palm, contribution.share)
  match (palm.seed, palm.pollen) {
    (none, none) => Share { source: :founder(id), share }
    (none, some(_)) => Share { source: :unknown_parent(id, :seed), share: share.half() }
    (some(_), none) => Share { source: :unknown_parent(id, :pollen), share: share.half() }
    (some(_), some(_)) => none
  }
}

pub spec fn add_up_to_one(shares: [Share], scale: Int) -> Bool {
  (every entry in shares { entry.share.halvings <= scale })
    and shares.sum(entry => entry.share.in_parts(scale)) == power(2, scale)
}

// Returns the founder shares of an offspring of `a` and `b`, the largest first. Selfing doesn't
// change them, so pass one palm twice to get its own.
pub fn founder_shares(pedigree: Pedigree, a: PalmId, b: PalmId) -> List<Share>? {
  claim (result is not none) == (pedigree.has_figures(a) and pedigree.has_figures(b))
  claim if result is some(shares) { add_up_to_one(shares, scale_for(pedigree, a, b)) }

  if not (pedigree.has_figures(a) and pedigree.has_figures(b)) { return none }
  spec scale = scale_for(pedigree, a, b)
  ancestors = contributions(pedigree, a, b)
  var shares = List<Share>()
  for at, contribution in reverse ancestors {
    invariant shares.sum(entry => entry.share.in_parts(scale))
      == parts_ended(pedigree, ancestors[at..], scale)

    if share_ending_at(pedigree.palms[contribution.palm], contribution) is some(share) {
      shares.push(share)
    }
  }

  shares.sort_with((first, second) => first.share.compare(second.share) > 0)
  shares
}
