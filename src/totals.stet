// Adds up the figures of a whole crossing list. Each cross counts equally.
import ./ancestry { Share, Source, founder_shares, parts_due }
import ./crosses { Cross, Crosses, Pair }
import ./fraction { Fraction }
import ./heredity { kinship_parts, scale_for }
import ./inbreeding { is_figure_for }
import ./pedigree { Pedigree }

// Divide each by the number of crosses to get its mean. The largest share comes first.
pub data Totals { inbreeding: Fraction, shares: List<Share> }

// All that's needed to show a list's means. If it has crosses but no totals, `without_figure` is
// the first cross that's to blame.
pub data Means { count: Size, totals: Totals?, without_figure: Pair? }

pub fn Means.of(pedigree: Pedigree, crosses: Crosses) -> Means {
  proved require crosses.are_current(pedigree)

  Means {
    count: crosses.all.size,
    totals: totals_of(pedigree, crosses.all),
    without_figure: crosses.all.first_where(cross => cross.inbreeding is none)?.pair,
  }
}

spec fn kinship_of(pedigree: Pedigree, crosses: [Cross]) -> Int {
  crosses.sum(
    cross => kinship_parts(pedigree, cross.pair.seed, cross.pair.pollen, scale_for(pedigree))
  )
}

spec fn due_from(pedigree: Pedigree, source: Source, crosses: [Cross]) -> Int {
  crosses.sum(cross => parts_due(pedigree, source, cross.pair.seed, cross.pair.pollen))
}

spec fn parts_held(by_source: Map<Source, Fraction>, source: Source, scale: Int) -> Int {
  by_source.get(source)?.in_parts(scale) else 0
}

// There are none for an empty list, or if any of its crosses depends on a loop.
pub fn totals_of(pedigree: Pedigree, crosses: [Cross]) -> Totals? {
  spec scale = scale_for(pedigree)
  proved require every cross in crosses {
    is_figure_for(pedigree, cross.pair.seed, cross.pair.pollen, cross.inbreeding)
  }

  claim (result is none) == (crosses.is_empty() or crosses.any(cross => cross.inbreeding is none))
  claim if result is some(totals) {
    totals.inbreeding.is_exactly(kinship_of(pedigree, crosses), scale)
      and totals.shares.all_distinct(entry => entry.source)
      and (every entry in totals.shares {
        entry.share.halvings <= scale
          and entry.share.in_parts(scale) == due_from(pedigree, entry.source, crosses)
      })
      and every source: Source {
        due_from(pedigree, source, crosses) == 0
          or totals.shares.any(entry => entry.source == source)
      }
  }

  if crosses.is_empty() { return none }
  var inbreeding = fraction.zero(), by_source = Map<Source, Fraction>()
  for at, cross in crosses {
    spec so_far = kinship_of(pedigree, crosses[..at])

    invariant inbreeding.is_exactly(so_far, scale)
    invariant every _, total in by_source { total.halvings <= scale }
    invariant every source: Source {
      parts_held(by_source, source, scale) == due_from(pedigree, source, crosses[..at])
    }

    chance = try cross.inbreeding
    proof fraction.exact_sum(inbreeding, so_far, chance, kinship_of(pedigree, [cross]), scale)
    inbreeding = inbreeding.add(chance)
    add_shares(pedigree, cross.pair, edit by_source)
  }

  var shares = by_source.map((source, share) => Share { source, share })
  shares.sort_with((first, second) => first.share.compare(second.share) > 0)
  Totals { inbreeding, shares }
}

fn add_shares(pedigree: Pedigree, pair: Pair, edit by_source: Map<Source, Fraction>) {
  spec scale = scale_for(pedigree)
  proved require every _, total in by_source { total.halvings <= scale }
  claim every _, total in by_source { total.halvings <= scale }
  claim every source: Source {
    parts_held(by_source, source, scale)
      == parts_held(old by_source, source, scale)
        + parts_due(pedigree, source, pair.seed, pair.pollen)
  }

  shares =
    founder_shares(pedigree, pair.seed, pair.pollen) else panic("the cross has its inbreeding")
  for at, entry in shares {
    invariant every _, total in by_source { total.halvings <= scale }
    invariant every source: Source {
      parts_held(by_source, source, scale)
        == parts_held(old by_source, source, scale)
          + if shares[..at].any(done => done.source == source) {
            parts_due(pedigree, source, pair.seed, pair.pollen)
          } else {
            0
          }
    }

    edit total = by_source.get_or_insert(entry.source, fraction.zero())
    proof fraction.sum_in_parts(total, entry.share, scale)
    total = total.add(entry.share)
  }
}
