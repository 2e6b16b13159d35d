// Adds up the figures of a whole crossing list. Each cross counts equally.
import ./ancestry { Share, Source, founder_shares }
import ./crosses { Listed }
import ./fraction { Fraction }
import ./pedigree { Pedigree }

// Divide each by the number of crosses to get its mean. The largest share comes first.
pub data Totals { inbreeding: Fraction, shares: List<Share> }

// There are none for an empty list, or if any of its crosses depends on a loop.
pub fn totals_of(pedigree: Pedigree, crosses: [Listed]) -> Totals? {
  if crosses.is_empty() { return none }
  var inbreeding = fraction.zero(), by_source = Map<Source, Fraction>()
  for cross in crosses {
    inbreeding = inbreeding.add(try cross.inbreeding)
    for entry in try founder_shares(pedigree, cross.pair.seed, cross.pair.pollen) {
      edit total = by_source.get_or_insert(entry.source, fraction.zero())
      total = total.add(entry.share)
    }
  }

  var shares = by_source.map((source, share) => Share { source, share })
  shares.sort_with((first, second) => first.share.compare(second.share) > 0)
  Totals { inbreeding, shares }
}
