// How much of a palm's near ancestry is on record. A palm with gaps in its records can look
// unrelated when it isn't.
import ./lineage { has_every_great_grandparent, known_at }
import ./pedigree { Palm, PalmId, Pedigree }

// There's a place for each of two parents, four grandparents and eight great-grandparents.
pub const places = 14
const generations = 3

// Returns how many of the palm's places are filled. There's no count if it depends on a loop, which
// would fill them with ancestors that can't be right.
pub fn count(pedigree: Pedigree, palm: PalmId) -> Size? {
  spec palms = pedigree.palms

  claim (result is not none) == pedigree.has_figures(palm)
  claim if result is some(filled) {
    filled == known_at(palms, palm, 1) + known_at(palms, palm, 2) + known_at(palms, palm, 3)
  }

  // A gap always shows, and full records never look as if they had one.
  claim if result is some(filled) {
    filled <= 14 and (filled == 14) == has_every_great_grandparent(palms, palm)
  }

  if not pedigree.has_figures(palm) { return none }
  filled_above(pedigree.palms, palm, generations)
}

fn filled_above(palms: [Palm], palm: PalmId, depth: Size) -> Size {
  proved require depth <= generations
  claim result == range_list(1, depth + 1).sum(steps => known_at(palms, palm, steps))

  if depth == 0 { return 0 }
  var filled = 0
  if palms[palm].seed is some(seed) { filled += 1 + filled_above(palms, seed, depth - 1) }
  if palms[palm].pollen is some(pollen) { filled += 1 + filled_above(palms, pollen, depth - 1) }
  filled
}
