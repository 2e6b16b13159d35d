// How much of a palm's near ancestry is on record. A palm with gaps in its records can look
// unrelated when it isn't.
import ./pedigree { Palm, PalmId, Pedigree }

// There's a place for each of two parents, four grandparents and eight great-grandparents.
pub const places = 14
const generations = 3

// Returns how many of the palm's places are filled. There's no count if it depends on a loop, which
// would fill them with ancestors that can't be right.
pub fn count(pedigree: Pedigree, palm: PalmId) -> Size? {
  if not pedigree.has_figures(palm) { return none }
  filled_above(pedigree.palms, palm, generations)
}

fn filled_above(palms: [Palm], palm: PalmId, depth: Size) -> Size {
  if depth == 0 { return 0 }
  var filled = 0
  if palms[palm].seed is some(seed) { filled += 1 + filled_above(palms, seed, depth - 1) }
  if palms[palm].pollen is some(pollen) { filled += 1 + filled_above(palms, pollen, depth - 1) }
  filled
}
