# Notes

## Open questions about the spec
- **What tells a founder from a palm with unknown parents?** A palm with neither parent known is a
  founder. A palm with one known parent gets half of its genes from "the unknown seed (or pollen)
  parent of" that palm, and each of those is listed separately.
- **Are founders related?** They and the unknown parents are taken as unrelated and not inbred, so
  inbreeding is relative to the records. If open pollination was really selfing, it's understated.
- **Which figures depend on a palm that's its own ancestor?** All of its own and its descendants',
  including their generation, and those of any cross with one of them, even where the other palm
  looks unrelated. Its ancestors and other relatives keep their figures.
- **Whose founder shares does the strip show?** Those of the palm under the cursor, or of the
  offspring once two palms are marked. It doesn't average the whole garden.

## Rules that must always hold
1. The inbreeding that I'm given for a cross is exactly the chance that both copies of a gene in the
   offspring come from one ancestral copy, even with selfing and ancestors reached by several paths.
2. Founder shares are exact and add up to one, and an unknown parent is never passed off as a
   founder or merged with another.
3. Every palm that's recorded as its own ancestor is reported, and I'm given no figure that depends
   on one. Every other palm has its figures.
4. The palms that light up as shared are exactly those that both of my marked palms are, or descend
   from.
5. Every palm is on the map once, by itself or in one collapsed family, in a later generation than
   its parents.
6. A file whose records contradict each other is refused, and my file is never changed.
