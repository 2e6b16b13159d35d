# Notes

## Rules that must always hold
1. The inbreeding that I'm given for a cross is exactly the chance that both copies of a gene in the
   offspring come from one ancestral copy, even with selfing and ancestors reached by several paths.
2. Founder shares are exact and add up to one, and an unknown parent is never passed off as a
   founder or merged with another.
3. Every palm that's recorded as its own ancestor is reported, and I'm given no figure that depends
   on one. Every other palm has its figures.
4. The palms that light up as shared are exactly those that both of my marked palms are, or descend
   from, unless rule 3 withholds the cross.
5. Every palm is on the map once, by itself or in one collapsed family, in a later generation than
   its parents.
6. A file whose records contradict each other is refused. My pedigree file is never changed,
   whatever I give as the list.
7. None of the words that README.md lists for an unknown parent ever relates two palms.
8. A ditto mark that stands alone never swallows rows in silence, and none of the ditto marks that
   README.md lists is ever a palm.
9. Two rows that spell a name differently are never merged without my being told.
10. The ranking has every candidate once, in order, each with exactly the figure that marking that
    pair gives.
11. A saved list reopens with the same crosses in the same order, whatever the palms' names.
12. A palm's count of recorded ancestors is the same in the strip and in every mother's ranking.
13. That count only informs me. It changes no inbreeding, no ranking's order and no saved list.
14. On 80 columns by 24 rows, the ranking has its names whole, and I can read all of the help.
15. A blank row never changes the palms or the crosses that are read.
16. Joining two tables that have the same separator never loses a palm in silence.
17. Under `v`, two presses of `x` in a row, both saved, leave the same crosses listed in the same
    order.

## Other rules
- A palm with neither parent known is a founder. A palm with one known parent gets half of its genes
  from "the unknown seed (or pollen) parent of" that palm, and each of those is listed separately.
- Founders and unknown parents are taken as unrelated and not inbred, so inbreeding is relative to
  the records. If open pollination was really selfing, it's understated.
- The figures that depend on a palm that's its own ancestor are all of its own and its descendants',
  including their generation, and those of any cross with one of them, even where the other palm
  looks unrelated. Its ancestors and other relatives keep their figures.
- The strip shows the inbreeding and the founder shares of the palm under the cursor, or of the
  offspring once two palms are marked. It doesn't average the whole garden. A palm that has an
  unknown parent has an inbreeding of 0.
- A palm that depends on a loop has no count of recorded ancestors, however far back the loop is.
  Its cell in the ranking is blank, and the strip names the loop.
- A count of recorded ancestors that's below 14 stands out in the strip as it does in the ranking.
  The offspring's strip and `v` have no count.
- Names and headings match whatever their case and the spaces around them. A heading may have `_` or
  `-` for its space. A palm is shown as its first row spells it.
- Each other spelling in a palm's later rows is listed once under `!`, with the first line of both.
  Spaces around a name don't count, and nor does a spelling that's only in a parent's cell.
- The row above the map counts the names that vary in spelling, and the parents that have no row. If
  there's a loop, it tells only of that.
- `selfed` means `self`. Neither can be a palm's name, and both need a known seed parent.
- A row is blank if its cells have nothing but spaces. Blank rows are skipped, above the headings
  too, but count as lines. Any other row needs as many cells as there are headings.
- A pedigree may also be separated by `|`.
- A later row that has all three headings starts another table, as where two files were joined. Its
  columns may be in another order, but its separator has to be the same.
- A byte-order mark is ignored at the start or the end of any row of the pedigree, but not inside a
  quoted cell. A name in the list is tried without such marks if it matches no palm with them.
- A row may be repeated with the same parents. With different ones, the file is refused.
- `yes` and `no` for one palm are refused at the later row. A blank contradicts neither.
- Once any table has the column `pollen candidate`, even one with no rows, the rows of the others
  count as blank. A table that has it twice is refused. A parent that has no row is never a
  candidate.
- A refused file gets a message and exit code 1, as does a missing terminal. Ctrl-C exits with 130.
- A parent that has no row is a founder. It's listed under `!`, since it may be a misspelling.
- A palm's generation is one more than its later parent's. Palms that depend on a loop go in a last
  column, "No generation".
- A family is the palms with the same seed parent and the same pollen parent. Founders aren't one.
- The first zoom out collapses families of more than six, but not their palms that are parents. The
  second collapses every family, and the third drops the names. Lit palms never collapse, and nor
  does one that was just jumped to, until the next zoom, jump or change of marks.
- A heading has `♀` or `♂` before each parent that it names, even `unknown`. Under "No generation"
  that's both of them. On 80 columns, a name of 40 leaves the heading's `×` out of view.
- A collapsed family can't be marked. The strip names one of its palms, and has that one's figures.
- One mark lights all of that palm's ancestors. Two marks of which either depends on a loop light
  only themselves.
- A marked palm counts as a shared ancestor if the other is the same palm or descends from it.
- The map has names of up to 40 columns whole, in family headings too, and its columns are as wide
  as the longest. A name at the edge of the view may need a pan. The strip and the list under `/`
  have every name whole, on more rows if need be. On a screen of a dozen rows, those may leave the
  strip no room for the shares.
- The top row has both marked names whole if they fit with the inbreeding, which is always whole on
  80 columns or more. Otherwise they share the room evenly. The count of shared ancestors gets
  what's left.
- A name that's cut on the map or in the top row loses its middle, and at least half of what's shown
  is its end.
- Percentages are rounded to two places, so they may not add up to 100. One that would round to
  nothing or to everything is shown as `<0.01%` or `>99.99%`.
- The ranking goes by exact values, so rows that read alike may not be tied. Candidates that depend
  on a loop are in the order of their first rows too. The ranking and the list have every name
  whole.
- Enter in the ranking or the list sets both marks, and leaves the cursor where it is, unless `f`
  then hides that palm. `q` closes them, as Esc does.
- While two palms are marked and a list is open, the bottom row says whether A × B is listed.
- Any palm on the map can be in a listed cross, even one that isn't a candidate or has no row.
- A cross that depends on a loop can't be added, but one that's just been removed under `v` can be
  put back there, with no figure.
- A new list's file is made by the first `x`. Removing the last cross leaves its headings.
- `x` doesn't save over a list that something else has changed since it was opened. I'm told, and
  have to open it again. A list that has only gone missing is saved anew.
- A list's headings match as the pedigree's do, but have to be in their order, so an empty file is
  refused. Blank rows are skipped, and any other needs three cells. `self` isn't a name there.
- A list is refused if a cell of its inbreeding runs on to a later line, as ditto marks would make
  it.
- A figure has changed if its text differs at all, so `0.50` isn't `0.5`. If none has, opening a
  list doesn't write it. If saving the new figures fails, I'm told, and the viewer still has them.
- Names are saved as the pedigree spells them, with nothing added to stop a spreadsheet from taking
  one for a number or a formula. Lines end in LF.
