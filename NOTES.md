# Notes

## Rules that must always hold
1. The inbreeding that I'm given for a cross is exactly the chance that both copies of a gene in the
   offspring come from one ancestral copy, even with selfing and ancestors reached by several paths.
2. Founder shares are exact and add up to one, and an unknown parent is never passed off as a
   founder or merged with another.
3. Every palm that's recorded as its own ancestor is reported, and I'm given no figure that depends
   on one. Every other palm has its figures.
4. The palms that light up as shared are exactly those that both of my marked palms are, or descend
   from, unless rule 3 withholds the cross.
5. Every palm is on the map once, by itself or in one collapsed family, in a later generation than
   its parents.
6. A file whose records contradict each other is refused. My pedigree file is never changed,
   whatever I give as the list.
7. None of the words that README.md lists for an unknown parent ever relates two palms.
8. A ditto mark that stands alone never swallows rows in silence, and none of the ditto marks that
   README.md lists is ever a palm.
9. Two rows that spell a name differently are never merged without my being told.
10. The ranking has every candidate once, in order, each with exactly the figure that marking that
    pair gives.
11. A saved list reopens with the same crosses in the same order, whatever the palms' names.
12. A palm's count of recorded ancestors is the same in the strip and in every mother's ranking, and
    has no say in an inbreeding, a ranking's order or a saved list.
13. On 80 columns by 24 rows, the ranking has its names whole, and I can read all of the help.
14. A blank row, whose cells have nothing but spaces, never changes the palms or the crosses that
    are read, even above the headings. It still counts as a line.
15. Joining two tables that have the same separator never loses a palm in silence.
16. Under `v`, two presses of `x` in a row, both saved, leave the same crosses listed in the same
    order.

## Other rules

### Reading the files
- Names and headings match whatever their case and the spaces around them. A heading may have `_` or
  `-` for its space. A palm is shown as its first row spells it.
- In either file, a row that isn't blank needs as many cells as there are headings.
- `selfed` means `self`. Neither can be a palm's name, and both need a known seed parent.
- A later row that has all three headings starts another table, whose columns may be in another
  order.
- A byte-order mark is ignored at the start or the end of any row of the pedigree, but not inside a
  quoted cell. One that starts a heading is ignored in either file. A name in the list is tried
  without such marks if it matches no palm with them.
- `yes` and `no` for one palm are refused at the later row. A blank contradicts neither.
- Once any table has the column `pollen candidate`, even one with no rows, the rows of the others
  count as blank. A table that has it twice is refused.
- A parent that has no row is a founder, and is never a candidate. It's listed under `!`, since it
  may be a misspelling.
- Each other spelling in a palm's later rows is listed once under `!`, with the first line of both.
  Spaces around a name don't count, and nor does a spelling that's only in a parent's cell.
- A refused file gets a message and exit code 1, as does a missing terminal. Ctrl-C exits with 130.

### The figures
- A palm with neither parent known is a founder. A palm with one known parent gets half of its genes
  from "the unknown seed (or pollen) parent of" that palm.
- Founders and unknown parents aren't inbred, and nor is a palm that has an unknown parent. So
  inbreeding is relative to the records, and is understated if open pollination was really selfing.
- Percentages are rounded to two places, so they may not add up to 100, and rows of the ranking that
  read alike may not be tied. One that would round to nothing or to everything is shown as `<0.01%`
  or `>99.99%`.
- A loop withholds figures however far back it is, and even where the other palm of a cross looks
  unrelated. The strip then names the loop. A palm that depends on one goes in a last column, "No
  generation", where a heading names both parents. In the ranking, such palms are in the order of
  their first rows, with a blank count. A cross with one can't be added to the list, but can be put
  back under `v`.

### The screen
- The strip shows the palm under the cursor, or the offspring once two palms are marked.
- The row above the map counts the names that vary in spelling, and the parents that have no row. If
  there's a loop, it tells only of that.
- While two palms are marked and a list is open, the bottom row says whether A × B is listed.
- A family is the palms with the same seed parent and the same pollen parent. Founders aren't one. A
  heading has `♀` or `♂` even before `unknown`.
- The first zoom out collapses families of more than six, but not their palms that are parents. The
  second collapses every family, and the third drops the names. Lit palms never collapse, and nor
  does one that was just jumped to, until the next zoom, jump or change of marks.
- A collapsed family can't be marked. The strip names one of its palms, and has that one's figures.
- Enter in the ranking or the list leaves the cursor where it is, unless `f` then hides that palm.
- Every name is whole in the strip and under `/`, `r` and `v`, on more rows if need be. On a screen
  of a dozen rows, that may leave the strip no room for the shares. A name that's cut on the map or
  in the top row loses its middle, and at least half of what's shown is its end:
  - The map has names of up to 40 columns whole, in headings too, and its columns are as wide as the
    longest. A name at the edge of the view may need a pan, and on 80 columns, one of 40 leaves its
    heading's `×` out of view.
  - The top row has both marked names whole if they fit with the inbreeding, which is always whole
    on 80 columns or more. Otherwise they share the room evenly. The count of shared ancestors gets
    what's left.

### The crossing list
- A palm can be in a listed cross even if it isn't a candidate or has no row.
- A new list's file is made by the first `x`. Removing the last cross leaves its headings. A list
  that has gone missing since it was opened is saved anew.
- A list's headings have to be in their order, so an empty file is refused. `self` isn't a name
  there. A list is also refused if a cell of its inbreeding runs on to a later line, as ditto marks
  would make it.
- A figure has changed if its text differs at all, so `0.50` isn't `0.5`. If none has, opening a
  list doesn't write it. If saving the new figures fails, I'm told, and the viewer still has them.
- Names are saved as the pedigree spells them, with nothing added to stop a spreadsheet from taking
  one for a number or a formula. Lines end in LF.
