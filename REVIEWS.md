# Reviews

## 2027-01-07, at cc05004
I found one small bug, and no wrong figure for records that were read as they were meant.

### Bug: two joined files are refused if the second has a byte-order mark and quoted headings
Some exports write UTF-8 with that mark, and quote every cell.

    printf '\357\273\277"palm","seed parent","pollen parent"\n"Deli","",""\n' > a.csv
    printf '\357\273\277"palm","seed parent","pollen parent"\n"D1","Deli",""\n' > b.csv
    cat a.csv b.csv > joined.csv
    tmp/main joined.csv

- **The right answer** is a map of two palms. NOTES.md says that a later row with all three headings
  starts another table, "as where two files were joined". Each file opens alone, and the joined one
  opens if either the marks or the quotes are taken out.
- **The program** exits with 1, and says `an unquoted cell contains a quote, on line 3 (put the
  whole cell in quotes, and double any quote inside it)`. The mark can't be seen in most editors, so
  every cell of that line looks quoted already.

### For the owner to decide
Each of these was seen. They follow the rules as written, but could mislead a breeder.
1. **A ditto mark that's typed in a spreadsheet becomes a parent.** A spreadsheet saves it as
   `""""`, which isn't refused. With the rows `D1,Deli,AVROS` and `D2,"""",""""`, D2 tops D1's
   ranking with 0.00%, though they're full sibs (25.00%). The only sign is that a parent named `"`
   has no row. Should that name be refused?
2. **A ditto mark with words after it still swallows rows.** Under a fourth heading `notes`, the
   rows `D2,Deli,AVROS," but thin` and `D3,Deli,AVROS,"` lose D3, and `!` says "None were found".
   Only a mark that stands alone is refused, which is less than rule 8 promises. Should a note that
   holds what looks like a whole row be reported?
3. **A near miss for the heading `pollen candidate` is ignored without a word.** Under
   `pollen candidates`, every palm is ranked, and one that says `no` came first. Should the ranking
   say when it found no such column?
4. **A pedigree that's corrected while the viewer is open goes unnoticed.** In the ticket's
   pedigree, I changed O1's pollen parent from `OP` to `D1`. The viewer then gave D1 × O1 as 12.50%,
   not 37.50%, and `x` saved `0.125`. The next opening puts it right, but the list may have gone to
   the field by then. Should `x` warn, as it does when the list has changed?
5. **A spreadsheet can turn a listed cross into another.** With palms named `1.1` and `1.10`, I
   rewrote the row `Deli,1.10,0` as `Deli,1.1,0`, as a spreadsheet would. The list opened as the
   other cross, and said only "1 figure changed". Should it say which crosses changed?

### What I tried
All of it was in the built program, on a terminal.
- **Figures:** 80 random pedigrees with selfings, gaps and shuffled rows, against a separate model
  in exact fractions. The rankings' order, percentages and counts of recorded ancestors agreed, as
  did the saved decimals and the list's mean inbreeding as crosses were removed. Names of up to 81
  characters, with quotes, separators and wide letters, were whole under `r` and `v` on 80 by 24.
- **Files:** cut short, joined, given twice over, with other line endings, in UTF-16, with invisible
  and control characters, with loops, and with ditto marks of several kinds.
- **The list:** through hard, soft and dangling links, as the pedigree itself, in a missing folder,
  cut short, in two viewers, and changed, removed or linked to the pedigree while open.
- **Keys:** some 70,000 random ones, on screens from 1 by 1 to 250 by 70, with no crash.
- **Size:** up to a million palms, with a list of 8,000 crosses. With 10 generations of 500 parents,
  that opened in 6 s. With 15 generations of 1,000 parents, opening took 24 s, and `v` took 8 to
  9 s, as did an `x` in it. That's well above README.md's times, but nothing took minutes.

## 2027-01-07, at dccd00d
This looks where the review above didn't. The code is the same, so its bug and its questions still
stand. I found two more bugs, both in reading the file. The first loses a palm, but is rare.

### Bug: a palm is lost without a word when a table with no rows is joined on
It takes a file with no line ending after its last row, and then one that has only its headings,
such as the sheet for a trial that isn't planted yet.

    printf 'palm,seed parent,pollen parent,notes\n' > b.csv
    { cat b.csv; printf 'Deli,,,\nAVROS,,,\nD1,Deli,AVROS,\nD2,Deli,AVROS,'; } > a.csv
    cat a.csv b.csv > joined.csv
    tmp/main joined.csv

- **The right answer** is to refuse line 5, where D2's row and the headings have run together, or
  else to show the four palms that a.csv has alone. By rule 5, every palm is on the map.
- **The program** shows three palms, without D2, and `!` says "None were found". If a third table
  follows, with the row `E1,D1,D2,`, D2 becomes a founder, and the full sibs D1 × D2 get 0.00% in
  place of 25.00%. The only sign is then "1 parent has no row". If the second table has rows, the
  file is refused, but for line 6, which is sound.

### Bug: a blank row above the headings isn't skipped
A spreadsheet saves an empty top row as separators alone.

    printf ',,\npalm,seed parent,pollen parent\nDeli,,\n' > a.csv
    tmp/main a.csv

- **The right answer** is a map of one palm. NOTES.md says that blank rows are skipped. That row is
  skipped below the headings, and a wholly empty line is skipped above them.
- **The program** exits with 1, and says `the first row has to have exactly one column named palm`.
  It does the same for a first line of one space. A crossing list that starts with `,,` is refused
  too, for its headings.

### For the owner to decide
Each of these was seen, and follows the rules as written.
1. **Holding `x` under `v` empties the list.** Each removal selects the next cross, and is saved at
   once. Thirty quick presses took all 30 crosses. A second `x` undoes the first on the map, but
   here it removes another cross, and nothing says which have gone. Should there be an undo?
2. **A failed save is easy to miss.** After the list had been changed elsewhere, I pressed `x` and
   then Down under `r`. Down cleared the warning, and quitting said nothing and exited with 0. Only
   the missing `✓ listed` showed it. Should the warning stay until a save works?
3. **A joined table with one heading amiss is read by the earlier table's columns.** After a usual
   table, `palm id,pollen parent,seed parent` became a palm, and `D1,AVROS,Deli` below it had its
   seed and pollen parents swapped. The warning is just "2 parents have no row". Should a row that
   has two of the three headings be refused?
4. **A parent that differs from a palm only in case is merged with it in silence.** With the rows
   `T1,Deli,` and `D1,Deli,t1`, D1 is 25.00% inbred, and `!` finds nothing. That's wrong if `t1` is
   another garden's palm. Should spellings in parents' cells be listed too?
5. **A name that looks like a formula is saved as one.** A palm named `=1+1` is written to the list
   just so, for a spreadsheet to run. That matters if pedigrees come from other people. Should `!`
   report such names?

### What I tried
All of it was in the built program, on a terminal.
- **The map and the means:** 40 random pedigrees against a separate model in exact fractions. The
  lights and the count of palms agreed at the three zooms that have names, with and without `f`. So
  did the palms that `n` visits, crosses marked after `/`, and the list's mean inbreeding and
  founder shares, as fractions and percentages.
- **Keys:** 25 runs of 80 random keys gave the same screen and list in one burst as one by one.
  Pasted text isn't taken for keys. `]` reaches all of 64 founders with long names, on 16 and 24
  rows. I also tried accents under `/`, names of two lines, and the report's line numbers after
  notes of several lines.
- **Stopping:** Ctrl-Z with a resize, a closed terminal, and four signals, which left the terminal
  usable. Thirty kills and hang-ups amid runs of `x` each left a whole list.
- **Paths:** the options in other orders, the pedigree from a pipe or replaced while open, and the
  list's folder moved away and put back.
- **Size:** 200 generations of selfing, and finding, marking, zooming and panning among a million
  palms. Typing a name of 28 characters with an accent under `/` took 8 s in all there, and each of
  the others under a second. After 40 generations of 200 parents, each new mark took 6 s, though
  `r` then ranked every palm in under one. Ctrl-C waited 17 s behind three such marks.
