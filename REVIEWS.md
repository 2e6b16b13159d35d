# Reviews

## 2027-01-07, at cc05004
I found one small bug, and no wrong figure for records that were read as they were meant.

### Bug: two joined files are refused if the second has a byte-order mark and quoted headings
Some exports write UTF-8 with that mark, and quote every cell.

    printf '\357\273\277"palm","seed parent","pollen parent"\n"Deli","",""\n' > a.csv
    printf '\357\273\277"palm","seed parent","pollen parent"\n"D1","Deli",""\n' > b.csv
    cat a.csv b.csv > joined.csv
    tmp/main joined.csv

- **The right answer** is a map of two palms. NOTES.md says that a later row with all three headings
  starts another table, "as where two files were joined". Each file opens alone, and the joined one
  opens if either the marks or the quotes are taken out.
- **The program** exits with 1, and says `an unquoted cell contains a quote, on line 3 (put the
  whole cell in quotes, and double any quote inside it)`. The mark can't be seen in most editors, so
  every cell of that line looks quoted already.

### For the owner to decide
Each of these was seen. They follow the rules as written, but could mislead a breeder.
1. **A ditto mark that's typed in a spreadsheet becomes a parent.** A spreadsheet saves it as
   `""""`, which isn't refused. With the rows `D1,Deli,AVROS` and `D2,"""",""""`, D2 tops D1's
   ranking with 0.00%, though they're full sibs (25.00%). The only sign is that a parent named `"`
   has no row. Should that name be refused?
2. **A ditto mark with words after it still swallows rows.** Under a fourth heading `notes`, the
   rows `D2,Deli,AVROS," but thin` and `D3,Deli,AVROS,"` lose D3, and `!` says "None were found".
   Only a mark that stands alone is refused, which is less than rule 8 promises. Should a note that
   holds what looks like a whole row be reported?
3. **A near miss for the heading `pollen candidate` is ignored without a word.** Under
   `pollen candidates`, every palm is ranked, and one that says `no` came first. Should the ranking
   say when it found no such column?
4. **A pedigree that's corrected while the viewer is open goes unnoticed.** In the ticket's
   pedigree, I changed O1's pollen parent from `OP` to `D1`. The viewer then gave D1 × O1 as 12.50%,
   not 37.50%, and `x` saved `0.125`. The next opening puts it right, but the list may have gone to
   the field by then. Should `x` warn, as it does when the list has changed?
5. **A spreadsheet can turn a listed cross into another.** With palms named `1.1` and `1.10`, I
   rewrote the row `Deli,1.10,0` as `Deli,1.1,0`, as a spreadsheet would. The list opened as the
   other cross, and said only "1 figure changed". Should it say which crosses changed?

### What I tried
All of it was in the built program, on a terminal.
- **Figures:** 80 random pedigrees with selfings, gaps and shuffled rows, against a separate model
  in exact fractions. The rankings' order, percentages and counts of recorded ancestors agreed, as
  did the saved decimals and the list's mean inbreeding as crosses were removed. Names of up to 81
  characters, with quotes, separators and wide letters, were whole under `r` and `v` on 80 by 24.
- **Files:** cut short, joined, given twice over, with other line endings, in UTF-16, with invisible
  and control characters, with loops, and with ditto marks of several kinds.
- **The list:** through hard, soft and dangling links, as the pedigree itself, in a missing folder,
  cut short, in two viewers, and changed, removed or linked to the pedigree while open.
- **Keys:** some 70,000 random ones, on screens from 1 by 1 to 250 by 70, with no crash.
- **Size:** up to a million palms, with a list of 8,000 crosses. With 10 generations of 500 parents,
  that opened in 6 s. With 15 generations of 1,000 parents, opening took 24 s, and `v` took 8 to
  9 s, as did an `x` in it. That's well above README.md's times, but nothing took minutes.
