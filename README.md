# Seed Palm Pedigree Map

A terminal viewer for an oil palm pedigree. It draws each palm once, in a column for its generation,
and collapses large families as you zoom out. Mark two palms, and it lights up the ancestors that
they share and gives the expected inbreeding of their offspring. A side strip has each founder's
exact share, a palm's own inbreeding, and how much of its ancestry is on record. It also ranks the
pollen for a mother palm, and keeps a crossing list to take to the field.

    stet release -o out/palmmap
    out/palmmap examples/garden.csv

Type `/D5D.04`, Enter and `a` to find a palm and mark it, and then `/D5A.02`, Enter and `b`. Their
offspring's inbreeding is 113/512, or 22.07%. Press `f` to see only their ancestry, `?` for help and
`q` to quit. examples/mistakes.csv shows how faulty records are reported. Both gardens are made up.

## The file
It's a UTF-8 table, separated by commas, semicolons or tabs. These three columns can be in any
order, and others are ignored. The rows can be in any order too, and blank ones are skipped.

    palm,seed parent,pollen parent
    Deli,,
    AVROS,,
    D1,Deli,AVROS
    D2,Deli,
    S1,D1,D1

For a selfing, give the same parent twice, or `self` as the pollen parent.

Leave an unknown parent blank, or fill its whole cell with one of these, in any case: `?`, `-`, `.`,
`0`, `NA`, `n/a`, `#N/A`, `NaN`, `null`, `none`, `nil`, `unknown`, `OP`, `open`, `open pollinated`
or `open-pollinated`. None of them can be a palm's name. Any other word is taken for a palm, and
relates all the palms that name it.

A column `pollen candidate` is optional. Its cells are `yes`, `no` or blank, in any case, and a palm
is a candidate if any of its rows says `yes`. Any other word is refused, as are both for one palm.
If no table has that column, every palm that has a row is a candidate.

Don't use `"` as a ditto mark, since it opens a quoted cell that would swallow the rows below. The
file is refused if a cell runs on to a later line, and its opening `"` has only spaces between it
and the next separator or the end of the line. A real note of several lines that begins that way is
refused too.

A spreadsheet saves a ditto mark as an ordinary cell. So the file is also refused if a palm's or a
parent's cell, spaces aside, is made only of these marks: `"` `'` `“` `”` `‘` `’` `″` `〃`. A name
may contain them, as `O'Neil` does. A word such as `ditto` is still taken for a palm.

Files that have the same separator can be joined into one, each with its headings. If one has no
line ending after its last row, that row runs into the next one's headings. So later headings that
have at least two more cells than the headings before them need a palm's row of their own width
next, blank rows aside, or else the file is refused. A real table that's so much wider and has no
rows is refused too. Two missing line endings in a row can get past this, so look under `!` after
joining three files or more.

## Keys
| Key | What it does |
|-|-|
| Arrows or `h` `j` `k` `l`, PgUp, PgDn, Home, End | Move the cursor |
| Shift with an arrow, or `H` `J` `K` `L` | Pan the map |
| `-` `+` | Zoom out and in |
| `a` `b` | Mark or unmark a palm. Put both on one palm for a selfing |
| `c` | Clear the marks |
| `f` | Show only the marked palms and their ancestors |
| `n` | Go to the next shared ancestor |
| `s` `p` | Go to the seed or the pollen parent |
| `/` | Find a palm by name |
| Tab | Switch the strip between the offspring and the palm under the cursor |
| `[` `]` | Scroll the strip |
| `!` | List the problems in the records |
| `r` | Rank the pollen candidates for the palm under the cursor |
| `x` | Add A × B to the crossing list, with A as the seed parent, or remove it |
| `v` | Show the crossing list |
| `?` `q` | Help, and quit |

A family hangs by a solid line from one parent, and its heading names the other after `×`, with `♀`
for a seed parent or `♂` for a pollen parent. A dotted line to that one appears when it's lit or the
cursor is on either end. `◆` is a shared ancestor, `◐` and `◑` are on the lines from those to A and
B, `▤` is a collapsed family, and `↻` is a palm that's recorded as its own ancestor. Arrows beside a
column's title count its shared ancestors that are out of view: `↑` above, `↓` below, or `↕` both
together where there's no room for two counts.

## Choosing crosses
`r` ranks the candidates as pollen for the palm under the cursor, the lowest inbreeding first. Each
row also says how much of that palm's ancestry is recorded, how many listed crosses use its pollen,
and whether this one is listed.

    out/palmmap examples/garden.csv --list crosses.csv

That opens a crossing list, or starts one. `x` adds the marked cross or removes it, and `v` shows
the list, with its mean inbreeding and founder shares. In both `r` and `v`, the arrows, PgUp, PgDn,
Home and End move, `x` adds or removes the selected cross, Enter marks its pair, and Esc closes. In
`v`, `[` and `]` scroll the shares.

A cross that you remove under `v` leaves the file and the means at once, but keeps its row, which
reads `removed`. `x` on that row puts the cross back in its old place. Such rows go when you close
`v`, and a cross that's added elsewhere comes last.

Each change is saved at once. If it can't be, you're told, and the list stays as it was. That
includes when something else has changed the file, so quit before you edit it. It looks like this:

    seed parent,pollen parent,inbreeding
    D1,L1,0
    D1,H1,0.125

Each time it's opened, the figures are worked out afresh, and saved again if any have changed. A
cross that has come to depend on a loop stays, with an empty cell. A list is refused if it has other
headings, a palm that isn't in the pedigree, or one cross twice.

## How much is on record
A palm with gaps in its records can look unrelated when it isn't, and so rise to the top of the
ranking. `Recorded 11/14` says that 11 of its 14 nearest ancestors are on record, out of two
parents, four grandparents and eight great-grandparents. The ranking has that count for each
candidate, and the strip for the palm under the cursor. Below 14, it's bold and red.

It counts places, so a palm that fills several counts for each, as in a selfing. An unknown parent
leaves its place empty, and all those above it. A parent that has no row fills its own place. A
founder has `0/14`, and `14/14` says nothing of gaps further back. A palm that's recorded as its own
ancestor, or descends from one, has no count, as it has no other figures.

The count changes no inbreeding, no ranking's order and no saved list.

## What's proved and what's tested
The numbers are those of the rules in NOTES.md. Each proof is for every pedigree. It covers any
answer that's given, but doesn't show that the program never crashes or how long it takes.

The proofs start from the rows as they were read, and end before anything is drawn. Reading the
files, what each key does and all that's on the screen are only tested. The pedigree is read once,
so if you correct it, start the viewer again. Until then, it shows and saves the old figures.

Proved:
1. **Inbreeding.** A cross's inbreeding is exactly the kinship of its two palms, by the textbook's
   recursive definition in src/heredity.stet, which takes founders and unknown parents as unrelated.
   It's less than one, and it's above zero just when the two have a shared ancestor, which may be
   one of them. A palm's own inbreeding is exactly the kinship of its parents. That the definition
   agrees with counting every way to inherit a gene is only tested.
2. **Founder shares.** Each founder and each unknown parent that gives anything is listed once, with
   exactly the chance that a gene came from it. Nothing else is listed, and the shares add up to
   one. Only a palm with no known parent is called a founder. An unknown parent is listed as the
   seed or pollen parent of the palm that lacks it.
3. **Loops.** Shares and inbreeding are withheld for a palm that's its own ancestor, for its
   descendants and for a cross with one of them, and for nothing else. Only palms that have no
   figures are listed as their own ancestors. That a mere descendant of a loop isn't listed is only
   tested.
4. **Lights.** The shared ancestors are exactly the palms that both marked palms are or descend
   from, or none if the cross is withheld. The other lit palms are exactly the marked ones and those
   between them and a shared ancestor. One mark lights itself and all of its ancestors.
5. **The map's layout.** At every zoom, each palm is in exactly one spot, unless `f` has left it
   out. A spot has one palm, or else siblings. It's in the column after their later parent's, or in
   the last one if they depend on a loop. Rows, lines and headings are only tested.
6. **Contradictions.** Once the rows are read, they're refused just when there are none, or two of
   them give one palm different parents, or both `yes` and `no`. Otherwise each palm has the parents
   that its row names. If there's a column `pollen candidate`, the candidates are just the palms
   with a `yes`.

Proved in part:
- **Spellings (rule 9).** If a row spells its palm's name differently from the name that's shown,
  that spelling is in the list of problems. That no other spelling is listed, and that the line
  numbers are right, are only tested.
- **The ranking (rule 10).** It has each candidate once and no other palm. Each has exactly the
  figure that rule 1 gives that pair, or none just when rule 3 withholds it. The lowest comes first,
  those with no figure come last, and ties keep one fixed order. That this is the order of the
  palms' first rows, and that the ranking takes the right palms for candidates, are only tested.
- **Recorded ancestors (rules 12 and 13).** A palm's count is exactly how many of its 14 places are
  filled. It's 14 just when all eight great-grandparents are known, and is withheld just when rule 3
  says. It has no say in an inbreeding or in the ranking's order. That the strip and every ranking
  show the same count, and that it isn't saved in the list, are only tested.
- **The crossing list.** The viewer's list has no cross twice, and each cross has its exact figure.
  Adding or removing one leaves the others in their order, and a new one comes last. That the saved
  file has the same crosses and figures, and reopens the same (rule 11), is only tested. So is the
  count of each pollen's uses.
- **Putting a cross back (rule 17).** The viewer's list is always just the rows under `v` that
  aren't removed, in their order. Removing a row's cross or putting it back moves no other, and
  doing both leaves the list as it was. A save that fails changes neither the rows nor the list.
  That `x` does this to the selected row, and what the row then reads, are only tested.
- **The list's means.** The sums behind them, of inbreeding and of each founder share, are exact.
  They're withheld just when the list is empty or a cross has no figure. Dividing the sums into
  means, ordering the shares, and working them out again when the list changes are only tested.
- **The cursor and the marks.** The inbreeding, the founder shares and the lights are never left
  over from an earlier cursor or earlier marks. That `r` ranks the pollen for the palm under the
  cursor is only tested.
- **Fractions.** A fraction such as `3/8` is its exact value in lowest terms. The text of a mean of
  several crosses, of a percentage and of a saved decimal is only tested.

Checked, and not proved outright:
- Every palm that's its own ancestor is in the list of problems. The proof of that rests on an order
  that the graph library gives, which is checked each time a file is loaded. If it were wrong, the
  program would stop.
- Your pedigree is never changed. The compiler checks that only one function writes a file, and it's
  proved to do so only after the system has said that the list and the pedigree aren't the same
  file. As the program runs, it can only write the file that `--list` names.

Only tested:
- Reading the pedigree: finding the columns, the words for yes, no, unknown and selfed, which
  spellings are one name, and that each palm keeps its name.
- Rules 7 and 8, on generated files: each word for an unknown parent in any case, and ditto marks
  among sound quoted notes. Only a ditto mark that stands alone is caught. One with words after it,
  as in `" but thin`, opens a note, which swallows the rows up to the next `"`.
- That no cell of ditto marks is a palm, for each listed mark in each column.
- Rule 11, that a saved list reopens the same, for awkward and generated names and after random
  keys.
- Rule 12, that the strip and every mother's ranking show the same count of recorded ancestors, on
  generated pedigrees. That it stands out below 14, and isn't saved, are tested on examples.
- Rule 14, that the ranking's names and the help are whole on 80 by 24.
- Rule 15, that blank rows change nothing, for generated ones anywhere in a pedigree or a list.
- Rule 16, that joining two tables loses no palm, for generated ones of several shapes, with or
  without a line break between them. Byte-order marks are tested before rows of each kind.
- Which lists are refused, and the count of changed figures.
- That a save is whole or not made, with a failure or a power cut at each of its steps, and with two
  viewers saving at once.
- All that's drawn. Tests read the screen for generated pedigrees, and compare it with plain models:
  each palm's parents and generation on the map, the symbols and colors of the lights, each name,
  fraction and percentage in the strip, the top row, the warning row and the report. A panned view
  is compared with the whole map, and the first frame after a resize with the next.
- That long names are whole, or keep their ends, for generated names and screen widths.
- What each key does, finding a palm, which families collapse, that lit palms don't, and what `f`
  leaves out.
- Inbreeding against a count of every way to inherit a gene, for all pedigrees of four palms and
  generated ones of six. Larger ones are compared with the tabular method.
- That it doesn't crash, on random keys and screen sizes, on damaged files and on a million palms.

## Size
A million palms in ten generations load in about a second and take about 400 MB, and marking two
takes a fifth of a second. Ranking them all takes about a second, and ranking 50,000 in eight
generations a twentieth of that. A list of 8,000 crosses opens in a second, and its means take half
of one.

Depth costs more than width, and the screen waits meanwhile: a cross after 40 generations of 200
parents each takes about five seconds. So do opening a list of such crosses, and the cursor's first
jump to such a palm, for its own inbreeding. Later moves reuse that work.
