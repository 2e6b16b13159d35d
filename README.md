# Seed Palm Pedigree Map

This program helps an oil palm breeder choose crosses that aren't too inbred. It draws her pedigree
in a terminal, with each palm once, in a column for its generation, and collapses large families as
she zooms out. When she marks two palms, it lights up the ancestors that they share, and gives the
expected inbreeding of their offspring and each founder's exact share. It also ranks the pollen for
a mother palm, and keeps a crossing list to take to the field.

A palm that's recorded as its own ancestor makes a *loop*. The viewer reports it, and gives no
figure that depends on it.

## An example
Build the program, and open the sample garden with a new crossing list:

    stet release -o out/palmmap
    out/palmmap examples/garden.csv --list crosses.csv

1. Type `/D5A.02` and press Enter to find that palm. Press `b` to mark it as the pollen parent.
2. Type `/D5D.04` and press Enter, and then `a` to mark the seed parent. Their 14 shared ancestors
   light up, and the strip at the side gives their offspring's inbreeding as 113/512, or 22.07%.
3. Press `x` to add that cross to the list.
4. Press `r` to rank the pollen for D5D.04. AVROS comes first, with 0.00%. Press `x` to list that
   cross too, and Esc to close the ranking.
5. Press `v` to see the list, whose mean inbreeding is 11.04%. Press Esc, and then `q` to quit.

The file crosses.csv now holds this:

    seed parent,pollen parent,inbreeding
    D5D.04,D5A.02,0.220703125
    D5D.04,AVROS,0

Open examples/mistakes.csv to see how faulty records are reported. Both gardens are made up.

## Keys
| Key | What it does |
|-|-|
| Arrows or `h` `j` `k` `l`, PgUp, PgDn, Home, End | Move the cursor |
| Shift with an arrow, or `H` `J` `K` `L` | Pan the map |
| `-` | Zoom out |
| `+` or `=` | Zoom in |
| `a` `b` | Mark or unmark a palm. Put both on one palm for a selfing |
| `c` | Clear the marks |
| `f` | Show only the marked palms and their ancestors |
| `n` | Go to the next shared ancestor |
| `s` `p` | Go to the seed or the pollen parent |
| `/` | Find a palm by name |
| Tab | Switch the strip between the offspring and the palm under the cursor |
| `[` `]` | Scroll the strip |
| `!` | List the problems in the records |
| `r` | Rank the pollen candidates for the palm under the cursor |
| `x` | Add A × B to the crossing list, with A as the seed parent, or remove it |
| `v` | Show the crossing list |
| `?` `q` | Help, and quit |

A family hangs by a solid line from one parent, and its heading names the other after `×`, with `♀`
for a seed parent or `♂` for a pollen parent. A dotted line to that one appears when it's lit or the
cursor is on either end. `◆` is a shared ancestor, `◐` and `◑` are on the lines from those to A and
B, `▤` is a collapsed family, and `↻` is a palm that's recorded as its own ancestor. Arrows beside a
column's title count its shared ancestors that are out of view: `↑` above, `↓` below, or `↕` both
together where there's no room for two counts.

## Choosing crosses
`r` ranks the candidates as pollen for the palm under the cursor, the lowest inbreeding first. Each
row also says how much of that palm's ancestry is recorded, how many listed crosses use its pollen,
and whether this one is listed.

`--list` opens a crossing list, or starts one. `x` adds the marked cross or removes it, and `v`
shows the list, with its mean inbreeding and founder shares. In both `r` and `v`, the arrows, PgUp,
PgDn, Home and End move, `x` adds or removes the selected cross, Enter marks its pair, and Esc or
`q` closes. In `v`, `[` and `]` scroll the shares.

A cross that you remove under `v` leaves the file and the means at once, but keeps its row, which
reads `removed`. `x` on that row puts the cross back in its old place. Such rows go when you close
`v`, and a cross that's added elsewhere comes last.

Each change is saved at once. If it can't be, you're told, and the list stays as it was. That
includes when something else has changed the file, so quit before you edit it.

Each time a list is opened, its figures are worked out afresh, and saved again if any have changed.
A cross that has come to depend on a loop stays, with an empty cell. A list is refused if it has
other headings, a palm that isn't in the pedigree, or one cross twice.

## How much is on record
A palm with gaps in its records can look unrelated when it isn't, and so rise to the top of the
ranking. `Recorded 11/14` says that 11 of its 14 nearest ancestors are on record, out of two
parents, four grandparents and eight great-grandparents. The ranking has that count for each
candidate, and the strip for the palm under the cursor. Below 14, it's bold and red.

It counts places, so a palm that fills several counts for each, as in a selfing. An unknown parent
leaves its place empty, and all those above it. A parent that has no row fills its own place. A
founder has `0/14`, and `14/14` says nothing of gaps further back. A palm that's recorded as its own
ancestor, or descends from one, has no count, as it has no other figures.

The count changes no inbreeding, no ranking's order and no saved list.

## The pedigree file
The pedigree is a UTF-8 table, separated by commas, semicolons, tabs or `|`. These three columns can
be in any order, and others are ignored. The rows can be in any order too, and blank ones are
skipped.

    palm,seed parent,pollen parent
    Deli,,
    AVROS,,
    D1,Deli,AVROS
    D2,Deli,
    S1,D1,D1

For a selfing, give the same parent twice, or `self` as the pollen parent.

Leave an unknown parent blank, or fill its whole cell with one of these, in any case: `?`, `-`, `.`,
`0`, `NA`, `n/a`, `#N/A`, `NaN`, `null`, `none`, `nil`, `unknown`, `OP`, `open`, `open pollinated`
or `open-pollinated`. None of them can be a palm's name. Any other word is taken for a palm, and
relates all the palms that name it.

A column `pollen candidate` is optional. Its cells are `yes`, `no` or blank, in any case, and a palm
is a candidate if any of its rows says `yes`. Any other word is refused, as are both for one palm.
If no table has that column, every palm that has a row is a candidate.

### Ditto marks and joined files
Don't use `"` as a ditto mark, since it opens a quoted cell that would swallow the rows below. The
file is refused if a cell runs on to a later line, and its opening `"` has only spaces between it
and the next separator or the end of the line. A real note of several lines that begins that way is
refused too. Only a mark that stands alone is caught. One with words after it, as in `" but thin`,
opens a note, which swallows the rows up to the next `"`.

A spreadsheet saves a ditto mark as an ordinary cell. So the file is also refused if a palm's or a
parent's cell, spaces aside, is made only of these marks: `"` `'` `“` `”` `‘` `’` `″` `〃`. A name
may contain them, as `O'Neil` does. A word such as `ditto` is still taken for a palm.

Files that have the same separator can be joined into one, each with its headings. If one has no
line ending after its last row, that row runs into the next one's headings. So later headings that
have at least two more cells than the headings before them need a palm's row of their own width
next, blank rows aside, or else the file is refused. A real table that's so much wider and has no
rows is refused too. Two missing line endings in a row can get past this, so look under `!` after
joining three files or more.

## What's proved and what's tested
Each proof holds for every pedigree. It covers any answer that's given, but doesn't show that the
program never crashes or how long it takes. The proofs start from the rows as they were read, and
end before anything is drawn. The pedigree is read once, so if you correct it, start the viewer
again. Until then, it shows and saves the old figures.

These things are proved, apart from what each says is only tested:
- **Inbreeding** is exactly the kinship of the two parents, by the textbook's definition in
  src/heredity.stet, which takes founders and unknown parents as unrelated. That this agrees with
  counting every way to inherit a gene is only tested, on pedigrees of up to six palms. Larger ones
  are compared with the tabular method.
- **Founder shares** are exact and add up to one. Each founder and each unknown parent that gives
  anything is listed once, as what it is.
- **Loops** withhold the figures of their palms, their descendants and crosses with those, and no
  others. No palm that has figures is reported as its own ancestor. That a mere descendant of a loop
  isn't reported is only tested.
- **The lit palms** are exactly the two marked ones, their shared ancestors and the palms between,
  or only the marked ones if a loop withholds the cross. One mark lights all of its ancestors. The
  lights, inbreeding and shares are never left over from an earlier cursor or earlier marks.
- **The map** places each palm once, alone or with siblings, unless `f` has left it out. It's in the
  column after its later parent's, or in the last one if it depends on a loop.
- **Rows that have been read** are refused just when there are none, or two of them give one palm
  different parents, or both `yes` and `no`. Otherwise each palm has the parents that its row names,
  and each other spelling in its rows is among the problems. That no further spelling is listed, and
  that the line numbers are right, are only tested.
- **The ranking** has each candidate once, with its exact figure, the lowest first and those with no
  figure last. That it takes the right mother and the right candidates, and that ties keep the order
  of the palms' first rows, are only tested.
- **The count of recorded ancestors** is exact. That the strip and every ranking show the same
  count, and that it isn't saved, are only tested.
- **The viewer's crossing list** has each cross once, with its exact figure. Adding or removing one
  moves no other, and a save that fails changes nothing in the viewer. While `v` is open, the list
  is just the rows that aren't removed, and putting a cross back undoes its removal. That the saved
  file matches the list and reopens the same is only tested, as is the count of each pollen's uses.
- **The sums behind the list's means** are exact. Dividing them, ordering the shares, and working
  them out again when the list changes are only tested.
- **A fraction** such as `3/8` is its exact value in lowest terms. The text of a mean of several
  crosses, of a percentage and of a saved decimal is only tested.

Two things are checked, and not proved outright:
- Every palm that's its own ancestor is among the problems. The proof rests on an order that a
  library gives, which is checked each time a file is loaded. If it's wrong, the program stops.
- Your pedigree is never changed. The compiler checks that only one function writes a file, and it's
  proved to do so only after the system has said that the list and the pedigree aren't the same
  file. As the program runs, it can only write the file that `--list` names.

Everything else is only tested, much of it on generated input:
- Tests cover all reading of both files. That includes the columns, the names and their spellings,
  the words for yes, no, unknown and selfed, ditto marks, blank rows, joined files, which lists are
  refused, and the count of changed figures.
- Tests press each key and read back the screen. They cover all that's drawn, finding a palm, which
  families collapse, what `f` leaves out, and how long names and the help fit.
- Tests show that a save is whole or not made, with a failure or a power cut at each of its steps,
  and with two viewers saving at once.
- Tests look for crashes with random keys and screen sizes, damaged files and a million palms.

## Size
A million palms in ten generations load in about a second and take about 400 MB, and marking two
takes a fifth of a second. Ranking them all takes about a second, and ranking 50,000 in eight
generations a twentieth of that. A list of 8,000 crosses opens in a second, and its means take half
of one.

Depth costs more than width, and the screen waits meanwhile: a cross after 40 generations of 200
parents each takes about five seconds. So do opening a list of such crosses, and the cursor's first
jump to such a palm, for its own inbreeding. Later moves reuse that work.
