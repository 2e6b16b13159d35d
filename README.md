# Seed Palm Pedigree Map

A terminal viewer for an oil palm pedigree. It draws each palm once, in a column for its generation,
and collapses large families as you zoom out. Mark two palms, and it lights up the ancestors that
they share and gives the expected inbreeding of their offspring. A side strip has each founder's
exact share.

    stet release -o out/palmmap
    out/palmmap examples/garden.csv

Type `/D5D.04`, Enter and `a` to find a palm and mark it, and then `/D5A.02`, Enter and `b`. Their
offspring's inbreeding is 113/512, or 22.07%. Press `f` to see only their ancestry, `?` for help and
`q` to quit. examples/mistakes.csv shows how faulty records are reported. Both gardens are made up.

## The file
It's a UTF-8 table, separated by commas, semicolons or tabs. These three columns can be in any
order, and others are ignored. The rows can be in any order too.

    palm,seed parent,pollen parent
    Deli,,
    AVROS,,
    D1,Deli,AVROS
    D2,Deli,
    S1,D1,D1

Leave an unknown parent blank. For a selfing, give the same parent twice, or `self` as the pollen
parent.

## Keys
| Key | What it does |
|-|-|
| Arrows or `h` `j` `k` `l`, PgUp, PgDn, Home, End | Move the cursor |
| Shift with an arrow, or `H` `J` `K` `L` | Pan the map |
| `-` `+` | Zoom out and in |
| `a` `b` | Mark or unmark a palm. Put both on one palm for a selfing |
| `c` | Clear the marks |
| `f` | Show only the marked palms and their ancestors |
| `n` | Go to the next shared ancestor |
| `s` `p` | Go to the seed or the pollen parent |
| `/` | Find a palm by name |
| Tab | Switch the strip between the offspring and the palm under the cursor |
| `[` `]` | Scroll the strip |
| `!` | List the problems in the records |
| `?` `q` | Help, and quit |

A family hangs by a solid line from one parent, and its heading names the other after `×`. A dotted
line to that one appears when it's lit or the cursor is on either end. `◆` is a shared ancestor, `◐`
and `◑` are on the lines from those to A and B, `▤` is a collapsed family, and `↻` is a palm that's
recorded as its own ancestor. Arrows beside a column's title count its shared ancestors that are out
of view.

## What's proved and what's tested
Proved, for every pedigree:
- The founder shares that are worked out for a palm or a cross, with those of unknown parents, add
  up to exactly one. That each is the right size, and is printed correctly, is only tested.
- No shares or inbreeding are worked out for a palm that's its own ancestor, for its descendants, or
  for a cross with one of them. That every other palm gets its figures, and that every loop is
  reported, is only tested.
- A palm that has a generation has a later one than its parents.

Only tested:
- Inbreeding, against textbook crosses, the tabular method, and a count of every way in which a gene
  can be inherited, for all pedigrees of four palms and generated ones of six.
- Each share, against walking every path, and the lit ancestors, against a plain search.
- That each palm has one place on the map at each zoom, reading the file, and the keys and screens.

It can only read the file that you name, which is enforced as it runs.

## Size
A million palms in ten generations load in about a second and take about 400 MB, and marking two
takes a fifth of a second. Depth costs more than width, and the screen waits meanwhile: a cross
after 40 generations of 200 parents each takes about five seconds.
