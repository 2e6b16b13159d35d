import ./gardens { Picks, any_garden, garden_of, refusal_of, season_rows, with_blank_rows }
import ./pedigree { Palm }
import ./records
import ./screens { frame_after, strip_rows, text_after }

test "columns are found by name, as a spreadsheet writes them" {
  garden =
    records.read("\u{feff}Plot;Pollen_Parent;PALM;Seed parent\r\n7;B;\"C; tall\";A\r\n;;;\r\n")
  expect garden.palms.map(palm => palm.name) == ["C; tall", "A", "B"]
  expect garden.palms[0].seed == 1 and garden.palms[0].pollen == 2
  expect records.read("palm\tseed parent\tpollen parent\nC\tA\t\n").palms.size == 2
}

test "other columns are ignored, even if they share a heading or are full of commas" {
  text = each(
    "palm,seed parent,notes,pollen parent,notes\nC,A,tall,B,\n",
    "palm;seed parent;pollen parent;yield, kg, 2019, 2020, 2021\nC;A;B;180, 210\n",
  )
  expect records.read(text).palms == garden_of("C,A,B").palms
}

const other_cells: List<Text> = [
  "",
  " ",
  "notes",
  "a,b,c,d,e,f,g",
  "a;b;c;d;e;f;g",
  "a|b|c|d|e|f|g",
  "a\tb\tc\td\te",
  `12" bunch`,
]

test "no other columns change what's read" (others: List<(u8, [u8; 3])>) {
  var rows: List<List<Text>> = [
    ["palm", "seed parent", "pollen parent"],
    ["C", "A", "B"],
    ["A", "", "B"],
  ]
  for (position, cells) in others.first_items(4) {
    for at in 0..3 {
      rows[at].insert(position % (rows[at].size + 1), other_cells[cells[at] % other_cells.size])
    }
  }

  var writer = csv.Writer.for_programs(each(',', ';', '\t'))
  for row in rows { writer.write_row(row) }
  expect records.read(writer.take_text()).palms == garden_of("C,A,B\nA,,B").palms
}

test "a line that has only spaces or separators is skipped" {
  expect garden_of("C,A,B\n{each(" ", ",", ",,,,")}\n").palms == garden_of("C,A,B").palms
}

test "a blank row above the headings is skipped, and counts as a line" {
  text = each(
    ",,\npalm,seed parent,pollen parent\nDeli,,",
    " \npalm,seed parent,pollen parent\nDeli,,",
    "\"\",\"\",\"\"\npalm,seed parent,pollen parent\nDeli,,",
    "\u{feff};;\npalm;seed parent;pollen parent\nDeli;;",
  )
  expect records.read(text).palms == [Palm { name: "Deli", line: 3 }]
  expect strip_rows(frame_after(records.read(text), "", (80, 24))).has("Line 3 of the file")
}

test "blank rows change nothing but the palms' lines, wherever they are" (blanks: List<(u8, u8)>) {
  rows: List<Text> = [
    "palm|seed parent|pollen parent",
    "A||",
    "C|A|B",
    "plot|row|pollen parent|seed parent|palm",
    "7|2|A|C|D",
  ]
  spaced = with_blank_rows(rows, blanks)
  text = spaced.join(each("\n", "\r\n")).replace("|", each(",", ";", "\t", "|"))
  lines = rows.map(row => spaced.find(row).map(at => Size(at + 1)))
  expect records.read(each("", "\u{feff}") + text).palms == [
    Palm { name: "A", line: lines[1] },
    Palm { name: "C", seed: 0, pollen: 3, line: lines[2] },
    Palm { name: "D", seed: 1, pollen: 0, line: lines[4] },
    Palm { name: "B" },
  ]
}

test "the headings of a second table aren't a palm, and say where its parents are" {
  palms = garden_of("A,,\nB,,\npalm,pollen parent,seed parent\nC,B,A").palms
  expect palms.map(palm => palm.name) == ["A", "B", "C"]
  expect palms[2] == Palm { name: "C", seed: 0, pollen: 1, line: 5 }
}

fn is_run_together_refusal(text: Str, line: Size) -> Bool {
  refusal_of(text) is some(said)
    and said.starts_with("line {line}: ")
    and said.contains("a row and headings may have run together")
}

const noted_headings = "palm,seed parent,pollen parent,notes"
const unended_sibs = "{noted_headings}\nDeli,,,\nAVROS,,,\nD1,Deli,AVROS,\nD2,Deli,AVROS,"

test "a row that has run into the next file's headings is refused at its own line" {
  rest = each("", "\n{noted_headings}\nE1,D1,D2,", "\nE1,D1,D2,")
  expect is_run_together_refusal("{unended_sibs}{noted_headings}{rest}", 5)
}

test "a byte-order mark between a row and the headings that it has run into doesn't hide them" {
  expect is_run_together_refusal("{unended_sibs}\u{feff}{noted_headings}", 5)
}

test "with a line break between them, those files open" {
  rest = each("\n{noted_headings}\nE1,D1,D2,", "\nE1,D1,D2,")
  garden = records.read("{unended_sibs}\n{noted_headings}{rest}")
  text = text_after(garden, "/D1\ra/D2\rb", (80, 24))
  expect text.contains(" 5 palms") and text.contains("expected inbreeding 25.00%")
}

// README.md gives this limit.
test "three files with two line endings missing open, and the only sign is two odd parents" {
  garden = garden_of("""
    Deli,,
    D1,Deli,
    D2,Deli,palm,seed parent,pollen parent
    E1,Deli,D2palm,seed parent,pollen parent
    """)
  text = text_after(garden, "!", (80, 24))
  expect text.contains(" 5 palms")
  for name in ["seed parent", "pollen parent"] {
    expect text.contains("{name} is named as a parent but has no row")
  }
}

test "a table that's two cells wider than the one before it needs a row" {
  founders = "palm,seed parent,pollen parent\nDeli,,\nAVROS,,"
  wider = "{founders}\nblock,row,palm,seed parent,pollen parent\n,,,,"
  expect records.read("{wider}\n7,2,D1,Deli,AVROS").palms.size == 3
  expect is_run_together_refusal(wider + each("", "\nplot,row,palm,seed parent,pollen parent"), 4)
  expect records.read("{founders}\n{noted_headings}").palms.size == 2
}

// Each is a table's headings, and the layout of its rows.
const tables: List<(Text, Text)> = [
  ("palm,seed parent,pollen parent", "NAME,SEED,POLLEN"),
  ("\u{feff}Palm,Pollen_Parent,Seed_Parent", "NAME,POLLEN,SEED"),
  ("\u{feff}seed parent, PALM ,pollen-parent", "SEED,NAME,POLLEN"),
  ("kind,pollen parent,seed parent,palm", "palm,POLLEN,SEED,NAME"),
]

test "a pedigree reads the same however it's split into tables" (
  picks: [Picks; 6],
  choices: [u8; 6],
) {
  palms = any_garden(picks).palms
  var lines = List<Text>(), layout = ""
  for id, palm in palms {
    if id == 0 or choices[id] % 2 == 1 {
      (headings, new_layout) = tables[choices[id] / 2 % tables.size]
      lines.push(headings)
      layout = new_layout
    }

    seed = palm.seed.map(parent => palms[parent].name) else ""
    pollen = palm.pollen.map(parent => palms[parent].name) else ""
    lines.push(layout.replace("NAME", palm.name).replace("SEED", seed).replace("POLLEN", pollen))
  }

  expect records.read(lines.join("\n")).palms.map(palm => (palm.name, palm.seed, palm.pollen))
    == palms.map(palm => (palm.name, palm.seed, palm.pollen))
}

// Each is a table's headings, and the layout of its rows. These begin and end in every way that
// matters where two tables meet.
const joinable_tables: List<(Text, Text)> = [
  ("palm|seed parent|pollen parent", "NAME|S|F"),
  ("palm|seed parent|pollen parent", "NAME|S|"),
  ("seed parent|pollen parent|palm", "S|F|NAME"),
  ("palm|seed parent|pollen parent|notes", "NAME|S|F|"),
  ("kind|palm|seed parent|pollen parent", "palm|NAME|S|F"),
  ("block|row|palm|seed parent|pollen parent", "7|2|NAME|S|F"),
  (`"plot"|"seed parent"|"pollen parent"|"palm"`, `"7"|"S"|"F"|"NAME"`),
]

type FewRows = Size where it <= 2

// A file that opens by itself, unless it has no rows.
data Export { rows: FewRows, has_mark: Bool, blank: (u8, u8)? }

fn Export.names(self, prefix: Str) -> List<Text> { List.filled_by(@rows, at => "{prefix}{at}") }

fn Export.text(self, kind: (Text, Text), prefix: Str) -> Text {
  rows = [kind.0] + @names(prefix).map(name => kind.1.replace("NAME", name))
  lines = if @blank is some(blank) { with_blank_rows(rows, [blank]) } else { rows }
  (if @has_mark { "\u{feff}" } else { "" }) + lines.join("\n")
}

test "joining two tables gives the palms of both, or is refused" (first: Export, second: Export) {
  (upper, lower) = (each(joinable_tables), each(joinable_tables))
  joint = each("", "\n")
  text = "{first.text(upper, "A")}{joint}{second.text(lower, "B")}".replace("|", each(",", "\t"))
  names = first.names("A") + second.names("B")
  garden = records.read(text) catch e {
    if joint == "\n" {
      expect names.is_empty() or (second.rows == 0 and lower.0.count("|") >= upper.0.count("|") + 2)
    } else if first.rows > 0 and first.blank is none and second.blank is none {
      expect "{e}".contains("line {first.rows + 1}")
    }

    return
  }

  expect garden.palms.filter(palm => palm.line is not none).map(palm => palm.name) == names
  expect garden.palms.all(palm => palm.line is not none or palm.name is "S" | "F")
}

test "any other answer is refused, as is a second such column" {
  answer = each("maybe", "y", "1", "-", "none", "yes no")
  expect records.read("{season_rows}\nD3,Deli,AVROS,{answer}") fails Refusal.not_yes_or_no(11)
  expect records.read(
    "palm,seed parent,pollen parent,pollen candidate,pollen candidate\nA,,,yes,no"
  ) fails Refusal.not_one_column("pollen candidate")
}
