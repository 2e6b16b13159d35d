import ./gardens { Picks, any_garden, garden_of, ids_of, refusal_of, season_rows, with_blank_rows }
import ./pedigree { Palm }
import ./screens { frame_after, strip_rows }

test "columns are found by name, as a spreadsheet writes them" {
  garden = read("\u{feff}Plot;Pollen_Parent;PALM;Seed parent\r\n7;B;\"C; tall\";A\r\n;;;\r\n")
  expect garden.palms.map(palm => palm.name) == ["C; tall", "A", "B"]
  expect garden.palms[0].seed == 1 and garden.palms[0].pollen == 2
  expect read("palm\tseed parent\tpollen parent\nC\tA\t\n").palms.size == 2
}

test "other columns are ignored, even if they share a heading or are full of commas" {
  text = each(
    "palm,seed parent,notes,pollen parent,notes\nC,A,tall,B,\n",
    "palm;seed parent;pollen parent;yield, kg, 2019, 2020, 2021\nC;A;B;180, 210\n",
  )
  expect read(text).palms == garden_of("C,A,B").palms
}

const other_cells: List<Text> = [
  "",
  " ",
  "notes",
  "a,b,c,d,e,f,g",
  "a;b;c;d;e;f;g",
  "a|b|c|d|e|f|g",
  "a\tb\tc\td\te",
  `12" bunch`,
]

test "no other columns change what's read" (others: List<(u8, [u8; 3])>) {
  var rows: List<List<Text>> = [
    ["palm", "seed parent", "pollen parent"],
    ["C", "A", "B"],
    ["A", "", "B"],
  ]
  for (position, cells) in others.first_items(4) {
    for at in 0..3 {
      rows[at].insert(position % (rows[at].size + 1), other_cells[cells[at] % other_cells.size])
    }
  }

  var writer = csv.Writer.for_programs(each(',', ';', '\t'))
  for row in rows { writer.write_row(row) }
  expect read(writer.take_text()).palms == garden_of("C,A,B\nA,,B").palms
}

fn is_ditto_refusal(text: Str, line: Size) -> Bool {
  refusal_of(text) is some(said) and said.starts_with("line {line}: ") and said.contains("ditto")
}

// These are as they stand in a file, with | for its separator. Some quotes in them look like ditto
// marks, but close a cell, or are doubled, or open a cell that ends on the same line.
const sound_notes: List<Text> = [
  "",
  "tall",
  `""`,
  `" "`,
  `"| tall"`,
  `"tall|"`,
  `"12"" bunch"`,
  "\"tall|\nthin shell\"",
  "\" tall\n\"",
  "\"\"\"\nas above\"",
  "\"as above|\"\"\n\"\"|\n\"",
]

const bare_marks: List<Text> = [`"`, `"  `, "\"\u{a0}"]

test "either every row is read, or the file is refused at its first ditto mark" (
  choices: [(u8, u8); 5],
  position: u8,
) {
  notes = sound_notes + bare_marks
  column = 1 + position % 4
  var headings: List<Text> = ["plot", "palm", "seed parent", "pollen parent"]
  headings.insert(column, "notes")
  var text = "{headings.join("|")}\n", first_ditto: Size? = none
  for id, (plot, note) in choices {
    var cells: List<Text> = [sound_notes[plot % sound_notes.size], "P{id}", "A", "B"]
    cells.insert(column, notes[note % notes.size])
    if first_ditto is none and bare_marks.has(cells[column]) {
      first_ditto = text.count("\n") + cells[0].count("\n") + 1
    }

    text.add("{cells.join("|")}\n")
  }

  file = text.replace("|", each(",", ";", "\t")).replace("\n", each("\n", "\r\n"))
  if first_ditto is some(line) {
    expect is_ditto_refusal(file, line)
  } else {
    expect read(file).palms.map(palm => palm.name) == ["P0", "P1", "P2", "P3", "P4", "A", "B"]
  }
}

test "a byte-order mark before a quoted heading doesn't hide a ditto mark" {
  expect read(
    "\u{feff}\"palm\",seed parent,pollen parent\nC,A,\"\nD,A,\""
  ) fails Refusal.ditto_mark(2)
}

test "a real note that begins like a ditto mark is refused too, if it has several lines" {
  note = each("\"\ntall\"", "\" , tall\nthin shell\"")
  expect read("palm,seed parent,pollen parent,notes\nC,A,B,{note}") fails Refusal.ditto_mark(2)
}

test "other misplaced quotes aren't called ditto marks" {
  expect garden_of("C,A,12\" B\nD,A,\"\nE,A,\"") fails csv.ParseError { line: 2, kind: :bare_quote }
  expect garden_of("C,A,\"B\nD,A,B") fails csv.ParseError { kind: :unclosed_quote, .. }
  expect garden_of("C,\",\"") fails csv.ParseError { line: 2, kind: :wrong_cell_count }
}

test "a ditto mark that a spreadsheet has saved isn't a palm or a parent" {
  row = each(`D2,"""",""""`, "D2,Deli,”", "D2, '' ,AVROS", "\u{3003},Deli,AVROS")
  expect garden_of("Deli,,\nAVROS,,\nD1,Deli,AVROS\n{row}") fails Refusal.ditto_mark(5)
}

test "such a mark may be a part of a name, or all of another column's cell" {
  garden = read(
    [
      "palm,seed parent,pollen parent,notes",
      `O'Neil,,,""""`,
      "\"5\"\" pot\",O'Neil,,\u{3003}",
    ].join("\n")
  )
  expect garden.palms
    == [Palm { name: "O'Neil", line: 2 }, Palm { name: `5" pot`, seed: 0, line: 3 }]
  expect frame_after(garden, "!", (80, 24)).text().contains("None were found.")
}

// The owner's list, which is written out again so that a mark that's lost from the code is noticed.
const listed_marks: List<Text> = [
  "\"",
  "'",
  "\u{201c}",
  "\u{201d}",
  "\u{2018}",
  "\u{2019}",
  "\u{2033}",
  "\u{3003}",
]

// How a mark stands in its cell: among which spaces, before which other mark, and beside a name.
data Marking { space: u8, second: u8?, has_name: Bool }

fn Marking.cell(self, mark: Str, name: Str) -> Text {
  space = ["", " ", "\u{a0}", "\u{3000}"][@space % 4]
  second = @second.map(at => listed_marks[at % listed_marks.size]) else ""
  [space, mark, space, if @has_name { name } else { "" }, second].join("")
}

test "no ditto mark is ever a palm, and the first line that has one is given" (
  rows: [(Marking, u8); 4],
  bare_mark_after: u8,
) {
  mark = each(listed_marks)
  separator = each(separators)
  var writer = csv.Writer.for_programs(separator)
  writer.write_row(["palm", "seed parent", "pollen parent", "notes"])
  var text = writer.take_text(), names = Set<Text>(), ditto_lines = List<Size>()
  for id, (marking, place) in rows {
    var cells: List<Text> = ["P{id}", "S{id}", "F{id}", "tall"]
    column = place % 4
    cells[column] = marking.cell(mark, cells[column])
    if column < 3 and not marking.has_name { ditto_lines.push(text.count("\n") + 1) }
    for cell in cells[..3] { names.add(unicode.trim(cell)) }
    writer.write_row(cells)
    text.add(writer.take_text())
    if id == bare_mark_after % 8 {
      ditto_lines.push(text.count("\n") + 1)
      text.add("B,,,\"\n".replace(",", "{Char(separator)}"))
    }
  }

  if ditto_lines.first() is some(line) {
    expect is_ditto_refusal(text, line)
  } else {
    expect Set.of(read(text).palms.map(palm => palm.name)) == names
  }
}

test "a line that has only spaces or separators is skipped" {
  expect garden_of("C,A,B\n{each(" ", ",", ",,,,")}\n").palms == garden_of("C,A,B").palms
}

test "a blank row above the headings is skipped, and counts as a line" {
  text = each(
    ",,\npalm,seed parent,pollen parent\nDeli,,",
    " \npalm,seed parent,pollen parent\nDeli,,",
    "\"\",\"\",\"\"\npalm,seed parent,pollen parent\nDeli,,",
    "\u{feff};;\npalm;seed parent;pollen parent\nDeli;;",
  )
  expect read(text).palms == [Palm { name: "Deli", line: 3 }]
  expect strip_rows(frame_after(read(text), "", (80, 24))).has("Line 3 of the file")
}

test "blank rows change nothing but the palms' lines, wherever they are" (blanks: List<(u8, u8)>) {
  rows: List<Text> = [
    "palm|seed parent|pollen parent",
    "A||",
    "C|A|B",
    "plot|row|pollen parent|seed parent|palm",
    "7|2|A|C|D",
  ]
  spaced = with_blank_rows(rows, blanks)
  text = spaced.join(each("\n", "\r\n")).replace("|", each(",", ";", "\t", "|"))
  lines = rows.map(row => spaced.find(row).map(at => Size(at + 1)))
  expect read(each("", "\u{feff}") + text).palms == [
    Palm { name: "A", line: lines[1] },
    Palm { name: "C", seed: 0, pollen: 3, line: lines[2] },
    Palm { name: "D", seed: 1, pollen: 0, line: lines[4] },
    Palm { name: "B" },
  ]
}

test "the headings of a second table aren't a palm, and say where its parents are" {
  palms = garden_of("A,,\nB,,\npalm,pollen parent,seed parent\nC,B,A").palms
  expect palms.map(palm => palm.name) == ["A", "B", "C"]
  expect palms[2] == Palm { name: "C", seed: 0, pollen: 1, line: 5 }
}

fn is_run_together_refusal(text: Str, line: Size) -> Bool {
  refusal_of(text) is some(said)
    and said.starts_with("line {line}: ")
    and said.contains("a row and headings may have run together")
}

const noted_headings = "palm,seed parent,pollen parent,notes"
const unended_sibs = "{noted_headings}\nDeli,,,\nAVROS,,,\nD1,Deli,AVROS,\nD2,Deli,AVROS,"

test "a row that has run into the next file's headings is refused at its own line" {
  rest = each("", "\n{noted_headings}\nE1,D1,D2,", "\nE1,D1,D2,")
  expect is_run_together_refusal("{unended_sibs}{noted_headings}{rest}", 5)
}

test "a byte-order mark between a row and the headings that it has run into doesn't hide them" {
  expect is_run_together_refusal("{unended_sibs}\u{feff}{noted_headings}", 5)
}

test "with a line break between them, those files open" {
  rest = each("\n{noted_headings}\nE1,D1,D2,", "\nE1,D1,D2,")
  garden = read("{unended_sibs}\n{noted_headings}{rest}")
  text = frame_after(garden, "/D1\ra/D2\rb", (80, 24)).text()
  expect text.contains(" 5 palms") and text.contains("expected inbreeding 25.00%")
}

// README.md gives this limit.
test "three files with two line endings missing open, and the only sign is two odd parents" {
  garden = garden_of("""
    Deli,,
    D1,Deli,
    D2,Deli,palm,seed parent,pollen parent
    E1,Deli,D2palm,seed parent,pollen parent
    """)
  text = frame_after(garden, "!", (80, 24)).text()
  expect text.contains(" 5 palms")
  for name in ["seed parent", "pollen parent"] {
    expect text.contains("{name} is named as a parent but has no row")
  }
}

test "a table that's two cells wider than the one before it needs a row" {
  founders = "palm,seed parent,pollen parent\nDeli,,\nAVROS,,"
  wider = "{founders}\nblock,row,palm,seed parent,pollen parent\n,,,,"
  expect read("{wider}\n7,2,D1,Deli,AVROS").palms.size == 3
  expect is_run_together_refusal(wider + each("", "\nplot,row,palm,seed parent,pollen parent"), 4)
  expect read("{founders}\n{noted_headings}").palms.size == 2
}

// Each is a table's headings, and the layout of its rows.
const tables: List<(Text, Text)> = [
  ("palm,seed parent,pollen parent", "NAME,SEED,POLLEN"),
  ("\u{feff}Palm,Pollen_Parent,Seed_Parent", "NAME,POLLEN,SEED"),
  ("\u{feff}seed parent, PALM ,pollen-parent", "SEED,NAME,POLLEN"),
  ("kind,pollen parent,seed parent,palm", "palm,POLLEN,SEED,NAME"),
]

test "a pedigree reads the same however it's split into tables" (
  picks: [Picks; 6],
  choices: [u8; 6],
) {
  palms = any_garden(picks).palms
  var lines = List<Text>(), layout = ""
  for id, palm in palms {
    if id == 0 or choices[id] % 2 == 1 {
      (headings, new_layout) = tables[choices[id] / 2 % tables.size]
      lines.push(headings)
      layout = new_layout
    }

    seed = palm.seed.map(parent => palms[parent].name) else ""
    pollen = palm.pollen.map(parent => palms[parent].name) else ""
    lines.push(layout.replace("NAME", palm.name).replace("SEED", seed).replace("POLLEN", pollen))
  }

  expect read(lines.join("\n")).palms.map(palm => (palm.name, palm.seed, palm.pollen))
    == palms.map(palm => (palm.name, palm.seed, palm.pollen))
}

// Each is a table's headings, and the layout of its rows. These begin and end in every way that
// matters where two tables meet.
const joinable_tables: List<(Text, Text)> = [
  ("palm|seed parent|pollen parent", "NAME|S|F"),
  ("palm|seed parent|pollen parent", "NAME|S|"),
  ("seed parent|pollen parent|palm", "S|F|NAME"),
  ("palm|seed parent|pollen parent|notes", "NAME|S|F|"),
  ("kind|palm|seed parent|pollen parent", "palm|NAME|S|F"),
  ("block|row|palm|seed parent|pollen parent", "7|2|NAME|S|F"),
  (`"plot"|"seed parent"|"pollen parent"|"palm"`, `"7"|"S"|"F"|"NAME"`),
]

type FewRows = Size where it <= 2

// A file that opens by itself, unless it has no rows.
data Export { rows: FewRows, has_mark: Bool, blank: (u8, u8)? }

fn Export.names(self, prefix: Str) -> List<Text> { List.filled_by(@rows, at => "{prefix}{at}") }

fn Export.text(self, kind: (Text, Text), prefix: Str) -> Text {
  rows = [kind.0] + @names(prefix).map(name => kind.1.replace("NAME", name))
  lines = if @blank is some(blank) { with_blank_rows(rows, [blank]) } else { rows }
  (if @has_mark { "\u{feff}" } else { "" }) + lines.join("\n")
}

test "joining two tables gives the palms of both, or is refused" (first: Export, second: Export) {
  (upper, lower) = (each(joinable_tables), each(joinable_tables))
  joint = each("", "\n")
  text = "{first.text(upper, "A")}{joint}{second.text(lower, "B")}".replace("|", each(",", "\t"))
  names = first.names("A") + second.names("B")
  garden = read(text) catch e {
    if joint == "\n" {
      expect names.is_empty() or (second.rows == 0 and lower.0.count("|") >= upper.0.count("|") + 2)
    } else if first.rows > 0 and first.blank is none and second.blank is none {
      expect "{e}".contains("line {first.rows + 1}")
    }

    return
  }

  expect garden.palms.filter(palm => palm.line is not none).map(palm => palm.name) == names
  expect garden.palms.all(palm => palm.line is not none or palm.name is "S" | "F")
}

test "any other answer is refused, as is a second such column" {
  answer = each("maybe", "y", "1", "-", "none", "yes no")
  expect read("{season_rows}\nD3,Deli,AVROS,{answer}") fails Refusal.not_yes_or_no(11)
  expect read(
    "palm,seed parent,pollen parent,pollen candidate,pollen candidate\nA,,,yes,no"
  ) fails Refusal.not_one_column("pollen candidate")
}

test "a file that isn't a pedigree is refused" {
  expect read(each("", ",,\n", ";;\n;;\n")) fails Refusal.no_palms
  expect garden_of("") fails Refusal.no_palms
  expect read("palm,seed parent\nC,A") fails Refusal.not_one_column("pollen parent")
  expect read("palm,Palm,seed parent,pollen parent") fails Refusal.not_one_column("palm")
  expect garden_of("{each("", "0", "self", "Selfed")},A,B") fails Refusal.unnamed_palm(2)
  expect garden_of(each(",A,", ",,B")) fails Refusal.unnamed_palm(2)
  expect garden_of(each("C,A", "C,A,B,D")) fails csv.ParseError { line: 2, kind: :wrong_cell_count }
}

test "a pedigree that's written out reads back the same" (first: Picks, rest: List<Picks>) {
  palms = any_garden([first] + rest).palms
  rows = palms.map(palm => {
    seed = palm.seed.map(id => palms[id].name) else ""
    pollen = palm.pollen.map(id => palms[id].name) else ""
    "{palm.name},{seed},{pollen}"
  })

  expect garden_of(rows.join("\n")).palms == palms
}

test "any rows are read or refused, without a panic" (rows: Text) {
  _ = garden_of(rows) catch _ { return }
}
