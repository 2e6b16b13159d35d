import ./gardens { garden_of, refusal_of }
import ./pedigree { Palm }
import ./records { read }
import ./refusal { Refusal }
import ./screens { text_after }
import ./tables { separators }

fn is_ditto_refusal(text: Str, line: Size) -> Bool {
  refusal_of(text) is some(said) and said.starts_with("line {line}: ") and said.contains("ditto")
}

test "quoted notes that aren't ditto marks are read, with or without line breaks" {
  garden = records.read("""
    palm,seed parent,pollen parent,notes
    Deli,,,""
    AVROS,,,", tall"
    D1,Deli,AVROS,"tall,
    thin shell"
    D2,Deli,AVROS,
    """)
  text = text_after(garden, "/D1\ra/D2\rb!")
  expect text.contains(" 4 palms") and text.contains("None were found.")
  expect text.contains("expected inbreeding 25.00%")
}

// These are as they stand in a file, with | for its separator. Some quotes in them look like ditto
// marks, but close a cell, or are doubled, or open a cell that ends on the same line.
const sound_notes: List<Text> = [
  "",
  "tall",
  `""`,
  `" "`,
  `"| tall"`,
  `"tall|"`,
  `"12"" bunch"`,
  "\"tall|\nthin shell\"",
  "\" tall\n\"",
  "\"\"\"\nas above\"",
  "\"as above|\"\"\n\"\"|\n\"",
]

const bare_marks: List<Text> = [`"`, `"  `, "\"\u{a0}"]

test "either every row is read, or the file is refused at its first ditto mark" (
  choices: [(u8, u8); 5],
  position: u8,
) {
  notes = sound_notes + bare_marks
  column = 1 + position % 4
  var headings: List<Text> = ["plot", "palm", "seed parent", "pollen parent"]
  headings.insert(column, "notes")
  var text = "{headings.join("|")}\n", first_ditto: Size? = none
  for id, (plot, note) in choices {
    var cells: List<Text> = [sound_notes[plot % sound_notes.size], "P{id}", "A", "B"]
    cells.insert(column, notes[note % notes.size])
    if first_ditto is none and bare_marks.has(cells[column]) {
      first_ditto = text.count("\n") + cells[0].count("\n") + 1
    }

    text.add("{cells.join("|")}\n")
  }

  file = text.replace("|", each(",", ";", "\t")).replace("\n", each("\n", "\r\n"))
  if first_ditto is some(line) {
    expect is_ditto_refusal(file, line)
  } else {
    expect read(file).palms.map(palm => palm.name) == ["P0", "P1", "P2", "P3", "P4", "A", "B"]
  }
}

test "a byte-order mark before a quoted heading doesn't hide a ditto mark" {
  expect read(
    "\u{feff}\"palm\",seed parent,pollen parent\nC,A,\"\nD,A,\""
  ) fails Refusal.ditto_mark(2)
}

test "a real note that begins like a ditto mark is refused too, if it has several lines" {
  note = each("\"\ntall\"", "\" , tall\nthin shell\"")
  expect read("palm,seed parent,pollen parent,notes\nC,A,B,{note}") fails Refusal.ditto_mark(2)
}

test "other misplaced quotes aren't called ditto marks" {
  expect garden_of("C,A,12\" B\nD,A,\"\nE,A,\"") fails csv.ParseError { line: 2, kind: :bare_quote }
  expect garden_of("C,A,\"B\nD,A,B") fails csv.ParseError { kind: :unclosed_quote, .. }
  expect garden_of("C,\",\"") fails csv.ParseError { line: 2, kind: :wrong_cell_count }
}

test "a ditto mark that a spreadsheet has saved isn't a palm or a parent" {
  row = each(`D2,"""",""""`, "D2,Deli,”", "D2, '' ,AVROS", "\u{3003},Deli,AVROS")
  expect garden_of("Deli,,\nAVROS,,\nD1,Deli,AVROS\n{row}") fails Refusal.ditto_mark(5)
}

test "such a mark may be a part of a name, or all of another column's cell" {
  garden = read(
    [
      "palm,seed parent,pollen parent,notes",
      `O'Neil,,,""""`,
      "\"5\"\" pot\",O'Neil,,\u{3003}",
    ].join("\n")
  )
  expect garden.palms
    == [Palm { name: "O'Neil", line: 2 }, Palm { name: `5" pot`, seed: 0, line: 3 }]
  expect text_after(garden, "!", (80, 24)).contains("None were found.")
}

// The owner's list, which is written out again so that a mark that's lost from the code is noticed.
const listed_marks: List<Text> = [
  "\"",
  "'",
  "\u{201c}",
  "\u{201d}",
  "\u{2018}",
  "\u{2019}",
  "\u{2033}",
  "\u{3003}",
]

// How a mark stands in its cell: among which spaces, before which other mark, and beside a name.
data Marking { space: u8, second: u8?, has_name: Bool }

fn Marking.cell(self, mark: Str, name: Str) -> Text {
  space = ["", " ", "\u{a0}", "\u{3000}"][@space % 4]
  second = @second.map(at => listed_marks[at % listed_marks.size]) else ""
  [space, mark, space, if @has_name { name } else { "" }, second].join("")
}

test "no ditto mark is ever a palm, and the first line that has one is given" (
  rows: [(Marking, u8); 4],
  bare_mark_after: u8,
) {
  mark = each(listed_marks)
  separator = each(separators)
  var writer = csv.Writer.for_programs(separator)
  writer.write_row(["palm", "seed parent", "pollen parent", "notes"])
  var text = writer.take_text(), names = Set<Text>(), ditto_lines = List<Size>()
  for id, (marking, place) in rows {
    var cells: List<Text> = ["P{id}", "S{id}", "F{id}", "tall"]
    column = place % 4
    cells[column] = marking.cell(mark, cells[column])
    if column < 3 and not marking.has_name { ditto_lines.push(text.count("\n") + 1) }
    for cell in cells[..3] { names.add(unicode.trim(cell)) }
    writer.write_row(cells)
    text.add(writer.take_text())
    if id == bare_mark_after % 8 {
      ditto_lines.push(text.count("\n") + 1)
      text.add("B,,,\"\n".replace(",", "{Char(separator)}"))
    }
  }

  if ditto_lines.first() is some(line) {
    expect is_ditto_refusal(text, line)
  } else {
    expect Set.of(read(text).palms.map(palm => palm.name)) == names
  }
}
