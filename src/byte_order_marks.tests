import ./gardens { garden_of, refusal_of }
import ./pedigree { Palm }
import ./records { read }
import ./screens { text_after }

test "joined files may each have a byte-order mark and quoted headings" {
  headings = "\u{feff}" + `"palm","seed parent","pollen parent"`
  garden = read([headings, `"Deli","",""`, headings, `"D1","Deli",""`].join("\n"))
  expect garden.palms == [Palm { name: "Deli", line: 2 }, Palm { name: "D1", seed: 0, line: 4 }]
  expect text_after(garden, "!", (80, 24)).contains("None were found.")
}

// A line that's inside a quoted cell isn't the start of a row, so its mark is a part of the name.
const markable_rows: List<Text> = [
  "palm|seed parent|pollen parent",
  `"palm"|"pollen parent"|"seed parent"`,
  "A||",
  `"B"|"A"|"A"`,
  `"12"" pot"|A|A`,
  "\"two\n\u{feff}lines\"||",
  "",
  `""|""|""`,
  `C|"|A`,
]

test "byte-order marks at the starts of rows change neither the palms nor a refusal" (
  choices: [(u8, u8); 6],
) {
  var plain = "", marked = ""
  for at, (choice, marks) in choices {
    row = markable_rows[choice % if at == 0 { 2 } else { markable_rows.size }]
    plain.add("{row}\n")
    marked.add("{"\u{feff}".repeat(marks % 3)}{row}\n")

    // What follows a ditto mark is inside its cell.
    if row == markable_rows.last() { break }
  }

  separator = each(",", ";", "\t")
  (expected, text) = (plain.replace("|", separator), marked.replace("|", separator))
  expect refusal_of(text) == refusal_of(expected)
  palms = read(expected).palms catch _ { return }
  expect read(text).palms == palms
  expect palms.any(palm => palm.name == "two\n\u{feff}lines") == plain.contains("two")
}

test "a file's byte-order mark doesn't spoil the line that it's joined on to" {
  headings = "palm,pollen parent,seed parent"
  joint = each("\u{feff}\n", "\u{feff} \r\n", "\n \u{feff}")
  expect garden_of("C,A,B{joint}{headings}\nD,B,A").palms
    == garden_of("C,A,B\n{headings}\nD,B,A").palms
}
