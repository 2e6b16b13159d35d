import unicode
import ./gardens { Picks, any_garden, garden_of, half_sibs, ids_of }
import ./key_codes { down }
import ./models { is_ancestor, is_in_lineage, loops_behind }
import ./pedigree { PalmId }
import ./screens { frame_after, strip_rows, strip_text, text_after, under_cursor }

test "each palm that's its own ancestor is reported, with the record to check" {
  garden = garden_of("A,,\nK,L,A\nL,A,K\nM,L,A\nS,S,S\nC,A,Typo")
  expect text_after(garden, "").contains("↻ 3 palms are their own ancestors, so 4 have no figures.")
  report = text_after(garden, "!")
  expect report.contains("Line 3: K is its own ancestor, through its seed parent L.")
  expect report.contains("Line 4: L is its own ancestor, through its pollen parent K.")
  expect report.contains(
    "Line 6: S is its own ancestor, through its seed parent S and its pollen parent S."
  )
  expect report.contains("Typo is named as a parent but has no row") and not report.contains("M is")
  expect under_cursor(garden, "!{down}\r") == "↻ L"
  expect strip_text(garden, "/m\r").replace("\n", " ").contains("because L is recorded as its own")
}

test "parents that have no row are reported, and sound records aren't" {
  expect text_after(garden_of("C,A,B"), "").contains("2 parents have no row in the file.")
  expect not text_after(half_sibs(), "").contains("Press !")
  expect text_after(half_sibs(), "!\r").contains("None were found.")
}

// The report's row for a palm that's its own ancestor, which names the parents that lead back to
// it.
fn expected_row(garden: Pedigree, id: PalmId) -> Text {
  var links = List<Text>()
  for (side, parent) in [("seed", garden.palms[id].seed), ("pollen", garden.palms[id].pollen)] {
    if parent is some(known) and is_in_lineage(garden, id, known) {
      links.push("{side} parent P{known}")
    }
  }

  "Line {id + 2}: P{id} is its own ancestor, through its {links.join(" and its ")}."
}

test "the banner and the report have each palm that's its own ancestor, and no other" (
  picks: [Picks; 8],
) {
  garden = any_garden(picks)
  looped = ids_of(garden).filter(id => is_ancestor(garden, id, id))
  withheld = ids_of(garden).count(id => not loops_behind(garden, [id]).is_empty())
  banner = text_after(garden, "", (120, 24)).lines()[1]
  expect banner.contains("Press !") == not looped.is_empty()
  if not looped.is_empty() {
    expect banner.starts_with(" ↻ {looped.size} palm") and banner.contains(", so {withheld} ha")
  }

  report = text_after(garden, "!", (120, 24))
  expect report.count("is its own ancestor, through") == looped.size
  for id in looped { expect report.contains(expected_row(garden, id)) }
}

test "a parent that's on another loop isn't blamed" {
  report = text_after(garden_of("K,K,L\nL,L,"), "!")
  expect report.contains("Line 2: K is its own ancestor, through its seed parent K.")
}

test "a long report scrolls to each of its palms" {
  ring = List.filled_by(40, at => "R{at},R{(at + 1) % 40},").join("\n")
  at = each(0..40)
  report = text_after(garden_of(ring), "!{down.repeat(at)}")
  expect report.contains("Line {at + 2}: R{at} is its own ancestor")
}

// P's seed parent is D1a, and Q's is D1A. These rows go between the founders and those two.
fn garden_with_d1(rows: Str, last_row: Str) -> Pedigree {
  garden_of("Deli,,\nAVROS,,\nX,,\nY,,\n{rows}\nP,D1a,X\nQ,D1A,Y\n{last_row}")
}

test "two rows that spell a name differently are one palm, and she's told" {
  garden = garden_with_d1("D1a,Deli,AVROS\nD1A,Deli,AVROS", "D1A,Deli,AVROS")
  crossed = text_after(garden, "/P\ra/Q\rb")
  expect crossed.contains(" 7 palms") and crossed.contains("expected inbreeding 12.50%")
  expect crossed.lines()[1].contains("Press !")

  report = text_after(garden, "!")
  expect report.contains("D1a on line 6 and D1A on line 7 were taken for one palm.")
  expect report.count("were taken") == 1
  expect strip_rows(frame_after(garden, "!\r"))[0] == "D1a"
}

test "a spelling that's only in a parent's cell isn't listed" {
  text = text_after(garden_with_d1("D1a,Deli,AVROS", ""), "/P\ra/Q\rb!")
  expect text.contains("expected inbreeding 12.50%")
  expect text.contains("None were found.") and not text.contains("Press !")
}

// Each is a way to type a name, and a number for the palm that it stands for.
const typed_names: List<(Text, Int)> = [
  ("D1a", 0),
  ("D1A", 0),
  ("d1a", 0),
  (" D1a ", 0),
  ("D1A\u{a0}", 0),
  ("Straße", 1),
  ("STRASSE", 1),
  ("Mé", 2),
  ("MÉ", 2),
  ("Me\u{301}", 2),
  ("Me", 3),
]

test "each other spelling in a palm's rows is listed once, and leads to the palm" (
  choices: [u8; 8],
) {
  rows = choices.map(choice => typed_names[choice % typed_names.size])
  names = rows.map(row => Text(unicode.trim(row.0)))

  // The first row spells each name in yet another way, as a parent.
  garden = garden_of("C,d1A,strasse\n" + rows.map(row => "{row.0},,").join("\n") + "\nD,mÉ,mE")
  var expected = List<(Text, Text)>()
  for at, name in names {
    first = rows.find_where(row => row.1 == rows[at].1) else panic("this row is one")
    if at != first and names.find(name) == at {
      lines = "{names[first]} on line {first + 3} and {name} on line {at + 3}"
      expected.push(("{lines} were taken for one palm.", names[first]))
    }
  }

  text = text_after(garden, "!")
  expect text.count("were taken") == expected.size
  expect text.lines()[1].contains("spelling") == not expected.is_empty()
  for at, (entry, palm) in expected {
    expect text.contains(entry)
    expect strip_rows(frame_after(garden, "!{down.repeat(at)}\r"))[0].starts_with(palm)
  }
}

test "the warning row tells of spellings and of parents with no row, unless a loop takes it" {
  (rows, warning) = each(
    ("", "1 name varies in spelling from row to row."),
    ("C,X,Y\nc,X,Y", "2 parents have no row, and 2 names vary in spelling."),
    ("C,C,X", "↻ 1 palm is its own ancestor, so 1 has no figures."),
  )
  garden = garden_of("D1a,,\nD1A,,\nd1a,,\n{rows}")
  expect text_after(garden, "", (80, 24)).lines()[1].trim() == "{warning} Press ! to see."
  expect text_after(garden, "!", (80, 24)).contains("D1a on line 2 and d1a on line 4 were")
}
