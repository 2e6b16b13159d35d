import ./app { App }
import ./gardens { garden_of, nursery }
import ./key_codes { down, escape }
import ./screens { render, text_after, under_cursor }

test "a palm is found by name, even in a collapsed family" {
  expect under_cursor(nursery(), "--/s4\r") == "○ S4"
  expect under_cursor(nursery(), "/s4{down}\r") == "○ S40"
  expect text_after(nursery(), "--/s4\r").contains("▤ 99 palms")
  expect text_after(nursery(), "/qa-\r").contains("0 matches")
  expect under_cursor(nursery(), "/s4{escape}") == "○ Deli"
}

test "a name with an accent finds that palm, and not one that's spelled without" {
  expect under_cursor(garden_of("La Me,,\nLa Mé,,"), "/La Mé\r") == "○ La Mé"
}

// No two of these are one palm, though many look alike or contain one another.
const similar_names: List<Text> = [
  "Me",
  "Mé",
  "Me\u{300}",
  "Me1",
  "Mé1",
  "Me10",
  "1Me",
  "Straße",
  "Strase",
  "ΟΔΟΣ",
  "한",
  "한1",
]

test "a whole name finds its own palm, however the file would let it be spelled" {
  names = if each(true, false) { similar_names } else { similar_names.reversed() }
  name = each(names)
  typed = each(name, unicode.upper(name), unicode.lower(name), unicode.nfd(name), "\u{a0}{name} ")
  var app = App(garden_of(names.map(each_name => "{each_name},,").join("\n")))
  var session = ui.Session.new((80, 24))
  _ = render(edit session, edit app)
  session.send_keys("/{typed}\r")
  expect not render(edit session, edit app).text().contains("Find a palm")
  expect app.pedigree.palms[app.cursor].name == name
}
