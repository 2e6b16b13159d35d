import ./gardens { Picks, any_garden, garden_of }
import ./pedigree { Palm }
import ./screens { strip_text, text_after }

test "the usual words for an unknown parent aren't names" {
  word = each("", " ", "?", "-", "0", "NA", "n/a", "Unknown", "OP")
  expect garden_of("C,{word},{word}").palms == [Palm { name: "C", line: 2 }]
}

test "a database's empty parents aren't a founder that two palms share" {
  garden = garden_of("Deli,NULL,NULL\nAVROS,{each("NULL,NULL", "#N/A,.")}")
  expect text_after(garden, "ajb").contains("expected inbreeding 0.00%   ◆ 0 shared ancestors")
  expect strip_text(garden, "ajb").ends_with("""
    Founder shares of the offspring
    Deli 1/2 50.00% ██▌
    AVROS 1/2 50.00% ██▌
    Total 1 100.00% █████
    """)
  expect text_after(garden, "").contains(" 2 palms")
    and text_after(garden, "!").contains("None were found.")
}

test "open pollination is by two unknown parents, but a name that begins with open is one palm" {
  expect strip_text(garden_of("Deli,,\nD1,Deli,none\nD2,Deli, Open Pollinated "), "/D1\ra/D2\rb")
    .contains("""
      Inbreeding 1/8 12.50% ▋

      Founder shares of the offspring
      Deli 1/2 50.00% ██▌
      Unknown parents
      pollen of D1 1/4 25.00% █▎
      pollen of D2 1/4 25.00% █▎
      """)

  garden = garden_of("Deli,,\nD1,Deli,Open-7\nD2,Deli,Open-7")
  expect strip_text(garden, "/D1\ra/D2\rb").contains("Inbreeding 1/4 ")
  expect text_after(garden, "!").contains("Open-7 is named as a parent but has no row")
}

// The owner's list, which is written out again so that a word that's lost from the code is noticed.
const listed_words: List<Text> = [
  "", "?", "-", "0", "NA", "n/a", "unknown", "OP", "null", "none", "nil", "NaN", "#N/A", ".",
  "open", "open pollinated", "open-pollinated",
]

// Puts each letter in the case that a bit of `style` chooses, and may add spaces or quotes.
fn typed_as(word: Str, style: u16) -> Text {
  var typed = ""
  for at, byte in word.bytes {
    typed.push_char(
      Char(if (style >> (at % 16)) % 2 == 1 { byte.upper_ascii() } else { byte.lower_ascii() })
    )
  }

  match style % 3 {
    0 => typed
    1 => " {typed}\u{a0}"
    else => "\"{typed}\""
  }
}

test "no listed word for an unknown parent relates two palms, however it's typed" (
  picks: [Picks; 6],
  styles: [(u16, u16); 6],
) {
  word = each(listed_words)
  palms = any_garden(picks).palms
  rows = List.filled_by(palms.size, id => {
    seed = palms[id].seed.map(parent => palms[parent].name) else typed_as(word, styles[id].0)
    pollen = palms[id].pollen.map(parent => palms[parent].name) else typed_as(word, styles[id].1)
    "{palms[id].name},{seed},{pollen}"
  })

  expect garden_of(rows.join("\n")).palms == palms
}

test "no listed word can be a palm's name, but one that only has it as a part can" (style: u16) {
  word = each(listed_words)
  expect garden_of("{typed_as(word, style)},A,B") fails Refusal.unnamed_palm(2)
  name = each("{word}7", "7{word}")
  expect garden_of("{name},,\nC,{name},").palms
    == [Palm { name, line: 2 }, Palm { name: "C", seed: 0, line: 3 }]
}

test "self as the pollen parent stands for the seed parent" {
  expect garden_of("C,A,{each("self", "Selfed")}").palms == garden_of("C,A,A").palms
  expect garden_of(each("C,,self", "C,self,A")) fails Refusal.selfed_without_seed_parent(2)
}
