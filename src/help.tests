import ./gardens { half_sibs, season }
import ./key_codes { escape }
import ./screens { dialog_rows, frame_after, text_after }

test "? lists the keys until it's closed" {
  expect text_after(half_sibs(), "").contains("? keys")
  expect text_after(half_sibs(), "?").contains("zoom out and in")
  expect text_after(half_sibs(), "?a{escape}") == text_after(half_sibs(), "")
}

test "the help is whole on 80 by 24, and has the ranking, the crossing list and the count" {
  text = text_after(half_sibs(), "?", (80, 24))
  for words in [
    "move the cursor", "rank the pollen", "list or unlist", "--list CROSSES", "Enter  Esc",
    "own inbreeding", "♀  ♂", "Recorded 11/14", "great-grandparents",
  ] {
    expect text.contains(words)
  }

  expect not dialog_rows(frame_after(half_sibs(), "?", (80, 24))).any(row => row.contains("…"))
}

test "every row of the help is in view at once on 80 by 24" {
  rows = dialog_rows(frame_after(season(), "?", (80, 24)))
  expect rows.filter(row => not row.ends_with("─"))
    == (keys + legend).map(((term, meaning)) => "{term} {meaning}".words().list().join(" "))
}
