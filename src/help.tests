import ./gardens { season }
import ./screens { dialog_rows, frame_after }

test "every row of the help is in view at once on 80 by 24" {
  rows = dialog_rows(frame_after(season(), "?", (80, 24)))
  expect rows.filter(row => not row.ends_with("─"))
    == (keys + legend).map(((term, meaning)) => "{term} {meaning}".words().list().join(" "))
}
