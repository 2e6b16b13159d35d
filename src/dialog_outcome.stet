// What each dialog tells the view after a key.
import ./crosses { Pair }
import ./pedigree { PalmId }

pub type Outcome =
  | still_open
  | canceled
  | chosen(PalmId)
  | chosen_pair(Pair)
  // The cross is to be added last or removed, and the dialog stays open.
  | toggled_cross(Pair)
  // A row's cross is to be removed or put back in its place, and the dialog stays open.
  | toggled_row(Pair)
