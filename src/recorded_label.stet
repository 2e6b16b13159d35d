// How a count of recorded ancestors looks, in the ranking and in the strip.
import extra/tui { Run, Style }
import ./pedigree { PalmId, Pedigree }
import ./recorded { places }
import ./styles { warning_style }

// Returns the palm's count, if it has one, as in 11/14. It stands out if any place is empty.
pub fn of(pedigree: Pedigree, palm: PalmId) -> Run? {
  filled = try recorded.count(pedigree, palm)
  Run { text: "{filled}/{places}", style: if filled < places { warning_style } else { Style {} } }
}
