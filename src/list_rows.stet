// The rows under v. A cross that's removed there keeps its row, so that it can be put back.
import ./crosses { Crosses, Pair }

pub type ListRows { pub readonly crosses: Crosses, pub readonly removed: Set<Pair> }

pub fn ListRows.new(take crosses: Crosses) -> ListRows {
  claim result.listed() == crosses and result.crosses == crosses and result.removed.is_empty()

  ListRows { crosses, removed: Set() }
}

// The crosses that are in the list, in the order of their rows.
pub fn ListRows.listed(self) -> Crosses { @crosses.without(@removed) }

// Returns the same rows, with this one's cross removed or put back.
pub fn ListRows.toggled(self, pair: Pair) -> ListRows {
  claim result.crosses == @crosses
  claim every other: Pair {
    result.removed.has(other) == (@removed.has(other) != (other == pair))
  }

  var removed = copy @removed
  if removed.has(pair) { _ = removed.swap_remove(pair) } else { removed.add(pair) }
  ListRows { ..self, removed }
}
