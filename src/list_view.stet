// What v shows of the crossing list. It's made when v opens, and goes when v closes.
import ./crosses { Cross, Crosses, Pair }
import ./totals { Means }

// The state is copied for each key, so its large parts are Frozen. The means take a while for a
// long list, so they're only kept up here, while they're shown.
pub data ListView { rows: Frozen<ListRows>, means: Frozen<Means>, selected: Size = 0 }

// A cross that's removed keeps its row, so that it can be put back.
pub type ListRows { pub readonly crosses: Crosses, pub readonly removed: Set<Pair> }

pub fn ListRows.new(take crosses: Crosses) -> ListRows {
  claim result.listed() == crosses and result.crosses == crosses and result.removed.is_empty()

  ListRows { crosses, removed: Set() }
}

// The crosses that are in the list, in the order of their rows.
pub fn ListRows.listed(self) -> Crosses { @crosses.without(@removed) }

// Returns the same rows, with this one's cross removed or put back.
pub fn ListRows.toggled(self, pair: Pair) -> ListRows {
  claim result.crosses == @crosses
  claim every other: Pair {
    result.removed.has(other) == (@removed.has(other) != (other == pair))
  }

  var removed = copy @removed
  if removed.has(pair) { _ = removed.swap_remove(pair) } else { removed.add(pair) }
  ListRows { ..self, removed }
}

// A press of x moves just its own cross in or out of the list, and a second press undoes it.
pub proof fn a_second_press_undoes_the_first(rows: ListRows, pair: Pair) {
  require rows.crosses.has(pair)
  claim rows.toggled(pair).listed().has(pair) != rows.listed().has(pair)
  claim rows.toggled(pair).listed().all.filter(cross => cross.pair != pair)
    == rows.listed().all.filter(cross => cross.pair != pair)
  claim rows.toggled(pair).toggled(pair).listed() == rows.listed()

  (all, once, twice) = (rows.crosses.all, rows.toggled(pair), rows.toggled(pair).toggled(pair))
  others_stay(all, rows.removed, once.removed, pair)
  filter_same(
    all,
    cross => not twice.removed.has(cross.pair),
    cross => not rows.removed.has(cross.pair),
  )
}

proof fn others_stay(all: [Cross], before: Set<Pair>, after: Set<Pair>, pair: Pair) {
  require every other: Pair { other == pair or before.has(other) == after.has(other) }
  claim all.filter(cross => not after.has(cross.pair)).filter(cross => cross.pair != pair)
    == all.filter(cross => not before.has(cross.pair)).filter(cross => cross.pair != pair)

  if not all.is_empty() { others_stay(all[..all.size - 1], before, after, pair) }
}
