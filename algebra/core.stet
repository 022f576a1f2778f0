// Finds the sums that have to be solved together.
//
// A leaf is a sum that shares at most one fact with the others. While it has two unknown facts, one
// of its own can make up for any change to the rest, so it's enough to apply it alone. Taking it
// away may make another sum a leaf, and the core is what's left once there are none. A ledger or a
// tree of totals has no core, where eliminating along it would take the square of its length.
import ./matrix { Matrix }

// Returns the sums, with an empty row in place of each one that isn't in the core.
pub fn core_of(sums: Matrix) -> Matrix {
  var core = copy sums, suspects = Set.of(List.filled_by(sums.rows.size, id => Size(id)))

  // Each pass but the last takes away a sum.
  for _ in 0..sums.rows.size {
    if suspects.is_empty() { break }
    for id in replace(edit suspects, Set()) {
      if not is_leaf(id, core) { continue }
      facts = core.rows[id].entries.keys()
      core.clear_row(id)
      for fact in facts {
        if core.count_rows_with(fact) == 1 { suspects.extend(core.rows_with(fact)) }
      }
    }
  }

  core
}

fn is_leaf(id: Size, sums: Matrix) -> Bool {
  proved require id < sums.rows.size

  var shared: Size? = none
  for fact, _ in sums.rows[id].entries {
    if sums.count_rows_with(fact) <= 1 { continue }
    if shared is not none { return false }
    shared = fact
  }

  true
}
