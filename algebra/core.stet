// Finds the sums that have to be solved together.
//
// A leaf is a sum that shares at most one fact with the others. While it has two unknown facts, one
// of its own can make up for any change to the rest, so it's enough to apply it alone. Taking it
// away may make another sum a leaf, and the core is what's left once there are none. A ledger or a
// tree of totals has no core, where eliminating along it would take the square of its length.
part proofs/core

import ../common/id_sets { is_in }
import ./matrix { Matrix }
import ./sums {
  Shift, can_vary, count_unknown, fix_nothing_more, give_nothing_alone, is_part_of, keeps_true,
  leaves_alone,
}
import ./vector { Vector, balanced, dot_of_balanced, dot_of_none, dot_of_one }

// Returns the sums, with an empty row in place of each one that isn't in the core.
pub fn core_of(sums: Matrix) -> Matrix {
  claim is_core_of(result.rows, sums.rows)

  var core = copy sums, suspects = Set.of(List.filled_by(sums.rows.size, id => Size(id)))

  // Each pass but the last takes away a sum.
  for _ in 0..sums.rows.size {
    invariant is_core_of(core.rows, sums.rows) and every id in suspects { id < sums.rows.size }

    if suspects.is_empty() { break }
    for id in replace(edit suspects, Set()) {
      invariant is_core_of(core.rows, sums.rows)
        and every each in suspects { each < sums.rows.size }

      if not is_leaf(id, core) { continue }
      facts = core.rows[id].entries.keys()
      spec before = core.rows
      core.clear_row(id)
      proof leaf_can_go(before, core.rows, id, sums.rows)
      for fact in facts {
        if core.count_rows_with(fact) == 1 { suspects.extend(core.rows_with(fact)) }
      }
    }
  }

  core
}

fn is_leaf(id: Size, sums: Matrix) -> Bool {
  proved require id < sums.rows.size
  claim if result { shares_at_most_one(id, sums.rows) }

  sums.rows[id].entries.count((fact, _) => sums.count_rows_with(fact) > 1) <= 1
}

// If the core fixes nothing more and no sum gives anything alone, then all the sums together don't.
pub spec fn is_core_of(core: [Vector], sums: [Vector]) -> Bool {
  is_part_of(core, sums) and every set: List<Bool> {
    if set.size <= Size.max_items()
        and (every sum in sums { sum.is_below(set.size) })
        and give_nothing_alone(sums, set)
        and fix_nothing_more(core, set, Size(set.size)) {
      fix_nothing_more(sums, set, Size(set.size))
    }
  }
}
