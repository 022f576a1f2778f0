// Finds the facts that sums give when they're solved together, as facts are learned and forgotten.
//
// A row is at rest if it has no unknown facts, or has a lead and another one. Once every row is at
// rest, nothing more follows: the unknown facts that aren't leads can have any values, and each
// lead changes with one of those. Only the rows that a change touches are looked at again, and
// forgetting undoes no pivots, since the rows always say what the sums do.
import ./matrix { Matrix }
import ./row { Row }
import ./tableau { Tableau }

pub type Solver {
  tableau: Tableau,
  // Every other row is at rest.
  unchecked: Set<Size>,
}

// Starts with no fact known.
pub fn Solver.new(sums: Matrix) -> Solver {
  Solver {
    tableau: Tableau.new(sums),
    unchecked: Set.of(List.filled_by(sums.rows.size, id => Size(id))),
  }
}

pub fn Solver.learn(edit self, fact: Size) {
  @recheck_rows_with(fact)
  @tableau.hide(fact)
}

pub fn Solver.forget(edit self, fact: Size) {
  @tableau.restore(fact)
  @recheck_rows_with(fact)
}

// Returns a count of the steps taken so far, on the scale of a review's effort. It wraps.
pub fn Solver.steps_taken(self) -> u64 { @tableau.work *% 20 }

// A row in which this fact's weight is positive, and every other fact is known.
pub data Deduction { fact: Size, row: Row }

// Returns an unknown fact that follows from the known ones, or none if there isn't one.
//
// The fact is first made a lead, so that later rows are in terms of what it came from. That's
// skipped for a barred one, since the caller won't learn it, and a pivot may rewrite every row.
pub fn Solver.deduce(edit self, is_barred: pure fn(Size) -> Bool) -> Deduction? {
  while not @unchecked.is_empty() {
    id = copy @unchecked.key_at(@unchecked.size - 1)
    if @tableau.weights.rows[id].entries.size == 1 {
      fact = copy @tableau.weights.rows[id].entries.key_at(0)
      if not is_barred(fact) { @pivot(id, fact) }
      return Deduction { fact, row: @tableau.whole_row(id, fact) }
    }

    if @tableau.leads[id] is none and @best_lead(id) is some(lead) { @pivot(id, lead) }
    @unchecked.swap_remove(id)
  }

  none
}

fn Solver.pivot(edit self, id: Size, fact: Size) {
  @recheck_rows_with(fact)
  @tableau.pivot(id, fact)
}

fn Solver.recheck_rows_with(edit self, fact: Size) {
  @unchecked.extend(@tableau.weights.rows_with(fact))
}

// Returns a fact of the row that's in the fewest others, since those have to be rewritten.
fn Solver.best_lead(self, id: Size) -> Size? {
  weights = @tableau.weights
  weights.rows[id].entries.keys().min_by(fact => (weights.count_rows_with(fact), scrambled(fact)))
}

// Learning a lead costs a pivot. If ties went by id, the new lead would often be the very next fact
// to be learned.
fn scrambled(fact: Size) -> u64 { u64(fact) *% 0x9e37_79b9_7f4a_7c15 }
