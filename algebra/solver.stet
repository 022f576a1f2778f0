// Finds the facts that sums give when they're solved together, as facts are learned and forgotten.
//
// The tally finds what one sum gives alone, and the tableau solves the sums of the core together.
// Between them they miss nothing.
//
// A row is at rest if it has no unknown facts, or has a lead and another one. Once every row is at
// rest, the core gives nothing more: the unknown facts that aren't leads can have any values, and
// each lead changes with one of those. Only the rows that a change touches are looked at again, and
// forgetting undoes no pivots, since the rows always say what the core does.
import ../common/id_sets { is_in }
import ../common/prices
import ./core { core_of, is_core_of }
import ./matrix { Matrix }
import ./row { Deduction }
import ./sums { fix_nothing_more }
import ./tableau { Tableau, rest_is_complete }
import ./tally { Tally }

pub type Solver {
  tally: Tally,
  tableau: Tableau,
  unchecked: Set<Size>,
  // The latest fact came from the tableau, and nothing has been forgotten since.
  is_solving: Bool = false,
}
  claim covers_unrest(@unchecked, @tableau)
  claim identical(@tally.sums, @tableau.sums) and @tally.is_known == @tableau.is_known
  claim is_core_of(@tableau.core, @tableau.sums.rows)

// Starts with no fact known.
pub fn Solver.new(sums: Matrix, fact_count: Size) -> Solver {
  proved require sums.is_below(fact_count), fact_count <= Size.max_items()
  claim identical(result.sums(), sums)
  claim result.is_known().size == fact_count
    and every is_known in result.is_known() { not is_known }

  Solver {
    tableau: Tableau.new(sums, core_of(sums), fact_count),
    unchecked: Set.of(List.filled_by(sums.rows.size, id => Size(id))),
    tally: Tally.new(sums, fact_count),
  }
}

pub fn Solver.learn(edit self, fact: Size) {
  proved require fact < @is_known().size
  claim identical(@sums(), (old self).sums())
    and @is_known() == (old self).is_known().with_item_at(fact, true)

  @unchecked.extend(@tableau.weights.rows_with(fact))
  @tableau.learn(fact)
  @tally.set_known(fact, true)
}

pub fn Solver.forget(edit self, fact: Size) {
  proved require is_in(fact, @is_known())
  claim identical(@sums(), (old self).sums())
    and @is_known() == (old self).is_known().with_item_at(fact, false)

  @is_solving = false
  @tally.set_known(fact, false)
  @tableau.forget(fact)
  @unchecked.extend(@tableau.weights.rows_with(fact))
}

// Returns a count of the steps taken so far, on the scale of a review's effort. It wraps.
pub fn Solver.steps_taken(self) -> u64 { @tableau.work *% prices.sum_entry +% @tally.steps }

// Returns an unknown fact that follows from the known ones, or none if there isn't one.
//
// One sum alone is tried first, since its step is short. But once the sums have had to be solved
// together, that's finished first, so that each of those facts is in terms of the same known ones.
pub fn Solver.deduce(edit self, is_barred: pure fn(Size) -> Bool) -> Deduction? {
  claim identical(@sums(), (old self).sums()) and @is_known() == (old self).is_known()
  claim if result is some(found) {
    found.is_valid(@sums(), @is_known())
  } else {
    fix_nothing_more(@sums().rows, @is_known(), Size(@is_known().size))
  }

  if not @is_solving and @tally.deduce() is some(found) { return found }
  solved = @solve(is_barred)
  @is_solving = solved is not none
  solved else @tally.deduce()
}

// Returns an unknown fact that the core gives, or none if there isn't one.
//
// The fact is first made a lead, so that later rows are in terms of what it came from. That's
// skipped for a barred one, since the caller won't learn it, and wherever it would cost much.
fn Solver.solve(edit self, is_barred: pure fn(Size) -> Bool) -> Deduction? {
  claim identical(@sums(), (old self).sums()) and @is_known() == (old self).is_known()
  claim if result is some(found) {
    found.is_valid(@sums(), @is_known())
  } else {
    fix_nothing_more(@tableau.core, @is_known(), Size(@is_known().size))
  }

  row_count = @tableau.leads.size
  for pivots in 0..row_count + 1 {
    invariant pivots + @tableau.leads.count(lead => lead is none) <= row_count

    id = try @restless_row()
    fact = @best_lead(id)
    if @tableau.weights.rows[id].entries.size == 1 {
      if @tableau.leads[id] is none and not is_barred(fact) and @tableau.is_cheap_pivot(id, fact) {
        @pivot(id, fact)
      }

      return Deduction { fact, row: @tableau.whole_row(id, fact) }
    }

    @pivot(id, fact)
  }

  never  // Each pivot gives a lead to a row that had none.
}

// Checks rows until it finds one that isn't at rest.
fn Solver.restless_row(edit self) -> Size? {
  claim identical(@tableau, old @tableau)
  claim if result is some(id) {
    id < @tableau.leads.size and not @tableau.looks_at_rest(id)
  } else {
    fix_nothing_more(@tableau.core, @is_known(), Size(@is_known().size))
  }

  for at in reverse 0..@unchecked.size {
    invariant @unchecked.size == at and covers_unrest(@unchecked, @tableau)

    id = copy @unchecked.key_at(at)
    if not @tableau.looks_at_rest(id) { return id }
    @unchecked.swap_remove(id)
  }

  proof rest_is_complete(@tableau)
  none
}

fn Solver.pivot(edit self, id: Size, fact: Size) {
  proved require id < @tableau.leads.size,
    @tableau.leads[id] is none,
    @tableau.weights.rows[id].at(fact) != 0
  claim identical(@sums(), (old self).sums()) and @is_known() == (old self).is_known()
  claim @tableau.leads == (old @tableau.leads).with_item_at(id, fact)
  claim identical(@tableau.weights.rows[id], (old @tableau.weights.rows)[id])

  @unchecked.extend(@tableau.weights.rows_with(fact))
  @tableau.pivot(id, fact)
}

// Returns a fact of the row that's in the fewest others, since those have to be rewritten.
fn Solver.best_lead(self, id: Size) -> Size {
  proved require id < @tableau.leads.size, not @tableau.weights.rows[id].entries.is_empty()
  claim @tableau.weights.rows[id].at(result) != 0

  weights = @tableau.weights
  facts = weights.rows[id].entries.keys()
  facts.min_by(fact => (weights.count_rows_with(fact), scrambled(fact))) else never
}

// Learning a lead costs a pivot. If ties went by id, the new lead would often be the very next fact
// to be learned.
fn scrambled(fact: Size) -> u64 { u64(fact) *% 0x9e37_79b9_7f4a_7c15 }

pub spec fn Solver.sums(self) -> Matrix { @tableau.sums }

pub spec fn Solver.is_known(self) -> [Bool] { @tableau.is_known }

// These are rows, and every other row is at rest.
spec fn covers_unrest(unchecked: Set<Size>, tableau: Tableau) -> Bool {
  opaque
  (every id in unchecked { id < tableau.leads.size })
    and every id in 0..tableau.leads.size { unchecked.has(id) or tableau.is_at_rest(id) }
}
