// Finds the facts that sums give when they're solved together, as facts are learned and forgotten.
//
// A row is at rest if all of its facts are known, or if its lead and another of its facts aren't.
// Once every row is at rest, nothing more follows: the unknown facts that aren't leads can have any
// values, and each unknown lead changes with one of those. Only the rows that a change touches are
// looked at again, and forgetting undoes no pivots, since the rows always say what the sums do.
import big { Integer }
import ./row { Row }
import ./tableau { Tableau }
import ./vector { Vector }

pub type Solver {
  tableau: Tableau,
  // Every other row is at rest.
  unchecked: Set<Size>,
  // Where each row last had an unknown fact, so that a long one isn't read from its start each
  // time.
  bookmarks: List<Size>,
}

pub fn Solver.new(sums: [Vector]) -> Solver {
  Solver {
    tableau: Tableau.new(sums),
    unchecked: Set.of(List.filled_by(sums.size, id => Size(id))),
    bookmarks: List.filled(sums.size, Size(0)),
  }
}

// Call this whenever a fact is learned or forgotten.
pub fn Solver.note_change(edit self, fact: Size) { @unchecked.extend(@tableau.rows_with(fact)) }

// A row in which this fact's weight is positive, and every other fact is known.
pub data Deduction { fact: Size, row: Row }

// Returns an unknown fact that follows from the known ones, or none if there isn't one.
//
// A fact is first made a lead, so that later rows are in terms of what it came from. That's skipped
// for a barred one, since the caller won't learn it, and a pivot may rewrite every row.
pub fn Solver.deduce(edit self, is_known: [Bool], is_barred: pure fn(Size) -> Bool) -> Deduction? {
  while not @unchecked.is_empty() {
    id = copy @unchecked.key_at(@unchecked.size - 1)
    if @tableau.leads[id] is some(lead) and not is_known[lead] {
      if not @has_other_unknown(id, lead, is_known) { return @deduction(id, lead) }
      @unchecked.swap_remove(id)
    } else if @best_lead(id, is_known) is some(fact) {
      if is_barred(fact) and not @has_other_unknown(id, fact, is_known) {
        return @deduction(id, fact)
      }

      @note_change(fact)
      @tableau.pivot(id, fact)
    } else {
      @unchecked.swap_remove(id)
    }
  }

  none
}

fn Solver.deduction(self, id: Size, fact: Size) -> Deduction {
  row = @tableau.rows[id]
  Deduction { fact, row: row.times(Integer.from_int(row.weights.entries[fact].sign())) }
}

fn Solver.has_other_unknown(edit self, id: Size, fact: Size, is_known: [Bool]) -> Bool {
  entries = @tableau.rows[id].weights.entries
  start = min(@bookmarks[id], entries.size)
  for (from, to) in [(start, entries.size), (0, start)] {
    for at in from..to {
      other = entries.key_at(at)
      if other != fact and not is_known[other] {
        @bookmarks[id] = at
        return true
      }
    }
  }

  false
}

// Of a row's unknown facts, returns one that's in the fewest rows, since those have to be
// rewritten.
fn Solver.best_lead(self, id: Size, is_known: [Bool]) -> Size? {
  unknown = @tableau.rows[id].weights.entries.keys().filter(fact => not is_known[fact])
  unknown.min_by(fact => (@tableau.count_rows_with(fact), scrambled(fact)))
}

// Learning a lead costs a pivot. If ties went by id, the new lead would often be the very next fact
// to be learned.
fn scrambled(fact: Size) -> u64 { u64(fact) *% 0x9e37_79b9_7f4a_7c15 }
