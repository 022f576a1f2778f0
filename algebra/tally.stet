// Counts the unknown facts in each sum, to find those that one sum gives alone.
import big { Integer }
import ../inference/rules { is_in }
import ./matrix { Matrix }
import ./row { Deduction, Row }
import ./vector { Vector }

pub type Tally {
  pub readonly sums: read Matrix,
  pub readonly is_known: List<Bool>,
  unknown_counts: List<Size>,
  // This has every sum that lacks just one fact, and maybe some that no longer do. The oldest goes
  // first, so that a nearby secret is reached before the far end of a chain.
  ready: Deque<Size>,
  // This is on the scale of a review's effort. It wraps, so only a difference means anything.
  pub readonly steps: u64 = 0,
}

// Starts with no fact known.
pub fn Tally.new(sums: Matrix, fact_count: Size) -> Tally {
  var ready = Deque<Size>()
  for id, sum in sums.rows {
    if sum.entries.size == 1 { ready.push_back(id) }
  }

  Tally {
    sums,
    is_known: List.filled(fact_count, false),
    unknown_counts: sums.rows.map(sum => Size(sum.entries.size)),
    ready,
  }
}

pub fn Tally.set_known(edit self, fact: Size, is_known: Bool) {
  proved require fact < @is_known.size

  if @is_known[fact] == is_known { return }
  @is_known[fact] = is_known
  for id in @sums.rows_with(fact) {
    @steps +%= 1
    @unknown_counts[id] = Size(@unknown_counts[id] + if is_known { -1 } else { 1 })
    if @unknown_counts[id] == 1 { @ready.push_back(id) }
  }
}

// Returns the one fact that some sum lacks, or none if there's no such sum.
pub fn Tally.deduce(edit self) -> Deduction? {
  while @ready.first() is some(id) {
    decreases @ready.size

    if @unknown_counts[id] == 1 { return @deduction_from(id) }
    _ = @ready.pop_front()
  }

  none
}

fn Tally.deduction_from(edit self, id: Size) -> Deduction {
  sum = @sums.rows[id]
  @steps +%= 20 *% u64(sum.entries.size)
  fact = sum.entries.keys().first_where(each => not @is_known[each]) else never
  var multipliers = Vector.new()
  multipliers.add(id, Integer.from_int(if sum.entries[fact].negative { -1 } else { 1 }))
  Deduction { fact, row: Row { multipliers, weights: @sums.combine(multipliers) } }
}
