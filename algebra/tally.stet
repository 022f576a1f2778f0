// Counts the unknown facts in each sum, to find those that one sum gives alone.
import big { Integer }
import ../common/id_sets { is_in }
import ../common/prices
import ./matrix { Matrix }
import ./row { Deduction, Row }
import ./sums { count_unknown, give_nothing_alone }
import ./vector { Vector, dot_of_one }

pub type Tally {
  pub readonly sums: read Matrix,
  pub readonly is_known: List<Bool>,
  unknown_counts: List<Size>,
  // This has every sum that lacks just one fact, and maybe some that no longer do. The oldest goes
  // first, so that a nearby secret is reached before the far end of a chain.
  ready: Deque<Size>,
  // This is on the scale of a review's effort. It wraps, so only a difference means anything.
  pub readonly steps: u64 = 0,
}
  claim @is_known.size <= Size.max_items() and @sums.is_below(@is_known.size)
  claim are_counts_of(@unknown_counts, @sums.rows, @is_known)
  claim are_ready(@ready.items(), @unknown_counts)

// Starts with no fact known.
pub fn Tally.new(sums: Matrix, fact_count: Size) -> Tally {
  proved require sums.is_below(fact_count), fact_count <= Size.max_items()
  claim identical(result.sums, sums)
  claim result.is_known.size == fact_count and every is_known in result.is_known { not is_known }

  var ready = Deque<Size>()
  for id, sum in sums.rows {
    if sum.entries.size == 1 { ready.push_back(id) }
  }

  Tally {
    sums,
    is_known: List.filled(fact_count, false),
    unknown_counts: sums.rows.map(sum => Size(sum.entries.size)),
    ready,
  }
}

pub fn Tally.set_known(edit self, fact: Size, is_known: Bool) {
  proved require fact < @is_known.size
  claim identical(@sums, old @sums) and @is_known == (old @is_known).with_item_at(fact, is_known)

  if @is_known[fact] == is_known { return }
  @is_known[fact] = is_known
  prove every sum in @sums.rows {
    count_unknown(sum, @is_known)
      == count_unknown(sum, old @is_known)
        + if sum.at(fact) == 0 { 0 } else if is_known { -1 } else { 1 }
  }

  ids = @sums.rows_with(fact)
  for at, id in ids {
    invariant @unknown_counts.size == @sums.rows.size and are_ready(@ready.items(), @unknown_counts)
    invariant every each, sum in @sums.rows {
      @unknown_counts[each]
        == count_unknown(sum, if ids[at..].has(each) { old @is_known } else { @is_known })
    }

    @steps +%= 1
    @unknown_counts[id] = Size(@unknown_counts[id] + if is_known { -1 } else { 1 })
    if @unknown_counts[id] == 1 { @ready.push_back(id) }
  }
}

// Returns the one fact that some sum lacks, or none if there's no such sum.
pub fn Tally.deduce(edit self) -> Deduction? {
  claim identical(@sums, old @sums) and @is_known == old @is_known
  claim if result is some(found) {
    found.is_valid(@sums, @is_known)
  } else {
    give_nothing_alone(@sums.rows, @is_known)
  }

  while @ready.first() is some(id) {
    decreases @ready.size

    if @unknown_counts[id] == 1 { return @deduction_from(id) }
    _ = @ready.pop_front()
  }

  none
}

fn Tally.deduction_from(edit self, id: Size) -> Deduction {
  proved require id < @unknown_counts.size, @unknown_counts[id] == 1
  claim identical(self, Tally { ..old self, steps: @steps }) and result.is_valid(@sums, @is_known)

  sum = @sums.rows[id]
  @steps +%= prices.sum_entry *% u64(sum.entries.size)
  unknown = sum.entries.keys().filter(each => not @is_known[each])
  prove unknown.size == 1
  fact = unknown[0]
  prove every other: Size {
    unknown.has(other) == (sum.at(other) != 0 and not is_in(other, @is_known))
  }

  prove unknown.has(fact) and every other in unknown { other == fact }
  var multipliers = Vector.new()
  multipliers.add(id, Integer.from_int(if sum.entries[fact].negative { -1 } else { 1 }))
  weights = @sums.combine(multipliers)
  prove every other: Size { weights.at(other) == multipliers.at(id) * sum.at(other) } by {
    dot_of_one(multipliers, @sums.column(other), id)
  }

  Deduction { fact, row: Row { multipliers, weights } }
}

spec fn are_counts_of(counts: [Size], sums: [Vector], is_known: [Bool]) -> Bool {
  counts.size == sums.size and every id, sum in sums { counts[id] == count_unknown(sum, is_known) }
}

spec fn are_ready(ids: [Size], counts: [Size]) -> Bool {
  (every id in ids { id < counts.size }) and every id, count in counts { count != 1 or ids.has(id) }
}
