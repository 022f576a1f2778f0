// What sums mean, for claims. None of this is compiled.
//
// A sum is a vector of weights, one for each fact, and says that the weighted facts add up to 0. So
// "total = a + 2b" has the weights -1, 1 and 2.
import ../common/id_sets { is_in }
import ./vector { Vector }

// An amount to add to each fact, of any size. The weights are whole numbers, so if some real
// amounts change a fact and keep the sums true, then some whole ones do too.
pub spec data Shift { amounts: List<Int> }

// Every sum is still true after the shift.
pub spec fn keeps_true(shift: Shift, sums: [Vector]) -> Bool {
  every sum in sums { sum.dot(shift.amounts) == 0 }
}

// The shift leaves each fact in the set as it is.
pub spec fn leaves_alone(shift: Shift, set: [Bool]) -> Bool {
  every fact, amount in shift.amounts {
    if is_in(fact, set) { amount == 0 }
  }
}

// To someone who knows the sums and the facts in the set, this one has more than one possible
// value.
pub spec fn can_vary(fact: Int, set: [Bool], sums: [Vector], fact_count: Size) -> Bool {
  any shift: Shift {
    shift.amounts.size == fact_count
      and keeps_true(shift, sums)
      and leaves_alone(shift, set)
      and 0 <= fact < fact_count
      and shift.amounts[fact] != 0
  }
}

pub spec fn count_unknown(sum: Vector, set: [Bool]) -> Int {
  sum.entries.keys().count(fact => not is_in(fact, set))
}

// No sum gives a fact by itself, since none lacks just one.
pub spec fn give_nothing_alone(sums: [Vector], set: [Bool]) -> Bool {
  every sum in sums { count_unknown(sum, set) != 1 }
}

// Each row is the sum in its place, or else is empty.
pub spec fn is_part_of(rows: [Vector], sums: [Vector]) -> Bool {
  rows.size == sums.size
    and every id, row in rows { identical(row, sums[id]) or row.entries.is_empty() }
}

// The sums, all together, fix no fact outside the set.
pub spec fn fix_nothing_more(sums: [Vector], set: [Bool], fact_count: Size) -> Bool {
  opaque
  every fact in 0..fact_count { is_in(fact, set) or can_vary(fact, set, sums, fact_count) }
}
