// Some multiples of the sums, and what they add up to.
import ../common/id_sets { is_in }
import ./matrix { Matrix, dot_of_combination }
import ./sums { Shift, fix_nothing_more, keeps_true, leaves_alone }
import ./vector { Vector, dot_of_none, dot_of_one }

// Multiplying each sum by its multiplier, and adding them, gives these weights.
pub data Row { multipliers: Vector, weights: Vector }

// A row in which this fact's weight is positive, and every other fact is known.
pub data Deduction { fact: Size, row: Row }

// Returns the row's facts other than this one, in order.
pub fn Row.others(self, fact: Size) -> List<Size> {
  claim every other: Size {
    result.has(other) == (other != fact and @weights.at(other) != 0)
  }

  claim result.all_distinct(other => other)

  @weights.entries.keys().filter(other => other != fact).sorted()
}

// The sums do add up to the row, and the fact's weight in it is positive.
pub spec fn Row.is_formula_for(self, fact: Size, sums: Matrix, fact_count: Size) -> Bool {
  @multipliers.is_below(sums.rows.size)
    and @weights.is_below(fact_count)
    and @weights.at(fact) > 0
    and sums.is_combination(@weights, @multipliers)
}

// The row is a true formula for the fact, which is its only unknown one.
pub spec fn Deduction.is_valid(self, sums: Matrix, is_known: [Bool]) -> Bool {
  is_known.size <= Size.max_items()
    and @row.is_formula_for(@fact, sums, Size(is_known.size))
    and @row.has_others_in(@fact, is_known)
    and not is_in(@fact, is_known)
}

// The set has all of the row's facts, except perhaps this one.
pub spec fn Row.has_others_in(self, fact: Size, set: [Bool]) -> Bool {
  every other: Size {
    if other != fact and @weights.at(other) != 0 { is_in(other, set) }
  }
}

// Whoever has the rest of a formula has its fact, since no shift of that alone keeps the row true.
pub proof fn formula_fixes(row: Row, fact: Size, sums: Matrix, fact_count: Size, set: [Bool]) {
  require row.is_formula_for(fact, sums, fact_count)
  claim not sums.rows.is_empty()
  claim if row.has_others_in(fact, set) and fix_nothing_more(sums.rows, set, fact_count) {
    is_in(fact, set)
  }

  prove every shift: Shift {
    if row.has_others_in(fact, set)
        and shift.amounts.size == fact_count
        and keeps_true(shift, sums.rows)
        and leaves_alone(shift, set) {
      shift.amounts[fact] == 0
    }
  } by {
    dot_of_combination(sums, row.weights, row.multipliers, shift.amounts)
    dot_of_none(row.multipliers, sums.rows.map(sum => sum.dot(shift.amounts)))
    dot_of_one(row.weights, shift.amounts, fact)
  }
}
