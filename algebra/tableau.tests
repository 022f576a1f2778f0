import random
import ./samples { matrix_of, vector_of }

test "a lead is eliminated from the other rows, with the smallest multipliers that will do" {
  sums = matrix_of([[4, 1, 0], [6, 0, 1], [0, 1, 1]])
  var tableau = Tableau.new(sums, sums, 3)
  tableau.pivot(0, 0)
  expect tableau.multipliers.rows[1] == vector_of([-3, 2])
  expect tableau.weights.rows[1] == vector_of([0, -3, 2])
  expect tableau.weights.rows[2] == vector_of([0, 1, 1])
  expect tableau.weights.rows_with(0) == [0] and tableau.weights.rows_with(1).sorted() == [0, 1, 2]
}

test "after any changes, each row is what its multipliers say, and each lead is in one row" {
  var rng = random.new(each(0..100))
  weights = [0, 0, 0, 1, -1, 2, 6, Int.max_value(), Int.min_value()]
  sums = matrix_of(List.filled_by(4, _ => List.filled_by(5, _ => weights[rng.below(weights.size)])))
  var tableau = Tableau.new(sums, sums, 5), known = Set<Size>()
  for _ in 0..24 {
    id = Size(rng.below(4))
    fact = Size(rng.below(5))
    if known.swap_remove(fact) {
      tableau.forget(fact)
    } else if rng.chance(0.3) {
      known.add(fact)
      tableau.learn(fact)
    } else if tableau.leads[id] is none and tableau.weights.rows[id].has(fact) {
      tableau.pivot(id, fact)
    }
  }

  for id, multipliers in tableau.multipliers.rows {
    var total = sums.combine(multipliers)
    for fact in known { total.remove(fact) }
    expect total == tableau.weights.rows[id] and multipliers.common_factor() is none
    if tableau.leads[id] is some(lead) { expect tableau.weights.rows_with(lead) == [id] }
    for fact in 0..5 {
      expect tableau.weights.rows_with(fact).has(id) == total.has(fact)
    }
  }
}
