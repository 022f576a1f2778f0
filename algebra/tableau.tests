import random
import ./samples { vector_of }

test "a lead is eliminated from the other rows, with the smallest multipliers that will do" {
  var tableau = Tableau.new([vector_of([4, 1, 0]), vector_of([6, 0, 1]), vector_of([0, 1, 1])])
  tableau.pivot(0, 0)
  expect tableau.rows[1].multipliers == vector_of([-3, 2])
  expect tableau.rows[1].weights == vector_of([0, -3, 2])
  expect tableau.rows[2].weights == vector_of([0, 1, 1])
  expect tableau.rows_with(0) == [0] and tableau.rows_with(1).sorted() == [0, 1, 2]
}

test "after any pivots, each row is what its multipliers say, and each lead is in one row" {
  var rng = random.new(each(0..100))
  weights = [0, 0, 0, 1, -1, 2, 6, Int.max_value(), Int.min_value()]
  sums = List.filled_by(4, _ => vector_of(List.filled_by(5, _ => weights[rng.below(weights.size)])))
  var tableau = Tableau.new(sums)
  for _ in 0..12 {
    id = Size(rng.below(4))
    fact = Size(rng.below(5))
    if tableau.rows[id].weights.has(fact) { tableau.pivot(id, fact) }
  }

  for id, row in tableau.rows {
    var total = Vector.new()
    for sum, multiplier in row.multipliers.entries { total.add_multiple(multiplier, sums[sum]) }
    expect total == row.weights and row.multipliers.common_factor() is none
    if tableau.leads[id] is some(lead) { expect tableau.rows_with(lead) == [id] }
    for fact in 0..5 {
      expect tableau.rows_with(fact).has(id) == row.weights.has(fact)
    }
  }
}
