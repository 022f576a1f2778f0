import random

fn hits_all(is_chosen: [Bool], conflicts: [List<Size>]) -> Bool {
  conflicts.all(conflict => conflict.any(item => is_chosen[item]))
}

fn plain_cost(is_chosen: [Bool], values: [Int]) -> Int {
  List.filled_by(values.size, item => if is_chosen[item] { values[item] } else { 0 }).sum()
}

fn plain_cheapest(conflicts: [List<Size>], values: [Int]) -> Int {
  var cheapest = values.sum()
  for mask in 0..1 << values.size {
    is_chosen = List.filled_by(values.size, item => ((mask >> item) & 1) == 1)
    if hits_all(is_chosen, conflicts) { cheapest = min(cheapest, plain_cost(is_chosen, values)) }
  }

  cheapest
}

test "a set is found exactly when there's one under the limit" {
  var rng = random.new(each(0..300)), effort = Effort.new(1_000_000)
  values = List.filled_by(9, _ => rng.below(9))
  items = List.filled_by(9, item => Size(item))
  conflicts = List.filled_by(Size(rng.below(20)), _ => rng.sample(items, Size(1 + rng.below(4))))
  cheapest = plain_cheapest(conflicts, values)
  expect cheaper_than(cheapest, conflicts, values, edit effort) == :impossible
  expect cheaper_than(cheapest + 1, conflicts, values, edit effort) is :found(is_chosen)
    and hits_all(is_chosen, conflicts)
    and plain_cost(is_chosen, values) == cheapest
}

test "the greedy guess drops an item that later ones make needless" {
  expect greedy([[0, 1], [0, 2], [1], [2]], [1, 5, 5]) == [false, true, true]
}

test "the greedy guess goes by the conflicts that are still open" {
  expect greedy([[0, 1], [0, 1], [0], [1, 2]], [2, 3, 2]) == [true, false, true]
}

test "a search that's cut short doesn't say that there's no set" {
  var effort = Effort.new(1)
  expect cheaper_than(2, [[0, 1], [1, 2], [0, 2]], [1, 1, 1], edit effort) == :out_of_effort
}
