import ../algebra/samples { vector_of }
import ./rules { Rule }

// Fact 0 gives 1, and there's one sum of 1 and 2, and another of 2, 3 and 4. Fact 5 is in nothing.
fn regions_when(known: [Size]) -> List<List<Int>> {
  var rules = Rules.new()
  for _ in 0..6 { _ = rules.add_fact() }
  rules.add(Rule { inputs: [0], needed: 1, outputs: [1] })
  rules.add_sum(vector_of([0, 1, 1]))
  rules.add_sum(vector_of([0, 0, 1, 1, 1]))
  regions = regions_of(rules, List.filled_by(6, fact => known.has(Size(fact))))
  List.filled_by(6, fact => fact).group_by(fact => regions[fact]).values()
}

test "a region runs through rules in either direction, and through sums" {
  expect regions_when([]) == [[0, 1, 2, 3, 4], [5]]
}

test "a fact that's known links nothing" { expect regions_when([2]) == [[0, 1], [2], [3, 4], [5]] }
