import ./samples { matrix_of, vector_of }

// Learns the facts, and returns the deductions that follow, by fact.
fn Solver.learn_all(edit self, facts: [Size]) -> List<Deduction> {
  for fact in facts { @learn(fact) }

  var deductions = List<Deduction>()
  while @deduce(_ => false) is some(deduction) {
    @learn(deduction.fact)
    deductions.push(deduction)
  }

  deductions.sorted_by(deduction => deduction.fact)
}

// The facts are a, b, their sum, their difference and twice their sum.
fn plus_and_minus() -> Matrix {
  matrix_of([[1, 1, -1, 0, 0], [1, -1, 0, -1, 0], [2, 2, 0, 0, -1]])
}

test "sums give together what none gives alone, in terms of the facts that were learned" {
  sums = plus_and_minus()
  var solver = Solver.new(sums, 5)
  deductions = solver.learn_all([2, 3])
  expect deductions.map(deduction => deduction.fact) == [0, 1, 4]
  expect deductions[0].row.multipliers == vector_of([1, 1])
  expect deductions[0].row.weights == vector_of([2, 0, -1, -1])
  expect deductions[1].row.weights == vector_of([0, 2, -1, 1])
}

test "two sums that say the same thing give nothing more than one" {
  sums = plus_and_minus()
  var solver = Solver.new(sums, 5)
  expect solver.learn_all([2, 4]).is_empty()
}

test "what's forgotten no longer counts" {
  sums = plus_and_minus()
  var solver = Solver.new(sums, 5)
  _ = solver.learn_all([2, 3])
  for fact in [0, 1, 2, 4] { solver.forget(Size(fact)) }
  expect solver.learn_all([]).is_empty()
  expect solver.learn_all([1]).map(deduction => deduction.fact) == [0, 2, 4]
}

test "sums can fix a fact with nothing known" {
  sums = matrix_of([[1, 1, -1, 0], [1, 1, -1, 3]])
  var solver = Solver.new(sums, 5)
  expect solver.learn_all([]) is [only] and only.row.weights == vector_of([0, 0, 0, 3])
}

test "a barred fact is found without a pivot" {
  sums = matrix_of([[1, -1, 0, 1, 1], [0, 1, -1, 1, 1]])
  var solver = Solver.new(sums, 5)
  for fact in [2, 3, 4] { solver.learn(Size(fact)) }
  rows = copy solver.tableau.weights.rows
  expect solver.solve(_ => true) is some(found) and found.fact == 1
  expect solver.tableau.weights.rows == rows
}
