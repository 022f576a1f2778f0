import ./samples { vector_of }

type Learner { solver: Solver, is_known: List<Bool> }

fn Learner.new(sums: [List<Int>]) -> Learner {
  solver = Solver.new(sums.map(weights => vector_of(weights)))
  Learner { solver, is_known: List.filled(sums[0].size, false) }
}

fn Learner.set(edit self, facts: [Size], is_known: Bool) {
  for fact in facts {
    @is_known[fact] = is_known
    @solver.note_change(fact)
  }
}

// Learns the facts, and returns the deductions that follow, by fact.
fn Learner.learn(edit self, facts: [Size]) -> List<Deduction> {
  @set(facts, true)
  var deductions = List<Deduction>()
  while @solver.deduce(@is_known, _ => false) is some(deduction) {
    @set([deduction.fact], true)
    deductions.push(deduction)
  }

  deductions.sorted_by(deduction => deduction.fact)
}

// The facts are a, b, their sum, their difference and twice their sum.
fn plus_and_minus() -> Learner {
  Learner.new([[1, 1, -1, 0, 0], [1, -1, 0, -1, 0], [2, 2, 0, 0, -1]])
}

test "sums give together what none gives alone, in terms of the facts that were learned" {
  var learner = plus_and_minus()
  deductions = learner.learn([2, 3])
  expect deductions.map(deduction => deduction.fact) == [0, 1, 4]
  expect deductions[0].row.multipliers == vector_of([1, 1])
  expect deductions[0].row.weights == vector_of([2, 0, -1, -1])
  expect deductions[1].row.weights == vector_of([0, 2, -1, 1])
}

test "two sums that say the same thing give nothing more than one" {
  var learner = plus_and_minus()
  expect learner.learn([2, 4]).is_empty()
}

test "what's forgotten no longer counts" {
  var learner = plus_and_minus()
  _ = learner.learn([2, 3])
  learner.set([0, 1, 2, 4], false)
  expect learner.learn([]).is_empty()
  expect learner.learn([1]).map(deduction => deduction.fact) == [0, 2, 4]
}

test "sums can fix a fact with nothing known" {
  var learner = Learner.new([[1, 1, -1, 0], [1, 1, -1, 3]])
  expect learner.learn([]) is [only] and only.row.weights == vector_of([0, 0, 0, 3])
}

test "a barred fact is found without a pivot" {
  var learner = Learner.new([[1, -1, 0], [0, 1, -1]])
  _ = learner.learn([])
  rows = copy learner.solver.tableau.rows
  learner.set([0], true)
  expect learner.solver.deduce(learner.is_known, _ => true) is some(found) and found.fact == 1
  expect learner.solver.tableau.rows == rows
}
