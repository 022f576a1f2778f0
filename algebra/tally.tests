import ./samples { matrix_of, vector_of }

test "a sum gives the one fact that it lacks, until that's known or another is forgotten" {
  sums = matrix_of([[2, 1, -3]])
  var tally = Tally.new(sums, 3)
  tally.set_known(0, true)
  expect tally.deduce() is none

  tally.set_known(1, true)
  expect tally.deduce() is some(found)
    and found.fact == 2
    and found.row == Row { multipliers: vector_of([-1]), weights: vector_of([-2, -1, 3]) }

  tally.set_known(2, true)
  expect tally.deduce() is none

  tally.set_known(0, false)
  expect tally.deduce()?.fact == 0

  tally.set_known(1, false)
  expect tally.deduce() is none
}

test "a chain is followed in both directions at the same pace" {
  sums = matrix_of([[1, 1, 0, 0, 0], [0, 1, 1, 0, 0], [0, 0, 1, 1, 0], [0, 0, 0, 1, 1]])
  var tally = Tally.new(sums, 5), facts = List<Size>()
  tally.set_known(2, true)
  while tally.deduce() is some(found) {
    tally.set_known(found.fact, true)
    facts.push(found.fact)
  }

  expect facts == [1, 3, 0, 4]
}
