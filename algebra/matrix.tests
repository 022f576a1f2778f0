import ./samples { matrix_of, vector_of }

test "a column lists just the rows where it isn't 0, after each kind of change" {
  var matrix = matrix_of([[1, 2, 0], [0, 4, 1]])
  expect matrix.rows_with(1) == [0, 1] and matrix.rows_with(7) == []

  matrix.add_multiple(1, Integer.from_int(-2), vector_of([1, 2]))
  expect matrix.rows[1] == vector_of([-2, 0, 1])
  expect matrix.rows_with(0) == [0, 1] and matrix.rows_with(1) == [0]

  matrix.clear_column(0)
  expect matrix.rows == [vector_of([0, 2]), vector_of([0, 0, 1])]
  expect matrix.count_rows_with(0) == 0 and matrix.count_rows_with(2) == 1
}

test "rows are combined by their multipliers" {
  matrix = matrix_of([[1, 2, 0], [5, 5, 5], [0, 4, 1]])
  expect matrix.combine(vector_of([2, 0, -1])) == vector_of([2, 0, -1])
}
