import ./samples { matrix_of }

// Returns the sums that are in the core.
fn core_ids(rows: [List<Int>]) -> List<Size> {
  core = core_of(matrix_of(rows))
  List.filled_by(rows.size, id => Size(id)).filter(id => not core.rows[id].entries.is_empty())
}

test "a chain has no core in any order, and nor do sums that all share one fact" {
  expect core_ids([[0, 1, 1, 0, 0], [0, 0, 1, 1, 0], [1, 1, 0, 0, 0], [0, 0, 0, 1, 1]]) == []
  expect core_ids([[1, 1, 0, 0], [1, 0, 1, 0], [1, 0, 0, 1]]) == []
}

test "two sums that share two facts are a core, and so is a ring" {
  expect core_ids([[1, 1, 1, 0], [1, -1, 0, 1]]) == [0, 1]
  expect core_ids([[1, 1, 0], [0, 1, 1], [1, 0, 1]]) == [0, 1, 2]
}

test "a chain that hangs from a core isn't part of it" {
  expect core_ids([[0, 1, 1, 0], [1, 1, 0, 0], [1, -1, 0, 0], [0, 0, 1, 1]]) == [1, 2]
}
