// What a matrix's index means, and lemmas about combining its rows.
part of matrix

spec fn is_index_of(users: [Set<Size>], rows: [Vector]) -> Bool {
  opaque
  every column: Size {
    every id: Size { is_listed(users, id, column) == is_filled(rows, id, column) }
  }
}

spec fn is_listed(users: [Set<Size>], id: Size, column: Size) -> Bool {
  column < users.size and users[column].has(id)
}

spec fn is_filled(rows: [Vector], id: Size, column: Size) -> Bool {
  id < rows.size and rows[id].at(column) != 0
}

// What just some of the rows add to one column of a combination.
pub spec fn Matrix.part_of_dot(self, multipliers: Vector, column: Size, ids: [Size]) -> Int {
  ids.sum(id => if id < @rows.size { multipliers.at(id) * @rows[id].at(column) } else { 0 })
}

// The rows that add nothing can be left out.
pub proof fn parts_add_up(matrix: Matrix, multipliers: Vector, column: Size, ids: [Size]) {
  require ids.all_distinct(id => id)
  require every id, row in matrix.rows {
    ids.has(id) or multipliers.at(id) == 0 or row.at(column) == 0
  }

  claim matrix.part_of_dot(multipliers, column, ids) == multipliers.dot(matrix.column(column))

  dot_of_listed(matrix, multipliers, column, ids, matrix.column(column))
}

// The amounts are the column, with 0 for the rows that aren't listed and would add something.
proof fn dot_of_listed(
  matrix: Matrix,
  multipliers: Vector,
  column: Size,
  ids: [Size],
  amounts: [Int],
) {
  require ids.all_distinct(id => id), amounts.size == matrix.rows.size
  require every id, amount in amounts {
    if ids.has(id) {
      amount == matrix.rows[id].at(column)
    } else {
      amount == 0 or multipliers.at(id) == 0
    }
  }

  claim matrix.part_of_dot(multipliers, column, ids) == multipliers.dot(amounts)
  decreases ids.size

  if ids.last() is some(last) {
    if last < amounts.size {
      dot_with_amount(multipliers, amounts, last, 0)
      dot_of_listed(matrix, multipliers, column, ids[..ids.size - 1], amounts.with_item_at(last, 0))
    } else {
      dot_of_listed(matrix, multipliers, column, ids[..ids.size - 1], amounts)
    }
  } else {
    dot_of_none(multipliers, amounts)
  }
}

// Combining the rows and then taking a dot product is the same as doing it the other way round. The
// total only has to be right where there's an amount.
pub proof fn dot_of_combination(
  matrix: Matrix,
  total: Vector,
  multipliers: Vector,
  amounts: [Int],
) {
  require every column, amount in amounts {
    amount == 0 or total.at(column) == multipliers.dot(matrix.column(column))
  }

  claim total.dot(amounts) == multipliers.dot(matrix.rows.map(row => row.dot(amounts)))

  ids = range_list(0, matrix.rows.size)
  columns = range_list(0, amounts.size)
  dots = matrix.rows.map(row => row.dot(amounts))
  prove every id in ids {
    multipliers.at(id) * dots[id]
      == columns.sum(column => cell(matrix, multipliers, amounts, id, column))
  } by {
    sum_scaled(
      columns,
      multipliers.at(id),
      column => matrix.rows[id].at(column) * amounts[column],
      column => cell(matrix, multipliers, amounts, id, column),
    )
  }

  prove every column in columns {
    total.at(column) * amounts[column]
      == ids.sum(id => cell(matrix, multipliers, amounts, id, column))
  } by {
    sum_scaled(
      ids,
      amounts[column],
      id => multipliers.at(id) * matrix.column(column)[id],
      id => cell(matrix, multipliers, amounts, id, column),
    )
  }

  sum_by_rows_or_columns(
    ids,
    columns,
    (id, column) => cell(matrix, multipliers, amounts, id, column),
    id => multipliers.at(id) * (dots.get(id) else 0),
    column => total.at(column) * (amounts.get(column) else 0),
  )
}

spec fn cell(matrix: Matrix, multipliers: Vector, amounts: [Int], id: Int, column: Int) -> Int {
  if 0 <= id < matrix.rows.size and 0 <= column < amounts.size {
    multipliers.at(id) * matrix.rows[id].at(column) * amounts[column]
  } else {
    0
  }
}
