// A list of vectors, which can also be read by column.
import big { Integer }
import ./vector { Vector }

pub type Matrix {
  pub readonly rows: List<Vector>,
  // For each column, the rows where it isn't 0. It ends at the last column that has been used.
  users: List<Set<Size>>,
}

pub fn Matrix.new() -> Matrix { Matrix { rows: [], users: [] } }

pub fn Matrix.push(edit self, take row: Vector) {
  for column, _ in row.entries {
    @users.grow_to(column + 1, Set())
    @users[column].add(@rows.size)
  }

  @rows.push(row)
}

pub fn Matrix.rows_with(self, column: Size) -> List<Size> {
  ids = @users.get(column) else return []
  ids.keys()
}

pub fn Matrix.count_rows_with(self, column: Size) -> Size { @users.get(column)?.size else 0 }

pub fn Matrix.add(edit self, id: Size, column: Size, take amount: Integer) {
  @rows[id].add(column, amount)
  @users.grow_to(column + 1, Set())
  edit ids = @users[column]
  if @rows[id].has(column) { ids.add(id) } else { ids.swap_remove(id) }
}

pub fn Matrix.add_multiple(edit self, id: Size, factor: Integer, other: Vector) {
  for column, number in other.entries { @add(id, column, factor.mul(number)) }
}

// Replaces a row by one that has the same columns.
pub fn Matrix.rescale(edit self, id: Size, take row: Vector) { @rows[id] = row }

pub fn Matrix.clear_column(edit self, column: Size) {
  edit ids = @users.get(column) else return
  for id in ids { @rows[id].remove(column) }
  ids.clear()
}

// Multiplies each row by its multiplier, and adds them up.
pub fn Matrix.combine(self, multipliers: Vector) -> Vector {
  var total = Vector.new()
  for id, multiplier in multipliers.entries { total.add_multiple(multiplier, @rows[id]) }
  total
}
