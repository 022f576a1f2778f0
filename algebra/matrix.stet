// A list of vectors, which can also be read by column.
part proofs/matrix

import big { Integer }
import ./vector { Vector, dot_of_none, dot_with_amount }

pub type Matrix {
  pub readonly rows: List<Vector>,
  // For each column, the rows where it isn't 0. It ends at the last column that has been used.
  users: List<Set<Size>>,
}
  claim is_index_of(@users, @rows)

pub fn Matrix.new() -> Matrix {
  claim result.rows.is_empty()

  Matrix { rows: [], users: [] }
}

pub fn Matrix.push(edit self, take row: Vector) {
  proved require row.is_below(Size.max_items())
  claim identical(@rows, old @rows + [old row])

  for column, _ in row.entries {
    invariant every each: Size {
      every id: Size {
        is_listed(@users, id, each)
          == (is_filled(@rows, id, each)
            or (id == @rows.size and row.at(each) != 0 and not _rest.has(each)))
      }
    }

    @users.grow_to(column + 1, Set())
    @users[column].add(@rows.size)
  }

  @rows.push(row)
}

pub fn Matrix.rows_with(self, column: Size) -> List<Size> {
  claim every id: Size {
    result.has(id) == (id < @rows.size and @rows[id].at(column) != 0)
  }

  claim result.all_distinct(id => id)

  ids = @users.get(column) else return []
  ids.keys()
}

pub fn Matrix.count_rows_with(self, column: Size) -> Size {
  claim every one, first in @rows {
    every other, second in @rows {
      if one != other and first.at(column) != 0 and second.at(column) != 0 { result > 1 }
    }
  }

  @users.get(column)?.size else 0
}

pub fn Matrix.add(edit self, id: Size, column: Size, take amount: Integer) {
  proved require id < @rows.size, column < Size.max_items()
  claim @only_differs_in(id, old self)
  claim every other: Size {
    @rows[id].at(other)
      == (old @rows)[id].at(other) + if other == column { (old amount).value() } else { 0 }
  }

  @rows[id].add(column, amount)
  @users.grow_to(column + 1, Set())
  edit ids = @users[column]
  if @rows[id].has(column) { ids.add(id) } else { ids.swap_remove(id) }
}

pub fn Matrix.add_multiple(edit self, id: Size, factor: Integer, other: Vector) {
  proved require id < @rows.size, other.is_below(Size.max_items())
  claim @only_differs_in(id, old self)
  claim every column: Size {
    @rows[id].at(column) == (old @rows)[id].at(column) + factor.value() * other.at(column)
  }

  for column, number in other.entries {
    invariant @only_differs_in(id, old self)
    invariant every each: Size {
      @rows[id].at(each)
        == (old @rows)[id].at(each)
          + if _rest.has(each) { 0 } else { factor.value() * other.at(each) }
    }

    @add(id, column, factor.mul(number))
  }
}

// Replaces a row by one that has the same columns.
pub fn Matrix.rescale(edit self, id: Size, take row: Vector) {
  proved require id < @rows.size
  proved require every column: Size { (row.at(column) == 0) == (@rows[id].at(column) == 0) }
  claim @only_differs_in(id, old self) and identical(@rows[id], old row)

  @rows[id] = row
}

pub fn Matrix.clear_row(edit self, id: Size) {
  proved require id < @rows.size
  claim @only_differs_in(id, old self) and @rows[id].entries.is_empty()

  row = replace(edit @rows[id], Vector.new())
  for column, _ in row.entries {
    invariant @users.size == old @users.size
    invariant every each: Size {
      every other: Size {
        is_listed(@users, other, each)
          == (is_filled(@rows, other, each) or (other == id and _rest.has(each)))
      }
    }

    @users[column].swap_remove(id)
  }
}

pub fn Matrix.clear_column(edit self, column: Size) {
  claim @rows.size == old @rows.size
  claim every id, row in @rows {
    every other: Size {
      row.at(other) == if other == column { 0 } else { (old @rows)[id].at(other) }
    }
  }

  edit ids = @users.get(column) else return
  for id in ids {
    invariant @rows.size == old @rows.size
    invariant every each, row in @rows {
      every other: Size {
        row.at(other)
          == if other == column and not _rest.has(each) { 0 } else { (old @rows)[each].at(other) }
      }
    }

    @rows[id].remove(column)
  }

  ids.clear()
}

// Multiplies each row by its multiplier, and adds them up.
pub fn Matrix.combine(self, multipliers: Vector) -> Vector {
  proved require multipliers.is_below(@rows.size)
  claim @is_combination(result, multipliers)

  var total = Vector.new()
  ids = multipliers.entries.keys()
  for at, id in ids {
    invariant every column: Size {
      total.at(column) == @part_of_dot(multipliers, column, ids[..at])
    }

    total.add_multiple(multipliers.entries[id], @rows[id])
  }

  prove every column: Size { total.at(column) == multipliers.dot(@column(column)) } by {
    parts_add_up(self, multipliers, column, ids)
  }

  total
}

pub spec fn Matrix.column(self, column: Int) -> [Int] { @rows.map(row => row.at(column)) }

// The total is what the rows add up to, when each is multiplied by its multiplier.
pub spec fn Matrix.is_combination(self, total: Vector, multipliers: Vector) -> Bool {
  every column: Size { total.at(column) == multipliers.dot(@column(column)) }
}

pub spec fn Matrix.is_below(self, limit: Int) -> Bool {
  every row in @rows { row.is_below(limit) }
}

pub spec fn Matrix.only_differs_in(self, id: Size, before: Matrix) -> Bool {
  @rows.size == before.rows.size
    and every other, row in @rows { other == id or identical(row, before.rows[other]) }
}
