// Rows that say just what the sums do, rearranged by Gauss-Jordan elimination.
//
// A row may have a lead, which is a fact that no other row has.
import ./row { Row }
import ./vector { Vector }

pub type Tableau {
  pub readonly rows: List<Row>,
  pub readonly leads: List<Size?>,
  // For each fact, the rows that have it.
  users: Map<Size, Set<Size>>,
}

pub fn Tableau.new(sums: [Vector]) -> Tableau {
  var users = Map<Size, Set<Size>>()
  for id, sum in sums {
    for fact, _ in sum.entries { users.get_or_insert(fact, Set()).add(id) }
  }

  Tableau {
    rows: List.filled_by(sums.size, id => Row.of_sum(id, sums[id])),
    leads: List.filled_by(sums.size, _ => none),
    users,
  }
}

pub fn Tableau.rows_with(self, fact: Size) -> List<Size> {
  ids = @users.get(fact) else return []
  ids.keys()
}

pub fn Tableau.count_rows_with(self, fact: Size) -> Size { @users.get(fact)?.size else 0 }

// Makes one of a row's facts its lead, by eliminating it from every other row.
pub fn Tableau.pivot(edit self, id: Size, fact: Size) {
  source = copy @rows[id]
  for other in @rows_with(fact) {
    if other != id { @eliminate(other, fact, source) }
  }

  @leads[id] = fact
}

fn Tableau.eliminate(edit self, id: Size, fact: Size, source: Row) {
  @rows[id].eliminate(fact, source)
  for changed, _ in source.weights.entries {
    edit ids = @users.get_or_insert(changed, Set())
    if @rows[id].weights.has(changed) { ids.add(id) } else { ids.swap_remove(id) }
  }
}
