// The shapes of dataset that several scripts use.
import leaks { Part }
import random
import ./plan { Kind, Plan, names }

// Each balance, from 0, is the one before it plus a payment. Balances are worth 5 and payments 9.
// None is secret yet. The prefix starts each name, so that a plan can have several ledgers.
pub fn add_ledger(edit plan: Plan, kind: Kind, days: Size, prefix: Str = "") {
  for n in 0..=days { plan.add_field("{prefix}balance {n}", 5) }
  for n in 1..=days {
    payment = "{prefix}payment {n}"
    plan.add_field(payment, 9)
    plan.add_total(kind, "{prefix}balance {n}", ["{prefix}balance {n - 1}", payment])
  }
}

pub fn ledger(kind: Kind, days: Size, secrets: [Text]) -> Plan {
  var plan = Plan.new()
  add_ledger(edit plan, kind, days)
  for name in secrets { plan.make_secret(name) }
  plan
}

pub fn payments(days: Size, prefix: Str = "") -> List<Text> {
  List.filled_by(days, n => "{prefix}payment {n + 1}")
}

// It has secrets on its diagonal, and a total for each row and column. The other cells' values, and
// the weights in sums, are drawn from 1 up to their limits.
pub fn table_with_totals(
  kind: Kind,
  side: Size,
  total_value: Int,
  max_value: Int = 1,
  max_weight: Int = 1,
) -> Plan {
  var plan = Plan.new(), rng = random.new(1)
  for row in 0..side {
    for column, cell in names("cell {row}", side) {
      if row == column {
        plan.add_secret(cell)
      } else {
        plan.add_field(cell, 1 + rng.below(max_value))
      }
    }
  }

  weights = List.filled_by(2 * side, _ => List.filled_by(side, _ => 1 + rng.below(max_weight)))
  for n in 0..side {
    column = List.filled_by(side, row => "cell {row} {n}")
    add_line(edit plan, kind, "row {n}", total_value, names("cell {n}", side), weights[n])
    add_line(edit plan, kind, "column {n}", total_value, column, weights[side + n])
  }

  plan
}

fn add_line(edit plan: Plan, kind: Kind, total: Str, value: Int, cells: [Text], weights: [Int]) {
  plan.add_field(total, value)
  match kind {
    :sum => plan.add_sum(total, List.filled_by(cells.size, at => Part {
      field: cells[at],
      weight: weights[at],
    }))
    :equation => plan.add_equation(cells + [total])
  }
}
