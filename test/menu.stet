// Times notices that have nothing to do with what their viewers hold, and exits with 1 if one is
// wrong or slow.
import ./plan { Plan, names, refusal }
import ./shapes { add_ledger, payments, table_with_totals }

// The reader has every payment, so each viewer can work out every balance from the last.
fn viewed_ledger(days: Size, viewers: Size) -> Plan {
  var plan = Plan.new()
  plan.add_secret("secret")
  add_ledger(edit plan, :sum, days)
  plan.record("reader", payments(days))
  for viewer in names("viewer", viewers) { plan.add_viewer(viewer, has: ["balance {days}"]) }
  plan
}

// Each employee has their own payslip, and so can work out the allowance.
fn payroll(employees: Size) -> Plan {
  var plan = Plan.new()
  plan.add_field("allowance", 2)
  for n in 0..employees {
    plan.add_secret("base {n}")
    plan.add_field("gross {n}", 5)
    plan.add_total(:sum, "gross {n}", ["base {n}", "allowance"])
    plan.add_viewer("employee {n}", has: ["gross {n}", "base {n}"])
  }

  plan
}

// A total ties the sums into rings, so that they have to be solved together.
fn with_total(take plan: Plan, parts: [Text]) -> Plan {
  plan.add_field("total", 100)
  plan.add_total(:sum, "total", parts)
  plan
}

// Each viewer has one row of a table that has a total for each row and column.
fn viewed_table(side: Size) -> Plan {
  var plan = table_with_totals(:sum, side, total_value: 100)
  for n in 0..side {
    plan.record("reader", ["row {n}", "column {n}"])
    for viewer in names("viewer of {n}", 20) {
      plan.add_viewer(viewer, has: names("cell {n}", side))
    }
  }

  plan
}

// The ways in which a menu can have nothing to do with the rest of a dataset.
type Apart = linked_to_nothing | has_its_own_secret | linked_by_what_the_reader_has

// The field is one that the rest of the dataset uses.
fn menu_is_approved(name: Str, plan: Plan, field: Str) -> Bool {
  Apart.all.all(apart => {
    var whole = copy plan
    whole.add_field("menu", 1)
    if apart != :linked_to_nothing {
      whole.add_secret("recipe")
      for other in ["spice", "date", "note"] { whole.add_field(other, 1) }
      whole.add_total(:sum, "menu", ["recipe", "spice", "date"])
    }

    if apart == :linked_by_what_the_reader_has {
      whole.add_total(:sum, "note", ["date", field])
      whole.record("reader", ["date"])
    }

    whole.passes("{name}, {apart}", [:written, :shuffled(1)], dataset => {
      review = dataset.review("reader", ["menu"])
      review.exposed.is_empty()
        and review.safe == ["menu"]
        and refusal(edit dataset, ["menu"]).is_empty()
    })
  })
}

// There's no secret for the request to lead to, however much the viewers can do with it.
fn balance_is_approved(plan: Plan) -> Bool {
  plan.passes("a balance that leads to no secret", [:written, :shuffled(1)], dataset => {
    refusal(edit dataset, ["balance 0"]).is_empty()
  })
}

fn main() -> u8 {
  tied_ledger = with_total(viewed_ledger(500, 1_000), payments(500))
  tied_payroll = with_total(payroll(10_000), names("gross", 10_000))
  has_passed = menu_is_approved("table of 100 by 100", viewed_table(100), "cell 0 1")
    and menu_is_approved("payroll of 10,000 with a total", tied_payroll, "allowance")
    and menu_is_approved("payroll of 3,000", payroll(3_000), "allowance")
    and menu_is_approved("ledger of 500 with a total", tied_ledger, "balance 1")
    and menu_is_approved("ledger of 500", viewed_ledger(500, 1_000), "balance 1")
    and balance_is_approved(tied_ledger)
  if has_passed { 0 } else { 1 }
}
