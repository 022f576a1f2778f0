// Times notices that have nothing to do with what their viewers hold, and exits with 1 if one is
// wrong or slow.
import ./plan { Plan, names, refusal }

// The reader has every payment, so each viewer can work out every balance from the last.
fn ledger(days: Size, viewers: Size) -> Plan {
  var plan = Plan.new()
  plan.add_secret("secret")
  for name in names("balance", days + 1) { plan.add_field(name, 5) }
  for n, payment in names("payment", days) {
    plan.add_field(payment, 9)
    plan.add_link(:sum, "balance {n + 1}", ["balance {n}", payment])
    plan.record("reader", [payment])
  }

  for viewer in names("viewer", viewers) { plan.record(viewer, ["balance {days}"]) }
  plan
}

// Each employee has their own payslip, and so can work out the allowance.
fn payroll(employees: Size) -> Plan {
  var plan = Plan.new()
  plan.add_field("allowance", 2)
  for n in 0..employees {
    plan.add_secret("base {n}")
    plan.add_field("gross {n}", 5)
    plan.add_link(:sum, "gross {n}", ["base {n}", "allowance"])
    plan.record("employee {n}", ["gross {n}", "base {n}"])
  }

  plan
}

// A total ties the sums into rings, so that they have to be solved together.
fn with_total(take plan: Plan, parts: [Text]) -> Plan {
  plan.add_field("total", 100)
  plan.add_link(:sum, "total", parts)
  plan
}

fn menu_is_approved(name: Str, take plan: Plan) -> Bool {
  plan.add_field("menu", 1)
  plan.passes(name, [:written], dataset => {
    review = dataset.review("reader", ["menu"])
    review.exposed.is_empty()
      and review.safe == ["menu"]
      and refusal(edit dataset, ["menu"]).is_empty()
  })
}

fn main() -> u8 {
  results = [
    menu_is_approved("ledger of 500 with 1,000 viewers", ledger(500, 1_000)),
    menu_is_approved(
      "the same with a total",
      with_total(ledger(500, 1_000), names("payment", 500)),
    ),
    menu_is_approved("payroll of 3,000", payroll(3_000)),
    menu_is_approved("the same with a total", with_total(payroll(3_000), names("gross", 3_000))),
  ]

  if results.all(has_passed => has_passed) { 0 } else { 1 }
}
