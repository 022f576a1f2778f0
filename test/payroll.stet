// Times payrolls whose sums all share an allowance, and exits with 1 if one is wrong or slow.
import leaks { Dataset }
import random
import ./plan { Plan, every_order, names, refusal }
import ./reviews { withheld_by }

// Each gross is a secret base plus the allowance, and there's a total of each.
fn payroll(employees: Size) -> Plan {
  var plan = Plan.new()
  plan.add_field("allowance", 2)
  plan.add_field("total base", 100)
  plan.add_field("total gross", 100)
  for n in 0..employees {
    plan.add_secret("base {n}")
    plan.add_field("gross {n}", 5)
    plan.add_total(:sum, "gross {n}", ["base {n}", "allowance"])
  }

  plan.add_total(:sum, "total base", names("base", employees))
  plan.add_total(:sum, "total gross", names("gross", employees))
  plan
}

fn keeps_every_gross(employees: Size) -> Bool {
  plan = payroll(employees)
  plan.passes("review of {employees}", every_order, dataset => {
    review = dataset.review("reader", plan.request())
    review.exposed.size == employees and withheld_by(review).sorted() == ["allowance", "total base"]
  })
}

fn approves_just_one_total(employees: Size) -> Bool {
  gross = names("gross", employees)
  payroll(employees).passes("approvals for {employees}", every_order, dataset => {
    refusal(edit dataset, gross + ["total base"]).size == employees
      and refusal(edit dataset, gross + ["total gross"]).is_empty()
  })
}

// There are up to three allowances, each for some of the employees, and the values are drawn. With
// more than one, time and memory grow with the square, as README.md says.
fn drawn_payroll(seed: Int) -> Plan {
  var plan = Plan.new(), rng = random.new(seed)
  allowances = names("allowance", Size(1 + seed % 3))
  employees = Size(if allowances.size == 1 { 3_000 } else { 500 })
  for name in allowances + ["total base", "total gross"] {
    plan.add_field(name, 1 + rng.below(100))
  }

  for n in 0..employees {
    plan.add_secret("base {n}")
    plan.add_field("gross {n}", 1 + rng.below(100))
    plan.add_total(:sum, "gross {n}", ["base {n}", allowances[n % allowances.size]])
  }

  plan.add_total(:sum, "total base", names("base", employees))
  plan.add_total(:sum, "total gross", names("gross", employees))
  plan
}

// It's always safe to withhold the allowances and the base total, which cost at most 400.
fn is_cheap(seed: Int) -> Bool {
  plan = drawn_payroll(seed)
  plan.passes("drawn payroll {seed}", [:shuffled(seed)], dataset => {
    review = dataset.review("reader", plan.request())
    review.cost() <= 400 and refusal(edit dataset, review.safe).is_empty()
  })
}

fn main() -> u8 {
  has_passed = List.filled_by(6, seed => seed).all(seed => is_cheap(seed))
    and keeps_every_gross(1_000)
    and keeps_every_gross(5_000)
    and approves_just_one_total(5_000)
  if has_passed { 0 } else { 1 }
}
