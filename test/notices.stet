// Times notices whose viewers each have a part of one total, and exits with 1 if one is costly or
// slow.
import ./plan { Kind, Plan, names }

// The total is the boss's pay and everyone else's, and each employee has their own.
fn company(kind: Kind, values: [Int]) -> Plan {
  var plan = Plan.new()
  plan.add_secret("boss")
  plan.add_field("total", 1_000)
  pay = names("pay", values.size)
  for n, field in pay {
    plan.add_field(field, values[n])
    plan.record("employee {n}", [field])
  }

  plan.add_link(kind, "total", pay + ["boss"])
  plan
}

fn withholds_two(name: Str, plan: Plan, cost: Int) -> Bool {
  plan.passes(name, [:written], dataset => {
    review = dataset.review("reader", plan.everything())
    review.exposed == ["boss"] and review.withheld.size == 2 and review.cost() == cost
  })
}

fn main() -> u8 {
  even = List.filled(400, 1)
  uneven = List.filled_by(400, n => 10 + n % 10)
  has_passed = withholds_two("400 by equation", company(:equation, even), 2)
    and withholds_two("400 by sum", company(:sum, even), 2)
    and withholds_two("400 uneven by sum", company(:sum, uneven), 20)
  if has_passed { 0 } else { 1 }
}
