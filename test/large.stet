// Times reviews of large datasets in several shapes, and exits with 1 if one is wrong or slow.
import random
import ./plan { Limits, Order, Plan, names }
import ./shapes { ledger, table_with_totals }

// Many small leaks that have nothing in common.
fn payroll(employees: Int) -> Plan {
  var plan = Plan.new()
  for n in 0..employees {
    plan.add_secret("salary {n}")
    plan.add_field("bonus {n}", 1 + n % 9)
    plan.add_field("percent {n}", 2)
    plan.add_field("grade {n}", 3)
    plan.add_equation(["salary {n}", "bonus {n}", "percent {n}"])
    plan.add_relationship(["grade {n}"], ["percent {n}"])
  }

  plan
}

// Each secret follows from the one before, so the derivations are long and overlap.
fn running_balance(days: Size) -> Plan {
  ledger(:equation, days, secrets: names("balance", days + 1)[1..])
}

// Just one balance is secret. Withholding the payment beside it, which is worth 9, is enough.
fn secret_balance(days: Size, day: Int) -> Plan {
  ledger(:equation, days, secrets: ["balance {day}"])
}

// Every field leads down one long chain to the secret, so all of them are withheld.
fn chain(links: Int) -> Plan {
  var plan = Plan.new()
  plan.add_secret("link 0")
  for n in 1..=links {
    plan.add_field("link {n}", 1 + n % 7)
    plan.add_relationship(["link {n}"], ["link {n - 1}"])
  }

  plan
}

// Each invoice's two amounts give away the one secret, which all the others use too.
fn invoices(count: Int) -> Plan {
  var plan = Plan.new()
  plan.add_secret("markup")
  for n in 0..count {
    plan.add_field("cost {n}", 5)
    plan.add_field("price {n}", 6)
    plan.add_equation(["cost {n}", "price {n}", "markup"])
  }

  plan
}

// Each employee's letter gives away the company's one percentage, and so every salary.
fn letters(employees: Int) -> Plan {
  var plan = Plan.new()
  plan.add_field("percent", 2, is_requested: false)
  for n in 0..employees {
    plan.add_secret("salary {n}")
    plan.add_field("bonus {n}", 8)
    plan.add_field("letter {n}", 3)
    plan.add_equation(["salary {n}", "bonus {n}", "percent"])
    plan.add_relationship(["letter {n}"], ["percent"])
  }

  plan
}

// The leaks are separate, but every bonus also shows a currency that's harmless and much used.
fn payroll_abroad(employees: Int) -> Plan {
  var plan = Plan.new()
  plan.add_field("currency", 1, is_requested: false)
  for n in 0..employees {
    plan.add_secret("salary {n}")
    plan.add_field("bonus {n}", 8)
    plan.add_field("percent {n}", 3)
    plan.add_field("dollars {n}", 1, is_requested: false)
    plan.add_equation(["salary {n}", "bonus {n}", "percent {n}"])
    plan.add_relationship(["bonus {n}"], ["currency"])
    plan.add_relationship(["bonus {n}", "currency"], ["dollars {n}"])
  }

  plan
}

// One relationship gives every secret record from all of the published totals.
fn reconstruction(totals: Size, records: Size) -> Plan {
  var plan = Plan.new()
  for n in 0..totals { plan.add_field("total {n}", 1 + n % 5) }
  secrets = List.filled_by(records, n => "record {n}")
  for name in secrets { plan.add_secret(name) }
  plan.add_relationship(from: plan.request(), to: secrets)
  plan
}

fn drawn_table(side: Size) -> Plan {
  table_with_totals(:equation, side, total_value: 500, max_value: 99)
}

// Random relationships that make one large cluster, which is the hard case for the search.
fn tangle(size: Size) -> Plan {
  var plan = Plan.new(), rng = random.new(2)
  for n in 0..size { plan.add_field("field {n}", 1 + rng.below(99)) }
  for n in 0..2 * size {
    from = List.filled_by(2 + n % 2, _ => "field {rng.below(size)}")
    if n % 3 == 0 {
      plan.add_relationship(from, ["field {rng.below(size)}"])
    } else {
      plan.add_secret("secret {n}")
      plan.add_relationship(from, ["secret {n}"])
    }
  }

  plan
}

// Says whether a review is sound and cheap, and is quick if it has no effort to spend.
fn costs_at_most(name: Str, plan: Plan, max_cost: Int, order: Order = :written) -> Bool {
  is_quick = plan.keeps_pace(times: 20, slack: 1s, order: order)
  if not is_quick { Console.print("{name} is too slow with no effort") }
  is_sound = plan.passes(
    name,
    [order],
    limits: Limits { time: none, bytes: none },
    is_right: dataset => {
      review = dataset.review("reader", plan.request())
      Console.print(
        "{name} costs {review.cost()}{if review.is_cheapest { ", the least" } else { "" }}"
      )
      last = review.exposed.last() else return false
      dataset.approve("reader", review.safe)
      review.cost() <= max_cost and review.derivation(last) is not none
    },
  )

  is_quick and is_sound
}

// The limits before the tables' are the least possible costs. The others are what the search
// reaches today, so that a change can't make it worse unnoticed.
fn main() -> u8 {
  results = [
    costs_at_most("payroll of 50,000", payroll(50_000), 194_440),
    costs_at_most("running balance of 100,000", running_balance(100_000), 5, :numbered),
    costs_at_most("ledger of 7,300 with a secret start", secret_balance(7_300, 0), 9),
    costs_at_most("ledger of 7,300 with a secret end", secret_balance(7_300, 7_300), 9),
    costs_at_most("chain of 5,000", chain(5_000), 19_997),
    costs_at_most("chain of 20,000", chain(20_000), 79_998),
    costs_at_most("invoices of 30,000", invoices(30_000), 150_000),
    costs_at_most("letters of 20,000", letters(20_000), 60_000),
    costs_at_most("payroll abroad of 40,000", payroll_abroad(40_000), 120_000),
    costs_at_most("reconstruction of 50,000", reconstruction(1_000, 50_000), 1),
    costs_at_most("table of 30 by 30", drawn_table(30), 161),
    costs_at_most("table of 300 by 300", drawn_table(300), 368),
    costs_at_most("tangle of 50", tangle(50), 971),
    costs_at_most("tangle of 1,000", tangle(1_000), 18_685),
    costs_at_most("tangle of 100,000", tangle(100_000), 1_819_935),
  ]

  if results.all(is_sound => is_sound) { 0 } else { 1 }
}
