// Times reviews of large datasets with sums, and exits with 1 if one is wrong or slow.
import leaks { Review }
import ./plan { Limits, Order, Plan, names }
import ./shapes { ledger, table_with_totals }

// The rows' totals and the columns' each add up to one for the whole table.
fn table_with_grand_total(side: Size, max_value: Int, max_weight: Int) -> Plan {
  var plan = table_with_totals(:sum, side, 1_000, max_value, max_weight)
  plan.add_field("total", 1_000)
  for noun in ["row", "column"] { plan.add_total(:sum, "total", names(noun, side)) }
  plan
}

// Each team has a total of its five salaries, and a total of four of them.
fn teams(count: Size) -> Plan {
  var plan = Plan.new()
  for team in 0..count {
    salaries = List.filled_by(5, n => "salary {n} of {team}")
    for name in salaries { plan.add_secret(name) }
    plan.add_field("all {team}", 5)
    plan.add_field("rest {team}", 3)
    plan.add_total(:sum, "all {team}", salaries)
    plan.add_total(:sum, "rest {team}", salaries[1..])
  }

  plan
}

// One long sum ties all of the teams together.
fn company(count: Size) -> Plan {
  var plan = teams(count)
  plan.add_field("payroll", 100)
  plan.add_total(:sum, "payroll", names("all", count))
  plan
}

// Every sum has the one secret, and gives it away.
fn invoices(count: Size) -> Plan {
  var plan = Plan.new()
  plan.add_secret("fee")
  for n in 0..count {
    plan.add_field("cost {n}", 5)
    plan.add_field("price {n}", 6)
    plan.add_total(:sum, "price {n}", ["cost {n}", "fee"])
  }

  plan
}

// Says whether a review is sound, quick and as expected.
fn is_reviewed(
  name: Str,
  plan: Plan,
  is_expected: fn(Review) -> Bool,
  order: Order = :written,
) -> Bool {
  plan.passes(name, [order], limits: Limits { bytes: none }, is_right: dataset => {
    review = dataset.review("reader", plan.request())
    last = review.exposed.last() else return false
    dataset.approve("reader", review.safe)
    is_expected(review) and review.derivation(last) is not none
  })
}

// Every row has a secret, so it has to lose another cell.
fn loses_only_cells(review: Review) -> Bool {
  review.withheld.all(withheld => withheld.field.starts_with("cell"))
    and 100 <= review.withheld.size <= 199
}

fn costs(review: Review, least: Int) -> Bool { review.cost() == least and review.is_cheapest }

// Only the first balance is secret. Withholding the first payment is enough.
fn hides_opening_balance(days: Size) -> Bool {
  plan = ledger(:sum, days, secrets: ["balance 0"])
  is_reviewed("ledger of {days} days", plan, review => costs(review, 9), :numbered)
}

fn main() -> u8 {
  results = [
    is_reviewed("table of 100 by 100", table_with_grand_total(100, 1, 1), loses_only_cells),
    is_reviewed("the same with drawn values", table_with_grand_total(100, 99, 1), loses_only_cells),
    is_reviewed(
      "the same with drawn weights too",
      table_with_grand_total(100, 99, 9),
      loses_only_cells,
    ),
    is_reviewed("20,000 teams", teams(20_000), review => costs(review, 60_000)),
    is_reviewed("company of 20,000 teams", company(20_000), review => costs(review, 60_000)),
    is_reviewed("20,000 invoices", invoices(20_000), review => costs(review, 100_000)),
    hides_opening_balance(365),
    hides_opening_balance(100_000),
  ]

  if results.all(is_sound => is_sound) { 0 } else { 1 }
}
