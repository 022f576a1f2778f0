// Times reviews of large datasets with sums, and exits with 1 if one is wrong or slow.
import leaks { Dataset, Part, Review }
import random

// A dataset, and a request for every field that isn't secret.
type Sample { dataset: Dataset, request: List<Text> = [] }

fn Sample.new() -> Sample {
  var dataset = Dataset.new()
  dataset.add_recipient("reader")
  Sample { dataset }
}

fn Sample.add_field(edit self, name: Str, value: Int) {
  @dataset.add_field(name, value)
  @request.push(name)
}

fn Sample.add_sum(edit self, name: Str, total: Str, parts: [Text]) {
  @dataset.add_sum(name, total, parts.map(field => Part { field }))
}

// It has secrets on its diagonal, and a total for each row, each column and the whole. The other
// cells' values, and the weights in rows and columns, are drawn from 1 up to these limits.
fn table_with_totals(side: Size, max_value: Int, max_weight: Int) -> Sample {
  var sample = Sample.new(), rng = random.new(1)
  for row in 0..side {
    for column in 0..side {
      name = "cell {row} {column}"
      if row == column {
        sample.dataset.add_secret(name)
      } else {
        sample.add_field(name, 1 + rng.below(max_value))
      }
    }
  }

  sample.add_field("total", 1_000)
  for kind in ["row", "column"] {
    totals = List.filled_by(side, n => "total of {kind} {n}")
    for n, total in totals {
      sample.add_field(total, 1_000)
      cells = List.filled_by(side, i => if kind == "row" { "cell {n} {i}" } else { "cell {i} {n}" })
      parts = cells.map(field => Part { field, weight: 1 + rng.below(max_weight) })
      sample.dataset.add_sum("{kind} {n}", total, parts)
    }

    sample.add_sum("every {kind}", "total", totals)
  }

  sample
}

// Each team has a total of its five salaries, and a total of four of them.
fn teams(count: Size) -> Sample {
  var sample = Sample.new()
  for team in 0..count {
    salaries = List.filled_by(5, n => "salary {n} of {team}")
    for name in salaries { sample.dataset.add_secret(name) }
    sample.add_field("all {team}", 5)
    sample.add_field("rest {team}", 3)
    sample.add_sum("all {team}", "all {team}", salaries)
    sample.add_sum("rest {team}", "rest {team}", salaries[1..])
  }

  sample
}

// One long sum ties all of the teams together.
fn company(count: Size) -> Sample {
  var sample = teams(count)
  sample.add_field("payroll", 100)
  sample.add_sum("payroll", "payroll", List.filled_by(count, team => "all {team}"))
  sample
}

// Every sum has the one secret, and gives it away.
fn invoices(count: Size) -> Sample {
  var sample = Sample.new()
  sample.dataset.add_secret("fee")
  for n in 0..count {
    sample.add_field("cost {n}", 5)
    sample.add_field("price {n}", 6)
    sample.add_sum("invoice {n}", "price {n}", ["cost {n}", "fee"])
  }

  sample
}

// Only the first balance is secret. Withholding the first payment is enough.
fn ledger(days: Size) -> Sample {
  var sample = Sample.new()
  sample.dataset.add_secret("balance 0")
  for n in 1..=days {
    sample.add_field("balance {n}", 5)
    sample.add_field("payment {n}", 9)
    sample.add_sum("day {n}", "balance {n}", ["balance {n - 1}", "payment {n}"])
  }

  sample
}

// Prints a line about one sample, and says whether its review was sound, quick and as expected.
fn measure(name: Str, take sample: Sample, is_expected: fn(Review) -> Bool) -> Bool {
  start = Clock.monotonic()
  review = sample.dataset.review("reader", sample.request)
  time = Clock.monotonic() - start
  verdict = if review.is_cheapest { ", the cheapest" } else { "" }
  Console.print("{name}: {time.ms()} ms, cost {review.cost()}{verdict}")

  last = review.exposed.last() else return false
  sample.dataset.approve("reader", review.safe)
  time < 10s and is_expected(review) and review.derivation(last) is not none
}

// Every row has a secret, so it has to lose another cell.
fn loses_only_cells(review: Review) -> Bool {
  review.withheld.all(withheld => withheld.field.starts_with("cell"))
    and 100 <= review.withheld.size <= 199
}

fn costs(review: Review, least: Int) -> Bool { review.cost() == least and review.is_cheapest }

fn main() -> u8 {
  results = [
    measure("table of 100 by 100", table_with_totals(100, 1, 1), loses_only_cells),
    measure("the same with drawn values", table_with_totals(100, 99, 1), loses_only_cells),
    measure("the same with drawn weights too", table_with_totals(100, 99, 9), loses_only_cells),
    measure("20,000 teams", teams(20_000), review => costs(review, 60_000)),
    measure("company of 20,000 teams", company(20_000), review => costs(review, 60_000)),
    measure("20,000 invoices", invoices(20_000), review => costs(review, 100_000)),
    measure("ledger of 365 days", ledger(365), review => costs(review, 9)),
    measure("ledger of 100,000 days", ledger(100_000), review => costs(review, 9)),
  ]

  if results.all(is_sound => is_sound) { 0 } else { 1 }
}
