// Times reviews of large datasets in several shapes, and exits with 1 if one is wrong or slow.
import leaks { Dataset }
import random

// A dataset, and a request for every field that isn't secret.
type Sample { dataset: Dataset, begun: MonotonicTime, request: List<Text> = [] }

fn Sample.new() -> Sample {
  var dataset = Dataset.new()
  dataset.add_recipient("reader")
  Sample { dataset, begun: Clock.monotonic() }
}

fn Sample.add_field(edit self, name: Str, value: Int) {
  @dataset.add_field(name, value)
  @request.push(name)
}

// Many small leaks that have nothing in common.
fn payroll(employees: Int) -> Sample {
  var sample = Sample.new()
  for n in 0..employees {
    sample.dataset.add_secret("salary {n}")
    sample.add_field("bonus {n}", 1 + n % 9)
    sample.add_field("percent {n}", 2)
    sample.add_field("grade {n}", 3)
    sample.dataset.add_equation("bonus", ["salary {n}", "bonus {n}", "percent {n}"])
    sample.dataset.add_relationship("scale", ["grade {n}"], ["percent {n}"])
  }

  sample
}

// Each secret follows from the one before, so the derivations are long and overlap.
fn running_balance(days: Int) -> Sample {
  var sample = Sample.new()
  sample.add_field("balance 0", 5)
  for n in 1..=days {
    sample.dataset.add_secret("balance {n}")
    sample.add_field("payment {n}", 9)
    sample.dataset.add_equation("day", ["balance {n - 1}", "payment {n}", "balance {n}"])
  }

  sample
}

// Just one balance is secret. Withholding the payment beside it, which is worth 9, is enough.
fn ledger(days: Int, secret_day: Int) -> Sample {
  var sample = Sample.new()
  for n in 0..=days {
    if n == secret_day {
      sample.dataset.add_secret("balance {n}")
    } else {
      sample.add_field("balance {n}", 5)
    }
  }

  for n in 1..=days {
    sample.add_field("payment {n}", 9)
    sample.dataset.add_equation("day", ["balance {n - 1}", "payment {n}", "balance {n}"])
  }

  sample
}

// Every field leads down one long chain to the secret, so all of them are withheld.
fn chain(links: Int) -> Sample {
  var sample = Sample.new()
  sample.dataset.add_secret("link 0")
  for n in 1..=links {
    sample.add_field("link {n}", 1 + n % 7)
    sample.dataset.add_relationship("link", ["link {n}"], ["link {n - 1}"])
  }

  sample
}

// Each invoice's two amounts give away the one secret, which all the others use too.
fn invoices(count: Int) -> Sample {
  var sample = Sample.new()
  sample.dataset.add_secret("markup")
  for n in 0..count {
    sample.add_field("cost {n}", 5)
    sample.add_field("price {n}", 6)
    sample.dataset.add_equation("markup", ["cost {n}", "price {n}", "markup"])
  }

  sample
}

// Each employee's letter gives away the company's one percentage, and so every salary.
fn letters(employees: Int) -> Sample {
  var sample = Sample.new()
  sample.dataset.add_field("percent", 2)
  for n in 0..employees {
    sample.dataset.add_secret("salary {n}")
    sample.add_field("bonus {n}", 8)
    sample.add_field("letter {n}", 3)
    sample.dataset.add_equation("bonus", ["salary {n}", "bonus {n}", "percent"])
    sample.dataset.add_relationship("letter", ["letter {n}"], ["percent"])
  }

  sample
}

// The leaks are separate, but every bonus also shows a currency that's harmless and much used.
fn payroll_abroad(employees: Int) -> Sample {
  var sample = Sample.new()
  sample.dataset.add_field("currency", 1)
  for n in 0..employees {
    sample.dataset.add_secret("salary {n}")
    sample.add_field("bonus {n}", 8)
    sample.add_field("percent {n}", 3)
    sample.dataset.add_field("dollars {n}", 1)
    sample.dataset.add_equation("bonus", ["salary {n}", "bonus {n}", "percent {n}"])
    sample.dataset.add_relationship("symbol", ["bonus {n}"], ["currency"])
    sample.dataset.add_relationship("exchange", ["bonus {n}", "currency"], ["dollars {n}"])
  }

  sample
}

// One relationship gives every secret record from all of the published totals.
fn reconstruction(totals: Size, records: Size) -> Sample {
  var sample = Sample.new()
  for n in 0..totals { sample.add_field("total {n}", 1 + n % 5) }
  secrets = List.filled_by(records, n => "record {n}")
  for name in secrets { sample.dataset.add_secret(name) }
  sample.dataset.add_relationship("solve", from: sample.request, to: secrets)
  sample
}

// A table with a total for each row and column, and secret cells along its diagonal.
fn table_with_totals(side: Size) -> Sample {
  var sample = Sample.new(), rng = random.new(1)
  for row in 0..side {
    for column in 0..side {
      name = "cell {row} {column}"
      if row == column {
        sample.dataset.add_secret(name)
      } else {
        sample.add_field(name, 1 + rng.below(99))
      }
    }
  }

  for n in 0..side {
    sample.add_field("row {n}", 500)
    sample.add_field("column {n}", 500)
    sample.dataset.add_equation("row", List.filled_by(side, i => "cell {n} {i}") + ["row {n}"])
    sample.dataset.add_equation(
      "column",
      List.filled_by(side, i => "cell {i} {n}") + ["column {n}"],
    )
  }

  sample
}

// Random relationships that make one large cluster, which is the hard case for the search.
fn tangle(size: Size) -> Sample {
  var sample = Sample.new(), rng = random.new(2)
  for n in 0..size { sample.add_field("field {n}", 1 + rng.below(99)) }
  for n in 0..2 * size {
    from = List.filled_by(2 + n % 2, _ => "field {rng.below(size)}")
    if n % 3 == 0 {
      sample.dataset.add_relationship("step", from, ["field {rng.below(size)}"])
    } else {
      sample.dataset.add_secret("secret {n}")
      sample.dataset.add_relationship("leak", from, ["secret {n}"])
    }
  }

  sample
}

// Prints a line about one sample, and says whether its review was sound, cheap and quick.
fn measure(name: Str, take sample: Sample, max_cost: Int) -> Bool {
  declared = Clock.monotonic()
  hurried = sample.dataset.review("reader", sample.request, effort: 0)
  start = Clock.monotonic()
  review = sample.dataset.review("reader", sample.request)
  time = Clock.monotonic() - start
  verdict = if review.is_cheapest { "the cheapest" } else { "{hurried.cost()} with no effort" }
  Console.print("{name}: {time.ms()} ms, cost {review.cost()} ({verdict})")

  // With no effort to spend, a review should be about as quick as declaring the dataset was.
  is_quick = start - declared < (declared - sample.begun) * 20 + 1s
  if not is_quick {
    Console.print("  too slow: {(start - declared).ms()} ms with no effort")
  }

  last = review.exposed.last() else return false
  sample.dataset.approve("reader", review.safe)
  is_quick and review.cost() <= max_cost and review.derivation(last) is not none
}

// The limits before the tables' are the least possible costs. The others are what the search
// reaches today, so that a change can't make it worse unnoticed.
fn main() -> u8 {
  results = [
    measure("payroll of 50,000", payroll(50_000), 194_440),
    measure("running balance of 100,000", running_balance(100_000), 5),
    measure("ledger of 7,300 with a secret start", ledger(7_300, 0), 9),
    measure("ledger of 7,300 with a secret end", ledger(7_300, 7_300), 9),
    measure("chain of 5,000", chain(5_000), 19_997),
    measure("chain of 20,000", chain(20_000), 79_998),
    measure("invoices of 30,000", invoices(30_000), 150_000),
    measure("letters of 20,000", letters(20_000), 60_000),
    measure("payroll abroad of 40,000", payroll_abroad(40_000), 120_000),
    measure("reconstruction of 50,000", reconstruction(1_000, 50_000), 1),
    measure("table of 30 by 30", table_with_totals(30), 161),
    measure("table of 300 by 300", table_with_totals(300), 368),
    measure("tangle of 50", tangle(50), 971),
    measure("tangle of 1,000", tangle(1_000), 18_685),
    measure("tangle of 100,000", tangle(100_000), 1_819_935),
  ]

  if results.all(is_sound => is_sound) { 0 } else { 1 }
}
