// Times ledgers that have a secret in them, and exits with 1 if one is costly or slow.
import random
import ./plan { Kind, Plan, every_order }
import ./reviews { withheld_by }
import ./shapes { ledger }

fn hides_payment(kind: Kind, days: Size, day: Int) -> Bool {
  plan = ledger(kind, days, secrets: ["payment {day}"])
  plan.passes("payment {day} of {days}, by {kind}", every_order, dataset => {
    withheld = withheld_by(dataset.review("reader", plan.request())).sorted()
    withheld == ["balance {day}", "payment {day + 1}"]
      or withheld == ["balance {day - 1}", "payment {day - 1}"]
  })
}

fn hides_opening_balance(days: Size) -> Bool {
  plan = ledger(:sum, days, secrets: ["balance 0"])
  plan.passes("opening balance of {days}", every_order, dataset => {
    withheld_by(dataset.review("reader", plan.request())) == ["payment 1"]
  })
}

// Returns the least that it costs to withhold some balances in a row, starting with the first, and
// then the payment that follows the last of them. None follows the last of all.
fn cheapest_run(balances: [Int], payments: [Int]) -> Int {
  var least = balances.sum(), run = 0
  for at, payment in payments {
    run += balances[at]
    least = min(least, run + payment)
  }

  least
}

// A payment is hidden by a run on either side of it, and a balance needs one on both.
fn costs_the_least(seed: Int) -> Bool {
  var rng = random.new(seed)
  days = Size(1 + rng.below(3_000))
  day = Size(1 + rng.below(days))
  is_payment = rng.chance(0.5)

  // These hold the values. There's no payment 0, so the first of those is unused.
  var balances = List.filled(days + 1, 1 + rng.below(9))
  var payments = List.filled(days + 1, 1 + rng.below(19))
  if rng.chance(0.5) {
    for edit value in balances { value += rng.below(9) }
    for edit value in payments { value += rng.below(9) }
  }

  if not is_payment { balances[day] = 0 }
  last = if is_payment { day - 1 } else { day }
  after = cheapest_run(balances[day..], payments[day + 1..])
  before = cheapest_run(balances[..=last].reversed(), payments[1..=last].reversed())
  least = if is_payment { min(before, after) } else { before + after }

  kind: Kind = if seed % 2 == 0 { :sum } else { :equation }
  secret = if is_payment { "payment {day}" } else { "balance {day}" }
  var plan = ledger(kind, days, secrets: [])
  for n in 0..=days { plan.set_value("balance {n}", balances[n]) }
  for n in 1..=days { plan.set_value("payment {n}", payments[n]) }
  plan.make_secret(secret)
  plan.passes("{secret} of {days} drawn, by {kind}", [:shuffled(seed)], dataset => {
    dataset.review("reader", plan.request()).cost() == least
  })
}

fn main() -> u8 {
  results = List.filled_by(40, seed => costs_the_least(seed)) + [
    hides_payment(:sum, 365, 182),
    hides_payment(:equation, 365, 182),
    hides_payment(:sum, 1_000, 500),
    hides_payment(:equation, 1_000, 500),
    hides_opening_balance(1_000),
  ]

  if results.all(has_passed => has_passed) { 0 } else { 1 }
}
