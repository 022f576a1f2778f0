// Times ledgers that have a secret in them, and exits with 1 if one is costly or slow.
import ./plan { Kind, Plan, withheld_by }

// Each balance is the one before it plus a payment.
fn ledger(kind: Kind, days: Size, secret: Str) -> Plan {
  var plan = Plan.new()
  for (name, value) in List.filled_by(days + 1, n => ("balance {n}", 5))
      + List.filled_by(days, n => ("payment {n + 1}", 9)) {
    if name == secret { plan.add_secret(name) } else { plan.add_field(name, value) }
  }

  for n in 1..=days {
    plan.add_link(kind, "balance {n}", ["balance {n - 1}", "payment {n}"])
  }

  plan
}

fn hides_payment(kind: Kind, days: Size, day: Int) -> Bool {
  plan = ledger(kind, days, "payment {day}")
  plan.passes("payment {day} of {days}, by {kind}", [:written], dataset => {
    withheld = withheld_by(dataset.review("reader", plan.everything()))
    withheld == ["balance {day}", "payment {day + 1}"]
      or withheld == ["balance {day - 1}", "payment {day - 1}"]
  })
}

fn hides_opening_balance(days: Size) -> Bool {
  plan = ledger(:sum, days, "balance 0")
  plan.passes("opening balance of {days}", [:written], dataset => {
    withheld_by(dataset.review("reader", plan.everything())) == ["payment 1"]
  })
}

fn main() -> u8 {
  results = [
    hides_payment(:sum, 365, 182),
    hides_payment(:equation, 365, 182),
    hides_payment(:sum, 1_000, 500),
    hides_payment(:equation, 1_000, 500),
    hides_opening_balance(1_000),
  ]

  if results.all(has_passed => has_passed) { 0 } else { 1 }
}
