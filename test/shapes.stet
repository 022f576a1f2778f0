// The shapes of dataset that several scripts use. None has a secret until a script makes one.
import ./plan { Kind, Plan }

// Each balance, from 0, is the one before it plus a payment. Balances are worth 5 and payments 9.
// The prefix starts each name, so that a plan can have several ledgers.
pub fn add_ledger(edit plan: Plan, kind: Kind, days: Size, prefix: Str = "") {
  for n in 0..=days { plan.add_field("{prefix}balance {n}", 5) }
  for n in 1..=days {
    payment = "{prefix}payment {n}"
    plan.add_field(payment, 9)
    plan.add_total(kind, "{prefix}balance {n}", ["{prefix}balance {n - 1}", payment])
  }
}

pub fn ledger(kind: Kind, days: Size) -> Plan {
  var plan = Plan.new()
  add_ledger(edit plan, kind, days)
  plan
}

pub fn payments(days: Size, prefix: Str = "") -> List<Text> {
  List.filled_by(days, n => "{prefix}payment {n + 1}")
}
