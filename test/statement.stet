// Times ledgers whose payments have monthly totals, and exits with 1 if one is costly or slow.
import ./plan { Plan, every_order, refusal, withheld_by }

// Each balance is the one before it plus a payment, and the last month has the days that are left.
fn statement(days: Size, secret: Str) -> Plan {
  months = List.filled_by(days, n => "payment {n + 1}").chunks(30).map(month => copy month)
  fields = List.filled_by(days + 1, n => ("balance {n}", 5))
    + List.filled_by(days, n => ("payment {n + 1}", 9))
    + List.filled_by(months.size, n => ("month {n + 1}", 20))

  var plan = Plan.new()
  for (name, value) in fields {
    if name == secret { plan.add_secret(name) } else { plan.add_field(name, value) }
  }

  for n in 1..=days {
    plan.add_link(:sum, "balance {n}", ["balance {n - 1}", "payment {n}"])
  }

  for n, payments in months { plan.add_link(:sum, "month {n + 1}", payments) }
  plan
}

// Where there are several choices, they tie.
fn withholds(days: Size, secret: Str, choices: [List<Text>]) -> Bool {
  plan = statement(days, secret)
  plan.passes("{secret} of {days}", every_order, dataset => {
    review = dataset.review("reader", plan.everything())
    review.exposed == [secret] and choices.any(choice => choice.sorted() == withheld_by(review))
  })
}

fn needs_both_withheld() -> Bool {
  plan = statement(90, "balance 0")
  all = plan.everything()
  plan.passes("approvals", every_order, dataset => {
    refusal(edit dataset, all.filter(name => name != "payment 1")) == ["balance 0"]
      and refusal(edit dataset, all.filter(name => name != "month 1")) == ["balance 0"]
      and refusal(edit dataset, all.filter(name => name != "payment 1" and name != "month 1")) == []
  })
}

fn main() -> u8 {
  opening: List<Text> = ["payment 1", "month 1"]
  month_end: List<Text> = ["balance 0", "payment 1", "payment 30", "payment 31", "month 2"]
  results = [
    withholds(45, "balance 0", [opening]),
    withholds(90, "balance 0", [opening]),
    withholds(180, "balance 0", [opening]),
    withholds(365, "balance 0", [opening]),
    withholds(90, "balance 30", [month_end]),
    withholds(120, "balance 30", [month_end]),
    withholds(120, "balance 120", [["payment 120", "month 4"]]),
    withholds(30, "balance 0", [["balance 30", "payment 1", "payment 30"]]),
    withholds(90, "balance 45", [["payment 45", "payment 46"]]),
    withholds(90, "payment 45", [["balance 45", "payment 46"], ["balance 44", "payment 44"]]),
    needs_both_withheld(),
  ]

  if results.all(has_passed => has_passed) { 0 } else { 1 }
}
