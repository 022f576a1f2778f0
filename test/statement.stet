// Times ledgers whose payments have monthly totals, and exits with 1 if one is costly or slow.
import random
import ./plan { Kind, Plan, every_order, names, refusal }
import ./reviews { withheld_by }

// It has each field's value, and the parts of each total.
type Statement { values: Map<Text, Int> = Map(), totals: Map<Text, List<Text>> = Map() }

// Each balance is the one before it plus a payment, and the last month has the days that are left.
fn Statement.new(days: Size, days_in_month: Size = 30) -> Statement {
  var statement = Statement {}
  for n in 0..=days { statement.values["balance {n}"] = 5 }
  for n in 1..=days {
    statement.values["payment {n}"] = 9
    statement.totals["balance {n}"] = ["balance {n - 1}", "payment {n}"]
  }

  for n in 1..=days {
    month = "month {n.ceil_div(days_in_month)}"
    statement.values[month] = 20
    statement.totals.get_or_insert(month, []).push("payment {n}")
  }

  statement
}

fn Statement.add_year(edit self) {
  @totals["year"] = @values.keys().filter(name => name.starts_with("month"))
  @values["year"] = 40
}

fn Statement.plan(self, secret: Str, kind: Kind = :sum) -> Plan {
  var plan = Plan.new()
  for name, value in @values {
    if name == secret { plan.add_secret(name) } else { plan.add_field(name, value) }
  }

  for total, parts in @totals { plan.add_link(kind, total, parts) }
  plan
}

// Think of each sum as a place, and each field as a road between the two sums that it's in, or from
// its only one to the outside. A secret can vary just when the withheld fields make another way
// between its ends, so the least cost is the length of the shortest such way.
fn Statement.least_cost(self, secret: Str) -> Int {
  outside = @totals.size
  var ends = Map<Text, List<Int>>()
  for place, total in @totals.keys() {
    for name in @totals[total] + [total] { ends.get_or_insert(name, []).push(place) }
  }

  roads = ends
    .filter((name, _) => name != secret)
    .map((name, places) => { (places[0], places.get(1) else outside, @values[name]) })

  var distances = List.filled(outside + 1, @values.values().sum())
  distances[ends[secret][0]] = 0
  loop {
    before = copy distances
    for (one, other, length) in roads {
      distances[one] = min(distances[one], distances[other] + length)
      distances[other] = min(distances[other], distances[one] + length)
    }

    if distances == before { return distances[ends[secret].get(1) else outside] }
  }
}

// A secret at the end of a month is the hardest to hide, so most of them are there.
fn costs_the_least(seed: Int) -> Bool {
  var rng = random.new(seed)
  days = Size(1 + rng.below(400))
  days_in_month = Size(rng.sample([7, 30, 30, 91], 1)[0])
  var statement = Statement.new(days, days_in_month)
  if rng.chance(0.3) { statement.add_year() }
  if rng.chance(0.3) {
    for name in statement.totals.keys().filter(total => not total.starts_with("balance")) {
      statement.values[name] = 1_000
    }
  }

  spread = rng.sample([1, 3, 20], 1)[0]
  for _, edit value in statement.values { value += rng.below(spread) }

  secret = if rng.chance(0.7) {
    "balance {min(days_in_month * rng.below(days / days_in_month + 2), days)}"
  } else {
    rng.sample(statement.values.keys(), 1)[0]
  }

  // Equations aren't solved together, so they may need less withheld than sums do.
  kind: Kind = if seed % 4 == 0 { :equation } else { :sum }
  least = statement.least_cost(secret)
  plan = statement.plan(secret, kind)
  order = every_order[seed % every_order.size]
  plan.passes("{secret} of {days} drawn, by {kind}", [order], dataset => {
    cost = dataset.review("reader", plan.everything()).cost()
    hurried = dataset.review("reader", plan.everything(), effort: 1_000_000)
    (cost == least or (kind == :equation and cost < least))
      and (hurried.cost() == cost or not hurried.is_cheapest)
  })
}

// Where there are several choices, they tie.
fn withholds(days: Size, secret: Str, choices: [List<Text>]) -> Bool {
  plan = Statement.new(days).plan(secret)
  plan.passes("{secret} of {days}", every_order, dataset => {
    review = dataset.review("reader", plan.everything())
    withheld = withheld_by(review).sorted()
    review.exposed == [secret] and choices.any(choice => choice.sorted() == withheld)
  })
}

fn needs_both_withheld() -> Bool {
  plan = Statement.new(90).plan("balance 0")
  all = plan.everything()
  plan.passes("approvals", every_order, dataset => {
    refusal(edit dataset, all.filter(name => name != "payment 1")) == ["balance 0"]
      and refusal(edit dataset, all.filter(name => name != "month 1")) == ["balance 0"]
      and refusal(edit dataset, all.filter(name => name != "payment 1" and name != "month 1")) == []
  })
}

// The first choice doesn't suit the viewer, so it's tried again for both of them.
fn suits_a_viewer_too() -> Bool {
  var plan = Statement.new(730).plan("balance 0")
  plan.record("clerk", ["payment 1"])
  plan.passes("730 with a viewer", [:written], dataset => {
    withheld_by(dataset.review("reader", plan.everything())).sorted()
      == ["balance 1", "month 1", "payment 2"]
  })
}

// The search's effort is gone long before the last account.
fn suits_many_accounts() -> Bool {
  one = Statement.new(90)
  var plan = Plan.new()
  for account in names("account", 200) {
    for name, value in one.values {
      field = "{account} {name}"
      if name == "balance 0" { plan.add_secret(field) } else { plan.add_field(field, value) }
    }

    for total, parts in one.totals {
      plan.add_link(:sum, "{account} {total}", parts.map(name => "{account} {name}"))
    }
  }

  plan.passes("200 accounts", [:written, :shuffled(1)], dataset => {
    dataset.review("reader", plan.everything()).cost() == 200 * 29
  })
}

fn main() -> u8 {
  opening: List<Text> = ["payment 1", "month 1"]
  month_end: List<Text> = ["balance 0", "payment 1", "payment 30", "payment 31", "month 2"]
  results = List.filled_by(60, seed => costs_the_least(seed)) + [
    withholds(45, "balance 0", [opening]),
    withholds(90, "balance 0", [opening]),
    withholds(180, "balance 0", [opening]),
    withholds(365, "balance 0", [opening]),
    withholds(90, "balance 30", [month_end]),
    withholds(120, "balance 30", [month_end]),
    withholds(120, "balance 120", [["payment 120", "month 4"]]),
    withholds(30, "balance 0", [["balance 30", "payment 1", "payment 30"]]),
    withholds(90, "balance 45", [["payment 45", "payment 46"]]),
    withholds(90, "payment 45", [["balance 45", "payment 46"], ["balance 44", "payment 44"]]),
    withholds(120, "balance 60", [["payment 60", "payment 61", "month 2", "month 3"]]),
    withholds(90, "month 2", [
      ["balance 60", "balance 90", "payment 60", "payment 61", "payment 90"],
      ["balance 0", "balance 30", "payment 1", "payment 30", "payment 31"],
    ]),
    needs_both_withheld(),
    suits_a_viewer_too(),
    suits_many_accounts(),
  ]

  if results.all(has_passed => has_passed) { 0 } else { 1 }
}
