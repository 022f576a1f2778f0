// Times ledgers whose payments have monthly totals, and exits with 1 if one is costly or slow.
import random
import ./plan { Kind, Plan, every_order, names, refusal }
import ./reviews { withheld_by }
import ./shapes { add_ledger, payments }

// A ledger with a total for each month, which is worth 20. The last has the days that are left.
fn add_statement(
  edit plan: Plan,
  kind: Kind,
  days: Size,
  days_in_month: Size = 30,
  prefix: Str = "",
) {
  add_ledger(edit plan, kind, days, prefix)
  all = payments(days, prefix)
  for n in 0..days.ceil_div(days_in_month) {
    month = "{prefix}month {n + 1}"
    plan.add_field(month, 20)
    plan.add_total(kind, month, all[n * days_in_month..].first_items(days_in_month))
  }
}

fn statement(days: Size, secret: Str) -> Plan {
  var plan = Plan.new()
  add_statement(edit plan, :sum, days)
  plan.make_secret(secret)
  plan
}

// Think of each sum as a place, and each field as a road between the two sums that it's in, or from
// its only one to the outside. A secret can vary just when the withheld fields make another way
// between its ends, so the least cost is the length of the shortest such way.
fn least_cost(plan: Plan, secret: Str) -> Int {
  outside = plan.links.size
  var ends = Map<Text, List<Int>>()
  for place, link in plan.links {
    for name in link.fields() { ends.get_or_insert(name, []).push(place) }
  }

  roads = ends
    .filter((name, _) => name != secret)
    .map((name, places) => { (places[0], places.get(1) else outside, plan.value_of(name)) })

  var distances = List.filled(outside + 1, roads.sum(road => road.2))
  distances[ends[secret][0]] = 0
  loop {
    before = copy distances
    for (one, other, length) in roads {
      distances[one] = min(distances[one], distances[other] + length)
      distances[other] = min(distances[other], distances[one] + length)
    }

    if distances == before { return distances[ends[secret].get(1) else outside] }
  }
}

// A secret at the end of a month is the hardest to hide, so most of them are there.
fn costs_the_least(seed: Int) -> Bool {
  var rng = random.new(seed)
  days = Size(1 + rng.below(400))
  days_in_month = Size(rng.sample([7, 30, 30, 91], 1)[0])

  // Equations aren't solved together, so they may need less withheld than sums do.
  kind: Kind = if seed % 4 == 0 { :equation } else { :sum }
  var plan = Plan.new()
  add_statement(edit plan, kind, days, days_in_month)
  var totals = plan.request().filter(name => name.starts_with("month"))
  if rng.chance(0.3) {
    plan.add_field("year", 40)
    plan.add_total(kind, "year", totals)
    totals.push("year")
  }

  if rng.chance(0.3) {
    for name in totals { plan.set_value(name, 1_000) }
  }

  spread = rng.sample([1, 3, 20], 1)[0]
  for name in plan.request() {
    plan.set_value(name, plan.value_of(name) + rng.below(spread))
  }

  secret = if rng.chance(0.7) {
    "balance {min(days_in_month * rng.below(days / days_in_month + 2), days)}"
  } else {
    rng.sample(plan.request(), 1)[0]
  }

  plan.make_secret(secret)
  least = least_cost(plan, secret)
  order = every_order[seed % every_order.size]
  plan.passes("{secret} of {days} drawn, by {kind}", [order], dataset => {
    cost = dataset.review("reader", plan.request()).cost()
    hurried = dataset.review("reader", plan.request(), effort: 1_000_000)
    (cost == least or (kind == :equation and cost < least))
      and (hurried.cost() == cost or not hurried.is_cheapest)
  })
}

// Where there are several choices, they tie.
fn withholds(days: Size, secret: Str, choices: [List<Text>]) -> Bool {
  plan = statement(days, secret)
  plan.passes("{secret} of {days}", every_order, dataset => {
    review = dataset.review("reader", plan.request())
    withheld = withheld_by(review).sorted()
    review.exposed == [secret] and choices.any(choice => choice.sorted() == withheld)
  })
}

fn needs_both_withheld() -> Bool {
  plan = statement(90, "balance 0")
  all = plan.request()
  plan.passes("approvals", every_order, dataset => {
    refusal(edit dataset, all.filter(name => name != "payment 1")) == ["balance 0"]
      and refusal(edit dataset, all.filter(name => name != "month 1")) == ["balance 0"]
      and refusal(edit dataset, all.filter(name => name != "payment 1" and name != "month 1")) == []
  })
}

// The first choice doesn't suit the viewer, so it's tried again for both of them.
fn suits_a_viewer_too() -> Bool {
  var plan = statement(730, "balance 0")
  plan.add_viewer("clerk", has: ["payment 1"])
  plan.passes("730 with a viewer", [:written], dataset => {
    withheld_by(dataset.review("reader", plan.request())).sorted()
      == ["balance 1", "month 1", "payment 2"]
  })
}

// The search's effort is gone long before the last account.
fn suits_many_accounts() -> Bool {
  var plan = Plan.new()
  for account in names("account", 200) {
    add_statement(edit plan, :sum, 90, prefix: "{account} ")
    plan.make_secret("{account} balance 0")
  }

  plan.passes("200 accounts", [:written, :shuffled(1)], dataset => {
    dataset.review("reader", plan.request()).cost() == 200 * 29
  })
}

fn main() -> u8 {
  opening: List<Text> = ["payment 1", "month 1"]
  month_end: List<Text> = ["balance 0", "payment 1", "payment 30", "payment 31", "month 2"]
  results = List.filled_by(60, seed => costs_the_least(seed)) + [
    withholds(45, "balance 0", [opening]),
    withholds(90, "balance 0", [opening]),
    withholds(180, "balance 0", [opening]),
    withholds(365, "balance 0", [opening]),
    withholds(90, "balance 30", [month_end]),
    withholds(120, "balance 30", [month_end]),
    withholds(120, "balance 120", [["payment 120", "month 4"]]),
    withholds(30, "balance 0", [["balance 30", "payment 1", "payment 30"]]),
    withholds(90, "balance 45", [["payment 45", "payment 46"]]),
    withholds(90, "payment 45", [["balance 45", "payment 46"], ["balance 44", "payment 44"]]),
    withholds(120, "balance 60", [["payment 60", "payment 61", "month 2", "month 3"]]),
    withholds(90, "month 2", [
      ["balance 60", "balance 90", "payment 60", "payment 61", "payment 90"],
      ["balance 0", "balance 30", "payment 1", "payment 30", "payment 31"],
    ]),
    needs_both_withheld(),
    suits_a_viewer_too(),
    suits_many_accounts(),
  ]

  if results.all(has_passed => has_passed) { 0 } else { 1 }
}
