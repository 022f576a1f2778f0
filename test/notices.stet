// Times notices whose viewers each have a part of one total, and exits with 1 if one is costly or
// slow.
import random
import ./plan { Kind, Plan, every_order, names }
import ./shapes { add_ledger }

// The total is the boss's pay and everyone else's, and each employee has their own. Those of one
// team also have each other's.
fn company(kind: Kind, values: [Int], team_size: Size = 1) -> Plan {
  var plan = Plan.new()
  plan.add_secret("boss")
  plan.add_field("total", 1_000)
  pay = names("pay", values.size)
  for n, field in pay {
    plan.add_field(field, values[n])
    first = n - n % team_size
    plan.add_viewer("employee {n}", has: pay[first..].first_items(team_size))
  }

  plan.add_total(kind, "total", pay + ["boss"])
  plan
}

fn withholds_two(name: Str, plan: Plan, cost: Int) -> Bool {
  plan.passes(name, every_order, dataset => {
    review = dataset.review("reader", plan.request())
    review.exposed == ["boss"] and review.withheld.size == 2 and review.cost() == cost
  })
}

// However many viewers come to be at risk, the effort only adds about the time that it does for one
// search. It's always safe to withhold the cheapest pay and the cheapest in another team.
fn effort_is_kept_to(seed: Int) -> Bool {
  var rng = random.new(seed)
  spread = rng.sample([1, 3, 100], 1)[0]
  values = List.filled_by(Size(100 + rng.below(2_000)), _ => 10 + rng.below(spread))
  team_size = Size(1 + rng.below(3))
  enough = values.chunks(team_size).filter_map(team => team.min()).sorted()[..2].sum()
  kind: Kind = if seed % 2 == 0 { :sum } else { :equation }
  plan = company(kind, values, team_size)
  plan.passes("{values.size} in teams of {team_size}, by {kind}", [:shuffled(seed)], dataset => {
    start = Clock.monotonic()
    _ = dataset.review("reader", plan.request(), effort: 1_000_000)
    is_quick = Clock.monotonic() - start < 1s
    is_quick and dataset.review("reader", plan.request()).cost() == enough
  })
}

// The last rounds have no effort left, and the first guess would lose half of the ledger.
fn keeps_cheap_choice_elsewhere() -> Bool {
  var plan = company(:sum, List.filled(400, 1))
  add_ledger(edit plan, :sum, 5_000)
  plan.make_secret("payment 2501")
  plan.passes("400 beside a ledger", [:written], dataset => {
    dataset.review("reader", plan.request()).cost() == 2 + 14
  })
}

fn main() -> u8 {
  even = List.filled(400, 1)
  uneven = List.filled_by(400, n => 10 + n % 10)
  has_passed = List.filled_by(6, seed => seed).all(seed => effort_is_kept_to(seed))
    and withholds_two("400 by equation", company(:equation, even), 2)
    and withholds_two("400 by sum", company(:sum, even), 2)
    and withholds_two("400 uneven by sum", company(:sum, uneven), 20)
    and keeps_cheap_choice_elsewhere()
  if has_passed { 0 } else { 1 }
}
