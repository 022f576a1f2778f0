// Looks for a cheap hitting set: some items that include at least one from each conflict.
//
// An item is an index into `values`. A conflict has at least one item, and none twice.
import ./effort { Effort }

// A set that was found says, for each item, whether it's in the set.
pub type Outcome = found(List<Bool>) | impossible | out_of_effort

// Returns a hitting set that costs less than the limit, though it may not be the cheapest.
pub fn cheaper_than(
  limit: i128,
  conflicts: [List<Size>],
  values: [Int],
  edit effort: Effort,
) -> Outcome {
  size = values.size + conflicts.sum(conflict => i128(conflict.size))
  effort.spend(4 * size)
  guess = greedy(conflicts, values)
  if cost_of(guess, values) < limit { return :found(guess) }
  branch_and_bound(limit, conflicts, values, size, edit effort)
}

pub fn cost_of(is_chosen: [Bool], values: [Int]) -> i128 {
  var cost: i128 = 0
  for item, value in values {
    if is_chosen[item] { cost += value }
  }

  cost
}

// What an item costs for each conflict that it would settle.
fn price(value: Int, conflict_count: Int) -> F64 { F64(value) / F64(conflict_count) }

type Offer { item: Size, price: F64 }

fn is_better(a: Offer, b: Offer) -> Bool { (a.price, a.item) < (b.price, b.item) }

// Keeps choosing the item with the best price, and then drops any that later ones made needless.
fn greedy(conflicts: [List<Size>], values: [Int]) -> List<Bool> {
  var conflicts_of = List.filled(values.size, List<Size>())
  for id, conflict in conflicts {
    for item in conflict { conflicts_of[item].push(id) }
  }

  var offers = Heap<Offer>()
  for item, ids in conflicts_of {
    if not ids.is_empty() {
      offers.push(Offer { item, price: price(values[item], ids.size) }, is_better)
    }
  }

  var open_count = conflicts_of.map(ids => Int(ids.size)), hits = List.filled(conflicts.size, 0)
  var chosen = List<Size>()
  while offers.pop(is_better) is some(offer) {
    item = offer.item
    if open_count[item] == 0 { continue }

    // Prices only rise, so an offer can wait until it comes up to be corrected.
    current = price(values[item], open_count[item])
    if current > offer.price {
      offers.push(Offer { item, price: current }, is_better)
      continue
    }

    chosen.push(item)
    for id in conflicts_of[item] {
      hits[id] += 1
      if hits[id] > 1 { continue }
      for other in conflicts[id] { open_count[other] -= 1 }
    }
  }

  var is_chosen = List.filled(values.size, false)
  for item in chosen.sorted_by(item => -values[item]) {
    is_chosen[item] = conflicts_of[item].any(id => hits[id] == 1)
    if is_chosen[item] { continue }
    for id in conflicts_of[item] { hits[id] -= 1 }
  }

  is_chosen
}

type Choice = undecided | chosen | ruled_out
type Verdict = solved | hopeless | decide(Size)

// Tries each item first in the set and then out of it, skipping what can't come under the limit.
fn branch_and_bound(
  limit: i128,
  conflicts: [List<Size>],
  values: [Int],
  steps_per_verdict: i128,
  edit effort: Effort,
) -> Outcome {
  var choices = List.filled(values.size, Choice.undecided), decided = List<Size>()
  while not effort.is_spent() {
    effort.spend(steps_per_verdict)
    match judge(choices, limit, conflicts, values) {
      :solved => return :found(choices.map(choice => choice == :chosen))
      :decide(item) => {
        choices[item] = :chosen
        decided.push(item)
      }
      :hopeless => {
        while decided.last() is some(item) and choices[item] == :ruled_out {
          choices[item] = :undecided
          _ = decided.pop()
        }

        latest = decided.last() else return :impossible
        choices[latest] = :ruled_out
      }
    }
  }

  :out_of_effort
}

// Each open conflict is charged the least that's left of its items' values, and takes that much
// from each of them. No item pays out more than its value, so the charges are a lower bound on what
// the open conflicts will cost.
fn judge(choices: [Choice], limit: i128, conflicts: [List<Size>], values: [Int]) -> Verdict {
  var bound = cost_of(choices.map(choice => choice == :chosen), values)
  var left = copy values, open_count = List.filled(values.size, 0), forced: Size? = none
  var free = List<Size>()
  for conflict in conflicts {
    if conflict.any(item => choices[item] == :chosen) { continue }
    free.clear()
    for item in conflict {
      if choices[item] == :undecided { free.push(item) }
    }

    tightest = free.min_by(item => left[item]) else return :hopeless
    charge = left[tightest]
    bound += charge
    for item in free {
      left[item] -= charge
      open_count[item] += 1
    }

    if free.size == 1 { forced = tightest }
  }

  if bound >= limit { return :hopeless }
  if forced is some(item) { return :decide(item) }
  if best_offer(values, open_count) is some(offer) { :decide(offer.item) } else { :solved }
}

fn best_offer(values: [Int], open_count: [Int]) -> Offer? {
  var best: Offer? = none
  for item, count in open_count {
    if count == 0 { continue }
    offer = Offer { item, price: price(values[item], count) }
    if best is some(leader) and is_better(leader, offer) { continue }
    best = offer
  }

  best
}
