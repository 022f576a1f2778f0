// Looks for a cheap hitting set: some items that include at least one from each conflict.
//
// An item is an index into `values`. A conflict has at least one item, and none twice.
import ../common/id_sets { are_below }
import ../common/prices
import ./effort { Effort }

// A set that was found says, for each item, whether it's in the set.
pub type Outcome = found(List<Bool>) | impossible | out_of_effort

// Returns a hitting set that costs less than the limit, though it may not be the cheapest.
pub fn cheaper_than(
  limit: i128,
  conflicts: [List<Size>],
  values: [Int],
  edit effort: Effort,
) -> Outcome {
  require not values.is_empty()
  proved require is_well_formed(conflicts, values)
  claim if result is :found(is_chosen) { is_chosen.size == values.size }
  claim effort.steps_left == 0 or effort.steps_left < old effort.steps_left

  size = values.size + conflicts.sum(conflict => i128(conflict.size))
  effort.spend(prices.greedy_entry * size)
  guess = greedy(conflicts, values)
  if cost_of(guess, values) < limit { return :found(guess) }
  branch_and_bound(limit, conflicts, values, size, edit effort)
}

pub fn cost_of(is_chosen: [Bool], values: [Int]) -> i128 {
  proved require is_chosen.size == values.size
  claim result.abs() <= values.size << 63

  var cost: i128 = 0
  for item, value in values {
    if is_chosen[item] { cost += value }
  }

  cost
}

// What an item costs for each conflict that it would settle.
fn price(value: Int, conflict_count: Int) -> F64 { F64(value) / F64(conflict_count) }

type Offer { item: Size, price: F64 }

fn is_better(a: Offer, b: Offer) -> Bool { (a.price, a.item) < (b.price, b.item) }

// Keeps choosing the item with the best price, and then drops any that later ones made needless.
fn greedy(conflicts: [List<Size>], values: [Int]) -> List<Bool> {
  proved require is_well_formed(conflicts, values)
  claim result.size == values.size

  var conflicts_of = List.filled(values.size, List<Size>())
  for id, conflict in conflicts {
    invariant every ids in conflicts_of { are_below(ids, id) and ids.all_distinct(each => each) }

    for at, item in conflict {
      invariant every other, ids in conflicts_of {
        are_below(ids, if conflict[..at].has(other) { id + 1 } else { id })
          and ids.all_distinct(each => each)
      }

      conflicts_of[item].push(id)
    }
  }

  var offers = Heap<Offer>()
  for item, ids in conflicts_of {
    if not ids.is_empty() {
      offers.push(Offer { item, price: price(values[item], ids.size) }, is_better)
    }
  }

  var open_count = conflicts_of.map(ids => Int(ids.size)), hits = List.filled(conflicts.size, 0)
  var chosen = List<Size>()
  while pop_best(edit offers, values, open_count) is some(item) {
    invariant are_for(offers, values)
    invariant are_below(chosen, values.size)
    invariant every count in hits { 0 <= count <= chosen.size }
    invariant every count in open_count { count >= -hits.count(each => each > 0) }
    decreases offers.size

    if open_count[item] == 0 { continue }
    chosen.push(item)
    for at, id in conflicts_of[item] {
      invariant every count in hits { 0 <= count <= chosen.size }
      invariant every later in at..conflicts_of[item].size {
        hits[conflicts_of[item][later]] < chosen.size
      }

      invariant every count in open_count { count >= -hits.count(each => each > 0) }

      earlier_hits = hits[id]
      hits[id] = earlier_hits + 1
      if earlier_hits > 0 { continue }
      add_to_each(edit open_count, conflicts[id], -1)
    }
  }

  var is_chosen = List.filled(values.size, false)
  for done, item in chosen.sorted_by(item => -values[item]) {
    invariant every count in hits { count >= -done }

    is_chosen[item] = conflicts_of[item].any(id => hits[id] == 1)
    if is_chosen[item] { continue }
    add_to_each(edit hits, conflicts_of[item], -1)
  }

  is_chosen
}

// Prices only rise, so an offer can wait until it comes up to be corrected.
fn pop_best(edit offers: Heap<Offer>, values: [Int], open_count: [Int]) -> Size? {
  proved require open_count.size == values.size, are_for(offers, values)
  claim are_for(offers, values)
  claim if result is some(item) { item < values.size }
  claim result is none or offers.size < old offers.size

  for corrected in 0..offers.size + 1 {
    invariant are_for(offers, values) and offers.size == old offers.size
    invariant corrected
        + offers.items().count(each => price(values[each.item], open_count[each.item]) > each.price)
      <= offers.size

    offer = try offers.pop(is_better)
    item = offer.item
    if open_count[item] == 0 { return item }
    current = price(values[item], open_count[item])
    if not current > offer.price { return item }
    offers.push(Offer { item, price: current }, is_better)
  }

  never  // No offer needs correcting twice.
}

spec fn are_for(offers: Heap<Offer>, values: [Int]) -> Bool {
  every offer in offers.items() { offer.item < values.size }
}

fn add_to_each(edit counts: [Int], ids: [Size], amount: Int) {
  proved require are_below(ids, counts.size), ids.all_distinct(id => id)
  proved require every count in counts { Int.min_value() <= count + amount <= Int.max_value() }
  claim every id, count in counts {
    count == (old counts)[id] + if ids.has(id) { amount } else { 0 }
  }

  for id in ids { counts[id] += amount }
}

type Status = undecided | chosen | ruled_out

// What can come of the decisions so far.
type Prospect = solved | hopeless | decide(Size)

// Tries each item first in the set and then out of it, skipping what can't come under the limit.
fn branch_and_bound(
  limit: i128,
  conflicts: [List<Size>],
  values: [Int],
  steps_per_branch: i128,
  edit effort: Effort,
) -> Outcome {
  require steps_per_branch > 0
  proved require is_well_formed(conflicts, values)
  claim if result is :found(is_chosen) { is_chosen.size == values.size }
  claim effort.steps_left <= old effort.steps_left

  var statuses = List.filled(values.size, Status.undecided), decided = List<Size>()
  while not effort.is_spent() {
    decreases effort.steps_left

    effort.spend(steps_per_branch)
    match judge(statuses, limit, conflicts, values) {
      :solved => return :found(statuses.map(status => status == :chosen))
      :decide(item) => {
        statuses[item] = :chosen
        decided.push(item)
      }
      :hopeless => {
        while decided.last() is some(item) and statuses[item] == :ruled_out {
          statuses[item] = :undecided
          _ = decided.pop()
        }

        latest = decided.last() else return :impossible
        statuses[latest] = :ruled_out
      }
    }
  }

  :out_of_effort
}

// Each open conflict is charged the least that's left of its items' values, and takes that much
// from each of them. No item pays out more than its value, so the charges are a lower bound on what
// the open conflicts will cost.
fn judge(statuses: [Status], limit: i128, conflicts: [List<Size>], values: [Int]) -> Prospect {
  proved require is_well_formed(conflicts, values), statuses.size == values.size
  claim if result is :decide(item) { item < values.size }

  var bound = cost_of(statuses.map(status => status == :chosen), values)
  var left = copy values, open_count = List.filled(values.size, 0), forced: Size? = none
  var free = List<Size>()
  for done, conflict in conflicts {
    invariant every value in left { value >= 0 }
    invariant every count in open_count { 0 <= count <= done }

    if conflict.any(item => statuses[item] == :chosen) { continue }
    free.clear()
    for at, item in conflict {
      invariant free.all_distinct(each => each) and every each in free { conflict[..at].has(each) }

      if statuses[item] == :undecided { free.push(item) }
    }

    tightest = free.min_by(item => left[item]) else return :hopeless
    charge = left[tightest]
    bound += charge
    for at, item in free {
      invariant every later in at..free.size {
        left[free[later]] >= charge and open_count[free[later]] <= done
      }

      left[item] -= charge
      open_count[item] = Size(open_count[item] + 1)
    }

    if free.size == 1 { forced = tightest }
  }

  if bound >= limit { return :hopeless }
  if forced is some(item) { return :decide(item) }
  if best_offer(values, open_count) is some(offer) { :decide(offer.item) } else { :solved }
}

fn best_offer(values: [Int], open_count: [Int]) -> Offer? {
  proved require open_count.size == values.size
  claim if result is some(offer) { offer.item < values.size }

  var best: Offer? = none
  for item, count in open_count {
    if count == 0 { continue }
    offer = Offer { item, price: price(values[item], count) }
    if best is some(leader) and is_better(leader, offer) { continue }
    best = offer
  }

  best
}

pub spec fn is_well_formed(conflicts: [List<Size>], values: [Int]) -> Bool {
  (every value in values { value >= 0 }) and every conflict in conflicts {
    are_below(conflict, values.size) and conflict.all_distinct(item => item)
  }
}
