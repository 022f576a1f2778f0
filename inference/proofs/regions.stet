// Why what's known outside a region makes no difference inside it.
part of regions

spec fn have_one_label(facts: [Size], labels: [Size], is_known: [Bool]) -> Bool {
  every one in facts {
    every other in facts {
      is_in(one, is_known) or is_in(other, is_known) or labels.get(one) == labels.get(other)
    }
  }
}

spec fn are_joined(facts: [Size], joined: UnionFind, is_known: [Bool]) -> Bool {
  every one in facts {
    every other in facts {
      is_in(one, is_known)
        or is_in(other, is_known)
        or joined.smallest_in_set(one) == joined.smallest_in_set(other)
    }
  }
}

spec fn keeps_joined(after: UnionFind, before: UnionFind) -> Bool {
  every one: Size {
    every other: Size {
      if before.smallest_in_set(one) == before.smallest_in_set(other) {
        after.smallest_in_set(one) == after.smallest_in_set(other)
      }
    }
  }
}

// Returns the set together with every fact that's outside one region.
pub spec fn with_all_outside(region: Size, set: [Bool], labels: [Size]) -> [Bool] {
  claim result.size == labels.size
  claim every fact, label in labels { result[fact] == (label != region or is_in(fact, set)) }

  range_list(0, labels.size).map(fact => labels.get(fact) != region or is_in(fact, set))
}

pub proof fn outside_gives_nothing(
  region: Size,
  set: [Bool],
  labels: [Size],
  rules: Rules,
  is_known: [Bool],
) {
  require are_regions(labels, rules, is_known), is_subset(is_known, set), rules.is_closed(set)
  claim rules.is_closed(with_all_outside(region, set, labels))

  larger = with_all_outside(region, set, labels)

  // Either a rule's facts are as they were, or they're all in the larger set.
  prove every rule in rules.all { is_obeyed(rule, larger) }

  if not rules.sums.rows.is_empty() {
    count = rules.users.size
    prove every fact in 0..count {
      if not larger[fact] { can_vary(fact, larger, rules.sums.rows, count) }
    } by {
      prove every shift: Shift {
        if shift.amounts.size == count
            and keeps_true(shift, rules.sums.rows)
            and leaves_alone(shift, set)
            and shift.amounts[fact] != 0 {
          can_vary(fact, larger, rules.sums.rows, count)
        }
      } by {
        inside = Shift { amounts: only_inside(region, shift.amounts, labels) }
        prove every sum in rules.sums.rows { sum.dot(inside.amounts) == 0 } by {
          sum_stays_true(sum, region, shift, labels, is_known)
        }
      }
    }
  }
}

spec fn only_inside(region: Size, amounts: [Int], labels: [Size]) -> [Int] {
  claim result.size == amounts.size
  claim every fact, amount in amounts {
    result[fact] == if labels.get(fact) == region { amount } else { 0 }
  }

  range_list(0, amounts.size)
    .map(fact => if labels.get(fact) == region { amounts.get(fact) else 0 } else { 0 })
}

// Either the sum's facts change as they did, or none of them changes.
proof fn sum_stays_true(sum: Vector, region: Size, shift: Shift, labels: [Size], is_known: [Bool]) {
  require have_one_label(sum.entries.keys(), labels, is_known)
  require sum.dot(shift.amounts) == 0, leaves_alone(shift, is_known)
  claim sum.dot(only_inside(region, shift.amounts, labels)) == 0

  inside = only_inside(region, shift.amounts, labels)
  if sum.entries.keys().any(fact => not is_in(fact, is_known) and labels.get(fact) == region) {
    dot_of_same(sum, inside, shift.amounts)
  } else {
    dot_of_none(sum, inside)
  }
}
