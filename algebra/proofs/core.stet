// Why a leaf adds nothing to the other sums, unless it gives a fact alone.
part of core

// The fact is in this sum and in another.
spec fn is_shared(fact: Size, id: Size, sums: [Vector]) -> Bool {
  id < sums.size
    and sums[id].at(fact) != 0
    and any other, sum in sums { other != id and sum.at(fact) != 0 }
}

spec fn shares_at_most_one(id: Size, sums: [Vector]) -> Bool {
  every one: Size {
    every other: Size {
      if is_shared(one, id, sums) and is_shared(other, id, sums) { one == other }
    }
  }
}

// The rest are the same sums, with an empty row in place of one.
spec fn is_without(rest: [Vector], id: Size, sums: [Vector]) -> Bool {
  id < sums.size and rest.size == sums.size and every other, sum in rest {
    if other == id { sum.entries.is_empty() } else { identical(sum, sums[other]) }
  }
}

proof fn leaf_can_go(core: [Vector], rest: [Vector], id: Size, sums: [Vector]) {
  require is_core_of(core, sums), is_without(rest, id, core), shares_at_most_one(id, core)
  claim is_core_of(rest, sums)

  prove every set: List<Bool> {
    if set.size <= Size.max_items()
        and (every sum in sums { sum.is_below(set.size) })
        and give_nothing_alone(sums, set)
        and fix_nothing_more(rest, set, Size(set.size)) {
      fix_nothing_more(core, set, Size(set.size))
    }
  } by {
    prove every fact in 0..set.size {
      if not set[fact] { can_vary(fact, set, core, Size(set.size)) }
    } by {
      leaf_fixes_nothing(core, rest, id, set, Size(fact), Size(set.size))
    }
  }
}

proof fn leaf_fixes_nothing(
  sums: [Vector],
  rest: [Vector],
  id: Size,
  set: [Bool],
  fact: Size,
  count: Size,
) {
  require is_without(rest, id, sums), shares_at_most_one(id, sums), sums[id].is_below(count)
  require count_unknown(sums[id], set) != 1, fix_nothing_more(rest, set, count)
  require fact < count, not is_in(fact, set)
  claim can_vary(fact, set, sums, count)

  leaf = sums[id]
  unknown = leaf.entries.keys().filter(each => not is_in(each, set))
  prove every each: Size {
    unknown.has(each) == (leaf.at(each) != 0 and not is_in(each, set))
  }

  if unknown.is_empty() {
    // No shift changes the leaf.
    prove every shift: Shift {
      if leaves_alone(shift, set) and keeps_true(shift, rest) { keeps_true(shift, sums) }
    } by {
      dot_of_none(leaf, shift.amounts)
    }
  } else if unknown.first_where(each => each != fact and not is_shared(each, id, sums))
      is some(own) {
    // Another of the leaf's own facts makes up for the change.
    prove can_vary(fact, set, rest, count)
    prove every shift: Shift {
      if is_change_of(shift, fact, set, rest, count) { can_vary(fact, set, sums, count) }
    } by {
      own_fact_makes_up(sums, rest, id, set, shift, own, fact, count)
    }
  } else {
    // The leaf lacks just this fact and the shared one, so they change together.
    prove unknown.size > 1 and unknown[0] != unknown[1]
    shared = if unknown[0] == fact { unknown[1] } else { unknown[0] }
    prove unknown.has(unknown[0]) and unknown.has(unknown[1])
    prove every each in unknown { each == fact or each == shared }
    prove can_vary(shared, set, rest, count)
    prove every shift: Shift {
      if is_change_of(shift, shared, set, rest, count) { can_vary(fact, set, sums, count) }
    } by {
      own_fact_makes_up(sums, rest, id, set, shift, fact, shared, count)
      amounts = balanced(shift.amounts, leaf, fact)
      if amounts[fact] == 0 { dot_of_one(leaf, amounts, shared) }
    }
  }
}

spec fn is_change_of(shift: Shift, fact: Size, set: [Bool], sums: [Vector], count: Size) -> Bool {
  shift.amounts.size == count
    and keeps_true(shift, sums)
    and leaves_alone(shift, set)
    and fact < count
    and shift.amounts[fact] != 0
}

// A fact that no other sum has can change by whatever keeps its own sum true.
proof fn own_fact_makes_up(
  sums: [Vector],
  rest: [Vector],
  id: Size,
  set: [Bool],
  shift: Shift,
  own: Size,
  changed: Size,
  count: Size,
) {
  require is_without(rest, id, sums), is_change_of(shift, changed, set, rest, count)
  require own < count, own != changed, not is_in(own, set)
  require sums[id].at(own) != 0, not is_shared(own, id, sums)
  claim is_change_of(
    Shift { amounts: balanced(shift.amounts, sums[id], own) },
    changed,
    set,
    sums,
    count,
  )

  prove every other, sum in sums { sum.dot(balanced(shift.amounts, sums[id], own)) == 0 } by {
    dot_of_balanced(sum, shift.amounts, sums[id], own)
    if other != id { prove identical(sum, rest[other]) and sum.at(own) == 0 }
  }
}
