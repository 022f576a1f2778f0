// What holds of the rows, and why nothing more follows once they're all at rest.
part of tableau

spec fn are_in_range(sums: Matrix, multipliers: Matrix, fact_count: Int) -> Bool {
  opaque
  sums.is_below(fact_count) and multipliers.is_below(sums.rows.size)
}

// Each row's weights are what its multipliers give, less those of the known facts.
spec fn are_weights_of(
  weights: [Vector],
  multipliers: [Vector],
  sums: Matrix,
  is_known: [Bool],
) -> Bool {
  opaque
  weights.size == multipliers.size and every id, row in weights {
    every fact: Size {
      row.at(fact)
        == if fact < is_known.size and not is_known[fact] {
          multipliers[id].dot(sums.column(fact))
        } else {
          0
        }
    }
  }
}

// The rows say all that the core does. Whatever each of its sums is out by, if that cancels in
// every row then it's 0.
spec fn lose_nothing(multipliers: [Vector], core: [Vector]) -> Bool {
  opaque
  every errors: Shift {
    if errors.amounts.size == core.size and keeps_true(errors, multipliers) {
      every id, error in errors.amounts { error == 0 or core[id].entries.is_empty() }
    }
  }
}

// Each lead is in its own row and no other.
spec fn are_leads_of(leads: [Size?], weights: [Vector]) -> Bool {
  opaque
  every id, lead in leads {
    if lead is some(fact) {
      id < weights.size and every other, row in weights { (row.at(fact) != 0) == (other == id) }
    }
  }
}

spec fn Tableau.only_differs_in(self, id: Size, before: Tableau) -> Bool {
  @has_sums_of(before)
    and @is_known == before.is_known
    and @leads == before.leads
    and @weights.only_differs_in(id, before.weights)
}

spec fn agree_apart_from(fact: Size, rows: [Vector], before: [Vector]) -> Bool {
  rows.size == before.size and every id, row in rows {
    every other: Size { other == fact or row.at(other) == before[id].at(other) }
  }
}

// Each row uses just its own sum, once, if that's in the core.
spec fn are_units(multipliers: [Vector], core: [Vector]) -> Bool {
  multipliers.size <= core.size and every id, row in multipliers {
    every sum: Size {
      row.at(sum) == if sum == id and not core[id].entries.is_empty() { 1 } else { 0 }
    }
  }
}

proof fn units_are_sound(multipliers: [Vector], sums: Matrix, core: [Vector], is_known: [Bool]) {
  require is_part_of(core, sums.rows)
  require multipliers.size == sums.rows.size,
    are_units(multipliers, core),
    sums.is_below(is_known.size)
  require every each in is_known { not each }
  claim lose_nothing(multipliers, core)
  claim are_weights_of(core, multipliers, sums, is_known)
}

// A row can be scaled, and can have a multiple of another added, if that one has no lead.
proof fn mixing_is_sound(
  before: Tableau,
  multipliers: Matrix,
  weights: Matrix,
  id: Size,
  source: Size,
  g: Int,
  a: Int,
  b: Int,
) {
  require id < before.leads.size, source < before.leads.size, g != 0, a != 0
  require b == 0 or (source != id and before.leads[source] is none)
  require multipliers.only_differs_in(id, before.multipliers),
    weights.only_differs_in(id, before.weights)
  require is_mix(
    g,
    multipliers.rows[id],
    a,
    before.multipliers.rows[id],
    b,
    before.multipliers.rows[source],
  )
  require is_mix(g, weights.rows[id], a, before.weights.rows[id], b, before.weights.rows[source])
  claim are_in_range(before.sums, multipliers, before.is_known.size)
  claim are_leads_of(before.leads, weights.rows)
  claim are_weights_of(weights.rows, multipliers.rows, before.sums, before.is_known) by {
    was = before.multipliers.rows
    prove every fact: Size {
      g * multipliers.rows[id].dot(before.sums.column(fact))
        == a * was[id].dot(before.sums.column(fact)) + b * was[source].dot(before.sums.column(fact))
    } by {
      dot_of_mix(g, multipliers.rows[id], a, was[id], b, was[source], before.sums.column(fact))
    }
  }

  claim lose_nothing(multipliers.rows, before.core) by {
    was = before.multipliers.rows
    prove every errors: Shift {
      if keeps_true(errors, multipliers.rows) { keeps_true(errors, was) }
    } by {
      dot_of_mix(g, multipliers.rows[id], a, was[id], b, was[source], errors.amounts)
    }
  }
}

pub proof fn rest_is_complete(tableau: Tableau) {
  require every id in 0..tableau.leads.size { tableau.is_at_rest(id) }
  claim fix_nothing_more(tableau.core, tableau.is_known, Size(tableau.is_known.size))

  count = Size(tableau.is_known.size)
  prove every fact in 0..count {
    if not tableau.is_known[fact] { can_vary(fact, tableau.is_known, tableau.core, count) }
  } by {
    if tableau.leads.find_where(lead => lead == Size(fact)) is some(id) {
      prove every free: Size {
        if free != fact and tableau.weights.rows[id].at(free) != 0 {
          can_vary(fact, tableau.is_known, tableau.core, count)
        }
      } by {
        lead_can_vary(tableau, id, Size(fact), free)
      }
    } else {
      shift_works(tableau, Size(fact), tableau.leads.size)
      shift_is_possible(
        tableau,
        Size(fact),
        tableau.shift_for(Size(fact), tableau.leads.size),
        fact,
      )
    }
  }
}

// The fact is neither known nor a lead.
spec fn Tableau.is_free(self, fact: Size) -> Bool {
  fact < @is_known.size and not @is_known[fact] and every lead in @leads { lead != fact }
}

// Changes a free fact, and then the leads of the first few rows to make up for it. Rather than
// divide by a lead's weight, it multiplies all the other amounts.
spec fn Tableau.shift_for(self, free: Size, done: Int) -> [Int] {
  require 0 <= done <= @leads.size
  claim result.size == @is_known.size
  decreases done

  if done == 0 {
    return range_list(0, @is_known.size).map(fact => if fact == free { 1 } else { 0 })
  }

  amounts = @shift_for(free, done - 1)
  lead = @leads[done - 1] else return amounts
  if lead >= amounts.size { return amounts }
  balanced(amounts, @weights.rows[done - 1], lead)
}

// The amounts change the free fact and no other but leads, and keep the first few rows true.
spec fn Tableau.is_shift_for(self, amounts: [Int], free: Size, done: Int) -> Bool {
  amounts.size == @is_known.size
    and free < amounts.size
    and amounts[free] != 0
    and (every fact, amount in amounts {
      amount == 0 or fact == free or any lead in @leads { lead is some(each) and each == fact }
    })
    and every id, row in @weights.rows { id >= done or row.dot(amounts) == 0 }
}

proof fn shift_works(tableau: Tableau, free: Size, done: Int) {
  require 0 <= done <= tableau.leads.size, tableau.is_free(free)
  require every id in 0..tableau.leads.size { tableau.is_at_rest(id) }
  claim tableau.is_shift_for(tableau.shift_for(free, done), free, done)
  decreases done

  if done > 0 {
    shift_works(tableau, free, done - 1)
    amounts = tableau.shift_for(free, done - 1)
    row = tableau.weights.rows[done - 1]
    if tableau.leads[done - 1] is some(lead) {
      prove row.at(lead) != 0 and lead < amounts.size
      prove every id, other in tableau.weights.rows {
        id >= done or other.dot(balanced(amounts, row, lead)) == 0
      } by {
        dot_of_balanced(other, amounts, row, lead)
      }
    }
  }
}

// A shift that keeps the rows true keeps the core true.
proof fn shift_is_possible(tableau: Tableau, free: Size, amounts: [Int], fact: Int) {
  require tableau.is_free(free), tableau.is_shift_for(amounts, free, tableau.leads.size)
  require 0 <= fact < amounts.size, amounts[fact] != 0
  claim can_vary(fact, tableau.is_known, tableau.core, Size(tableau.is_known.size))

  shift = Shift { amounts }
  errors = Shift { amounts: tableau.sums.rows.map(sum => sum.dot(amounts)) }
  prove leaves_alone(shift, tableau.is_known)
  prove every id, multipliers in tableau.multipliers.rows {
    multipliers.dot(errors.amounts) == 0
  } by {
    dot_of_combination(tableau.sums, tableau.weights.rows[id], multipliers, amounts)
  }

  // What the sums are out by cancels in every row, and the rows lose nothing.
  prove every id, error in errors.amounts { error == 0 or tableau.core[id].entries.is_empty() }
  prove every sum in tableau.core { sum.dot(amounts) == 0 }
}

// A lead has to change when another fact in its row does, and no other lead is in that row.
proof fn lead_can_vary(tableau: Tableau, id: Int, lead: Size, free: Size) {
  require every each in 0..tableau.leads.size { tableau.is_at_rest(each) }
  require 0 <= id < tableau.leads.size, tableau.leads[id] == lead
  require free != lead, tableau.weights.rows[id].at(free) != 0
  claim can_vary(lead, tableau.is_known, tableau.core, Size(tableau.is_known.size))

  shift_works(tableau, free, tableau.leads.size)
  amounts = tableau.shift_for(free, tableau.leads.size)
  if amounts[lead] == 0 { dot_of_one(tableau.weights.rows[id], amounts, free) }
  shift_is_possible(tableau, free, amounts, lead)
}
