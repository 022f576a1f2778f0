// Rows that say just what the sums of the core do, rearranged by Gauss-Jordan elimination.
//
// Each row is some multiples of the sums, added up. It only keeps the weights of the facts that
// aren't known, since a large table's rows would otherwise have thousands. The rest can be worked
// out again from its multipliers. A row may have a lead, which is a fact that no other row has.
part proofs/tableau

import big { Integer }
import ../common/id_sets { is_in }
import ./matrix { Matrix, dot_of_combination, parts_add_up }
import ./row { Row }
import ./sums { Shift, can_vary, fix_nothing_more, is_part_of, keeps_true, leaves_alone }
import ./vector {
  Vector, balanced, dot_of_balanced, dot_of_mix, dot_of_none, dot_of_one, exact_quotient, is_mix,
}

pub type Tableau {
  pub readonly sums: read Matrix,
  pub readonly core: ProofOnly<List<Vector>>,
  // A row's multipliers have no common factor, which keeps its numbers as small as they can be.
  multipliers: Matrix,
  pub readonly weights: Matrix,
  pub readonly leads: List<Size?>,
  pub readonly is_known: ProofOnly<List<Bool>>,
  // Roughly how many digits have been worked on. It wraps, so only a difference means anything.
  pub readonly work: u64 = 0,
}
  claim @multipliers.rows.size == @sums.rows.size
    and @weights.rows.size == @sums.rows.size
    and @leads.size == @sums.rows.size
  claim @is_known.size <= Size.max_items()
  claim are_in_range(@sums, @multipliers, @is_known.size)
  claim are_weights_of(@weights.rows, @multipliers.rows, @sums, @is_known)
  claim is_part_of(@core, @sums.rows) and lose_nothing(@multipliers.rows, @core)
  claim are_leads_of(@leads, @weights.rows)

// Starts with a row for each sum of the core, and no fact known.
pub fn Tableau.new(sums: Matrix, take core: Matrix, fact_count: Size) -> Tableau {
  from sums
  proved require sums.is_below(fact_count), fact_count <= Size.max_items()
  proved require is_part_of(core.rows, sums.rows)
  claim identical(result.sums, sums) and identical(result.core, old core.rows)
  claim result.is_known.size == fact_count and every is_known in result.is_known { not is_known }

  var multipliers = Matrix.new()
  for id in 0..sums.rows.size {
    invariant multipliers.rows.size == id and are_units(multipliers.rows, core.rows)

    multipliers.push(Vector.new())
    if not core.rows[id].entries.is_empty() { multipliers.add(id, id, Integer.from_int(1)) }
  }

  spec is_known = range_list(0, fact_count).map(_ => false)
  proof units_are_sound(multipliers.rows, sums, core.rows, is_known)
  Tableau {
    sums,
    core: proof_only(core.rows),
    multipliers,
    weights: core,
    leads: List.filled_by(sums.rows.size, _ => none),
    is_known: proof_only(is_known),
  }
}

// Takes a fact that's now known out of the rows.
pub fn Tableau.learn(edit self, fact: Size) {
  proved require fact < @is_known.size
  claim @has_sums_of(old self) and @is_known == (old @is_known).with_item_at(fact, true)
  claim every id, row in old @weights.rows {
    if row.at(fact) == 0 { @has_row_of(id, old self) }
  }

  ids = @weights.rows_with(fact)
  for at, id in ids {
    invariant every each, lead in @leads {
      lead
        == if ids[..at].has(each) and (old @leads)[each] == fact {
          none
        } else {
          (old @leads)[each]
        }
    }

    @work +%= 1
    if @leads[id] == fact { @leads[id] = none }
  }

  @weights.clear_column(fact)
  @is_known = proof_only(@is_known.with_item_at(fact, true))
}

// Puts a known fact back, with the weights that it would have had if it were never learned.
pub fn Tableau.forget(edit self, fact: Size) {
  proved require is_in(fact, @is_known)
  claim @has_sums_of(old self) and @is_known == (old @is_known).with_item_at(fact, false)
  claim every id, row in @weights.rows {
    if row.at(fact) == 0 { @has_row_of(id, old self) }
  }

  sums = @sums.rows_with(fact)
  for done, sum in sums {
    invariant agree_apart_from(fact, @weights.rows, old @weights.rows)
    invariant every id, row in @weights.rows {
      row.at(fact) == @sums.part_of_dot(@multipliers.rows[id], fact, sums[..done])
    }

    weight = @sums.rows[sum].entries[fact]
    ids = @multipliers.rows_with(sum)
    spec before = @weights.rows
    for at, id in ids {
      invariant every each, row in @weights.rows {
        row.at(fact)
          == before[each].at(fact)
            + if ids[..at].has(each) { @multipliers.rows[each].at(sum) * weight.value() } else { 0 }
      }

      multiplier = @multipliers.rows[id].entries[sum]
      @work +%= digits_of(multiplier)
      @weights.add(id, fact, multiplier.mul(weight))
    }
  }

  prove every id, row in @weights.rows {
    row.at(fact) == @multipliers.rows[id].dot(@sums.column(fact))
  } by {
    parts_add_up(@sums, @multipliers.rows[id], fact, sums)
  }

  // A known fact is no row's lead. Without these steps, the proof takes a long search.
  prove every lead in @leads { lead != fact }
  prove are_leads_of(@leads, @weights.rows)
  @is_known = proof_only(@is_known.with_item_at(fact, false))
}

// Tells by counting its facts whether a row is at rest.
pub fn Tableau.looks_at_rest(self, id: Size) -> Bool {
  proved require id < @leads.size
  claim if result { @is_at_rest(id) }

  entries = @weights.rows[id].entries
  prove if entries.size > 1 {
    entries.key_at(0) != entries.key_at(1)
      and @weights.rows[id].at(entries.key_at(0)) != 0
      and @weights.rows[id].at(entries.key_at(1)) != 0
  }

  entries.is_empty() or (entries.size > 1 and @leads[id] is not none)
}

// Returns a row with its known facts too, and with the sign that makes this one's weight positive.
pub fn Tableau.whole_row(edit self, id: Size, fact: Size) -> Row {
  proved require id < @weights.rows.size, @weights.rows[id].at(fact) != 0
  claim identical(self, Tableau { ..old self, work: @work })
  claim result.is_formula_for(fact, @sums, Size(@is_known.size)) and not is_in(fact, @is_known)
  claim every other: Size {
    if result.weights.at(other) != 0 { is_in(other, @is_known) or @weights.rows[id].at(other) != 0 }
  }

  sign = Integer.from_int(if @weights.rows[id].entries[fact].negative { -1 } else { 1 })
  multipliers = @multipliers.rows[id].times(sign)
  for sum, multiplier in multipliers.entries {
    @work +%= u64(@sums.rows[sum].entries.size) *% digits_of(multiplier)
  }

  weights = @sums.combine(multipliers)
  prove every other: Size {
    weights.at(other) == sign.value() * @multipliers.rows[id].dot(@sums.column(other))
  } by {
    dot_of_mix(
      1,
      multipliers,
      sign.value(),
      @multipliers.rows[id],
      0,
      multipliers,
      @sums.column(other),
    )
  }

  prove every other: Size {
    if other >= @is_known.size { weights.at(other) == 0 }
  } by {
    dot_of_none(multipliers, @sums.column(other))
  }

  Row { multipliers, weights }
}

// An optional pivot only puts later steps in terms of what was given. This is enough for a
// derivation that someone would read, and stops a large one from filling the tableau.
const max_copied_multipliers = 100

// A pivot copies the row's multipliers into every other row that has the fact. An allowance may
// take thousands of sums to work out, and be in thousands more.
pub fn Tableau.is_cheap_pivot(self, id: Size, fact: Size) -> Bool {
  proved require id < @leads.size

  other_rows = @weights.count_rows_with(fact) - 1
  i128(@multipliers.rows[id].entries.size) * other_rows <= max_copied_multipliers
}

// Makes one of a row's facts its lead, by eliminating it from every other row.
pub fn Tableau.pivot(edit self, id: Size, fact: Size) {
  proved require id < @weights.rows.size, @weights.rows[id].at(fact) != 0, @leads[id] is none
  claim @has_sums_of(old self) and @is_known == old @is_known
  claim @leads == (old @leads).with_item_at(id, fact)
  claim every other, row in old @weights.rows {
    if other == id or row.at(fact) == 0 { identical(@weights.rows[other], row) }
  }

  ids = @weights.rows_with(fact)
  for at, other in ids {
    invariant every each, row in @weights.rows {
      if each != id and ids[..at].has(each) {
        row.at(fact) == 0
      } else {
        identical(row, (old @weights.rows)[each])
      }
    }

    if other != id { @eliminate(other, fact, source: id) }
  }

  @leads[id] = fact
}

// Adds the multiple of another row that cancels a fact, which both of them have.
fn Tableau.eliminate(edit self, id: Size, fact: Size, source: Size) {
  proved require id < @leads.size, source < @leads.size, id != source, @leads[source] is none
  proved require @weights.rows[id].at(fact) != 0, @weights.rows[source].at(fact) != 0
  claim @only_differs_in(id, old self) and @weights.rows[id].at(fact) == 0

  ours = copy @weights.rows[id].entries[fact]
  theirs = copy @weights.rows[source].entries[fact]
  digits = digits_of(ours) *% digits_of(theirs)
  @work +%= @size_of(source) *% digits
  if exact_quotient(ours, theirs) is some(ratio) {
    @add_multiple(id, ratio.neg(), source)
  } else {
    @work +%= @size_of(id) *% digits
    @multiply(id, theirs)
    @add_multiple(id, ours.neg(), source)
  }

  @reduce(id)
}

fn Tableau.add_multiple(edit self, id: Size, factor: Integer, source: Size) {
  proved require id < @leads.size, source < @leads.size, id != source, @leads[source] is none
  claim @only_differs_in(id, old self)
  claim is_mix(
    1,
    @weights.rows[id],
    1,
    (old @weights.rows)[id],
    factor.value(),
    (old @weights.rows)[source],
  )

  spec before = self
  @multipliers.add_multiple(id, factor, @multipliers.rows[source])
  @weights.add_multiple(id, factor, @weights.rows[source])
  proof mixing_is_sound(before, @multipliers, @weights, id, source, 1, 1, factor.value())
}

fn Tableau.multiply(edit self, id: Size, factor: Integer) {
  proved require id < @leads.size, factor.value() != 0
  claim @only_differs_in(id, old self)
  claim every fact: Size {
    @weights.rows[id].at(fact) == factor.value() * (old @weights.rows)[id].at(fact)
  }

  spec before = self
  @multipliers.rescale(id, @multipliers.rows[id].times(factor))
  @weights.rescale(id, @weights.rows[id].times(factor))
  proof mixing_is_sound(before, @multipliers, @weights, id, id, 1, factor.value(), 0)
}

fn Tableau.reduce(edit self, id: Size) {
  proved require id < @leads.size
  claim @only_differs_in(id, old self)
  claim every fact: Size {
    (@weights.rows[id].at(fact) == 0) == ((old @weights.rows)[id].at(fact) == 0)
  }

  factor = @multipliers.rows[id].common_factor() else return

  // These always divide exactly, but the library's greatest common divisor isn't proved.
  multipliers = @multipliers.rows[id].divided_by(factor) else return
  weights = @weights.rows[id].divided_by(factor) else return
  spec before = self
  @multipliers.rescale(id, multipliers)
  @weights.rescale(id, weights)
  proof mixing_is_sound(before, @multipliers, @weights, id, id, factor.value(), 1, 0)
}

fn Tableau.size_of(self, id: Size) -> u64 {
  proved require id < @leads.size

  u64(@multipliers.rows[id].entries.size + @weights.rows[id].entries.size)
}

// A digit has 64 bits.
fn digits_of(number: Integer) -> u64 { u64(number.magnitude.limbs.size) }

pub spec fn Tableau.has_sums_of(self, other: Tableau) -> Bool {
  identical(@sums, other.sums) and identical(@core, other.core)
}

// The row has no facts, or has a lead and another one.
pub spec fn Tableau.is_at_rest(self, id: Int) -> Bool {
  0 <= id < @leads.size
    and if @leads[id] is some(lead) {
      any fact: Size { fact != lead and @weights.rows[id].at(fact) != 0 }
    } else {
      every fact: Size { @weights.rows[id].at(fact) == 0 }
    }
}

// The row has the same weights and the same lead as it did.
pub spec fn Tableau.has_row_of(self, id: Int, before: Tableau) -> Bool {
  0 <= id < @leads.size
    and @leads.size == before.leads.size
    and @leads[id] == before.leads[id]
    and every fact: Size {
      @weights.rows[id].at(fact) == before.weights.rows[id].at(fact)
    }
}
