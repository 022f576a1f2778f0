// Rules that say which facts follow from others. A fact is just a number, counted from 0.
import ../algebra/matrix { Matrix }
import ../algebra/row { Row, formula_fixes }
import ../algebra/sums { fix_nothing_more }
import ../algebra/vector { Vector }
import ../common/id_sets { are_below, are_in, count_in, is_in, times_in }

// Whoever knows `needed` of the inputs can work out all of the outputs.
//
// "A and B determine C" needs all of its inputs. An equation has the same facts on both sides and
// needs all but one, so that a total of n parts is one rule and not n of them.
pub data Rule { inputs: List<Size>, needed: Size, outputs: List<Size> }

pub type Rules {
  pub readonly all: List<Rule>,
  // For each fact, the rules that have it as an input.
  pub readonly users: List<List<Size>>,
  // These aren't applied one at a time, but solved together.
  pub readonly sums: Matrix,
}
  claim every rule in @all {
    are_below(rule.inputs, @users.size) and are_below(rule.outputs, @users.size)
  }
  claim @sums.is_below(@users.size)
  claim every ids in @users { are_below(ids, @all.size) }
  claim every fact, ids in @users {
    every id, rule in @all { times_in(ids, id) == times_in(rule.inputs, fact) }
  }

pub fn Rules.new() -> Rules { Rules { all: [], users: [], sums: Matrix.new() } }

pub fn Rules.fact_count(self) -> Size { @users.size }

pub fn Rules.add_fact(edit self) -> Size {
  claim result == old @users.size and @users.size == result + 1 and @all == old @all
  claim identical(@sums, old @sums)

  @users.push([])
  @users.size - 1
}

pub fn Rules.add(edit self, take rule: Rule) {
  proved require are_below(rule.inputs, @users.size), are_below(rule.outputs, @users.size)
  claim @all == old @all + [old rule] and @users.size == old @users.size
  claim @extends(old self, old rule) and identical(@sums, old @sums)

  for at, fact in rule.inputs {
    invariant every input, ids in @users {
      times_in(ids, @all.size) == times_in(rule.inputs[..at], input)
        and every id, earlier in @all { times_in(ids, id) == times_in(earlier.inputs, input) }
    }

    @users[fact].push(@all.size)
  }

  @all.push(rule)
}

pub fn Rules.add_sum(edit self, take sum: Vector) {
  proved require sum.is_below(@users.size)
  claim identical(@sums.rows, old @sums.rows + [old sum])
  claim @all == old @all and @users.size == old @users.size

  @sums.push(sum)
}

// The rest of this file says what the rules mean, for claims. There a set of facts is a list with a
// Bool for each.

// A fact follows from the given ones if it's in every set that has them and that neither a rule
// nor the sums lead out of. That covers chains of any length.
pub spec fn Rules.follows(self, given: [Size], fact: Int) -> Bool {
  every set: List<Bool> {
    if @is_closed(set) and are_in(given, set) { is_in(fact, set) }
  }
}

pub spec fn Rules.is_closed(self, set: [Bool]) -> Bool {
  @are_obeyed(set) and (@sums.rows.is_empty() or fix_nothing_more(@sums.rows, set, @users.size))
}

pub spec fn Rules.are_obeyed(self, set: [Bool]) -> Bool {
  every rule in @all { is_obeyed(rule, set) }
}

// These are the earlier rules and one more.
pub spec fn Rules.extends(self, earlier: Rules, rule: Rule) -> Bool {
  every set: List<Bool> {
    @is_closed(set) == (earlier.is_closed(set) and is_obeyed(rule, set))
  }
}

pub spec fn is_obeyed(rule: Rule, set: [Bool]) -> Bool {
  if count_in(rule.inputs, set) >= rule.needed { are_in(rule.outputs, set) }
}

pub proof fn formula_follows(rules: Rules, row: Row, fact: Size) {
  require row.is_formula_for(fact, rules.sums, rules.users.size)
  claim every set: List<Bool> {
    if rules.is_closed(set) and row.has_others_in(fact, set) { is_in(fact, set) }
  } by {
    formula_fixes(row, fact, rules.sums, rules.users.size, set)
  }
}
