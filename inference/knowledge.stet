// What someone knows once they've worked out all that they can.
//
// Each rule counts its known inputs, so learning costs time only for the facts that are new and
// the rules that use them. It can be undone as cheaply, which lets a caller try facts one by one.
part proofs/knowledge

import ../algebra/row { Deduction, Row }
import ../algebra/solver { Solver }
import ../common/id_sets { are_below, are_in, count_in, fits_below, is_in, is_subset, times_in }
import ./rules { Rules, formula_follows, is_obeyed }

pub type Knowledge {
  pub readonly rules: read Rules,
  pub readonly is_known: List<Bool>,
  // For each rule, how many of its inputs are known.
  known_inputs: List<Size>,
  // How each fact was learned. This means nothing for a fact that isn't known.
  origins: List<Origin>,
  // Only the latest facts are ever forgotten, so this count also puts the known ones in order.
  known_count: Size,
  solver: Solver,
  // The row that gave each fact that came from the sums. With this in an Origin, a dataset that has
  // no sums would be slower to copy.
  rows: Map<Size, Frozen<Row>>,
}
  claim @known_count == @is_known.count_of(true) and @origins.size == @is_known.size
  claim every origin in @origins {
    if origin.reason is :rule(id) { id < @rules.all.size }
  }
  claim @is_known.size == @rules.users.size and @known_inputs.size == @rules.all.size
  claim every id, rule in @rules.all { @known_inputs[id] == count_in(rule.inputs, @is_known) }
  claim identical(@solver.sums(), @rules.sums) and @solver.is_known() == @is_known
  claim are_formulas(@rows, @rules)
  claim every fact, origin in @origins {
    if origin.reason is :sums { @rows.has(fact) }
  }

pub type Reason = given | rule(Size) | sums

// The facts that a rule gives together each have their own time, but share the one when it was
// applied.
type Origin { reason: Reason = :given, applied_at: Int = 0, time: Int = 0 } where applied_at <= time

// What one call of `learn` has found so far, and the rules that it has yet to apply.
type Progress { learned: List<Size> = [], ready: List<Size> = [] }

// A fact that a rule wasn't allowed to give, and the known ones that it follows from.
pub data Stop { fact: Size, premises: List<Size> }

pub data Attempt { learned: List<Size>, stop: Stop? }

// Starts with just the facts that follow from nothing.
pub fn Knowledge.new(rules: Rules) -> Knowledge {
  claim identical(result.rules, rules) and result.is_closure_of([])
  claim result.is_explained()
    and every fact in 0..result.is_known.size { not result.is_given(fact) }

  var knowledge = Knowledge {
    rules,
    is_known: List.filled(rules.fact_count(), false),
    known_inputs: List.filled(rules.all.size, Size(0)),
    origins: List.filled(rules.fact_count(), Origin {}),
    known_count: 0,
    solver: Solver.new(rules.sums, rules.fact_count()),
    rows: Map(),
  }

  var progress = Progress {}
  for id, rule in rules.all {
    invariant every ready in progress.ready { ready < id and rules.all[ready].needed == 0 }
    invariant every done in 0..id {
      if rules.all[done].needed == 0 { progress.ready.has(done) }
    }

    if rule.needed == 0 { progress.ready.push(id) }
  }

  _ = knowledge.settle(edit progress, _ => false)
  knowledge
}

// Learns the given facts and all that follows, and returns those that weren't known before.
pub fn Knowledge.learn(edit self, given: [Size]) -> List<Size> {
  proved require are_below(given, @is_known.size)
  claim identical(@rules, old @rules) and are_below(result, @is_known.size)
  claim if (old self).is_settled() {
    @is_settled()
      and are_in(given, @is_known)
      and @is_implied_by(old @is_known, given)
      and adds_just(old @is_known, result, @is_known)
  }

  claim @builds_on(old self, given)
  claim if (old self).is_settled() and (old self).is_explained() { @is_explained() }

  var progress = Progress {}
  @mark_all(given, :given, edit progress)
  _ = @settle(edit progress, _ => false)
  progress.learned
}

// Learns a fact and what follows, but stops just before it would work out a barred one. Then the
// rest is left undone, so the caller should forget what was learned.
pub fn Knowledge.learn_until(edit self, given: Size, is_barred: pure fn(Size) -> Bool) -> Attempt {
  proved require given < @is_known.size
  claim identical(@rules, old @rules) and are_below(result.learned, @is_known.size)
  claim if result.stop is some(stop) { @is_stopped_at(stop) and is_barred(stop.fact) }
  claim @builds_on(old self, [given])
  claim if (old self).is_settled() and (old self).is_explained() { @is_explained() }

  claim if (old self).is_settled() {
    adds_just(old @is_known, result.learned, @is_known)
      and @is_known[given]
      and @is_implied_by(old @is_known, [given])
      and (result.stop is not none or @is_settled())
  }

  claim every fact in 0..@is_known.size {
    if @is_known[fact] and is_barred(Size(fact)) { (old @is_known)[fact] or fact == given }
  }

  var progress = Progress {}
  @mark_all([given], :given, edit progress)
  stop = @settle(edit progress, is_barred)
  Attempt { learned: progress.learned, stop }
}

// Returns the knowledge once it has also learned the given facts.
pub fn Knowledge.extended(take self, given: [Size]) -> Knowledge {
  from self
  spec before = old self

  proved require @is_settled(), are_below(given, @is_known.size)
  claim identical(result.rules, before.rules)
  claim every fact in 0..result.is_known.size {
    result.is_known[fact] == before.leads_to(given, fact)
  }

  claim result.is_known.size == before.is_known.size
  claim result.builds_on(before, given) and if before.is_explained() { result.is_explained() }

  _ = @learn(given)
  self
}

// Undoes the latest calls of `learn`, given all that they returned.
pub fn Knowledge.forget(edit self, learned: [Size]) {
  proved require are_below(learned, @is_known.size)
  claim identical(@rules, old @rules) and @has_origins_of(old self)
  claim every fact in 0..@is_known.size {
    @is_known[fact] == ((old @is_known)[fact] and not learned.has(fact))
  }

  for fact in learned { @unmark(fact) }
}

// Returns a count of the steps that solving sums has taken so far. It wraps.
pub fn Knowledge.solving_steps(self) -> u64 { @solver.steps_taken() }

// Returns how a known fact was learned.
pub fn Knowledge.reason_for(self, fact: Size) -> Reason {
  proved require fact < @is_known.size
  claim if @is_known[fact] { (result is :given) == @is_given(fact) }
  claim if result is :rule(id) { id < @rules.all.size }

  @origins[fact].reason
}

// Returns the row that gave a fact, whose weight in it is positive.
pub fn Knowledge.row_for(self, fact: Size) -> read Row {
  proved require fact < @is_known.size, @reason_for(fact) is :sums
  claim result.is_formula_for(fact, @rules.sums, @is_known.size)
  claim if @is_known[fact] and @is_explained() {
    every other: Size {
      @is_premise(other, fact) == (other != fact and result.weights.at(other) != 0)
    }
  }

  @rows[fact].value
}

// Returns the facts that a known fact was worked out from.
pub fn Knowledge.premises(self, fact: Size) -> List<Size> {
  proved require fact < @is_known.size
  claim are_below(result, @is_known.size)
  claim every premise: Size { result.has(premise) == @is_premise(premise, fact) }

  origin = @origins[fact]
  match origin.reason {
    :given => []
    :rule(id) => @known_before(origin.applied_at, @rules.all[id].inputs)
    :sums => @known_before(origin.applied_at, @row_for(fact).others(fact))
  }
}

fn Knowledge.known_before(self, time: Int, facts: [Size]) -> List<Size> {
  proved require are_below(facts, @is_known.size)
  claim every fact: Size {
    result.has(fact) == (facts.has(fact) and is_in(fact, @is_known) and @time_of(fact) < time)
  }

  facts.filter(fact => @is_known[fact] and @origins[fact].time < time)
}

// Says whether one use of a rule gave both facts. A rule may have thousands of inputs and results,
// so a caller shouldn't list the premises again for each.
pub fn Knowledge.are_siblings(self, one: Size, other: Size) -> Bool {
  proved require one < @is_known.size, other < @is_known.size
  claim if result {
    @origins[one].reason is :rule(id) and @origins[other].reason is :rule(same) and id == same
  }

  claim if result {
    every premise: Size { @is_premise(premise, one) == @is_premise(premise, other) }
  }

  first = @origins[one]
  second = @origins[other]
  first.reason is :rule(id)
    and second.reason is :rule(same)
    and id == same
    and first.applied_at == second.applied_at
}

// Returns some known facts and all that they rest on, each after its premises. It doesn't look
// behind a fact that's taken for granted.
pub fn Knowledge.support(self, goals: [Size], is_granted: pure fn(Size) -> Bool) -> List<Size> {
  proved require are_below(goals, @is_known.size)
  claim are_below(result, @is_known.size) and result.all_distinct(fact => fact)
  claim every goal in goals { result.has(goal) }
  claim if are_in(goals, @is_known) { are_in(result, @is_known) }
  claim every fact in result {
    every premise: Size {
      if @is_premise(premise, fact) and not is_granted(fact) { result.has(premise) }
    }
  }

  claim every j in 0..result.size {
    every i in 0..j { @time_of(result[i]) <= @time_of(result[j]) }
  }

  var found = Set.of(goals), next = 0

  // For each rule, the latest of its results whose premises were found.
  var expanded = Map<Size, Size>()
  while next < found.size {
    invariant every fact in found { fact < @is_known.size }
    invariant every goal in goals { found.has(goal) }
    invariant if are_in(goals, @is_known) {
      every fact in found { @is_known[fact] }
    }

    invariant next <= found.size and every done in 0..next {
      every premise: Size {
        if @is_premise(premise, found.key_at(done)) and not is_granted(found.key_at(done)) {
          found.has(premise)
        }
      }
    }

    invariant every _, fact in expanded {
      fact < @is_known.size and every premise: Size {
        if @is_premise(premise, fact) { found.has(premise) }
      }
    }

    // Each fact is visited at most once.
    proof fits_below(found, @is_known.size)
    if next >= @is_known.size { never }
    fact = copy found.key_at(next)
    next += 1
    reason = @reason_for(fact)
    if reason is :given or is_granted(fact) { continue }
    if reason is :rule(id) {
      if expanded.get(id) is some(other) and @are_siblings(fact, other) { continue }
      expanded[id] = fact
    }

    found.extend(@premises(fact))
  }

  in_order = found.keys().sorted_by(fact => @origins[fact].time)

  // Without these steps, the proof takes a long search.
  prove every fact: Size { in_order.has(fact) == found.has(fact) }
  prove every fact in found {
    every premise: Size {
      if @is_premise(premise, fact) and not is_granted(fact) { found.has(premise) }
    }
  }

  in_order
}

// The rules and the sums take turns, until neither gives anything more or a barred fact is reached.
fn Knowledge.settle(edit self, edit progress: Progress, is_barred: pure fn(Size) -> Bool) -> Stop? {
  spec was_tracked = (old self).is_tracked_by(old progress.ready)

  proved require @covers(progress)
  claim are_below(progress.learned, @is_known.size)
  claim @extends(old self, old progress.learned, progress.learned)
  claim if was_tracked {
    @is_implied_by(old @is_known, []) and (result is not none or @is_settled())
  }

  claim if result is some(stop) { @is_stopped_at(stop) and is_barred(stop.fact) }
  claim every fact in 0..@is_known.size {
    if @is_known[fact] and is_barred(Size(fact)) { (old @is_known)[fact] }
  }

  claim @builds_on(old self, [])
  claim if was_tracked and (old self).is_explained() { @is_explained() }

  fact_count = @is_known.size
  for deduced in 0..fact_count + 1 {
    invariant deduced <= @known_count
    invariant @covers(progress) and @extends(old self, old progress.learned, progress.learned)
    invariant @builds_on(old self, [])
    invariant if was_tracked {
      @is_tracked_by(progress.ready) and @is_implied_by(old @is_known, [])
    }

    invariant if was_tracked and (old self).is_explained() { @is_explained() }
    invariant every fact in 0..@is_known.size {
      if @is_known[fact] and is_barred(Size(fact)) { (old @is_known)[fact] }
    }

    if @apply_ready_rules(edit progress, is_barred) is some(stop) { return stop }
    progress.ready.clear()
    Deduction { fact, row } = try @deduce(is_barred)
    proof formula_follows(@rules, row, fact)
    if is_barred(fact) { return Stop { fact, premises: row.others(fact) } }
    @mark_deduced(fact, row, edit progress)
  }

  never  // No fact is deduced twice.
}

fn Knowledge.deduce(edit self, is_barred: pure fn(Size) -> Bool) -> Deduction? {
  claim identical(self, Knowledge { ..old self, solver: @solver })
  claim if result is some(found) { @can_deduce(found.fact, found.row) }
  claim if result is none and @rules.are_obeyed(@is_known) { @is_settled() }

  @solver.deduce(is_barred)
}

fn Knowledge.mark_deduced(edit self, fact: Size, take row: Row, edit progress: Progress) {
  proved require @can_deduce(fact, row), @covers(progress)
  claim @covers(progress)
  claim @extends(old self, old progress.learned, progress.learned)
  claim @is_known == (old @is_known).with_item_at(fact, true) and @is_implied_by(old @is_known, [])
  claim @keeps_track(old self, old progress.ready, progress.ready)
  claim @builds_on(old self, [])
  claim if (old self).is_explained() { @is_explained() }

  proof formula_follows(@rules, row, fact)
  @rows[fact] = Frozen.of(row)
  prove if (old self).is_explained() { @is_explained() }
  @mark_all([fact], :sums, edit progress)
}

fn Knowledge.apply_ready_rules(
  edit self,
  edit progress: Progress,
  is_barred: pure fn(Size) -> Bool,
) -> Stop? {
  spec was_tracked = (old self).is_tracked_by(old progress.ready)

  proved require @covers(progress)
  claim @covers(progress)
  claim @extends(old self, old progress.learned, progress.learned)
  claim if was_tracked {
    @is_implied_by(old @is_known, []) and (result is not none or @rules.are_obeyed(@is_known))
  }

  claim if result is some(stop) { @is_stopped_at(stop) and is_barred(stop.fact) }

  claim every fact in 0..@is_known.size {
    if @is_known[fact] and is_barred(Size(fact)) { (old @is_known)[fact] }
  }

  claim @builds_on(old self, [])
  claim if was_tracked and (old self).is_explained() { @is_explained() }

  rule_count = @rules.all.size
  var next = 0
  while next < progress.ready.size {
    invariant if was_tracked {
      every done in 0..next { are_in(@rules.all[progress.ready[done]].outputs, @is_known) }
    }

    // A rule only becomes ready once.
    proof pigeonhole_in_range(progress.ready, id => id, 0, rule_count)
    if next >= rule_count { never }
    id = progress.ready[next]
    prove every set: List<Bool> {
      if was_tracked and @rules.is_closed(set) and is_subset(@is_known, set) {
        are_in(@rules.all[id].outputs, set)
      }
    }

    outputs = @rules.all[id].outputs
    if outputs.first_where(fact => not @is_known[fact] and is_barred(fact)) is some(fact) {
      return @stop_before(fact, id)
    }

    @mark_all(outputs, :rule(id), edit progress)
    next += 1
  }

  none
}

fn Knowledge.stop_before(self, fact: Size, id: Size) -> Stop {
  proved require @can_give(:rule(id), fact), not @is_known[fact]
  claim result.fact == fact and @is_stopped_at(result)

  Stop { fact, premises: @rules.all[id].inputs.filter(input => @is_known[input]) }
}

fn Knowledge.mark_all(edit self, facts: [Size], reason: Reason, edit progress: Progress) {
  proved require are_below(facts, @is_known.size), @covers(progress)
  proved require if reason is :rule(id) { id < @rules.all.size }
  proved require if reason is :sums {
    every fact in facts { @rows.has(fact) }
  }

  claim @covers(progress)
  claim @extends(old self, old progress.learned, progress.learned)
  claim are_in(facts, @is_known) and @is_implied_by(old @is_known, facts)
  claim every fact in 0..@is_known.size {
    @is_known[fact] == ((old @is_known)[fact] or facts.has(fact))
  }

  claim @keeps_track(old self, old progress.ready, progress.ready)
  claim @builds_on(old self, if reason is :given { facts } else { [] })
  claim if (old self).is_explained()
      and (every fact in facts { (old self).can_give(reason, fact) }) {
    @is_explained()
  }

  spec before = self
  applied_at = @known_count
  for fact in facts {
    if @is_known[fact] { continue }
    @mark(fact, reason, applied_at, edit progress.ready)
    progress.learned.push(fact)
  }

  proof new_facts_are_explained(before, self, facts, reason)
}

fn Knowledge.mark(edit self, fact: Size, reason: Reason, applied_at: Int, edit ready: List<Size>) {
  require fact < @is_known.size, not @is_known[fact]
  proved require applied_at <= @known_count
  proved require if reason is :rule(id) { id < @rules.all.size }
  proved require if reason is :sums { @rows.has(fact) }
  claim identical(@rows, old @rows)
  claim if (old self).are_ready(old ready) { @are_ready(ready) }
  claim identical(@rules, old @rules) and @is_known == (old @is_known).with_item_at(fact, true)
  claim @keeps_track(old self, old ready, ready)
  claim @origins
    == (old @origins).with_item_at(fact, Origin { reason, applied_at, time: old @known_count })

  @is_known[fact] = true
  @origins[fact] = Origin { reason, applied_at, time: @known_count }
  @known_count = Size(@known_count + 1)
  @solver.learn(fact)
  users = @rules.users[fact]
  for at, id in users {
    invariant every other, count in @known_inputs {
      count == (old @known_inputs)[other] + times_in(users[..at], other)
    }

    invariant if (old self).are_ready(old ready) { have_enough(ready, @known_inputs, @rules) }

    known = Size(@known_inputs[id] + 1)
    @known_inputs[id] = known
    if known == @rules.all[id].needed { ready.push(id) }
  }
}

fn Knowledge.unmark(edit self, fact: Size) {
  require fact < @is_known.size
  claim identical(@rules, old @rules) and @is_known == (old @is_known).with_item_at(fact, false)

  if not @is_known[fact] { return }
  @is_known[fact] = false
  @known_count -= 1
  @solver.forget(fact)
  users = @rules.users[fact]
  for at, id in users {
    invariant every other, count in @known_inputs {
      count == (old @known_inputs)[other] - times_in(users[..at], other)
    }

    @known_inputs[id] -= 1
  }
}

// Neither a rule nor the sums would add anything to what's known.
pub spec fn Knowledge.is_settled(self) -> Bool { @rules.is_closed(@is_known) }

// What's known is exactly what follows from the given facts.
pub spec fn Knowledge.is_closure_of(self, given: [Size]) -> Bool {
  @is_settled() and are_in(given, @is_known) and @is_implied_by([], given)
}

// All that's known follows from a set of facts together with the given ones.
pub spec fn Knowledge.is_implied_by(self, start: [Bool], given: [Size]) -> Bool {
  every set: List<Bool> {
    if @rules.is_closed(set) and is_subset(start, set) and are_in(given, set) {
      is_subset(@is_known, set)
    }
  }
}

// The fact follows from what's known together with the given facts.
pub spec fn Knowledge.leads_to(self, given: [Size], fact: Int) -> Bool {
  every set: List<Bool> {
    if @rules.is_closed(set) and is_subset(@is_known, set) and are_in(given, set) {
      is_in(fact, set)
    }
  }
}

// The fact isn't known, but it follows from the premises, which are.
pub spec fn Knowledge.is_stopped_at(self, stop: Stop) -> Bool {
  stop.fact < @is_known.size
    and not @is_known[stop.fact]
    and are_in(stop.premises, @is_known)
    and @rules.follows(stop.premises, stop.fact)
}

// The fact is known because it was given, and wasn't worked out.
pub spec fn Knowledge.is_given(self, fact: Int) -> Bool {
  is_in(fact, @is_known) and @origins[fact].reason is :given
}

pub spec fn Knowledge.time_of(self, fact: Int) -> Int {
  require 0 <= fact < @is_known.size

  @origins[fact].time
}

// It's in the rule or the row that gave the fact, and was known first.
pub spec fn Knowledge.is_premise(self, premise: Size, fact: Size) -> Bool {
  fact < @origins.size
    and match @origins[fact].reason {
      :given => false
      :rule(id) => @rules.all[id].inputs.has(premise)
      :sums => premise != fact and @rows.get(fact) is some(row) and row.weights.at(premise) != 0
    }
    and is_in(premise, @is_known)
    and @time_of(premise) < @origins[fact].applied_at
}

// Each known fact was given, or follows from its premises by its rule or its row alone.
pub spec fn Knowledge.is_explained(self) -> Bool {
  every fact, origin in @origins {
    if @is_known[fact] {
      origin.time < @known_count and match origin.reason {
        :given => true
        :rule(id) => @follows_by(id, Size(fact))
        :sums => @follows_by_row(Size(fact))
      }
    }
  }
}

pub spec fn Knowledge.follows_by(self, id: Size, fact: Size) -> Bool {
  id < @rules.all.size and every set: List<Bool> {
    if is_obeyed(@rules.all[id], set)
        and (every premise: Size {
          if @is_premise(premise, fact) { is_in(premise, set) }
        }) {
      is_in(fact, set)
    }
  }
}

pub spec fn Knowledge.follows_by_row(self, fact: Size) -> Bool {
  @rows.get(fact) is some(row) and every other: Size {
    if other != fact and row.weights.at(other) != 0 { @is_premise(other, fact) }
  }
}

// What was known before keeps its origin. All the rest came later, and was worked out or is in
// `given`.
pub spec fn Knowledge.builds_on(self, before: Knowledge, given: [Size]) -> Bool {
  @is_known.size == before.is_known.size
    and @known_count >= before.known_count
    and every fact, origin in @origins {
      if before.is_known[fact] {
        @is_known[fact]
          and origin == before.origins[fact]
          and identical(@rows.get(fact), before.rows.get(fact))
      } else if @is_known[fact] {
        origin.time >= before.known_count and (origin.reason is not :given or given.has(fact))
      }
    }
}

pub spec fn Knowledge.has_origins_of(self, other: Knowledge) -> Bool {
  @origins == other.origins and identical(@rows, other.rows)
}

// `after` is `before` with some facts that it didn't have.
pub spec fn adds_just(before: [Bool], added: [Size], after: [Bool]) -> Bool {
  before.size == after.size
    and (every fact in added { fact < after.size and after[fact] and not before[fact] })
    and every fact in 0..after.size { after[fact] == before[fact] or added.has(fact) }
}
