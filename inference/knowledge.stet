// What someone knows once they've worked out all that they can.
//
// Each rule counts its known inputs, so learning costs time only for the facts that are new and
// the rules that use them. It can be undone as cheaply, which lets a caller try facts one by one.
import ./rules { Rules }

pub type Knowledge {
  pub readonly rules: read Rules,
  pub readonly is_known: List<Bool>,
  // For each rule, how many of its inputs are known.
  known_inputs: List<Int>,
  // How each fact was learned. This means nothing for a fact that isn't known.
  origins: List<Origin>,
  // Counts the facts that were ever learned, which puts them in order.
  clock: Int,
}

// The rule is none for a fact that was given.
type Origin { rule: Size? = none, time: Int = 0 }

// What one call of `learn` has found so far, and the rules that it has yet to apply.
type Progress { learned: List<Size> = [], ready: List<Size> = [] }

// Starts with just the facts that follow from nothing.
pub fn Knowledge.new(rules: Rules) -> Knowledge {
  var knowledge = Knowledge {
    rules,
    is_known: List.filled(rules.fact_count(), false),
    known_inputs: List.filled(rules.all.size, 0),
    origins: List.filled(rules.fact_count(), Origin {}),
    clock: 0,
  }

  var progress = Progress {}
  for id, rule in rules.all {
    if rule.needed == 0 { progress.ready.push(id) }
  }

  knowledge.apply_ready_rules(edit progress)
  knowledge
}

// Learns the given facts and all that follows, and returns those that weren't known before.
pub fn Knowledge.learn(edit self, given: [Size]) -> List<Size> {
  var progress = Progress {}
  for fact in given { @mark(fact, none, edit progress) }
  @apply_ready_rules(edit progress)
  progress.learned
}

// Undoes the latest calls of `learn`, given all that they returned.
pub fn Knowledge.forget(edit self, learned: [Size]) {
  for fact in learned { @unmark(fact) }
}

// Returns the rule that gave a known fact, or none if it was given.
pub fn Knowledge.rule_for(self, fact: Size) -> Size? { @origins[fact].rule }

// Returns the facts that a known fact was worked out from.
pub fn Knowledge.premises(self, fact: Size) -> List<Size> {
  origin = @origins[fact]
  id = origin.rule else return []
  @rules.all[id].inputs.filter(input => @is_known[input] and @origins[input].time < origin.time)
}

// Returns some known facts and all that they rest on, each after its premises.
pub fn Knowledge.support(self, goals: [Size]) -> List<Size> {
  var found = Set.of(goals), next = 0
  while next < found.size {
    found.extend(@premises(found.key_at(next)))
    next += 1
  }

  found.keys().sorted_by(fact => @origins[fact].time)
}

fn Knowledge.apply_ready_rules(edit self, edit progress: Progress) {
  var next = 0
  while next < progress.ready.size {
    id = progress.ready[next]
    for fact in @rules.all[id].outputs { @mark(fact, id, edit progress) }
    next += 1
  }
}

fn Knowledge.mark(edit self, fact: Size, rule: Size?, edit progress: Progress) {
  if @is_known[fact] { return }
  @is_known[fact] = true
  @origins[fact] = Origin { rule, time: @clock }
  @clock += 1
  progress.learned.push(fact)
  for id in @rules.users[fact] {
    @known_inputs[id] += 1
    if @known_inputs[id] == @rules.all[id].needed { progress.ready.push(id) }
  }
}

fn Knowledge.unmark(edit self, fact: Size) {
  if not @is_known[fact] { return }
  @is_known[fact] = false
  for id in @rules.users[fact] { @known_inputs[id] -= 1 }
}
