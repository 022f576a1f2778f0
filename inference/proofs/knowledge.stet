// What holds partway through learning, and why what is known stays explained.
part of knowledge

// The rules are the same, nothing was forgotten, and each new fact was added to the learned ones.
spec fn Knowledge.extends(self, before: Knowledge, had_learned: [Size], learned: [Size]) -> Bool {
  identical(@rules, before.rules)
    and is_subset(before.is_known, @is_known)
    and every start: List<Bool> {
      if adds_just(start, had_learned, before.is_known) { adds_just(start, learned, @is_known) }
    }
}

// Each ready rule has enough inputs, and any other rule that does has nothing left to add.
spec fn Knowledge.is_tracked_by(self, ready: [Size]) -> Bool {
  @known_inputs.size == @rules.all.size
    and (every id in ready {
      id < @rules.all.size and @known_inputs[id] >= @rules.all[id].needed
    })
    and every id, rule in @rules.all {
      if @known_inputs[id] >= rule.needed { ready.has(id) or are_in(rule.outputs, @is_known) }
    }
}

spec fn Knowledge.keeps_track(self, before: Knowledge, was_ready: [Size], ready: [Size]) -> Bool {
  was_ready.is_prefix_of(ready) and if before.is_tracked_by(was_ready) { @is_tracked_by(ready) }
}

// The facts that it names exist, and its rules are ready.
spec fn Knowledge.covers(self, progress: Progress) -> Bool {
  are_below(progress.learned, @is_known.size) and @are_ready(progress.ready)
}

spec fn Knowledge.are_ready(self, ids: [Size]) -> Bool { have_enough(ids, @known_inputs, @rules) }

// Each rule is listed once, and has as many known inputs as it needs.
spec fn have_enough(ids: [Size], known_inputs: [Size], rules: Rules) -> Bool {
  known_inputs.size == rules.all.size and ids.all_distinct(id => id) and every id in ids {
    id < rules.all.size and known_inputs[id] >= rules.all[id].needed
  }
}

// Either there's no rule, or it has enough known inputs and the fact is one of its outputs.
spec fn Knowledge.can_give(self, reason: Reason, fact: Size) -> Bool {
  if reason is :rule(id) {
    id < @rules.all.size
      and @known_inputs[id] >= @rules.all[id].needed
      and @rules.all[id].outputs.has(fact)
  }
}

// Forgetting just what was last learned leaves each fact that's still known with its explanation.
pub proof fn undoing_keeps_explanations(
  before: Knowledge,
  during: Knowledge,
  after: Knowledge,
  given: [Size],
) {
  require during.builds_on(before, given),
    after.has_origins_of(during),
    identical(after.rules, before.rules)
  claim if before.is_explained() and after.is_known == before.is_known { after.is_explained() }
}

// The rule's known inputs are the premises of each fact that it has just given.
proof fn new_facts_are_explained(
  before: Knowledge,
  after: Knowledge,
  facts: [Size],
  reason: Reason,
) {
  require identical(after.rules, before.rules), after.builds_on(before, facts)
  require every fact, origin in after.origins {
    if after.is_known[fact] and not before.is_known[fact] {
      facts.has(fact)
        and origin.reason == reason
        and origin.applied_at == before.known_count
        and origin.time < after.known_count
    }
  }

  claim if before.is_explained() and (every fact in facts { before.can_give(reason, fact) }) {
    after.is_explained()
  }
}
