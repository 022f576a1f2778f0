// What holds partway through learning, and why what is known stays explained.
part of knowledge

// The rules are the same, nothing was forgotten, and each new fact was added to the learned ones.
spec fn Knowledge.extends(self, before: Knowledge, had_learned: [Size], learned: [Size]) -> Bool {
  identical(@rules, before.rules)
    and is_subset(before.is_known, @is_known)
    and every start: List<Bool> {
      if adds_just(start, had_learned, before.is_known) { adds_just(start, learned, @is_known) }
    }
}

// Each ready rule has enough inputs, and any other rule that does has nothing left to add.
spec fn Knowledge.is_tracked_by(self, ready: [Size]) -> Bool {
  @known_inputs.size == @rules.all.size
    and (every id in ready {
      id < @rules.all.size and @known_inputs[id] >= @rules.all[id].needed
    })
    and every id, rule in @rules.all {
      if @known_inputs[id] >= rule.needed { ready.has(id) or are_in(rule.outputs, @is_known) }
    }
}

spec fn Knowledge.keeps_track(self, before: Knowledge, was_ready: [Size], ready: [Size]) -> Bool {
  was_ready.is_prefix_of(ready) and if before.is_tracked_by(was_ready) { @is_tracked_by(ready) }
}

// The facts that it names exist, and its rules are ready.
spec fn Knowledge.covers(self, progress: Progress) -> Bool {
  are_below(progress.learned, @is_known.size) and @are_ready(progress.ready)
}

spec fn Knowledge.are_ready(self, ids: [Size]) -> Bool { have_enough(ids, @known_inputs, @rules) }

// Each rule is listed once, and has as many known inputs as it needs.
spec fn have_enough(ids: [Size], known_inputs: [Size], rules: Rules) -> Bool {
  known_inputs.size == rules.all.size and ids.all_distinct(id => id) and every id in ids {
    id < rules.all.size and known_inputs[id] >= rules.all[id].needed
  }
}

// A rule has enough known inputs and the fact is one of its outputs, or the rest of its row is
// known.
spec fn Knowledge.can_give(self, reason: Reason, fact: Size) -> Bool {
  match reason {
    :given => true
    :rule(id) => id < @rules.all.size
      and @known_inputs[id] >= @rules.all[id].needed
      and @rules.all[id].outputs.has(fact)
    :sums => @rows.get(fact) is some(row) and row.has_others_in(fact, @is_known)
  }
}

spec fn are_formulas(rows: Map<Size, Frozen<Row>>, rules: Rules) -> Bool {
  opaque
  every fact, row in rows { row.is_formula_for(fact, rules.sums, rules.users.size) }
}

// The fact is the only one in its row that isn't known.
spec fn Knowledge.can_deduce(self, fact: Size, row: Row) -> Bool {
  fact < @is_known.size
    and not @is_known[fact]
    and row.is_formula_for(fact, @rules.sums, @is_known.size)
    and row.has_others_in(fact, @is_known)
}

// Whoever has the premises of a fact that was worked out has the fact too.
pub proof fn premises_give(knowledge: Knowledge, fact: Size) {
  require is_in(fact, knowledge.is_known), not knowledge.is_given(fact)
  claim every set: List<Bool> {
    if knowledge.is_explained()
        and knowledge.rules.is_closed(set)
        and (every premise: Size {
          if knowledge.is_premise(premise, fact) { is_in(premise, set) }
        }) {
      is_in(fact, set)
    }
  }

  if knowledge.rows.get(fact) is some(row) { formula_follows(knowledge.rules, row.value, fact) }
}

// Forgetting just what was last learned leaves each fact that's still known with its explanation.
pub proof fn undoing_keeps_explanations(
  before: Knowledge,
  during: Knowledge,
  after: Knowledge,
  given: [Size],
) {
  require during.builds_on(before, given),
    after.has_origins_of(during),
    identical(after.rules, before.rules)
  claim if before.is_explained() and after.is_known == before.is_known { after.is_explained() }
}

// The rule's known inputs are the premises of each fact that it has just given.
proof fn new_facts_are_explained(
  before: Knowledge,
  after: Knowledge,
  facts: [Size],
  reason: Reason,
) {
  require identical(after.rules, before.rules),
    identical(after.rows, before.rows),
    after.builds_on(before, facts)
  require every fact, origin in after.origins {
    if after.is_known[fact] and not before.is_known[fact] {
      facts.has(fact)
        and origin.reason == reason
        and origin.applied_at == before.known_count
        and origin.time < after.known_count
    }
  }

  claim if before.is_explained() and (every fact in facts { before.can_give(reason, fact) }) {
    after.is_explained()
  }

  // Without this step, the proof takes a long search.
  prove every fact, was_known in before.is_known {
    every premise: Size {
      if was_known and before.is_premise(premise, Size(fact)) {
        after.is_premise(premise, Size(fact))
      }
    }
  }

  if reason is :rule(id) and id < before.rules.all.size {
    prove every fact, was_known in before.is_known {
      if after.is_known[fact]
          and not was_known
          and before.is_explained()
          and before.can_give(reason, Size(fact)) {
        after.follows_by(id, Size(fact))
      }
    } by {
      prove every input in before.rules.all[id].inputs {
        if before.is_known[input] { after.is_premise(input, Size(fact)) }
      }
    }
  }
}
