import ./rules { Rule }

const fact_count = 6

type Fact = Size where it < fact_count

data DrawnRule { inputs: List<Fact>, needed: Fact, outputs: List<Fact> }

fn rules_of(drawn: [DrawnRule]) -> Rules {
  var rules = Rules.new()
  for _ in 0..fact_count { _ = rules.add_fact() }
  for rule in drawn {
    rules.add(Rule {
      inputs: sizes(rule.inputs),
      needed: rule.needed,
      outputs: sizes(rule.outputs),
    })
  }

  rules
}

fn sizes(facts: [Fact]) -> List<Size> { facts.map(fact => Size(fact)) }

// Tries every rule once for each fact, which is enough for the longest chain.
fn plain_closure(drawn: [DrawnRule], given: [Fact]) -> List<Bool> {
  var is_known = List.filled(fact_count, false)
  for fact in given { is_known[fact] = true }
  for _ in 0..fact_count {
    for rule in drawn {
      if rule.inputs.count(fact => is_known[fact]) < rule.needed { continue }
      for fact in rule.outputs { is_known[fact] = true }
    }
  }

  is_known
}

test "a chain is followed whatever order its rules are in, and a cycle starts nothing" {
  rules = rules_of([
    DrawnRule { inputs: [1, 2], needed: 2, outputs: [3] },
    DrawnRule { inputs: [0], needed: 1, outputs: [1] },
    DrawnRule { inputs: [4], needed: 1, outputs: [5] },
    DrawnRule { inputs: [5], needed: 1, outputs: [4] },
  ])

  var knowledge = Knowledge.new(rules)
  expect knowledge.learn([2]) == [2]
  expect knowledge.learn([0, 2]) == [0, 1, 3]
  expect knowledge.is_known == [true, true, true, true, false, false]
}

test "learning and forgetting agree with a plain closure" (
  drawn: List<DrawnRule>,
  first: List<Fact>,
  undone: List<Fact>,
  last: List<Fact>,
) {
  rules = rules_of(drawn)
  var knowledge = Knowledge.new(rules)
  _ = knowledge.learn(sizes(first))
  learned = knowledge.learn(sizes(undone))
  expect knowledge.is_known == plain_closure(drawn, first + undone)

  knowledge.forget(learned)
  expect knowledge.is_known == plain_closure(drawn, first)

  _ = knowledge.learn(sizes(last))
  expect knowledge.is_known == plain_closure(drawn, first + last)
}
