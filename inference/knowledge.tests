import ../algebra/samples { vector_of }
import ./rules { Rule }

const fact_count = 6

type Fact = Size where it < fact_count

data DrawnRule { inputs: List<Fact>, needed: Fact, outputs: List<Fact> }

fn rules_of(drawn: [DrawnRule]) -> Rules {
  var rules = Rules.new()
  for _ in 0..fact_count { _ = rules.add_fact() }
  for rule in drawn {
    rules.add(Rule {
      inputs: sizes(rule.inputs),
      needed: rule.needed,
      outputs: sizes(rule.outputs),
    })
  }

  rules
}

fn sizes(facts: [Fact]) -> List<Size> { facts.map(fact => Size(fact)) }

// Tries every rule once for each fact, which is enough for the longest chain.
fn plain_closure(drawn: [DrawnRule], given: [Fact]) -> List<Bool> {
  var is_known = List.filled(fact_count, false)
  for fact in given { is_known[fact] = true }
  for _ in 0..fact_count {
    for rule in drawn {
      if rule.inputs.count(fact => is_known[fact]) < rule.needed { continue }
      for fact in rule.outputs { is_known[fact] = true }
    }
  }

  is_known
}

test "a chain is followed whatever order its rules are in, and a cycle starts nothing" {
  rules = rules_of([
    DrawnRule { inputs: [1, 2], needed: 2, outputs: [3] },
    DrawnRule { inputs: [0], needed: 1, outputs: [1] },
    DrawnRule { inputs: [4], needed: 1, outputs: [5] },
    DrawnRule { inputs: [5], needed: 1, outputs: [4] },
  ])

  var knowledge = Knowledge.new(rules)
  expect knowledge.learn([2]) == [2]
  expect knowledge.learn([0, 2]) == [0, 1, 3]
  expect knowledge.is_known == [true, true, true, true, false, false]
}

test "learning and forgetting agree with a plain closure" (
  drawn: List<DrawnRule>,
  first: List<Fact>,
  undone: List<Fact>,
  last: List<Fact>,
) {
  rules = rules_of(drawn)
  var knowledge = Knowledge.new(rules)
  _ = knowledge.learn(sizes(first))
  learned = knowledge.learn(sizes(undone))
  expect knowledge.is_known == plain_closure(drawn, first + undone)

  knowledge.forget(learned)
  expect knowledge.is_known == plain_closure(drawn, first)

  _ = knowledge.learn(sizes(last))
  expect knowledge.is_known == plain_closure(drawn, first + last)
}

// Facts 2 and 3 are the sum and the difference of 0 and 1. Fact 4 gives 3, and 0 gives 5.
fn rules_with_sums() -> Rules {
  var rules = rules_of([
    DrawnRule { inputs: [4], needed: 1, outputs: [3] },
    DrawnRule { inputs: [0], needed: 1, outputs: [5] },
  ])

  rules.add_sum(vector_of([1, 1, -1, 0]))
  rules.add_sum(vector_of([1, -1, 0, -1]))
  rules
}

test "rules feed sums, and sums feed rules" {
  rules = rules_with_sums()
  var knowledge = Knowledge.new(rules)
  expect knowledge.learn([2]) == [2]
  expect knowledge.learn([4]).sorted() == [0, 1, 3, 4, 5]
  expect knowledge.premises(0) == [2, 3] and knowledge.support([5], _ => false) == [2, 4, 3, 0, 5]
  expect knowledge.support([5], fact => fact == 3) == [2, 3, 0, 5]
}

test "learning stops before the sums give a barred fact, and can then be undone" {
  rules = rules_with_sums()
  var knowledge = Knowledge.new(rules)
  _ = knowledge.learn([2])
  attempt = knowledge.learn_until(4, fact => fact == 0)
  expect attempt.stop == Stop { fact: 0, premises: [2, 3] }

  knowledge.forget(attempt.learned)
  expect knowledge.learn([5]) == [5]
  expect knowledge.learn([1]).sorted() == [0, 1, 3]
}
