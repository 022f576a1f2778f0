// Gathers the sums and rules that some fields take part in, directly or through other unknown
// facts.
import ../common/id_sets { are_below }
import ../common/prices
import ../inference/knowledge { Knowledge }
import ../model/schema { Field }
import ./effort { Effort }
import ./selection { are_fields }

pub type Links {
  // A link is the unknown facts of a sum, or the unknown inputs of a rule.
  pub readonly all: List<Set<Size>>,
  // For each unknown fact that was reached, the links that could give it.
  pub readonly givers: Map<Size, List<Size>>,
}
  claim every _, ids in @givers { are_below(ids, @all.size) }

// Returns none if the effort runs out.
pub fn Links.around(
  start: [Size],
  fields: [Field],
  earlier: Knowledge,
  edit effort: Effort,
) -> Links? {
  proved require are_fields(start, fields, earlier)
  claim if result is some(links) { links.are_for(earlier) }

  var links = Links { all: [], givers: Map() }
  for id in start {
    if not earlier.is_known[id] { links.givers[id] = [] }
  }

  var seen_sums = Set<Size>(), seen_rules = Set<Size>()
  for next in 0..fields.size {
    invariant links.are_for(earlier)

    if next >= links.givers.size { break }
    if effort.is_spent() { return none }
    effort.spend(prices.link_fact)
    fact = copy links.givers.key_at(next)
    for id in earlier.rules.sums.rows_with(fact) {
      if not seen_sums.add(id) { continue }
      facts = earlier.rules.sums.rows[id].entries.keys()
      links.add(facts, facts, earlier, edit effort)
    }

    // A chain of rules only matters as far as its first new secret.
    if fields[fact].is_secret { continue }
    for id in earlier.rules.users[fact] {
      if not seen_rules.add(id) { continue }
      rule = earlier.rules.all[id]
      links.add(rule.inputs, rule.outputs, earlier, edit effort)
    }
  }

  links
}

fn Links.add(edit self, inputs: [Size], outputs: [Size], earlier: Knowledge, edit effort: Effort) {
  proved require are_below(inputs, earlier.is_known.size), are_below(outputs, earlier.is_known.size)
  proved require @are_for(earlier)
  claim @are_for(earlier)

  effort.spend(prices.link_fact * (i128(inputs.size) + outputs.size))
  id = @all.size
  @all.push(Set.of(inputs.filter(fact => not earlier.is_known[fact])))
  for fact in outputs {
    if not earlier.is_known[fact] { @givers.get_or_insert(fact, []).push(id) }
  }
}

pub spec fn Links.are_for(self, knowledge: Knowledge) -> Bool {
  every fact, _ in @givers { fact < knowledge.is_known.size }
}
