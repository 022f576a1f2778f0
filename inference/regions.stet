// Splits the facts that aren't known into regions, which no rule or sum runs between. Learning a
// fact in one region can then give nothing in another.
import graph { UnionFind }
import ./rules { Rules, are_below }

// Returns a label for each fact, which is the same for those of one region.
pub fn regions_of(rules: Rules, is_known: [Bool]) -> List<Size> {
  proved require is_known.size == rules.users.size, is_known.size <= 1 << 32
  claim result.size == is_known.size

  var joined = UnionFind.new()
  for rule in rules.all {
    join_unknown(edit joined, rule.inputs + rule.outputs, is_known)
  }

  for sum in rules.sums.rows { join_unknown(edit joined, sum.entries.keys(), is_known) }
  joined.labels(is_known.size)
}

fn join_unknown(edit joined: UnionFind, facts: [Size], is_known: [Bool]) {
  proved require are_below(facts, is_known.size), is_known.size <= 1 << 32

  first = facts.first_where(fact => not is_known[fact]) else return
  for fact in facts {
    if not is_known[fact] { _ = joined.union(fact, first) }
  }
}
