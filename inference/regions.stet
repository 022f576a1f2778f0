// Splits the facts that aren't known into regions, which no rule or sum runs between. Learning a
// fact in one region can then give nothing in another.
part proofs/regions

import graph { UnionFind }
import ../algebra/sums { Shift, can_vary, fix_nothing_more, keeps_true, leaves_alone }
import ../algebra/vector { Vector, dot_of_none, dot_of_same }
import ../common/id_sets { are_below, are_in, count_in, is_in, is_subset }
import ./rules { Rule, Rules, is_obeyed }

// Returns a label for each fact, which is the same for those of one region.
pub fn regions_of(rules: Rules, is_known: [Bool]) -> List<Size> {
  proved require is_known.size == rules.users.size, is_known.size <= 1 << 32
  claim are_regions(result, rules, is_known)

  var joined = UnionFind.new()
  for at, rule in rules.all {
    invariant every done in rules.all[..at] {
      are_joined(done.inputs + done.outputs, joined, is_known)
    }

    join_unknown(edit joined, rule.inputs + rule.outputs, is_known)
  }

  for at, sum in rules.sums.rows {
    invariant every rule in rules.all { are_joined(rule.inputs + rule.outputs, joined, is_known) }
    invariant every done in rules.sums.rows[..at] {
      are_joined(done.entries.keys(), joined, is_known)
    }

    join_unknown(edit joined, sum.entries.keys(), is_known)
  }

  joined.labels(is_known.size)
}

fn join_unknown(edit joined: UnionFind, facts: [Size], is_known: [Bool]) {
  proved require are_below(facts, is_known.size), is_known.size <= 1 << 32
  claim are_joined(facts, joined, is_known) and keeps_joined(joined, old joined)

  first = facts.first_where(fact => not is_known[fact]) else return
  for fact in facts {
    if not is_known[fact] { _ = joined.union(fact, first) }
  }
}

// The unknown facts of each rule have one label, and so do those of each sum.
pub spec fn are_regions(labels: [Size], rules: Rules, is_known: [Bool]) -> Bool {
  labels.size == rules.users.size
    and is_known.size == labels.size
    and (every rule in rules.all { have_one_label(rule.inputs + rule.outputs, labels, is_known) })
    and every sum in rules.sums.rows { have_one_label(sum.entries.keys(), labels, is_known) }
}
