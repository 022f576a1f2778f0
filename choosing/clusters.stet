// Splits the candidates into clusters that can be decided apart, since no chain to a secret uses
// fields from two of them. A hundred small searches are far quicker than one that combines them.
import graph { UnionFind }
import ../common/id_sets { are_below, fits_below }
import ../inference/knowledge { Knowledge }
import ../inference/rules { Rule }
import ../model/schema { Field }
import ./selection { are_fields, are_fields_for_all }

// Joins the clusters that the members of an audience have, wherever they share a candidate.
pub fn clusters_for_all(
  fields: [Field],
  earlier: [Knowledge],
  candidates: [Size],
) -> List<List<Size>> {
  proved require are_fields_for_all(candidates, fields, earlier), candidates.all_distinct(id => id)
  claim every cluster in result {
    not cluster.is_empty() and cluster.all_distinct(id => id) and are_below(cluster, fields.size)
  }

  if earlier is [only] { return clusters(fields, only, candidates) }

  var relevant = Set<Size>(), joined = UnionFind.new()
  for knowledge in earlier {
    for cluster in clusters(fields, knowledge, candidates) {
      relevant.extend(cluster)
      for id in cluster { _ = joined.union(id, cluster[0]) }
    }
  }

  grouped(candidates.filter(id => relevant.has(id)), joined.labels(fields.size))
}

// A candidate that's already known, or that's on no chain to a secret, is in no cluster.
pub fn clusters(fields: [Field], earlier: Knowledge, candidates: [Size]) -> List<List<Size>> {
  proved require are_fields(candidates, fields, earlier), candidates.all_distinct(id => id)
  claim every cluster in result {
    not cluster.is_empty()
      and cluster.all_distinct(id => id)
      and are_fields(cluster, fields, earlier)
  }

  var if_sent = copy earlier
  learned = if_sent.learn(candidates)

  // A chain only matters as far as its first new secret, so a secret is never a link in one.
  is_link = List.filled_by(fields.size, id => {
    if_sent.is_known[id] and not earlier.is_known[id] and not fields[id].is_secret
  })

  rules = earlier.rules.all
  var makers = List.filled(fields.size, List<Size>())
  for id, rule in rules {
    invariant every ids in makers { are_below(ids, rules.size) }

    if rule.inputs.count(input => is_link[input] or earlier.is_known[input]) < rule.needed {
      continue
    }

    for output in rule.outputs { makers[output].push(id) }
  }

  // This walks back from the secrets, and joins the fields that meet at each rule to the one that
  // first led there.
  var relevant = Set.of(learned.filter(id => fields[id].is_secret)), next = 0
  var reached_from = Map<Size, Size>(), joined = UnionFind.new()
  var visited_sums = Set<Size>()
  while next < relevant.size {
    invariant every id in relevant { id < fields.size }
    invariant every _, first in reached_from { first < fields.size }

    // Each field is visited at most once.
    proof fits_below(relevant, fields.size)
    if next >= fields.size { never }
    field = copy relevant.key_at(next)
    next += 1
    for id in makers[field] {
      if reached_from.get(id) is some(first) {
        _ = joined.union(field, first)
        continue
      }

      reached_from[id] = field
      for input in links_into(rules[id], is_link) {
        _ = joined.union(input, field)
        relevant.add(input)
      }
    }

    // Sums are solved together through any field that isn't known yet, even one that's secret or is
    // never learned. So each sum joins all such fields in it.
    for id in earlier.rules.sums.rows_with(field) {
      if not visited_sums.add(id) { continue }
      for other in unknown_in_sum(id, earlier) {
        _ = joined.union(other, field)
        relevant.add(other)
      }
    }
  }

  grouped(candidates.filter(id => relevant.has(id)), joined.labels(fields.size))
}

fn links_into(rule: Rule, is_link: [Bool]) -> List<Size> {
  proved require are_below(rule.inputs, is_link.size)
  claim are_below(result, is_link.size)

  rule.inputs.filter(input => is_link[input])
}

fn unknown_in_sum(id: Size, knowledge: Knowledge) -> List<Size> {
  proved require id < knowledge.rules.sums.rows.size
  claim are_below(result, knowledge.is_known.size)

  knowledge.rules.sums.rows[id].entries.keys().filter(field => not knowledge.is_known[field])
}

fn grouped(members: [Size], labels: [Size]) -> List<List<Size>> {
  proved require members.all_distinct(id => id), are_below(members, labels.size)
  claim every group in result {
    not group.is_empty() and group.all_distinct(id => id) and are_below(group, labels.size)
  }

  members.group_by(id => labels[id]).values()
}
