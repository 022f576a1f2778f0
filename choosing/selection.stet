// Decides which fields to release, by trying them one at a time.
//
// The order only affects the cost. In any order, the fields that are kept reveal no secret, and
// each of the others would.
import ../common/id_sets { are_below, are_in, is_in, is_subset }
import ../inference/knowledge { Knowledge }
import ../model/schema { Field }
import ./audience { Audience, are_sound }

// A field that's withheld, and a secret that it would expose.
pub data Refusal { field: Size, secret: Size }

// Both lists are in the order of the fields' ids.
pub data Selection { kept: List<Size>, refusals: List<Refusal> }

// Keeps each candidate that reveals no new secret to any member of the audience, beside what they
// know and what was kept before it.
pub fn select(fields: [Field], earlier: [Knowledge], candidates: [Size]) -> Selection {
  proved require every each in earlier { each.is_settled() and each.is_explained() }
  proved require are_fields_for_all(candidates, fields, earlier), not earlier.is_empty()
  proved require every id in candidates { not fields[id].is_secret }

  claim suits(result, fields, earlier)
  claim accounts_for(result.kept, result.refusals, candidates)

  var audience = Audience.new(fields, earlier), kept = List<Size>(), refusals = List<Refusal>()
  for field in candidates {
    invariant identical(audience.fields, fields) and audience.members.size == earlier.size
    invariant are_sound(audience.members, fields)
    invariant every at, member in audience.members {
      has_learned_safely(member.knowledge, earlier[at], kept, fields)
    }

    // Keeping more fields can't make an earlier refusal needless, so one pass is enough.
    invariant every refusal in refusals {
      any each in earlier { is_justified(refusal, fields, each, kept) }
    }

    if audience.offer(field) is some(at) {
      refusals.push(Refusal { field, secret: audience.members[at].verdict.secret else never })
    } else {
      kept.push(field)
    }
  }

  kept.sort()
  refusals.sort_by(refusal => refusal.field)
  Selection { kept, refusals }
}

// The knowledge is about these fields, and each id is one of theirs. A Map can hold the names of
// no more fields than this, which is also UnionFind's limit.
pub spec fn are_fields(ids: [Size], fields: [Field], knowledge: Knowledge) -> Bool {
  knowledge.is_known.size == fields.size and fields.size <= 1 << 32 and are_below(ids, fields.size)
}

pub spec fn are_fields_for_all(ids: [Size], fields: [Field], audience: [Knowledge]) -> Bool {
  fields.size <= 1 << 32
    and are_below(ids, fields.size)
    and every knowledge in audience { knowledge.is_known.size == fields.size }
}

// What's kept leads no member to a new secret, and each refused field would lead one of them to it.
pub spec fn suits(selection: Selection, fields: [Field], audience: [Knowledge]) -> Bool {
  (every each in audience {
    every id, field in fields {
      if field.is_secret and each.leads_to(selection.kept, id) { is_in(id, each.is_known) }
    }
  })
    and every refusal in selection.refusals {
      any each in audience { is_justified(refusal, fields, each, selection.kept) }
    }
}

// Adding the refused field to the kept ones leads to a secret that wasn't known.
pub spec fn is_justified(
  refusal: Refusal,
  fields: [Field],
  earlier: Knowledge,
  kept: [Size],
) -> Bool {
  refusal.secret < fields.size
    and fields[refusal.secret].is_secret
    and not is_in(refusal.secret, earlier.is_known)
    and every set: List<Bool> {
      if earlier.rules.is_closed(set)
          and is_subset(earlier.is_known, set)
          and are_in(kept, set)
          and is_in(refusal.field, set) {
        is_in(refusal.secret, set)
      }
    }
}

// Each candidate is kept or refused, and nothing else is.
pub spec fn accounts_for(kept: [Size], refusals: [Refusal], candidates: [Size]) -> Bool {
  (every id in kept { candidates.has(id) })
    and (every refusal in refusals { candidates.has(refusal.field) })
    and every id in candidates {
      kept.has(id) or any refusal in refusals { refusal.field == id }
    }
}

// The knowledge is what follows from the kept fields and what was known, and has no new secret.
spec fn has_learned_safely(
  knowledge: Knowledge,
  earlier: Knowledge,
  kept: [Size],
  fields: [Field],
) -> Bool {
  identical(knowledge.rules, earlier.rules)
    and is_subset(earlier.is_known, knowledge.is_known)
    and are_in(kept, knowledge.is_known)
    and knowledge.is_implied_by(earlier.is_known, kept)
    and every id, field in fields {
      if field.is_secret and is_in(id, knowledge.is_known) { is_in(id, earlier.is_known) }
    }
}
