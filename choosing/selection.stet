// Decides which fields to release, by trying them one at a time.
//
// The order only affects the cost. In any order, the fields that are kept reveal no secret, and
// each of the others would.
import ../inference/knowledge { Knowledge }
import ../model/schema { Field }

// A field that's withheld, and a secret that it would expose.
pub data Refusal { field: Size, secret: Size }

// Both lists are in the order of the fields' ids.
pub data Selection { kept: List<Size>, refusals: List<Refusal> }

// Keeps each candidate that reveals no new secret beside what's known and what was kept before it.
pub fn select(fields: [Field], take earlier: Knowledge, candidates: [Size]) -> Selection {
  var knowledge = earlier, kept = List<Size>(), refusals = List<Refusal>()
  for field in candidates {
    learned = knowledge.learn([field])
    if first_secret(fields, learned) is some(secret) {
      knowledge.forget(learned)
      refusals.push(Refusal { field, secret })
    } else {
      kept.push(field)
    }
  }

  kept.sort()
  refusals.sort_by(refusal => refusal.field)
  Selection { kept, refusals }
}

pub fn first_secret(fields: [Field], ids: [Size]) -> Size? {
  ids.first_where(id => fields[id].is_secret)
}
