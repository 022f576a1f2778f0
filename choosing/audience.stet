// An audience is what each of several people knows. They all get the fields that are kept, but they
// don't pool what they had before, so a field has to be safe for each of them separately.
import ../inference/knowledge { Knowledge }
import ../model/schema { Field }
import ./dangers { Dangers, Verdict }

// Has every member learn a field, unless it would expose a secret to one of them. Returns each
// member's verdict, as far as the first that refuses it.
pub fn offer_to_all(
  fields: [Field],
  edit audience: List<Knowledge>,
  edit dangers: List<Dangers>,
  field: Size,
) -> List<Verdict> {
  var verdicts = List<Verdict>()
  for member in 0..audience.size {
    verdicts.push(dangers[member].offer(fields, edit audience[member], field))
    if verdicts[member].secret is none { continue }
    for other in 0..member { audience[other].forget(verdicts[other].learned) }
    break
  }

  verdicts
}

// Returns a count of the steps that the members have taken to solve sums. It wraps.
pub fn solving_steps(audience: [Knowledge]) -> u64 {
  var steps: u64 = 0
  for knowledge in audience { steps = steps +% knowledge.solving_steps() }
  steps
}
