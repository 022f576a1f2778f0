// An audience is what each of several people knows. They all get the fields that are kept, but they
// don't pool what they had before, so a field has to be safe for each of them separately.
import ../inference/knowledge { Knowledge }
import ../model/schema { Field }
import ./dangers { Dangers, Verdict }

pub data Member {
  knowledge: Knowledge,
  dangers: Dangers = Dangers.new(),
  // This is about the latest field that reached them. Keeping it here saves a list for each offer.
  verdict: Verdict = Verdict { secret: none, learned: [] },
}

pub fn audience_of(earlier: [Knowledge]) -> List<Member> {
  earlier.map(knowledge => Member { knowledge })
}

// Has every member learn a field, unless it would expose a secret to one of them. Then it returns
// the first such member, and the rest aren't asked.
pub fn offer_to_all(fields: [Field], edit audience: List<Member>, field: Size) -> Size? {
  for at in 0..audience.size {
    edit member = audience[at]
    member.verdict = member.dangers.offer(fields, edit member.knowledge, field)
    if member.verdict.secret is none { continue }
    for edit other in audience[..at] { other.knowledge.forget(other.verdict.learned) }
    return at
  }

  none
}

// Returns a count of the steps that the members have taken to solve sums. It wraps.
pub fn solving_steps(audience: [Member]) -> u64 {
  var steps: u64 = 0
  for member in audience { steps = steps +% member.knowledge.solving_steps() }
  steps
}
