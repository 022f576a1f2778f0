// An audience is what each of several people knows. They all get the fields that are kept, but they
// don't pool what they had before, so a field has to be safe for each of them separately.
part proofs/audience

import ../common/id_sets { are_below, is_in, is_subset }
import ../inference/knowledge { Knowledge, adds_just, undoing_keeps_explanations }
import ../model/schema { Field }
import ./dangers { Dangers, Verdict, exposes }

pub data Member {
  knowledge: Knowledge,
  dangers: Dangers = Dangers.new(),
  // This is about the latest field that reached them. Keeping it here saves a list for each offer.
  verdict: Verdict = Verdict { secret: none, learned: [] },
}

pub fn audience_of(earlier: [Knowledge]) -> List<Member> {
  earlier.map(knowledge => Member { knowledge })
}

// Has every member learn a field, unless it would expose a secret to one of them. Then it returns
// the first such member, and the rest aren't asked.
pub fn offer_to_all(fields: [Field], edit audience: List<Member>, field: Size) -> Size? {
  spec before = old audience
  spec was_sound = are_sound(before, fields) and not fields[field].is_secret

  proved require are_members(audience, fields), field < fields.size
  claim audience.size == before.size and are_members(audience, fields)
  claim if result is some(at) {
    at < audience.size and audience[at].verdict.secret is not none
  }

  claim if was_sound { are_sound(audience, fields) }
  claim if was_sound and result is some(at) and audience[at].verdict.secret is some(secret) {
    exposes(field, secret, fields, before[at].knowledge)
  }

  claim if was_sound {
    every at, member in audience {
      if result is none {
        member.has_kept(field, before[at], fields)
      } else {
        member.knows_as(before[at])
      }
    }
  }

  for at in 0..audience.size {
    invariant audience.size == before.size and are_members(audience, fields)
    invariant every later in at..audience.size { identical(audience[later], before[later]) }
    invariant if was_sound { are_sound(audience, fields) }
    invariant if was_sound {
      every done in 0..at {
        audience[done].has_kept(field, before[done], fields)
          and audience[done].can_go_back(before[done], field)
      }
    }

    audience[at].offer(fields, field)
    if audience[at].verdict.secret is none { continue }
    spec refused = audience
    for other in 0..at {
      invariant every later in other..audience.size { identical(audience[later], refused[later]) }
      invariant if was_sound {
        every done in 0..other { audience[done].knows_as(before[done]) }
      }

      audience[other].take_back()
      prove if was_sound {
        audience[other].is_sound(fields) and audience[other].knows_as(before[other])
      } by {
        going_back_restores(before[other], refused[other], audience[other], field, fields)
      }
    }

    return at
  }

  none
}

fn Member.offer(edit self, fields: [Field], field: Size) {
  spec was_sound = (old self).is_sound(fields) and not fields[field].is_secret

  proved require @is_about(fields), field < fields.size
  claim @is_about(fields) and if was_sound { @is_sound(fields) }
  claim if was_sound and @verdict.secret is some(secret) {
    @knows_as(old self) and exposes(field, secret, fields, old @knowledge)
  }

  claim if was_sound and @verdict.secret is none {
    @has_kept(field, old self, fields) and @can_go_back(old self, field)
  }

  @verdict = @dangers.offer(fields, edit @knowledge, field)
}

// Forgets the latest field, which was kept.
fn Member.take_back(edit self) {
  proved require are_below(@verdict.learned, @knowledge.is_known.size)
  claim @has_taken_back(old self)

  @knowledge.forget(@verdict.learned)
}

// Returns a count of the steps that the members have taken to solve sums. It wraps.
pub fn solving_steps(audience: [Member]) -> u64 {
  var steps: u64 = 0
  for member in audience { steps = steps +% member.knowledge.solving_steps() }
  steps
}

pub spec fn are_members(audience: [Member], fields: [Field]) -> Bool {
  every member in audience { member.is_about(fields) }
}

pub spec fn Member.is_about(self, fields: [Field]) -> Bool {
  @knowledge.is_known.size == fields.size
    and are_below(@verdict.learned, fields.size)
    and every route in @verdict.routes {
      route.to < fields.size and are_below(route.helpers, fields.size)
    }
}

pub spec fn are_sound(audience: [Member], fields: [Field]) -> Bool {
  every member in audience { member.is_sound(fields) }
}

pub spec fn Member.is_sound(self, fields: [Field]) -> Bool { @dangers.are_real(fields, @knowledge) }

pub spec fn Member.knows_as(self, before: Member) -> Bool {
  identical(@knowledge.rules, before.knowledge.rules)
    and @knowledge.is_known == before.knowledge.is_known
}

// The member has learned just the field and what follows from it, and that includes no secret.
pub spec fn Member.has_kept(self, field: Size, before: Member, fields: [Field]) -> Bool {
  identical(@knowledge.rules, before.knowledge.rules)
    and is_subset(before.knowledge.is_known, @knowledge.is_known)
    and is_in(field, @knowledge.is_known)
    and @knowledge.is_implied_by(before.knowledge.is_known, [field])
    and every id, each in fields {
      if each.is_secret and is_in(id, @knowledge.is_known) { is_in(id, before.knowledge.is_known) }
    }
}
