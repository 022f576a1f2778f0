// An audience is what each of several people knows. They all get the fields that are kept, but they
// don't pool what they had before, so a field has to be safe for each of them separately.
part proofs/audience

import ../common/id_sets { are_below, is_in, is_subset }
import ../inference/knowledge { Knowledge, adds_just, undoing_keeps_explanations }
import ../model/schema { Field }
import ./dangers { Dangers, Verdict, exposes }

pub data Member {
  knowledge: Knowledge,
  dangers: Dangers = Dangers.new(),
  // This is about the latest field that reached them. Keeping it here saves a list for each offer.
  verdict: Verdict = Verdict { secret: none, learned: [] },
}

pub type Audience {
  pub readonly fields: [Field],
  // What each member knew before any field was offered.
  pub readonly earlier: [Knowledge],
  pub readonly members: List<Member>,
  // The member who's asked first.
  first: Size = 0,
}
  claim @members.size == @earlier.size and @first < @members.size
  claim every member in @members { member.is_about(@fields) }
  claim every knowledge in @earlier { knowledge.is_known.size == @fields.size }

pub fn Audience.new(fields: [Field], earlier: [Knowledge]) -> Audience {
  proved require not earlier.is_empty()
  proved require every knowledge in earlier { knowledge.is_known.size == fields.size }

  Audience { fields, earlier, members: earlier.map(knowledge => Member { knowledge }) }
}

// Those who are asked before a refuser learn the field and take it back, which can mean a whole
// ledger each time. So it's quicker to start with one who's likely to refuse.
pub fn Audience.ask_first(edit self, member: Size) {
  proved require member < @members.size

  @first = member
}

// Returns the member who's asked in this turn. The first has changed places with the one at 0.
pub fn Audience.asked_in(self, turn: Size) -> Size {
  if turn == 0 { @first } else if turn == @first { 0 } else { turn }
}

// Has every member learn a field, unless it would expose a secret to one of them. Then it returns
// that member, and the rest aren't asked.
pub fn Audience.offer(edit self, field: Size) -> Size? {
  spec before = old @members
  spec was_sound = are_sound(before, old @fields) and not (old @fields)[field].is_secret

  proved require field < @fields.size
  claim identical(self, Audience { ..old self, members: @members })
  claim if result is some(at) {
    at < @members.size and @members[at].verdict.secret is not none
  }

  claim if was_sound { are_sound(@members, @fields) }
  claim if was_sound and result is some(at) and @members[at].verdict.secret is some(secret) {
    exposes(field, secret, @fields, before[at].knowledge)
  }

  claim if was_sound {
    every at, member in @members {
      if result is none {
        member.has_kept(field, before[at], @fields)
      } else {
        member.knows_as(before[at])
      }
    }
  }

  // Changing places twice changes nothing, so `asked_in` also gives each member's turn.
  for turn in 0..@members.size {
    invariant if was_sound { are_sound(@members, @fields) }
    invariant every each, member in @members {
      if @asked_in(each) >= turn {
        identical(member, before[each])
      } else if was_sound {
        member.has_kept(field, before[each], @fields) and member.can_go_back(before[each], field)
      }
    }

    at = @asked_in(turn)
    @members[at].offer(@fields, field)
    if @members[at].verdict.secret is none { continue }
    spec refused = @members
    for undone in 0..turn {
      invariant @members.size == before.size
        and every member in @members { member.is_about(@fields) }
      invariant every each, member in @members {
        if @asked_in(each) >= undone {
          identical(member, refused[each])
        } else if was_sound {
          member.is_sound(@fields) and member.knows_as(before[each])
        }
      }

      other = @asked_in(undone)
      if other >= @members.size { never }  // Without this, `stet add` reports an unproved guard.
      @members[other].take_back()
      prove if was_sound {
        @members[other].is_sound(@fields) and @members[other].knows_as(before[other])
      } by {
        going_back_restores(before[other], refused[other], @members[other], field, @fields)
      }
    }

    return at
  }

  none
}

// Has every member learn the fields, whatever they expose.
pub fn Audience.learn(edit self, fields: [Size]) {
  proved require are_below(fields, @fields.size)
  claim @is_about_the_same(old self)

  for edit member in @members { _ = member.knowledge.learn(fields) }
}

// Undoes some offers, given the facts that each member learned from them.
pub fn Audience.forget(edit self, learned: [List<Size>]) {
  proved require learned.size == @members.size
  proved require every facts in learned { are_below(facts, @fields.size) }
  claim @is_about_the_same(old self)

  for at, facts in learned {
    @members[at].knowledge.forget(facts)
    @members[at].dangers = Dangers.new()
  }

  @first = 0
}

// Returns a count of the steps that the members have taken to solve sums. It wraps.
pub fn Audience.solving_steps(self) -> u64 {
  var steps: u64 = 0
  for member in @members { steps = steps +% member.knowledge.solving_steps() }
  steps
}

fn Member.offer(edit self, fields: [Field], field: Size) {
  spec was_sound = (old self).is_sound(fields) and not fields[field].is_secret

  proved require @is_about(fields), field < fields.size
  claim @is_about(fields) and if was_sound { @is_sound(fields) }
  claim if was_sound and @verdict.secret is some(secret) {
    @knows_as(old self) and exposes(field, secret, fields, old @knowledge)
  }

  claim if was_sound and @verdict.secret is none {
    @has_kept(field, old self, fields) and @can_go_back(old self, field)
  }

  @verdict = @dangers.offer(fields, edit @knowledge, field)
}

// Forgets the latest field, which was kept.
fn Member.take_back(edit self) {
  proved require are_below(@verdict.learned, @knowledge.is_known.size)
  claim @has_taken_back(old self)

  @knowledge.forget(@verdict.learned)
}

pub spec fn Audience.is_about_the_same(self, other: Audience) -> Bool {
  identical(@fields, other.fields) and identical(@earlier, other.earlier)
}

pub spec fn Member.is_about(self, fields: [Field]) -> Bool {
  @knowledge.is_known.size == fields.size
    and are_below(@verdict.learned, fields.size)
    and every route in @verdict.routes {
      route.to < fields.size and are_below(route.helpers, fields.size)
    }
}

pub spec fn are_sound(members: [Member], fields: [Field]) -> Bool {
  every member in members { member.is_sound(fields) }
}

pub spec fn Member.is_sound(self, fields: [Field]) -> Bool { @dangers.are_real(fields, @knowledge) }

pub spec fn Member.knows_as(self, before: Member) -> Bool {
  identical(@knowledge.rules, before.knowledge.rules)
    and @knowledge.is_known == before.knowledge.is_known
}

// The member has learned just the field and what follows from it, and that includes no secret.
pub spec fn Member.has_kept(self, field: Size, before: Member, fields: [Field]) -> Bool {
  identical(@knowledge.rules, before.knowledge.rules)
    and is_subset(before.knowledge.is_known, @knowledge.is_known)
    and is_in(field, @knowledge.is_known)
    and @knowledge.is_implied_by(before.knowledge.is_known, [field])
    and every id, each in fields {
      if each.is_secret and is_in(id, @knowledge.is_known) { is_in(id, before.knowledge.is_known) }
    }
}
