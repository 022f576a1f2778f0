// Why a member who takes back a field is as they were before it.
part of audience

spec fn Member.can_go_back(self, before: Member, field: Size) -> Bool {
  opaque
  identical(@dangers, before.dangers)
    and identical(@knowledge.rules, before.knowledge.rules)
    and @knowledge.builds_on(before.knowledge, [field])
    and adds_just(before.knowledge.is_known, @verdict.learned, @knowledge.is_known)
}

spec fn Member.has_taken_back(self, before: Member) -> Bool {
  identical(self, Member { ..before, knowledge: @knowledge })
    and identical(@knowledge.rules, before.knowledge.rules)
    and @knowledge.has_origins_of(before.knowledge)
    and every fact, is_known in @knowledge.is_known {
      is_known == (before.knowledge.is_known[fact] and not before.verdict.learned.has(fact))
    }
}

proof fn going_back_restores(
  before: Member,
  during: Member,
  after: Member,
  field: Size,
  fields: [Field],
) {
  require before.is_sound(fields), during.can_go_back(before, field), after.has_taken_back(during)
  claim after.is_sound(fields) and after.knows_as(before)

  prove after.knowledge.is_known == before.knowledge.is_known

  undoing_keeps_explanations(before.knowledge, during.knowledge, after.knowledge, [field])
}
