// Lemmas that carry what's proved about ids over to names.
part of leaks

// The knowledge is just what follows from the releases that are available to the recipient.
spec fn Dataset.is_knowledge_of(self, knowledge: Knowledge, recipient_id: Size) -> Bool {
  identical(knowledge.rules, @schema.rules)
    and knowledge.is_settled()
    and knowledge.is_explained()
    and (every id: Size {
      if knowledge.is_given(id) { @history.is_available(recipient_id, id) }
    })
    and @has_history(knowledge.is_known, recipient_id)
    and every set: List<Bool> {
      if @schema.rules.is_closed(set) and @has_history(set, recipient_id) {
        is_subset(knowledge.is_known, set)
      }
    }
}

// The assessment is about these fields, and says just who would learn what from them.
spec fn Dataset.is_assessment_of(self, assessment: Assessment, fields: [Text]) -> Bool {
  Assessment { recipient_id, requested, earlier, if_sent, exposure, exposed } = assessment
  recipient_id < @history.recipients.size
    and @schema.agree(fields, requested)
    and are_below(exposed, @schema.fields.size)
    and requested.all_distinct(id => id)
    and @is_knowledge_of(earlier, recipient_id)
    and identical(if_sent.rules, @schema.rules)
    and if_sent.is_explained()
    and if_sent.builds_on(earlier, requested)
    and exposure.is_real(recipient_id, requested, @schema, @history)
    and (every id, viewer in exposure.learners {
      id < @schema.fields.size
        and @schema.fields[id].is_secret
        and @would_learn(viewer, recipient_id, fields, id)
        and not @can_work_out(recipient_id, fields, id)
    })
    and every id, field in @schema.fields {
      earlier.is_known[id] == @can_work_out(recipient_id, [], id)
        and if_sent.is_known[id] == @can_work_out(recipient_id, fields, id)
        and exposed.has(id) == (field.is_secret and @would_expose(recipient_id, fields, id))
        and if exposed.has(id) { if_sent.is_known[id] or exposure.learners.has(Size(id)) }
    }
}

proof fn same_meaning(
  dataset: Dataset,
  recipient_id: Size,
  earlier: Knowledge,
  names: [Text],
  ids: [Size],
) {
  require dataset.is_knowledge_of(earlier, recipient_id), dataset.schema.agree(names, ids)
  claim every id in 0..dataset.schema.fields.size {
    dataset.can_work_out(recipient_id, names, id) == earlier.leads_to(ids, id)
  }
}

spec fn Dataset.describes(self, withheld: Withheld, refusal: Refusal) -> Bool {
  refusal.field < @schema.fields.size
    and refusal.secret < @schema.fields.size
    and withheld.field == @schema.fields[refusal.field].name
    and withheld.would_expose == @schema.fields[refusal.secret].name
}

proof fn same_knowledge(dataset: Dataset, names: [Text], ids: [Size]) {
  require dataset.schema.agree(names, ids)
  claim every viewer: Size {
    every id in 0..dataset.schema.fields.size {
      dataset.can_work_out(viewer, names, id)
        == knows(viewer, ids, id, dataset.schema, dataset.history)
    }
  }
}

// A secret would be exposed if the recipient would learn it, or the exposure has a learner for it.
proof fn exposure_is_exact(
  dataset: Dataset,
  recipient_id: Size,
  exposure: Exposure,
  names: [Text],
  ids: [Size],
) {
  require recipient_id < dataset.history.recipients.size, dataset.schema.agree(names, ids)
  require exposure.is_real(recipient_id, ids, dataset.schema, dataset.history)
  require exposure.is_complete(recipient_id, ids, dataset.schema, dataset.history)
  claim every id, viewer in exposure.learners {
    id < dataset.schema.fields.size
      and dataset.schema.fields[id].is_secret
      and dataset.would_learn(viewer, recipient_id, names, id)
      and not dataset.can_work_out(recipient_id, names, id)
  }

  claim every id, field in dataset.schema.fields {
    if field.is_secret {
      dataset.would_expose(recipient_id, names, id)
        == (exposure.learners.has(Size(id))
          or dataset.would_learn(recipient_id, recipient_id, names, id))
    }
  }

  same_knowledge(dataset, names, ids)
  same_knowledge(dataset, [], [])
}

proof fn harmless_is_safe(dataset: Dataset, recipient_id: Size, safe: [Text], kept: [Size]) {
  require dataset.schema.agree(safe, kept), dataset.is_harmless(recipient_id, kept)
  require every id in kept { not dataset.schema.fields[id].is_secret }
  claim dataset.is_safe(recipient_id, safe)

  same_knowledge(dataset, safe, kept)
  same_knowledge(dataset, [], [])
}

proof fn needed_is_necessary(
  dataset: Dataset,
  recipient_id: Size,
  safe: [Text],
  kept: [Size],
  refusal: Refusal,
  withheld: Withheld,
) {
  require dataset.schema.agree(safe, kept), dataset.is_needed(recipient_id, kept, refusal)
  require dataset.describes(withheld, refusal)
  claim dataset.is_necessary(recipient_id, safe, withheld)

  same_knowledge(dataset, [], [])
  prove every set: List<Bool> {
    if dataset.schema.has_names(set, safe + [withheld.field]) {
      are_in(kept, set) and is_in(refusal.field, set)
    }
  }

  prove every viewer: Size {
    if dataset.history.sees(viewer, recipient_id)
        and dataset.can_work_out(recipient_id, [], refusal.secret) {
      dataset.can_work_out(viewer, [], refusal.secret)
    }
  } by {
    viewer_knows_more(viewer, recipient_id, [], dataset.schema, dataset.history)
  }
}

proof fn names_cover(
  dataset: Dataset,
  candidates: [Size],
  selection: Selection,
  safe: [Text],
  withheld: [Withheld],
) {
  require accounts_for(selection.kept, selection.refusals, candidates)
  require dataset.schema.agree(safe, selection.kept), withheld.size == selection.refusals.size
  require every i, refusal in selection.refusals { dataset.describes(withheld[i], refusal) }
  claim every id, field in dataset.schema.fields {
    is_listed(field.name, safe, withheld) == candidates.has(id)
  }
}

proof fn safe_for_everyone(after: Dataset, before: Dataset, recipient_id: Size, sent: [Text]) {
  require recipient_id < before.history.recipients.size, after.remembers(before, recipient_id, sent)
  require before.is_safe(recipient_id, sent)
  claim after.exposes_no_more_than(before)

  prove every other in 0..after.history.recipients.size {
    every id, field in after.schema.fields {
      if field.is_secret and after.can_work_out(Size(other), [], id) {
        before.can_work_out(Size(other), [], id)
      }
    }
  } by {
    history_grows(after, before, recipient_id, sent, Size(other))
  }
}

// What's sent reaches just those who see its recipient.
proof fn history_grows(
  after: Dataset,
  before: Dataset,
  recipient_id: Size,
  sent: [Text],
  other: Size,
) {
  require recipient_id < before.history.recipients.size, after.remembers(before, recipient_id, sent)
  claim every set: List<Bool> {
    if before.has_history(set, other)
        and (not before.history.sharing.follows([other], recipient_id)
          or before.schema.has_names(set, sent)) {
      after.has_history(set, other)
    }
  }
}
