// Lemmas that carry what's proved about ids over to names.
part of leaks

// The knowledge is just what follows from the releases that are available to the recipient.
spec fn Dataset.is_knowledge_of(self, knowledge: Knowledge, recipient: Size) -> Bool {
  identical(knowledge.rules, @schema.rules)
    and knowledge.is_settled()
    and knowledge.is_explained()
    and (every id: Size {
      if knowledge.is_given(id) { @history.is_available(recipient, id) }
    })
    and @has_history(knowledge.is_known, recipient)
    and every set: List<Bool> {
      if @schema.rules.is_closed(set) and @has_history(set, recipient) {
        is_subset(knowledge.is_known, set)
      }
    }
}

proof fn same_meaning(
  dataset: Dataset,
  recipient: Size,
  earlier: Knowledge,
  names: [Text],
  ids: [Size],
) {
  require dataset.is_knowledge_of(earlier, recipient), dataset.schema.agree(names, ids)
  claim every id in 0..dataset.schema.fields.size {
    dataset.can_work_out(recipient, names, id) == earlier.leads_to(ids, id)
  }
}

spec fn Dataset.describes(self, withheld: Withheld, refusal: Refusal) -> Bool {
  refusal.field < @schema.fields.size
    and refusal.secret < @schema.fields.size
    and withheld.field == @schema.fields[refusal.field].name
    and withheld.would_expose == @schema.fields[refusal.secret].name
}

proof fn justified_is_necessary(
  dataset: Dataset,
  recipient: Size,
  earlier: Knowledge,
  safe: [Text],
  kept: [Size],
  refusal: Refusal,
  withheld: Withheld,
) {
  require dataset.is_knowledge_of(earlier, recipient), dataset.schema.agree(safe, kept)
  require is_justified(refusal, dataset.schema.fields, earlier, kept),
    dataset.describes(withheld, refusal)
  claim dataset.is_necessary(recipient, safe, withheld)
}

proof fn names_cover(
  dataset: Dataset,
  candidates: [Size],
  selection: Selection,
  safe: [Text],
  withheld: [Withheld],
) {
  require accounts_for(selection.kept, selection.refusals, candidates)
  require dataset.schema.agree(safe, selection.kept), withheld.size == selection.refusals.size
  require every i, refusal in selection.refusals { dataset.describes(withheld[i], refusal) }
  claim every id, field in dataset.schema.fields {
    is_listed(field.name, safe, withheld) == candidates.has(id)
  }
}

proof fn safe_for_everyone(after: Dataset, before: Dataset, recipient: Size, sent: [Text]) {
  require recipient < before.history.recipients.size, after.remembers(before, recipient, sent)
  require before.is_safe(recipient, sent)
  claim after.exposes_no_more_than(before)

  prove every other in 0..after.history.recipients.size {
    every id, field in after.schema.fields {
      if field.is_secret and after.can_work_out(Size(other), [], id) {
        before.can_work_out(Size(other), [], id)
      }
    }
  } by {
    linked_have_the_same(before.history, Size(other), recipient)
    history_grows(after, before, recipient, sent, Size(other))
  }
}

// What's sent reaches just those who are linked to its recipient.
proof fn history_grows(
  after: Dataset,
  before: Dataset,
  recipient: Size,
  sent: [Text],
  other: Size,
) {
  require recipient < before.history.recipients.size, after.remembers(before, recipient, sent)
  claim every set: List<Bool> {
    if before.has_history(set, other)
        and (not before.history.sharing.follows([other], recipient)
          or before.schema.has_names(set, sent)) {
      after.has_history(set, other)
    }
  }
}
