// What holds while a review chooses fields for an audience.
part of leaks

spec fn Dataset.are_viewers(self, viewers: [Size], recipient_id: Size) -> Bool {
  every viewer in viewers {
    viewer < @history.recipients.size and @history.sees(viewer, recipient_id)
  }
}

// It has the knowledge of each member. The first is the recipient, and the rest see them.
spec fn Dataset.is_audience(
  self,
  audience: [Knowledge],
  members: [Size],
  recipient_id: Size,
) -> Bool {
  audience.size == members.size
    and members.first() == recipient_id
    and @are_viewers(members, recipient_id)
    and every at, member in members { @is_knowledge_of(audience[at], member) }
}

spec fn Dataset.learns_nothing(self, viewer: Size, sent: [Size]) -> Bool {
  every id: Size { not learns(viewer, sent, id, @schema, @history) }
}

spec fn Dataset.is_harmless(self, recipient_id: Size, sent: [Size]) -> Bool {
  every viewer in 0..@history.recipients.size {
    if @history.sees(Size(viewer), recipient_id) { @learns_nothing(Size(viewer), sent) }
  }
}

// With the refused field too, the recipient or one of their viewers would learn the secret.
spec fn Dataset.is_needed(self, recipient_id: Size, kept: [Size], refusal: Refusal) -> Bool {
  opaque
  refusal.secret < @schema.fields.size
    and @schema.fields[refusal.secret].is_secret
    and any viewer: Size {
      viewer < @history.recipients.size
        and @history.sees(viewer, recipient_id)
        and not knows(viewer, [], refusal.secret, @schema, @history)
        and every set: List<Bool> {
          if holds_all(set, viewer, kept, @schema, @history) and is_in(refusal.field, set) {
            is_in(refusal.secret, set)
          }
        }
    }
}

proof fn knowledge_is_all_known(dataset: Dataset, knowledge: Knowledge, viewer: Size) {
  require dataset.is_knowledge_of(knowledge, viewer)
  claim is_all_known(knowledge.is_known, viewer, [], dataset.schema, dataset.history)
}

proof fn audience_is_protected(
  dataset: Dataset,
  audience: [Knowledge],
  members: [Size],
  recipient_id: Size,
  selection: Selection,
) {
  require dataset.is_audience(audience, members, recipient_id),
    suits(selection, dataset.schema.fields, audience)
  claim every member in members { dataset.learns_nothing(member, selection.kept) }
  claim every refusal in selection.refusals {
    dataset.is_needed(recipient_id, selection.kept, refusal)
  }

  prove every at, member in members { dataset.learns_nothing(member, selection.kept) } by {
    member_learns_nothing(dataset, audience[at], member, selection.kept)
  }

  prove every refusal in selection.refusals {
    every at, member in members {
      if is_justified(refusal, dataset.schema.fields, audience[at], selection.kept) {
        dataset.is_needed(recipient_id, selection.kept, refusal)
      }
    }
  } by {
    justified_is_needed(dataset, audience[at], member, recipient_id, selection.kept, refusal)
  }
}

proof fn member_learns_nothing(dataset: Dataset, earlier: Knowledge, member: Size, kept: [Size]) {
  require dataset.is_knowledge_of(earlier, member)
  require every id, field in dataset.schema.fields {
    if field.is_secret and earlier.leads_to(kept, id) { is_in(id, earlier.is_known) }
  }

  claim dataset.learns_nothing(member, kept)
}

proof fn justified_is_needed(
  dataset: Dataset,
  earlier: Knowledge,
  member: Size,
  recipient_id: Size,
  kept: [Size],
  refusal: Refusal,
) {
  require dataset.is_knowledge_of(earlier, member)
  require member < dataset.history.recipients.size, dataset.history.sees(member, recipient_id)
  claim if is_justified(refusal, dataset.schema.fields, earlier, kept) {
    dataset.is_needed(recipient_id, kept, refusal)
  }
}

proof fn needed_is_not_kept(dataset: Dataset, recipient_id: Size, kept: [Size], refusal: Refusal) {
  require dataset.is_harmless(recipient_id, kept), dataset.is_needed(recipient_id, kept, refusal)
  claim not kept.has(refusal.field)
}
