// The part of a review that protects secrets from those who see its recipient.
part of leaks

type Choice { selection: Selection, is_cheapest: Bool }

// Chooses candidates that are safe for the recipient and for all of their viewers. `at_risk` has
// viewers to start with, and needn't have them all.
//
// Each member of the audience takes a copy of the dataset, and a choice that suits a few viewers
// usually suits the rest. So a viewer only joins if they'd learn a secret from the latest choice.
// A choice that's the cheapest for some viewers and is safe for them all is the cheapest for them
// all.
//
// The audience at most doubles in each round.
fn Dataset.choose(
  self,
  recipient_id: Size,
  take earlier: Knowledge,
  candidates: [Size],
  take at_risk: List<Size>,
  effort: Size,
) -> Choice {
  proved require @is_knowledge_of(earlier, recipient_id),
    recipient_id < @history.recipients.size,
    @are_viewers(at_risk, recipient_id)
  proved require candidates.all_distinct(id => id)
  proved require every id in candidates {
    id < @schema.fields.size and not @schema.fields[id].is_secret
  }

  claim accounts_for(result.selection.kept, result.selection.refusals, candidates)
  claim @is_harmless(recipient_id, result.selection.kept)
  claim every refusal in result.selection.refusals {
    refusal.secret < @schema.fields.size
      and @is_needed(recipient_id, result.selection.kept, refusal)
  }

  var audience: List<Knowledge> = [earlier], members = Set<Size>()
  members.add(recipient_id)
  var budget = Budget.new(effort), previous = Set<Size>()
  recipient_count = @history.recipients.size
  for round in 0..recipient_count + 1 {
    invariant @is_audience(audience, members.keys(), recipient_id)
      and @are_viewers(at_risk, recipient_id)
    invariant members.size > round
      or (members.size == round and at_risk.first() is some(viewer) and not members.has(viewer))

    var allowance = budget.start_round(audience.size, at_risk.size)
    @enlarge(
      edit audience,
      edit members,
      at_risk.first_items(audience.size),
      proof_only(recipient_id),
    )
    choice = @choose_for(audience, candidates, previous, edit allowance)
    kept = choice.selection.kept
    proof audience_is_protected(self, audience, members.keys(), recipient_id, choice.selection)
    proof knowledge_is_all_known(self, audience[0], recipient_id)
    exposure = exposure_of(@schema, @history, recipient_id, audience[0], kept)
    if exposure.viewers.is_empty() { return choice }
    at_risk = exposure.viewers
    previous = Set.of(choice.selection.refusals.map(refusal => refusal.field))
    budget.end_round(allowance, audience.size, @schema.fields.size, recipient_count)
  }

  proof fits_below(members, recipient_count)
  never  // Each round but the first adds a viewer.
}

fn Dataset.enlarge(
  self,
  edit audience: List<Knowledge>,
  edit members: Set<Size>,
  viewers: [Size],
  recipient_id: ProofOnly<Size>,
) {
  from self
  proved require @is_audience(audience, members.keys(), recipient_id),
    @are_viewers(viewers, recipient_id)
  claim @is_audience(audience, members.keys(), recipient_id) and members.size >= old members.size
  claim if viewers.first() is some(viewer) and not (old members).has(viewer) {
    members.size > old members.size
  }

  for at, viewer in viewers {
    invariant members.size >= old members.size and (at > 0 or identical(members, old members))
    invariant at == 0 or (old members).has(viewers[0]) or members.size > old members.size

    if members.add(viewer) { audience.push(@knowledge_of(viewer)) }
  }
}

fn Dataset.choose_for(
  self,
  audience: [Knowledge],
  candidates: [Size],
  previous: Set<Size>,
  edit allowance: Allowance,
) -> Choice {
  proved require every each in audience {
    identical(each.rules, @schema.rules) and each.is_settled() and each.is_explained()
  }

  proved require not audience.is_empty(), candidates.all_distinct(id => id)
  proved require every id in candidates {
    id < @schema.fields.size and not @schema.fields[id].is_secret
  }

  claim accounts_for(result.selection.kept, result.selection.refusals, candidates)
  claim suits(result.selection, @schema.fields, audience)

  proposal = propose(@schema.fields, audience, candidates, previous, edit allowance)
  order = candidates.sorted_by(id => proposal.withheld.has(id))
  Choice { selection: select(@schema.fields, audience, order), is_cheapest: proposal.is_cheapest }
}
