// The parts of a review that protect secrets from those who see its recipient.
part of leaks

type Choice { selection: Selection, is_cheapest: Bool }

// Chooses candidates that are safe for the recipient and for all of their viewers. `at_risk` has
// viewers to start with, and only affects how soon that's done.
//
// Each member of the audience takes a copy of the dataset, and a choice that suits a few viewers
// usually suits the rest. So a viewer only joins if they'd learn a secret from the latest choice.
// The audience may double each time, which keeps the rounds few. A choice that's the cheapest for
// some viewers and is safe for them all is the cheapest for them all.
fn Dataset.choose(
  self,
  recipient: Size,
  take earlier: Knowledge,
  candidates: [Size],
  take at_risk: List<Size>,
  effort: Size,
) -> Choice {
  var audience: List<Knowledge> = [earlier], joined = Set<Size>()
  loop {
    decreases @history.recipients.size - joined.size

    for viewer in at_risk.first_items(audience.size) {
      joined.add(viewer)
      audience.push(@knowledge_of(viewer))
    }

    proposal = propose(@schema.fields, audience, candidates, effort)
    order = candidates.sorted_by(id => proposal.withheld.has(id))
    selection = select(@schema.fields, audience, order)
    at_risk = exposure_of(@schema, @history, recipient, audience[0], selection.kept).viewers
    if at_risk.is_empty() {
      return Choice { selection, is_cheapest: proposal.is_cheapest }
    }
  }
}

// How a viewer would work out some secrets that the recipient wouldn't.
type Explanation { viewer: Text, derivations: Derivations }

Explanation is Equal

// The secrets that one viewer would learn share an explanation.
type Explanations = Map<Text, Frozen<Explanation>>

// `learners` has a viewer for each secret.
fn Dataset.explain(self, learners: Map<Size, Size>, requested: [Size]) -> Explanations {
  var explanations = Explanations()
  for viewer, secrets in learners.keys().group_by(secret => learners[secret]) {
    earlier = @knowledge_of(viewer)
    derivations = Derivations.new(@schema, @history, viewer, earlier.extended(requested), secrets)
    explanation = Frozen.of(Explanation { viewer: @history.recipients[viewer].name, derivations })
    for name in @schema.names_of(secrets) { explanations[name] = explanation }
  }

  explanations
}
