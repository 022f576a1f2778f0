// Works out the derivations that a review keeps, and whose they are.
part of leaks

type Explanations {
  // For each secret that the recipient wouldn't learn, the viewer who would.
  learners: Map<Text, Text>,
  // Each of those viewers' derivations, by name. The recipient's own are under none.
  derivations: Map<Text?, Derivations>,
}

Explanations is Equal

fn Explanations.derivation(self, secret: Str) -> Derivation? {
  claim (result is not none) == @covers(secret)
  claim if result is some(derivation) { derivation.leads_to(secret) }
  claim if result is some(derivation) {
    every step in derivation.steps { @has_step(step, secret) }
  }

  (try @derivations.get(@learner_of(secret))).of_secret(secret)
}

fn Explanations.learner_of(self, secret: Str) -> Text? { @learners.get(secret) }

// `request` names the requested fields, for the claims.
fn Dataset.explain(self, assessment: Assessment, request: [Text]) -> Explanations {
  proved require @is_assessment_of(assessment, request)
  claim @are_explanations(result, assessment, request)

  learners = assessment.exposure.learners
  var derivations = @derivations_for_viewers(learners, assessment.requested, request)
  derivations[none] = @own_derivations(assessment, request)
  explanations = Explanations { learners: @name_learners(learners), derivations }
  proof parts_explain(self, explanations, assessment, request)
  explanations
}

fn Dataset.own_derivations(self, assessment: Assessment, request: [Text]) -> Derivations {
  proved require @is_assessment_of(assessment, request)
  claim @are_own(result, assessment, request)

  if_sent = assessment.if_sent
  prove every id in 0..@schema.fields.size {
    rests_on(id, if_sent, @schema, @history, assessment.recipient_id, request)
  }

  prove every id in 0..@schema.fields.size {
    if assessment.earlier.is_known[id] {
      rests_on(id, if_sent, @schema, @history, assessment.recipient_id, [])
    }
  }

  secrets = @schema.secrets().filter(id => if_sent.is_known[id])
  Derivations.new(@schema, @history, assessment.recipient_id, if_sent, secrets)
}

// `learners` has a viewer for each secret.
fn Dataset.derivations_for_viewers(
  self,
  learners: Map<Size, Size>,
  requested: [Size],
  request: [Text],
) -> Map<Text?, Derivations> {
  proved require @schema.agree(request, requested)
  proved require every id, viewer in learners {
    id < @schema.fields.size
      and viewer < @history.recipients.size
      and knows(viewer, requested, id, @schema, @history)
  }

  claim every id, viewer in learners { @derive_for(result, id, viewer, request) }

  var derivations = Map<Text?, Derivations>()
  groups = learners.keys().group_by(secret => learners[secret])
  for viewer, secrets in groups {
    invariant every id, learner in learners {
      _rest.has(learner) or @derive_for(derivations, id, learner, request)
    }

    prove every id in secrets { learners.get(id) == viewer }
    derivations[@history.recipients[viewer].name] =
      @derivations_for(viewer, secrets, requested, request)
  }

  derivations
}

fn Dataset.derivations_for(
  self,
  viewer: Size,
  secrets: [Size],
  requested: [Size],
  request: [Text],
) -> Derivations {
  proved require viewer < @history.recipients.size, are_below(secrets, @schema.fields.size)
  proved require are_below(requested, @schema.fields.size), @schema.agree(request, requested)
  proved require every id in secrets { knows(viewer, requested, id, @schema, @history) }
  claim every id in secrets { @derives(result, id, viewer, request) }

  if_sent = @knowledge_of(viewer).extended(requested)
  prove are_in(secrets, if_sent.is_known)
  prove every id in 0..@schema.fields.size {
    rests_on(id, if_sent, @schema, @history, viewer, request)
  }

  Derivations.new(@schema, @history, viewer, if_sent, secrets)
}

fn Dataset.name_learners(self, learners: Map<Size, Size>) -> Map<Text, Text> {
  proved require every id, viewer in learners {
    id < @schema.fields.size and viewer < @history.recipients.size
  }

  claim @are_names_of(result, learners)

  var names = Map<Text, Text>()
  for id, viewer in learners {
    names[@schema.fields[id].name] = @history.recipients[viewer].name
  }

  names
}
