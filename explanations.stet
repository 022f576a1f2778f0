// Works out the derivations that a review keeps, and whose they are.
part of leaks

type Explanations {
  // For each secret that the recipient wouldn't learn, the viewer who would.
  learners: Map<Text, Text>,
  // Each of those viewers' derivations, by name. The recipient's own are under none.
  derivations: Map<Text?, Derivations>,
}

Explanations is Equal

fn Explanations.derivation(self, secret: Str) -> Derivation? {
  (try @derivations.get(@learner_of(secret))).of_secret(secret)
}

fn Explanations.learner_of(self, secret: Str) -> Text? { @learners.get(secret) }

// `request` names the requested fields, for the claims.
fn Dataset.explain(self, assessment: Assessment, request: ProofOnly<List<Text>>) -> Explanations {
  proved require @is_assessment_of(assessment, request)

  learners = assessment.exposure.learners
  var derivations = @derivations_for_viewers(learners, assessment.requested, request)
  derivations[none] = @own_derivations(assessment, request)
  Explanations { learners: @name_learners(learners), derivations }
}

fn Dataset.own_derivations(
  self,
  assessment: Assessment,
  request: ProofOnly<List<Text>>,
) -> Derivations {
  proved require @is_assessment_of(assessment, request)

  if_sent = assessment.if_sent
  secrets = @schema.secrets().filter(id => if_sent.is_known[id])
  Derivations.new(@schema, @history, assessment.recipient_id, if_sent, secrets)
}

// `learners` has a viewer for each secret.
fn Dataset.derivations_for_viewers(
  self,
  learners: Map<Size, Size>,
  requested: [Size],
  request: ProofOnly<List<Text>>,
) -> Map<Text?, Derivations> {
  proved require @schema.agree(request, requested)
  proved require every id, viewer in learners {
    id < @schema.fields.size
      and viewer < @history.recipients.size
      and knows(viewer, requested, id, @schema, @history)
  }

  var derivations = Map<Text?, Derivations>()
  for viewer, secrets in learners.keys().group_by(secret => learners[secret]) {
    derivations[@history.recipients[viewer].name] =
      @derivations_for(viewer, secrets, requested, request)
  }

  derivations
}

fn Dataset.derivations_for(
  self,
  viewer: Size,
  secrets: [Size],
  requested: [Size],
  request: ProofOnly<List<Text>>,
) -> Derivations {
  proved require viewer < @history.recipients.size, are_below(secrets, @schema.fields.size)
  proved require are_below(requested, @schema.fields.size), @schema.agree(request, requested)
  proved require every id in secrets { knows(viewer, requested, id, @schema, @history) }
  claim every id in secrets { @derives(result, id, viewer, request) }

  if_sent = @knowledge_of(viewer).extended(requested)
  prove are_in(secrets, if_sent.is_known)
  prove every id in 0..@schema.fields.size {
    rests_on(id, if_sent, @schema, @history, viewer, request)
  }

  Derivations.new(@schema, @history, viewer, if_sent, secrets)
}

fn Dataset.name_learners(self, learners: Map<Size, Size>) -> Map<Text, Text> {
  proved require every id, viewer in learners {
    id < @schema.fields.size and viewer < @history.recipients.size
  }

  var names = Map<Text, Text>()
  for id, viewer in learners {
    names[@schema.fields[id].name] = @history.recipients[viewer].name
  }

  names
}
