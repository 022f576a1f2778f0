// What holds of the derivations that a review keeps.
part of leaks

// They have a derivation of the field, whose steps are true for this viewer.
spec fn Dataset.derives(
  self,
  derivations: Derivations,
  id: Size,
  viewer: Size,
  request: [Text],
) -> Bool {
  id < @schema.fields.size and derivations.covers(@schema.fields[id].name) and every step: Step {
    if derivations.has_step(step, @schema.fields[id].name) {
      is_true(step, @schema, @history, viewer, request)
    }
  }
}

spec fn Dataset.derive_for(
  self,
  derivations: Map<Text?, Derivations>,
  id: Size,
  viewer: Size,
  request: [Text],
) -> Bool {
  viewer < @history.recipients.size
    and derivations.get(@history.recipients[viewer].name) is some(theirs)
    and @derives(theirs, id, viewer, request)
}

// They cover just the secrets that the recipient would know, and don't blame an old leak on the
// request.
spec fn Dataset.are_own(
  self,
  derivations: Derivations,
  assessment: Assessment,
  request: [Text],
) -> Bool {
  (every name: Text {
    if derivations.covers(name) { @schema.declares(name) }
  })
    and every id, field in @schema.fields {
      derivations.covers(field.name) == (field.is_secret and is_in(id, assessment.if_sent.is_known))
        and if derivations.covers(field.name) {
          @derives(
            derivations,
            Size(id),
            assessment.recipient_id,
            if is_in(id, assessment.earlier.is_known) { [] } else { request },
          )
        }
    }
}

spec fn Dataset.are_names_of(self, names: Map<Text, Text>, learners: Map<Size, Size>) -> Bool {
  (every name, _ in names { @schema.declares(name) }) and every id, field in @schema.fields {
    if learners.get(Size(id)) is some(viewer) {
      viewer < @history.recipients.size
        and names.get(field.name) == @history.recipients[viewer].name
    } else {
      not names.has(field.name)
    }
  }
}

spec fn Explanations.covers(self, secret: Str) -> Bool {
  @derivations.get(@learner_of(secret)) is some(derivations) and derivations.covers(secret)
}

spec fn Explanations.has_step(self, step: Step, secret: Str) -> Bool {
  @derivations.get(@learner_of(secret)) is some(derivations) and derivations.has_step(step, secret)
}

spec fn Dataset.are_steps_true(
  self,
  explanations: Explanations,
  secret: Text,
  viewer: Size,
  request: [Text],
) -> Bool {
  every step: Step {
    if explanations.has_step(step, secret) { is_true(step, @schema, @history, viewer, request) }
  }
}

// They cover just the secrets that are exposed or would be. Each one's steps are true for the
// viewer who's named, or else for the recipient.
spec fn Dataset.are_explanations(
  self,
  explanations: Explanations,
  assessment: Assessment,
  request: [Text],
) -> Bool {
  recipient_id = assessment.recipient_id
  (every name: Text {
    if explanations.covers(name) { @schema.declares(name) }
  })
    and (every secret, name in explanations.learners {
      @is_for_viewer(explanations, secret, name, recipient_id, request)
    })
    and every id, field in @schema.fields {
      is_old = @can_work_out(recipient_id, [], id)
      explanations.covers(field.name)
          == (field.is_secret and (is_old or @would_expose(recipient_id, request, id)))
        and if explanations.covers(field.name) and not explanations.learners.has(field.name) {
          @are_steps_true(explanations, field.name, recipient_id, if is_old { [] } else { request })
        }
    }
}

spec fn Dataset.is_for_viewer(
  self,
  explanations: Explanations,
  secret: Text,
  name: Text,
  recipient_id: Size,
  request: [Text],
) -> Bool {
  explanations.covers(secret)
    and @history.declares(name)
    and every viewer, each in @history.recipients {
      if each.name == name {
        @learns_alone(Size(viewer), recipient_id, request, secret)
          and @are_steps_true(explanations, secret, Size(viewer), request)
      }
    }
}

proof fn learner_is_explained(
  dataset: Dataset,
  explanations: Explanations,
  secret: Text,
  learners: Map<Size, Size>,
  recipient_id: Size,
  request: [Text],
) {
  require dataset.are_names_of(explanations.learners, learners), explanations.learners.has(secret)
  require every id, viewer in learners {
    dataset.derive_for(explanations.derivations, id, viewer, request)
      and dataset.would_learn(viewer, recipient_id, request, id)
      and not dataset.can_work_out(recipient_id, request, id)
  }

  claim dataset.is_for_viewer(
    explanations,
    secret,
    explanations.learners[secret],
    recipient_id,
    request,
  )
}

proof fn parts_explain(
  dataset: Dataset,
  explanations: Explanations,
  assessment: Assessment,
  request: [Text],
) {
  require dataset.is_assessment_of(assessment, request)
  require dataset.are_names_of(explanations.learners, assessment.exposure.learners)
  require explanations.derivations.get(none) is some(own)
    and dataset.are_own(own, assessment, request)
  require every id, viewer in assessment.exposure.learners {
    dataset.derive_for(explanations.derivations, id, viewer, request)
  }

  claim dataset.are_explanations(explanations, assessment, request)

  prove every secret, name in explanations.learners {
    dataset.is_for_viewer(explanations, secret, name, assessment.recipient_id, request)
  } by {
    learner_is_explained(
      dataset, explanations, secret, assessment.exposure.learners, assessment.recipient_id, request,
    )
  }
}

// What holds of each field's name holds of every name, since no other is in any of these.
proof fn covers_just(
  schema: Schema,
  explanations: Explanations,
  old_leaks: [Text],
  new_leaks: [Text],
) {
  require schema.declares_all(old_leaks), schema.declares_all(new_leaks)
  require every name: Text {
    if explanations.covers(name) { schema.declares(name) }
  }

  require every field in schema.fields {
    explanations.covers(field.name) == (old_leaks.has(field.name) or new_leaks.has(field.name))
  }

  claim every name: Text {
    explanations.covers(name) == (old_leaks.has(name) or new_leaks.has(name))
  }
}
