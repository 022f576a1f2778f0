// What holds of the derivations that a review keeps.
part of leaks

// They have a derivation of the field, whose steps are true for this viewer.
spec fn Dataset.derives(
  self,
  derivations: Derivations,
  id: Size,
  viewer: Size,
  request: [Text],
) -> Bool {
  id < @schema.fields.size and derivations.covers(@schema.fields[id].name) and every step: Step {
    if derivations.has_step(step, @schema.fields[id].name) {
      is_true(step, @schema, @history, viewer, request)
    }
  }
}
