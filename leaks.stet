// Finds secret fields that can be rebuilt from released ones, and chooses what else to hold back.
//
// Declare a Dataset's fields, relationships, sums and recipients. Then `review` a request to see
// what's safe, and `approve` what you send, so that later reviews take it into account.

pub module

part assessment, explanations, review, viewers, meaning
part proofs/explanations, proofs/leaks, proofs/viewers

// These cover every module that this one imports, and the libraries that they call.
must not panic
must terminate

import ./choosing/effort { Allowance, Budget }
import ./choosing/search { propose }
import ./choosing/selection { Refusal, Selection, accounts_for, is_justified, select, suits }
import ./common/id_sets { are_below, are_in, fits_below, is_in, is_subset }
import ./inference/knowledge { Knowledge }
import ./model/derivation { Derivations, is_true, rests_on }
import ./model/exposure {
  Exposure, exposure_of, holds_all, is_all_known, knows, learns, viewer_knows_more,
}
import ./model/formula
import ./model/history { History }
import ./model/problem
import ./model/schema { Field, Schema }

pub type Problem = problem.Problem
pub type Derivation = derivation.Derivation
pub type Step = derivation.Step
pub type Source = derivation.Source
pub type Formula = formula.Formula
pub type Multiple = formula.Multiple
pub type Part = schema.Part

// This many steps usually take less than a second.
pub const default_effort = 100_000_000

// It holds the names of fields, and never their contents. Names are compared exactly.
pub type Dataset { schema: Schema, history: History }
  claim every recipient in @history.recipients {
    every field in recipient.received { field < @schema.fields.size }
  }

  // These cover any call that's added later, too.
  claim every pub method {
    if fails { identical(self, old self) }
  }
  claim every pub method { @forgets_nothing(old self) }

pub fn Dataset.new() -> Dataset {
  claim result.is_blank()

  Dataset { schema: Schema.new(), history: History.new() }
}

// Declares a field that may be released. Its value is what it costs to withhold, in any unit.
pub fn Dataset.add_field(edit self, name: Str, value: Int) fails Problem {
  claim succeeds == (value >= 0 and not (old self).schema.declares(name))
  claim if succeeds { @has_new_field(old self, name, false, value) }

  if value < 0 { fail :negative_value(name) }
  @schema.add_field(Field { name, is_secret: false, value })
}

// Declares a field that no recipient should learn.
pub fn Dataset.add_secret(edit self, name: Str) fails Problem {
  claim succeeds == not (old self).schema.declares(name)
  claim if succeeds { @has_new_field(old self, name, true, 0) }

  @schema.add_field(Field { name, is_secret: true, value: 0 })
}

// Declares that whoever knows all of `from` can work out all of `to`. If `from` is empty, then
// everyone knows them.
pub fn Dataset.add_relationship(edit self, name: Str, from: [Text], to: [Text]) fails Problem {
  claim succeeds == ((old @schema).declares_all(from + to) and not to.is_empty())
  claim if succeeds { @schema.has_new_relationship(old @schema, name, from, to) }
  claim identical(@history, old @history)

  @schema.add_relationship(name, from, to)
}

// Declares that any one of these fields can be worked out from all the others. Equations apply
// one at a time, so if the fields add up with weights that everyone knows, declare a sum instead.
pub fn Dataset.add_equation(edit self, name: Str, fields: [Text]) fails Problem {
  claim succeeds == ((old @schema).declares_all(fields) and not fields.is_empty())
  claim if succeeds { @schema.has_new_equation(old @schema, name, fields) }
  claim identical(@history, old @history)

  @schema.add_equation(name, fields)
}

// Declares that the total equals the parts, each multiplied by its weight, added up. Everyone knows
// the weights, and can solve all of the sums together.
pub fn Dataset.add_sum(edit self, name: Str, total: Str, parts: [Part]) fails Problem {
  claim succeeds == (old @schema).allows_sum(name, total, parts)
  claim if succeeds { @schema.has_new_sum(old @schema, name, total, parts) }
  claim identical(@history, old @history)

  @schema.add_sum(name, total, parts)
}

pub fn Dataset.add_recipient(edit self, name: Str) fails Problem {
  claim succeeds == not (old @history).declares(name)
  claim if succeeds { @history.has_new_recipient(old @history, name) }
  claim identical(@schema, old @schema)

  @history.add_recipient(name)
}

// Declares that these recipients share all that they have, including what they got before now and
// what they get from their other groups.
pub fn Dataset.add_group(edit self, members: [Text]) fails Problem {
  claim succeeds == (old @history).declares_all(members)
  claim if succeeds { @history.has_new_group(old @history, members) }
  claim identical(@schema, old @schema)

  // Members can't collect a secret between them, since each counts as having what any of them has.
  claim if succeeds { @have_the_same_fields(members) }

  @history.add_group(members)
}

// Declares that the viewer has all that the one they see has, including what that one got before
// now and what they get from others. The one who's seen gets nothing by it, but from now on what
// they're sent has to be safe for the viewer too.
pub fn Dataset.add_viewer(edit self, viewer: Str, sees: Str) fails Problem {
  spec seen = (old @history).id_of(sees)

  claim succeeds == ((old @history).declares(viewer) and (old @history).declares(sees))
  claim if succeeds {
    @history.has_new_view(old @history, (old @history).id_of(viewer), seen)
  }

  claim identical(@schema, old @schema)

  // The viewer misses nothing, and being seen exposes nothing.
  claim if succeeds {
    @has_all_of((old @history).id_of(viewer), seen) and @knows_the_same(old self, seen)
  }

  @history.add_viewer(viewer, sees)
}

// Records a release that has already happened, whatever it exposed. For a new one, use `approve`.
pub fn Dataset.record(edit self, recipient: Str, fields: [Text]) fails Problem {
  claim succeeds == (old self).declares(recipient, fields)
  claim if succeeds {
    @remembers(old self, (old self).history.id_of(recipient), fields)
  }

  @history.record(@history.id_of(recipient), @schema.ids_of(fields))
}

// Returns the fields that were approved or recorded for this recipient alone. To keep a history
// from one run to the next, save these and pass them to `record`. When a view or a group ends,
// first `record` what had come through it for each recipient who loses it, and then stop declaring
// it.
//
// They're in the order that they were first released, and those of one release are in the order
// that they were declared.
pub fn Dataset.released_to(self, recipient: Str) -> List<Text> fails Problem {
  claim succeeds == @history.declares(recipient)
  claim if succeeds { @lists_received(@history.id_of(recipient), result) }

  // What's saved can always be passed to `record`, by a dataset that has the same names.
  claim if succeeds { @declares(recipient, result) }

  @schema.names_of(@history.recipients[@history.id_of(recipient)].received.keys())
}

// Says what sending these fields to a recipient would expose, to them or to anyone who sees them,
// and which of the fields can be sent. It records nothing.
//
// `effort` is roughly how many steps to spend looking for a cheaper set to withhold. With any
// effort, even 0, the answer is safe and each withheld field is necessary.
pub fn Dataset.review(self, recipient: Str, fields: [Text], effort: Size = default_effort) -> Review
    fails Problem {
  spec recipient_id = @history.id_of(recipient)

  claim fails == not @declares(recipient, fields)

  // Together these two say that `approve` will accept the safe fields.
  claim if succeeds { @declares(recipient, result.safe) }
  claim if succeeds { @is_safe(recipient_id, result.safe) }
  claim if succeeds {
    every each in result.withheld { not result.safe.has(each.field) }
  }

  claim if succeeds { @are_necessary(recipient_id, result.safe, result.withheld) }
  claim if succeeds { @sorts_secrets(recipient_id, fields, result) }
  claim if succeeds {
    @covers_request(fields, result.safe, result.requested_secrets, result.withheld)
  }

  // Each exposed secret has a derivation, and no other name has one.
  claim if succeeds {
    every name: Text {
      is_exposed = result.already_exposed.has(name) or result.exposed.has(name)
      if result.derivation(name) is some(derivation) {
        is_exposed and @explains(result, derivation, name, recipient_id, fields)
      } else {
        not is_exposed and result.viewer_who_learns(name) is none
      }
    }
  }

  assessment = @assess(recipient, fields)
  Secrets { already_exposed, protected, exposed } = @sort_secrets(assessment)
  explanations = @explain(assessment, fields)
  prove every name: Text {
    explanations.covers(name) == (already_exposed.has(name) or exposed.has(name))
  } by {
    covers_just(@schema, explanations, already_exposed, exposed)
  }

  Division { safe, requested_secrets, withheld, is_cheapest } = @divide(assessment, fields, effort)
  Review {
    already_exposed,
    protected,
    exposed,
    safe,
    requested_secrets,
    withheld,
    is_cheapest,
    explanations,
  }
}

// The part of a review that says what becomes of each secret.
type Secrets { already_exposed: List<Text>, protected: List<Text>, exposed: List<Text> }

fn Dataset.sort_secrets(self, assessment: Assessment) -> Secrets {
  proved require assessment.earlier.is_known.size == @schema.fields.size,
    are_below(assessment.exposed, @schema.fields.size)
  claim @schema.declares_all(result.already_exposed) and @schema.declares_all(result.exposed)
  claim every id, field in @schema.fields {
    is_known = assessment.earlier.is_known[id]
    result.already_exposed.has(field.name) == (field.is_secret and is_known)
      and result.protected.has(field.name) == (field.is_secret and not is_known)
      and result.exposed.has(field.name) == assessment.exposed.has(id)
  }

  secrets = @schema.secrets()
  Secrets {
    already_exposed: @schema.names_of(secrets.filter(id => assessment.earlier.is_known[id])),
    protected: @schema.names_of(secrets.filter(id => not assessment.earlier.is_known[id])),
    exposed: @schema.names_of(assessment.exposed),
  }
}

// The part of a review that says what becomes of each requested field.
type Division {
  safe: List<Text>,
  requested_secrets: List<Text>,
  withheld: List<Withheld>,
  is_cheapest: Bool,
}

fn Dataset.divide(self, take assessment: Assessment, fields: [Text], effort: Size) -> Division {
  proved require @is_assessment_of(assessment, fields)
  claim @schema.declares_all(result.safe) and @is_safe(old assessment.recipient_id, result.safe)
  claim every each in result.withheld { not result.safe.has(each.field) }
  claim @are_necessary(old assessment.recipient_id, result.safe, result.withheld)
  claim @covers_request(fields, result.safe, result.requested_secrets, result.withheld)

  Assessment { recipient_id, requested, earlier, exposure, .. } = take assessment
  candidates = requested.filter(id => not @schema.fields[id].is_secret)
  Choice { selection, is_cheapest } =
    @choose(recipient_id, earlier, candidates, exposure.viewers, effort)
  safe = @schema.names_of(selection.kept)
  withheld = selection.refusals.map(refusal => @describe(refusal))
  requested_secrets = @schema.names_of(requested.filter(id => @schema.fields[id].is_secret))
  proof harmless_is_safe(self, recipient_id, safe, selection.kept)
  prove every i, refusal in selection.refusals {
    @is_necessary(recipient_id, safe, withheld[i])
  } by {
    needed_is_necessary(self, recipient_id, safe, selection.kept, refusal, withheld[i])
  }

  prove every id, field in @schema.fields {
    candidates.has(id) == (fields.has(field.name) and not field.is_secret)
  }

  prove every refusal in selection.refusals { not selection.kept.has(refusal.field) } by {
    needed_is_not_kept(self, recipient_id, selection.kept, refusal)
  }

  proof names_cover(self, candidates, selection, safe, withheld)

  Division { safe, requested_secrets, withheld, is_cheapest }
}

fn Dataset.describe(self, refusal: Refusal) -> Withheld {
  proved require refusal.field < @schema.fields.size, refusal.secret < @schema.fields.size

  field = @schema.fields[refusal.field]
  Withheld {
    field: field.name,
    value: field.value,
    would_expose: @schema.fields[refusal.secret].name,
  }
}

// Records a release if it's safe. It fails with `:would_expose` if the fields include a secret, or
// would give a new one to the recipient or to anyone who sees them. Call it just before you send
// them, since a review doesn't cover what has been released or declared after it.
pub fn Dataset.approve(edit self, recipient: Str, fields: [Text]) fails Problem {
  spec recipient_id = (old self).history.id_of(recipient)

  claim succeeds
    == ((old self).declares(recipient, fields) and (old self).is_safe(recipient_id, fields))
  claim if succeeds { @remembers(old self, recipient_id, fields) }

  // Nor does anyone else learn a secret by it, however they're linked to the recipient.
  claim if succeeds { @exposes_no_more_than(old self) }

  spec before = self
  assessment = @assess(recipient, fields)
  revealed = @secrets_revealed(assessment, fields)
  if not revealed.is_empty() { fail :would_expose(@schema.names_of(revealed)) }
  @history.record(assessment.recipient_id, assessment.requested)
  proof safe_for_everyone(self, before, recipient_id, fields)
}

// A secret that's requested is refused even if it's already exposed.
fn Dataset.secrets_revealed(self, assessment: Assessment, fields: [Text]) -> List<Size> {
  proved require @is_assessment_of(assessment, fields)
  claim are_below(result, @schema.fields.size)
  claim result.is_empty() == @is_safe(assessment.recipient_id, fields)

  var revealed =
    assessment.exposed + assessment.requested.filter(id => @schema.fields[id].is_secret)
  revealed.sort()
  revealed.dedup()
  prove every id, field in @schema.fields {
    revealed.has(id)
      == (assessment.exposed.has(id) or (field.is_secret and assessment.requested.has(id)))
  }

  prove if revealed.first() is some(id) { id < @schema.fields.size and revealed.has(id) }
  revealed
}
