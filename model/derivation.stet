// Explains, by name, how secrets can be worked out.
part proofs/derivation

import ../common/id_sets { are_in }
import ../inference/knowledge { Knowledge }
import ./formula { Formula, adds_up, formula_of, formula_text, names_in }
import ./history { History }
import ./schema { Schema }

pub type Source =
  | requested
  // It was released earlier, to this recipient or to one whose fields they have by a group or a
  // view.
  | released_to(Text)
  // The name of a relationship, and the fields that it was applied to.
  | derived(Text, List<Text>)
  // One or more sums, added together, give it.
  | solved(Formula)

pub data Step { field: Text, source: Source }

// Each step uses only the fields of earlier ones, and the last step's field is the secret.
pub data Derivation { steps: List<Step> }

Step is Shown {
  fn text(self) -> Text {
    match @source {
      :requested => "{@field} is in this request"
      :released_to(recipient) => "{@field} was released to {recipient}"
      :derived(name, []) => "{@field} is known to everyone ({name})"
      :derived(name, from) => "{@field} follows from {from.join(", ")} ({name})"
      :solved(formula) => formula_text(formula, @field)
    }
  }
}

Derivation is Shown {
  fn text(self) -> Text { @steps.map(step => "{step}").join("\n") }
}

// The steps of every exposed secret's derivation, in order. They're stored once and picked out on
// demand, since a chain of n secrets, such as a running balance, would otherwise take n² steps.
pub type Derivations { secrets: Set<Text>, sources: Sources }
  claim every secret in @secrets { @sources.has(secret) }
  claim is_in_order(@sources)

// The results of one use of a relationship share a source, since it may name thousands of fields.
type Sources = Map<Text, Frozen<Source>>

Derivations is Equal

// Covers these secrets, which are known. A fact that was given and has no receipt was requested.
pub fn Derivations.new(
  schema: Schema,
  history: History,
  recipient: Size,
  knowledge: Knowledge,
  secrets: [Size],
) -> Derivations {
  proved require recipient < history.recipients.size, identical(knowledge.rules, schema.rules)
  proved require knowledge.is_explained(), are_in(secrets, knowledge.is_known)
  claim every name: Text {
    result.covers(name) == any id, field in schema.fields { field.name == name and secrets.has(id) }
  }

  // A secret's steps are true of any request that accounts for what was given before it was known.
  claim every request: List<Text> {
    every id, field in schema.fields {
      if result.covers(field.name)
          and rests_on(id, knowledge, schema, history, recipient, request) {
        every step: Step {
          if result.has_step(step, field.name) {
            is_true(step, schema, history, recipient, request)
          }
        }
      }
    }
  }

  holders = history.holders_for(recipient)
  var sources = Sources()
  support = knowledge.support(secrets, _ => false)
  for at, id in support {
    invariant sources.size == at
      and every done in 0..at { sources.key_at(done) == schema.fields[support[done]].name }
    invariant every done in 0..at {
      explains(sources.value_at(done).value, support[done], knowledge, schema, history, recipient)
    }

    invariant is_in_order(sources)
    invariant at == 0
      or shows_premises(sources.value_at(at - 1).value, support[at - 1], knowledge, schema)

    source: Frozen<Source> = if at > 0 and knowledge.are_siblings(id, support[at - 1]) {
      copy sources.value_at(at - 1)
    } else if knowledge.reason_for(id) is :rule(rule) {
      Frozen.of(:derived(schema.rule_names[rule], schema.names_of(knowledge.premises(id))))
    } else if knowledge.reason_for(id) is :sums {
      Frozen.of(:solved(formula_of(knowledge.row_for(id), id, schema)))
    } else if holders.get(id) is some(holder) {
      Frozen.of(:released_to(history.recipients[holder].name))
    } else {
      Frozen.of(:requested)
    }

    prove shows_premises(source.value, id, knowledge, schema)
    prove explains(source.value, id, knowledge, schema, history, recipient) by {
      rule_explains(source.value, id, knowledge, schema, history, recipient)
      cases knowledge.reason_for(id)
    }

    prove every premise: Size {
      if knowledge.is_premise(premise, id) { support[..at].has(premise) }
    }

    proof premises_are_listed(source.value, id, knowledge, schema, support[..at], sources)
    prove not sources.has(schema.fields[id].name)
    sources[schema.fields[id].name] = source
  }

  Derivations { secrets: Set.of(schema.names_of(secrets)), sources }
}

pub fn Derivations.of_secret(self, secret: Str) -> Derivation? {
  claim (result is not none) == @covers(secret)
  claim if result is some(derivation) { derivation.leads_to(secret) }
  claim if result is some(derivation) {
    every step in derivation.steps { @has_step(step, secret) }
  }

  if not @secrets.has(secret) { return none }

  var fields = Set<Text>(), next = 0
  fields.add(secret)
  while next < fields.size {
    invariant fields.has(secret) and next <= fields.size
    invariant every field in fields {
      @sources.has(field) and place_of(field, @sources) <= place_of(secret, @sources)
    }

    invariant every done in 0..next {
      every premise in premises_of(@sources[fields.key_at(done)].value) { fields.has(premise) }
    }

    // Each step is visited at most once.
    proof pigeonhole(fields.keys(), field => field, @sources.keys())
    if next >= @sources.size { never }
    match @sources[fields.key_at(next)].value {
      :requested | :released_to(_) => {}
      :derived(_, from) => fields.extend(from)
      :solved(formula) => fields.extend(formula.terms.map(term => term.name))
    }

    next += 1
  }

  in_order = fields.keys().sorted_by(field => @position_of(field))
  prove in_order.all_distinct(field => field)
  prove every field: Text { in_order.has(field) == fields.has(field) }
  prove every field in in_order { @sources.has(field) }
  prove every j in 0..in_order.size {
    every i in 0..j {
      place_of(in_order[i], @sources) < place_of(in_order[j], @sources)
    }
  }

  prove every field in fields {
    every premise in premises_of(@sources[field].value) { fields.has(premise) }
  }

  derivation = Derivation {
    steps: in_order.map(field => Step { field, source: @sources[field].value }),
  }

  proof sorted_steps_lead_to(derivation, secret, in_order, @sources)
  derivation
}

fn Derivations.position_of(self, field: Str) -> Int {
  proved require @sources.has(field)
  claim result == place_of(field, @sources)

  @sources.position(field) else never
}

// Each step uses only the fields of earlier ones, no field has two, and the last gives the secret.
pub spec fn Derivation.leads_to(self, secret: Str) -> Bool {
  @steps.last() is some(last)
    and last.field == secret
    and @steps.all_distinct(step => step.field)
    and every at, step in @steps {
      every premise in premises_of(step.source) {
        any earlier in 0..at { @steps[earlier].field == premise }
      }
    }
}

// What the step says is so.
pub spec fn is_true(
  step: Step,
  schema: Schema,
  history: History,
  recipient: Size,
  request: [Text],
) -> Bool {
  opaque
  match step.source {
    :requested => request.has(step.field)
    :released_to(peer) => was_released(step.field, peer, schema, history, recipient)
    :derived(name, from) => schema.gives(name, from, step.field)
    :solved(formula) => adds_up(formula, step.field, schema)
  }
}

// The field went to the peer, who is the recipient or is linked to them.
spec fn was_released(
  name: Text,
  peer: Text,
  schema: Schema,
  history: History,
  recipient: Size,
) -> Bool {
  any id, field in schema.fields {
    field.name == name and any holder, each in history.recipients {
      each.name == peer and history.is_receipt_for(recipient, Size(id), Size(holder))
    }
  }
}

// Each field that was given no later than this one came from an earlier release or the request.
pub spec fn rests_on(
  id: Int,
  knowledge: Knowledge,
  schema: Schema,
  history: History,
  recipient: Size,
  request: [Text],
) -> Bool {
  0 <= id < knowledge.is_known.size and every given, field in schema.fields {
    if knowledge.is_given(given) and knowledge.time_of(given) <= knowledge.time_of(id) {
      history.is_available(recipient, Size(given)) or request.has(field.name)
    }
  }
}

pub spec fn Derivations.covers(self, secret: Str) -> Bool { @secrets.has(secret) }

// The step is one of the stored ones, and doesn't come after the secret's.
pub spec fn Derivations.has_step(self, step: Step, secret: Str) -> Bool {
  @sources.get(step.field) is some(source)
    and source.value == step.source
    and place_of(step.field, @sources) <= place_of(secret, @sources)
}

spec fn premises_of(source: Source) -> [Text] {
  match source {
    :requested | :released_to(_) => []
    :derived(_, from) => from
    :solved(formula) => names_in(formula.terms)
  }
}
