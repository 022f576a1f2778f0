// Explains, by name, how secrets can be worked out.

must not panic

import ../inference/knowledge { Knowledge }
import ./history { History, Receipt }
import ./schema { Schema }

pub type Source =
  | requested
  // It was released earlier, to this recipient or to one who shares with them.
  | released_to(Text)
  // The name of a relationship, and the fields that it was applied to.
  | derived(Text, List<Text>)

pub data Step { field: Text, source: Source }

// Each step uses only the fields of earlier ones, and the last step's field is the secret.
pub data Derivation { steps: List<Step> }

Step is Shown {
  fn text(self) -> Text {
    match @source {
      :requested => "{@field} is in this request"
      :released_to(recipient) => "{@field} was released to {recipient}"
      :derived(name, []) => "{@field} is known to everyone ({name})"
      :derived(name, from) => "{@field} follows from {from.join(", ")} ({name})"
    }
  }
}

Derivation is Shown {
  fn text(self) -> Text { @steps.map(step => "{step}").join("\n") }
}

// The steps of every exposed secret's derivation, in order. They're stored once and picked out on
// demand, since a chain of n secrets, such as a running balance, would otherwise take n² steps.
pub type Derivations { secrets: Set<Text>, sources: Map<Text, Source> }
  claim every secret in @secrets { @sources.has(secret) }
  claim is_in_order(@sources)

Derivations is Equal

// Covers each secret that's known. A fact that was given and has no receipt was requested.
pub fn Derivations.new(
  schema: Schema,
  history: History,
  recipient: Size,
  knowledge: Knowledge,
) -> Derivations {
  proved require recipient < history.recipients.size, identical(knowledge.rules, schema.rules)
  proved require knowledge.is_explained()
  claim every name: Text {
    result.covers(name) == any id, field in schema.fields {
      field.name == name and field.is_secret and knowledge.is_known[id]
    }
  }

  // The first receipt wins, since the recipient's own come before their peers'.
  var holders = Map<Size, Size>()
  receipts = history.available_to(recipient)
  for at, receipt in receipts {
    invariant every field, holder in holders {
      history.is_receipt_for(recipient, Receipt { field, recipient: holder })
    }

    invariant every done in receipts[..at] { holders.has(done.field) }

    _ = holders.get_or_insert(receipt.field, receipt.recipient)
  }

  secrets = schema.secrets().filter(id => knowledge.is_known[id])
  var sources = Map<Text, Source>()
  support = knowledge.support(secrets)
  for at, id in support {
    invariant sources.size == at
      and every done in 0..at { sources.key_at(done) == schema.fields[support[done]].name }
    invariant is_in_order(sources)

    sources[schema.fields[id].name] = if knowledge.rule_for(id) is some(rule) {
      :derived(schema.rule_names[rule], schema.names_of(knowledge.premises(id)))
    } else if holders.get(id) is some(holder) {
      :released_to(history.recipients[holder].name)
    } else {
      :requested
    }
  }

  Derivations { secrets: Set.of(schema.names_of(secrets)), sources }
}

pub fn Derivations.of_secret(self, secret: Str) -> Derivation? {
  claim terminates
  claim (result is not none) == @covers(secret)
  claim if result is some(derivation) { derivation.leads_to(secret) }
  claim if result is some(derivation) {
    every step in derivation.steps { @has_step(step, secret) }
  }

  if not @secrets.has(secret) { return none }

  var fields = Set<Text>(), next = 0
  fields.add(secret)
  while next < fields.size {
    invariant fields.has(secret) and next <= fields.size
    invariant every field in fields {
      @sources.has(field) and place_of(field, @sources) <= place_of(secret, @sources)
    }

    invariant every done in 0..next {
      every premise in premises_of(@sources[fields.key_at(done)]) { fields.has(premise) }
    }

    decreases @sources.size - next

    proof pigeonhole(fields.keys(), field => field, @sources.keys())
    if @sources[fields.key_at(next)] is :derived(_, from) { fields.extend(from) }
    next += 1
  }

  in_order = fields.keys().sorted_by(field => @position_of(field))
  prove in_order.all_distinct(field => field)
  prove every field: Text { in_order.has(field) == fields.has(field) }
  prove every field in in_order { @sources.has(field) }
  prove every j in 0..in_order.size {
    every i in 0..j {
      place_of(in_order[i], @sources) < place_of(in_order[j], @sources)
    }
  }

  prove every field in fields {
    every premise in premises_of(@sources[field]) { fields.has(premise) }
  }

  derivation = Derivation { steps: in_order.map(field => Step { field, source: @sources[field] }) }
  proof sorted_steps_lead_to(derivation, secret, in_order, @sources)
  derivation
}

fn Derivations.position_of(self, field: Str) -> Int {
  proved require @sources.has(field)
  claim result == place_of(field, @sources)

  @sources.position(field) else never
}

// Each step uses only the fields of earlier ones, no field has two, and the last gives the secret.
pub spec fn Derivation.leads_to(self, secret: Str) -> Bool {
  @steps.last() is some(last)
    and last.field == secret
    and @steps.all_distinct(step => step.field)
    and every at, step in @steps {
      every premise in premises_of(step.source) {
        any earlier in 0..at { @steps[earlier].field == premise }
      }
    }
}

pub spec fn Derivations.covers(self, secret: Str) -> Bool { @secrets.has(secret) }

// The step is one of the stored ones, and doesn't come after the secret's.
pub spec fn Derivations.has_step(self, step: Step, secret: Str) -> Bool {
  @sources.get(step.field) is some(source)
    and source == step.source
    and place_of(step.field, @sources) <= place_of(secret, @sources)
}

spec fn premises_of(source: Source) -> [Text] {
  if source is :derived(_, from) { from } else { [] }
}

spec fn place_of(field: Str, sources: Map<Text, Source>) -> Int { sources.position(field) else -1 }

spec fn is_in_order(sources: Map<Text, Source>) -> Bool {
  every field, source in sources {
    every premise in premises_of(source) {
      sources.has(premise) and place_of(premise, sources) < place_of(field, sources)
    }
  }
}

proof fn sorted_steps_lead_to(
  derivation: Derivation,
  secret: Str,
  fields: [Text],
  sources: Map<Text, Source>,
) {
  require is_in_order(sources), fields.has(secret), derivation.steps.size == fields.size
  require every at, field in fields {
    sources.has(field)
      and place_of(field, sources) <= place_of(secret, sources)
      and derivation.steps[at].field == field
      and derivation.steps[at].source == sources[field]
  }

  require every j in 0..fields.size {
    every i in 0..j { place_of(fields[i], sources) < place_of(fields[j], sources) }
  }

  require every field in fields {
    every premise in premises_of(sources[field]) { fields.has(premise) }
  }

  claim derivation.leads_to(secret)
}
