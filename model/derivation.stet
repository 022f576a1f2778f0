// Explains, by name, how secrets can be worked out.
import ../inference/knowledge { Knowledge }
import ./history { History }
import ./schema { Schema }

pub type Source =
  | requested
  // It was released earlier, to this recipient or to one who shares with them.
  | released_to(Text)
  // The name of a relationship, and the fields that it was applied to.
  | derived(Text, List<Text>)

pub data Step { field: Text, source: Source }

// Each step uses only the fields of earlier ones, and the last step's field is the secret.
pub data Derivation { steps: List<Step> }

Step is Shown {
  fn text(self) -> Text {
    match @source {
      :requested => "{@field} is in this request"
      :released_to(recipient) => "{@field} was released to {recipient}"
      :derived(name, []) => "{@field} is known to everyone ({name})"
      :derived(name, from) => "{@field} follows from {from.join(", ")} ({name})"
    }
  }
}

Derivation is Shown {
  fn text(self) -> Text { @steps.map(step => "{step}").join("\n") }
}

// The steps of every exposed secret's derivation, in order. They're stored once and picked out on
// demand, since a chain of n secrets, such as a running balance, would otherwise take n² steps.
pub type Derivations { secrets: Set<Text>, sources: Map<Text, Source> }

Derivations is Equal

// Covers each secret that's known. A fact that was given and has no receipt was requested.
pub fn Derivations.new(
  schema: Schema,
  history: History,
  recipient: Size,
  knowledge: Knowledge,
) -> Derivations {
  proved require recipient < history.recipients.size, identical(knowledge.rules, schema.rules)

  // The first receipt wins, since the recipient's own come before their peers'.
  var holders = Map<Size, Size>()
  for receipt in history.available_to(recipient) {
    _ = holders.get_or_insert(receipt.field, receipt.recipient)
  }

  secrets = schema.secrets().filter(id => knowledge.is_known[id])
  var sources = Map<Text, Source>()
  for id in knowledge.support(secrets) {
    sources[schema.fields[id].name] = if knowledge.rule_for(id) is some(rule) {
      :derived(schema.rule_names[rule], schema.names_of(knowledge.premises(id)))
    } else if holders.get(id) is some(holder) {
      :released_to(history.recipients[holder].name)
    } else {
      :requested
    }
  }

  Derivations { secrets: Set.of(schema.names_of(secrets)), sources }
}

pub fn Derivations.of_secret(self, secret: Str) -> Derivation? {
  if not @secrets.has(secret) { return none }

  var fields = Set<Text>(), next = 0
  fields.add(secret)
  while next < fields.size {
    if @sources[fields.key_at(next)] is :derived(_, from) { fields.extend(from) }
    next += 1
  }

  in_order = fields.keys().sorted_by(field => @position_of(field))
  Derivation { steps: in_order.map(field => Step { field, source: @sources[field] }) }
}

fn Derivations.position_of(self, field: Str) -> Int {
  @sources.position(field) else panic("each premise has a step of its own")
}
