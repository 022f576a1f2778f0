// The declared fields and relationships. A field's id is its position, and is also its fact in the
// rules.
import ../inference/rules { Rule, Rules }
import ./problem { Problem }

// A secret has no value, since it's never released and so is never weighed against other fields.
pub data Field { name: Text, is_secret: Bool, value: Int } where value >= 0

pub type Schema {
  pub readonly fields: List<Field>,
  pub readonly rules: Rules,
  // The name of the relationship that each rule stands for.
  pub readonly rule_names: List<Text>,
  ids: Map<Text, Size>,
}
  claim @rules.users.size == @fields.size
  claim every id, field in @fields { @ids.get(field.name) is some(found) and found == id }
  claim every name, id in @ids { id < @fields.size and @fields[id].name == name }

pub fn Schema.new() -> Schema {
  Schema { fields: [], rules: Rules.new(), rule_names: [], ids: Map() }
}

pub fn Schema.add_field(edit self, take field: Field) fails Problem {
  if @ids.has(field.name) { fail :duplicate_field(field.name) }
  @ids[field.name] = @rules.add_fact()
  @fields.push(field)
}

pub fn Schema.add_relationship(edit self, name: Str, from: [Text], to: [Text]) fails Problem {
  inputs = @ids_of(from)
  @add_rule(name, Rule { inputs, needed: inputs.size, outputs: @ids_of(to) })
}

pub fn Schema.add_equation(edit self, name: Str, fields: [Text]) fails Problem {
  ids = @ids_of(fields)
  if ids.is_empty() { fail :determines_nothing(name) }
  @add_rule(name, Rule { inputs: ids, needed: ids.size - 1, outputs: ids })
}

fn Schema.add_rule(edit self, name: Str, take rule: Rule) fails Problem {
  if rule.outputs.is_empty() { fail :determines_nothing(name) }
  @rules.add(rule)
  @rule_names.push(name)
}

// Returns each id once, in the order of declaration, so that no answer depends on how the caller
// ordered or repeated the names.
pub fn Schema.ids_of(self, names: [Text]) -> List<Size> fails Problem {
  claim if succeeds { @agree(names, result) }
  claim fails == names.any(name => not @declares(name))

  var ids = List<Size>()
  for name in names { ids.push(@ids.get(name) else fail :unknown_field(name)) }
  ids.sort()
  ids.dedup()
  ids
}

pub fn Schema.names_of(self, ids: [Size]) -> List<Text> {
  claim @agree(result, ids)

  ids.map(id => @fields[id].name)
}

pub fn Schema.secrets(self) -> List<Size> {
  claim every id in result { id < @fields.size }
  claim every id, field in @fields { result.has(id) == field.is_secret }

  var secrets = List<Size>()
  for id, field in @fields {
    if field.is_secret { secrets.push(id) }
  }

  secrets
}

pub spec fn Schema.declares(self, name: Text) -> Bool { @ids.has(name) }

// The names and the ids stand for the same declared fields.
pub spec fn Schema.agree(self, names: [Text], ids: [Size]) -> Bool {
  (every name in names { @declares(name) })
    and (every id in ids { id < @fields.size })
    and every id, field in @fields { names.has(field.name) == ids.has(id) }
}
