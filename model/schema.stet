// The declared fields, relationships and sums. A field's id is its position, and is also its fact
// in the rules.
import big { Integer }
import ../algebra/vector { Vector }
import ../common/id_sets { are_below, are_in, count_in, is_in }
import ../inference/rules { Rule, Rules, is_obeyed }
import ./problem { Problem }

// A secret has no value, since it's never released and so is never weighed against other fields.
pub data Field { name: Text, is_secret: Bool, value: Int } where value >= 0

// One of the fields that a sum adds up, and what it's multiplied by.
pub data Part { field: Text, weight: Int = 1 }

pub type Schema {
  pub readonly fields: List<Field>,
  pub readonly rules: Rules,
  // The name of the relationship that each rule stands for.
  pub readonly rule_names: List<Text>,
  // These are in the same order as the rules' sums.
  pub readonly sum_names: Set<Text>,
  ids: Map<Text, Size>,
}
  claim @rules.users.size == @fields.size and @rule_names.size == @rules.all.size
  claim @ids.size == @fields.size and @sum_names.size == @rules.sums.rows.size
  claim every id, field in @fields { @ids.get(field.name) is some(found) and found == id }
  claim every name, id in @ids { id < @fields.size and @fields[id].name == name }

pub fn Schema.new() -> Schema {
  Schema { fields: [], rules: Rules.new(), rule_names: [], sum_names: Set(), ids: Map() }
}

pub fn Schema.add_field(edit self, take field: Field) fails Problem {
  claim fails == (old self).declares(old field.name)
  claim if fails { identical(self, old self) }
  claim if succeeds {
    @fields == old @fields + [old field] and @rules.all == old @rules.all and @has_sums_of(old self)
  }

  if @ids.has(field.name) { fail :duplicate_field(field.name) }
  @ids[field.name] = @rules.add_fact()
  @fields.push(field)
}

pub fn Schema.add_relationship(edit self, name: Str, from: [Text], to: [Text]) fails Problem {
  claim succeeds == ((old self).declares_all(from + to) and not to.is_empty())
  claim if fails { identical(self, old self) }
  claim if succeeds { @has_new_relationship(old self, name, from, to) }

  inputs = @ids_of(from)
  outputs = @ids_of(to)
  prove every set: List<Bool> {
    (count_in(inputs, set) >= inputs.size) == @has_names(set, from)
      and are_in(outputs, set) == @has_names(set, to)
  }

  @add_rule(name, Rule { inputs, needed: inputs.size, outputs })
}

pub fn Schema.add_equation(edit self, name: Str, fields: [Text]) fails Problem {
  claim succeeds == ((old self).declares_all(fields) and not fields.is_empty())
  claim if fails { identical(self, old self) }
  claim if succeeds { @has_new_equation(old self, name, fields) }

  ids = @ids_of(fields)
  if ids.is_empty() { fail :determines_nothing(name) }
  prove every set: List<Bool> {
    (count_in(ids, set) >= ids.size - 1 and not are_in(ids, set)) == @lacks_just_one(set, fields)
  }

  @add_rule(name, Rule { inputs: ids, needed: ids.size - 1, outputs: ids })
}

fn Schema.add_rule(edit self, name: Str, take rule: Rule) fails Problem {
  proved require are_below(rule.inputs, @fields.size), are_below(rule.outputs, @fields.size)
  claim fails == (old rule.outputs).is_empty()
  claim if fails { identical(self, old self) }
  claim if succeeds { @has_new_rule(old self, name) and @newest_rule() == old rule }

  if rule.outputs.is_empty() { fail :determines_nothing(name) }
  @rules.add(rule)
  @rule_names.push(name)
}

pub fn Schema.add_sum(edit self, name: Str, total: Str, parts: [Part]) fails Problem {
  claim succeeds == (old self).allows_sum(name, total, parts)
  claim if fails { identical(self, old self) }
  claim if succeeds { @has_new_sum(old self, name, total, parts) }

  if @sum_names.has(name) { fail :duplicate_sum(name) }

  var sum = Vector.new()
  sum.add(@id_of(total), Integer.from_int(-1))
  if parts.is_empty() { fail :no_parts(name) }
  for at, each in parts {
    invariant @are_parts(parts[..at], total) and sum.is_below(@fields.size)
    invariant @has_weights(sum, total, parts[..at])

    id = @id_of(each.field)
    if sum.has(id) { fail :repeated_field(each.field) }
    if each.weight == 0 { fail :zero_weight(each.field) }
    sum.add(id, Integer.from_int(each.weight))
  }

  @rules.add_sum(sum)
  @sum_names.add(name)
}

fn Schema.id_of(self, name: Str) -> Size fails Problem {
  claim succeeds == @declares(name)
  claim if succeeds { result < @fields.size and @fields[result].name == name }

  @ids.get(name) else fail :unknown_field(name)
}

// Returns each id once, in the order of declaration, so that no answer depends on how the caller
// ordered or repeated the names.
pub fn Schema.ids_of(self, names: [Text]) -> List<Size> fails Problem {
  claim if succeeds { @agree(names, result) and are_distinct(result) }
  claim fails == names.any(name => not @declares(name))

  var ids = List<Size>()
  for name in names { ids.push(@id_of(name)) }
  ids.sort()
  ids.dedup()
  ids
}

pub fn Schema.names_of(self, ids: [Size]) -> List<Text> {
  proved require are_below(ids, @fields.size)
  claim @agree(result, ids)

  ids.map(id => @fields[id].name)
}

pub fn Schema.secrets(self) -> List<Size> {
  claim every id in result { id < @fields.size }
  claim every id, field in @fields { result.has(id) == field.is_secret }

  var secrets = List<Size>()
  for id, field in @fields {
    if field.is_secret { secrets.push(id) }
  }

  secrets
}

pub spec fn Schema.declares(self, name: Text) -> Bool { @ids.has(name) }

pub spec fn Schema.declares_all(self, names: [Text]) -> Bool {
  every name in names { @declares(name) }
}

// The new rule says that whoever has all of `from` has all of `to`, and says nothing more.
pub spec fn Schema.has_new_relationship(
  self,
  before: Schema,
  name: Str,
  from: [Text],
  to: [Text],
) -> Bool {
  @has_new_rule(before, name) and every set: List<Bool> {
    is_obeyed(@newest_rule(), set) == if @has_names(set, from) { @has_names(set, to) }
  }
}

// The new rule says that nobody has all of the fields but one, and says nothing more.
pub spec fn Schema.has_new_equation(self, before: Schema, name: Str, fields: [Text]) -> Bool {
  @has_new_rule(before, name) and every set: List<Bool> {
    is_obeyed(@newest_rule(), set) == not @lacks_just_one(set, fields)
  }
}

// There's one more rule, which has this name, and the rest is as it was.
spec fn Schema.has_new_rule(self, before: Schema, name: Str) -> Bool {
  @rules.all.last() is some(rule)
    and @rules.all == before.rules.all + [rule]
    and @rule_names == before.rule_names + [name]
    and @fields == before.fields
    and @has_sums_of(before)
}

pub spec fn Schema.has_sums_of(self, other: Schema) -> Bool {
  identical(@rules.sums, other.rules.sums) and identical(@sum_names, other.sum_names)
}

pub spec fn Schema.allows_sum(self, name: Str, total: Str, parts: [Part]) -> Bool {
  not @sum_names.has(name)
    and @declares(total)
    and not parts.is_empty()
    and @are_parts(parts, total)
}

// Each is a declared field with a weight, and isn't the total or an earlier part.
spec fn Schema.are_parts(self, parts: [Part], total: Str) -> Bool {
  every at, each in parts {
    @declares(each.field)
      and each.weight != 0
      and each.field != total
      and every earlier in 0..at { parts[earlier].field != each.field }
  }
}

// There's one more sum, which has this name, and the rest is as it was.
pub spec fn Schema.has_new_sum(self, before: Schema, name: Str, total: Str, parts: [Part]) -> Bool {
  @rules.sums.rows.last() is some(sum)
    and @has_weights(sum, total, parts)
    and identical(@rules.sums.rows, before.rules.sums.rows + [sum])
    and @sum_names.keys() == before.sum_names.keys() + [name]
    and @fields == before.fields
    and @rules.all == before.rules.all
    and @rule_names == before.rule_names
}

// The sum says that the weighted parts, less the total, add up to 0.
spec fn Schema.has_weights(self, sum: Vector, total: Str, parts: [Part]) -> Bool {
  every id, field in @fields {
    if field.name == total {
      sum.at(id) == -1
    } else {
      (sum.at(id) == 0 or any each in parts { each.field == field.name }) and every each in parts {
        if each.field == field.name { sum.at(id) == each.weight }
      }
    }
  }
}

spec fn Schema.newest_rule(self) -> Rule {
  require not @rules.all.is_empty()

  @rules.all[@rules.all.size - 1]
}

// The names and the ids stand for the same declared fields.
pub spec fn Schema.agree(self, names: [Text], ids: [Size]) -> Bool {
  @declares_all(names)
    and (every id in ids { id < @fields.size })
    and every id, field in @fields { names.has(field.name) == ids.has(id) }
}

pub spec fn Schema.has_names(self, set: [Bool], names: [Text]) -> Bool {
  every id, field in @fields {
    if names.has(field.name) { is_in(id, set) }
  }
}

// A relationship or an equation that has this name gives the field from these others, by itself.
pub spec fn Schema.gives(self, name: Text, from: [Text], field: Text) -> Bool {
  @declares_all(from) and @declares(field) and any id, rule in @rules.all {
    @rule_names[id] == name and every set: List<Bool> {
      if is_obeyed(rule, set) and @has_names(set, from) { @has_names(set, [field]) }
    }
  }
}

// The set has all of the named fields but one.
spec fn Schema.lacks_just_one(self, set: [Bool], names: [Text]) -> Bool {
  any missing, field in @fields {
    names.has(field.name) and not is_in(missing, set) and every id, other in @fields {
      if id != missing and names.has(other.name) { is_in(id, set) }
    }
  }
}

spec fn are_distinct(ids: [Size]) -> Bool {
  every j in 0..ids.size {
    every i in 0..j { ids[i] != ids[j] }
  }
}
