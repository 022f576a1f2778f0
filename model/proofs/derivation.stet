// What holds of the stored steps, and lemmas about them.
part of derivation

spec fn place_of(field: Str, sources: Sources) -> Int { sources.position(field) else -1 }

spec fn is_in_order(sources: Sources) -> Bool {
  every field, source in sources {
    every premise in premises_of(source.value) {
      sources.has(premise) and place_of(premise, sources) < place_of(field, sources)
    }
  }
}

proof fn sorted_steps_lead_to(
  derivation: Derivation,
  secret: Str,
  fields: [Text],
  sources: Sources,
) {
  require is_in_order(sources), fields.has(secret), derivation.steps.size == fields.size
  require every at, field in fields {
    sources.has(field)
      and place_of(field, sources) <= place_of(secret, sources)
      and derivation.steps[at].field == field
      and derivation.steps[at].source == sources[field].value
  }

  require every j in 0..fields.size {
    every i in 0..j { place_of(fields[i], sources) < place_of(fields[j], sources) }
  }

  require every field in fields {
    every premise in premises_of(sources[field].value) { fields.has(premise) }
  }

  claim derivation.leads_to(secret)
}

// The source is true of the field, except that the request isn't known here.
spec fn explains(
  source: Source,
  id: Size,
  knowledge: Knowledge,
  schema: Schema,
  history: History,
  recipient: Size,
) -> Bool {
  opaque
  id < schema.fields.size and match source {
    :requested => knowledge.is_given(id) and not history.is_available(recipient, id)
    :released_to(peer) => was_released(schema.fields[id].name, peer, schema, history, recipient)
    :derived(name, from) => schema.gives(name, from, schema.fields[id].name)
    :solved(formula) => adds_up(formula, schema.fields[id].name, schema)
  }
}

// If the field was worked out, then the source names just its premises, and any rule that gave it.
spec fn shows_premises(source: Source, id: Size, knowledge: Knowledge, schema: Schema) -> Bool {
  id < knowledge.is_known.size and match knowledge.reason_for(id) {
    :given => source is :requested | :released_to(_)
    :rule(rule) => source is :derived(name, from)
      and rule < schema.rule_names.size
      and name == schema.rule_names[rule]
      and are_premises(from, id, knowledge, schema)
    :sums =>
      source is :solved(formula) and are_premises(names_in(formula.terms), id, knowledge, schema)
  }
}

spec fn are_premises(names: [Text], id: Size, knowledge: Knowledge, schema: Schema) -> Bool {
  schema.declares_all(names) and every other, field in schema.fields {
    names.has(field.name) == knowledge.is_premise(Size(other), id)
  }
}

proof fn premises_are_listed(
  source: Source,
  id: Size,
  knowledge: Knowledge,
  schema: Schema,
  listed: [Size],
  sources: Sources,
) {
  require shows_premises(source, id, knowledge, schema), sources.size == listed.size
  require every at, each in listed {
    each < schema.fields.size and sources.key_at(at) == schema.fields[each].name
  }

  require every premise: Size {
    if knowledge.is_premise(premise, id) { listed.has(premise) }
  }

  claim every premise in premises_of(source) { sources.has(premise) }
}

// A rule that explains one of its results explains the others that it gave at the same time.
proof fn rule_explains(
  source: Source,
  id: Size,
  knowledge: Knowledge,
  schema: Schema,
  history: History,
  recipient: Size,
) {
  require identical(knowledge.rules, schema.rules),
    knowledge.is_explained(),
    shows_premises(source, id, knowledge, schema),
    knowledge.is_known[id]
  claim if knowledge.reason_for(id) is :rule(_) {
    explains(source, id, knowledge, schema, history, recipient)
  }
}
