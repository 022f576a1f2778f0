// What holds of the stored steps, and lemmas about them.
part of derivation

spec fn place_of(field: Str, sources: Sources) -> Int { sources.position(field) else -1 }

spec fn is_in_order(sources: Sources) -> Bool {
  every field, source in sources {
    every premise in premises_of(source.value) {
      sources.has(premise) and place_of(premise, sources) < place_of(field, sources)
    }
  }
}

proof fn sorted_steps_lead_to(
  derivation: Derivation,
  secret: Str,
  fields: [Text],
  sources: Sources,
) {
  require is_in_order(sources), fields.has(secret), derivation.steps.size == fields.size
  require every at, field in fields {
    sources.has(field)
      and place_of(field, sources) <= place_of(secret, sources)
      and derivation.steps[at].field == field
      and derivation.steps[at].source == sources[field].value
  }

  require every j in 0..fields.size {
    every i in 0..j { place_of(fields[i], sources) < place_of(fields[j], sources) }
  }

  require every field in fields {
    every premise in premises_of(sources[field].value) { fields.has(premise) }
  }

  claim derivation.leads_to(secret)
}

// The source is true of the field, except that the request isn't known here.
spec fn explains(
  source: Source,
  id: Size,
  knowledge: Knowledge,
  schema: Schema,
  history: History,
  recipient: Size,
) -> Bool {
  opaque
  id < schema.fields.size and match source {
    :requested => knowledge.is_given(id) and not history.is_available(recipient, id)
    :released_to(peer) => was_released(schema.fields[id].name, peer, schema, history, recipient)
    :derived(name, from) => schema.gives(name, from, schema.fields[id].name)
    :solved(_) => false
  }
}

// If a rule gave the field, then the source names that rule and just the field's premises.
spec fn shows_premises(source: Source, id: Size, knowledge: Knowledge, schema: Schema) -> Bool {
  id < knowledge.is_known.size
    and if knowledge.reason_for(id) is :rule(rule) {
      source is :derived(name, from)
        and rule < schema.rule_names.size
        and name == schema.rule_names[rule]
        and schema.declares_all(from)
        and every other, field in schema.fields {
          from.has(field.name) == knowledge.is_premise(Size(other), id)
        }
    }
}
