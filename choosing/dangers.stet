// Tries releasing fields one at a time, and remembers why each refusal happened.
//
// A danger is a fact that leads to a secret, given what has been kept so far. Keeping more can't
// make it harmless, so a later field is refused as soon as it reaches one. Otherwise a thousand
// fields that all give away one rate would each be followed through all that the rate gives.
import ../common/id_sets { are_below, are_in, is_in, is_subset }
import ../inference/knowledge {
  Knowledge, Stop, adds_just, premises_give, undoing_keeps_explanations,
}
import ../model/schema { Field }

// It holds the secret that each danger leads to.
pub type Dangers { secrets: Map<Size, Size> }

// With the helpers, which are known, a danger gives a secret or an earlier danger.
pub data Route { from: Size, to: Size, helpers: List<Size> }

pub data Verdict {
  // A secret that the field would expose, or none if it was kept.
  secret: Size?,
  // The new facts that the field led to. They're only still known if it was kept.
  learned: List<Size>,
  // The nearest to the secret comes first.
  routes: List<Route> = [],
}

pub fn Dangers.new() -> Dangers { Dangers { secrets: Map() } }

// Learns a field that isn't secret, unless it would expose one.
pub fn Dangers.offer(
  edit self,
  fields: [Field],
  edit knowledge: Knowledge,
  field: Size,
) -> Verdict {
  spec before = old knowledge
  spec was_sound = (old self).are_real(fields, before) and not fields[field].is_secret

  proved require knowledge.is_known.size == fields.size, field < fields.size
  claim identical(knowledge.rules, before.rules) and are_below(result.learned, fields.size)
  claim every route in result.routes {
    route.to < fields.size and are_below(route.helpers, fields.size)
  }

  claim if was_sound { @are_real(fields, knowledge) }
  claim if was_sound and result.secret is some(secret) {
    knowledge.is_known == before.is_known and exposes(field, secret, fields, before)
  }

  claim if was_sound and result.secret is none {
    is_subset(before.is_known, knowledge.is_known)
      and knowledge.is_known[field]
      and knowledge.is_implied_by(before.is_known, [field])
      and every id, each in fields {
        if each.is_secret and knowledge.is_known[id] { before.is_known[id] }
      }
  }

  // A field that was kept can be taken back.
  claim if was_sound and result.secret is none {
    identical(self, old self)
      and knowledge.builds_on(before, [field])
      and adds_just(before.is_known, result.learned, knowledge.is_known)
  }

  attempt = knowledge.learn_until(field, id => {
    @secrets.has(id) or (fields.get(id) is some(each) and each.is_secret)
  })

  stop = attempt.stop else return Verdict { secret: none, learned: attempt.learned }
  secret = copy (@secrets.get(stop.fact) else stop.fact)
  routes = trace_back(knowledge, attempt.learned, stop)
  prove if was_sound { exposes(stop.fact, secret, fields, before) }
  prove if was_sound { exposes(field, secret, fields, before) }
  prove if was_sound {
    every route in routes { exposes(route.from, secret, fields, before) }
  }

  spec stopped = knowledge
  knowledge.forget(attempt.learned)
  prove if was_sound { knowledge.is_known == before.is_known }
  proof undoing_keeps_explanations(before, stopped, knowledge, [field])
  for route in routes { @secrets[route.from] = secret }
  Verdict { secret, learned: attempt.learned, routes }
}

// Walks back from where learning stopped, replacing each new fact by its premises. Wherever only
// one new fact is left to explain, that one is a danger.
fn trace_back(knowledge: Knowledge, learned: [Size], stop: Stop) -> List<Route> {
  spec count = knowledge.is_known.size

  proved require are_below(learned, count), knowledge.is_stopped_at(stop)
  claim every route in result { route.to < count and are_below(route.helpers, count) }
  claim every route in result { are_enough([route.from], stop.fact, learned, knowledge) }

  is_new = Set.of(learned)
  var routes = List<Route>(), to = stop.fact
  var pending = Set.of(stop.premises.filter(fact => is_new.has(fact)))
  var helpers = stop.premises.filter(fact => not is_new.has(fact))
  var expanded: Size? = none  // The latest fact to have been replaced by its premises.
  for from in reverse learned {
    invariant if expanded is some(last) {
      last < count and every fact: Size {
        if knowledge.is_premise(fact, last) and learned.has(fact) { pending.has(fact) }
      }
    }

    invariant to < count and are_below(helpers, count)
    invariant every route in routes { route.to < count and are_below(route.helpers, count) }
    invariant every fact in pending { is_in(fact, knowledge.is_known) }
    invariant are_enough(pending.keys(), stop.fact, learned, knowledge)
    invariant every route in routes { are_enough([route.from], stop.fact, learned, knowledge) }

    spec was_pending = pending.keys()
    if not pending.swap_remove(from) { continue }
    if pending.is_empty() {
      routes.push(Route { from, to, helpers: replace(edit helpers, []) })
      to = from
    }

    if knowledge.reason_for(from) is :given { break }
    if not (expanded is some(last) and knowledge.are_siblings(from, last)) {
      premises = knowledge.premises(from)
      pending.extend(premises.filter(fact => is_new.has(fact)))
      helpers.extend(premises.filter(fact => not is_new.has(fact)))
      expanded = from
    }

    // Without this step, the proof takes a long search.
    prove every fact: Size {
      if knowledge.is_premise(fact, from) and learned.has(fact) { pending.has(fact) }
    }

    proof premises_are_enough(was_pending, pending.keys(), from, stop.fact, learned, knowledge)
  }

  routes
}

// The goal follows from these facts, together with what was known before the learned ones.
spec fn are_enough(facts: [Size], goal: Size, learned: [Size], knowledge: Knowledge) -> Bool {
  every set: List<Bool> {
    if knowledge.is_explained()
        and knowledge.rules.is_closed(set)
        and are_in(facts, set)
        and (every fact, is_known in knowledge.is_known {
          if is_known and not learned.has(fact) { is_in(fact, set) }
        }) {
      is_in(goal, set)
    }
  }
}

// A fact can be replaced by those of its premises that are new.
proof fn premises_are_enough(
  before: [Size],
  after: [Size],
  replaced: Size,
  goal: Size,
  learned: [Size],
  knowledge: Knowledge,
) {
  require are_enough(before, goal, learned, knowledge)
  require is_in(replaced, knowledge.is_known), not knowledge.is_given(replaced)
  require every fact in before { fact == replaced or after.has(fact) }
  require every fact: Size {
    if knowledge.is_premise(fact, replaced) and learned.has(fact) { after.has(fact) }
  }

  claim are_enough(after, goal, learned, knowledge)

  premises_give(knowledge, replaced)
}

// The knowledge is complete, and each danger does lead to its secret.
pub spec fn Dangers.are_real(self, fields: [Field], knowledge: Knowledge) -> Bool {
  knowledge.is_settled()
    and knowledge.is_explained()
    and every danger, secret in @secrets { exposes(danger, secret, fields, knowledge) }
}

// The fact leads to a secret that isn't known yet.
pub spec fn exposes(fact: Size, secret: Size, fields: [Field], knowledge: Knowledge) -> Bool {
  secret < fields.size
    and fields[secret].is_secret
    and not is_in(secret, knowledge.is_known)
    and knowledge.leads_to([fact], secret)
}
