// Why a viewer would learn just the same secrets if they had the idle fields too.
part of exposure

spec fn are_idle(idle: [Size], is_known: [Bool], sent: [Size], schema: Schema) -> Bool {
  are_below(idle, schema.fields.size)
    and (idle.is_empty()
      or any regions: List<Size> { are_idle_by(regions, idle, is_known, sent, schema) })
}

// A secret's region has no idle field, or else the secret is idle and nothing new is sent there.
spec fn are_idle_by(
  regions: [Size],
  idle: [Size],
  is_known: [Bool],
  sent: [Size],
  schema: Schema,
) -> Bool {
  are_regions(regions, schema.rules, is_known) and every id, field in schema.fields {
    if field.is_secret {
      are_elsewhere(idle, regions[id], regions, is_known)
        or (idle.has(id) and are_elsewhere(sent, regions[id], regions, is_known))
    }
  }
}

// Each of the fields is known already, or is in another region.
spec fn are_elsewhere(ids: [Size], region: Size, regions: [Size], is_known: [Bool]) -> Bool {
  every id in ids {
    id < regions.size and (is_in(id, is_known) or regions[id] != region)
  }
}

spec fn make_no_difference(
  idle: [Size],
  recipient: Size,
  sent: [Size],
  schema: Schema,
  history: History,
) -> Bool {
  opaque
  every viewer: Size {
    every id: Size {
      if history.sees(viewer, recipient) {
        learns(viewer, sent, id, schema, history)
          == learns_with(idle, viewer, sent, id, schema, history)
      }
    }
  }
}

spec fn learns_with(
  idle: [Size],
  viewer: Size,
  sent: [Size],
  id: Size,
  schema: Schema,
  history: History,
) -> Bool {
  id < schema.fields.size
    and schema.fields[id].is_secret
    and knows(viewer, idle + sent, id, schema, history)
    and not knows(viewer, idle, id, schema, history)
}

proof fn idle_makes_no_difference(
  idle: [Size],
  is_known: [Bool],
  recipient: Size,
  sent: [Size],
  schema: Schema,
  history: History,
) {
  require are_idle(idle, is_known, sent, schema),
    is_all_known(is_known, recipient, [], schema, history)
  require are_declared(history, schema), are_below(sent, schema.fields.size)
  claim make_no_difference(idle, recipient, sent, schema, history)

  prove every regions: List<Size> {
    if are_idle_by(regions, idle, is_known, sent, schema) {
      make_no_difference(idle, recipient, sent, schema, history)
    }
  } by {
    prove every viewer: Size {
      every id: Size {
        if history.sees(viewer, recipient)
            and id < schema.fields.size
            and schema.fields[id].is_secret {
          learns(viewer, sent, id, schema, history)
            == learns_with(idle, viewer, sent, id, schema, history)
        }
      }
    } by {
      viewer_has_known(is_known, viewer, recipient, schema, history)
      if are_elsewhere(idle, regions[id], regions, is_known) {
        elsewhere_is_no_help(idle, [], idle, viewer, id, regions, is_known, schema, history)
        elsewhere_is_no_help(
          idle,
          sent,
          idle + sent,
          viewer,
          id,
          regions,
          is_known,
          schema,
          history,
        )
      } else {
        elsewhere_is_no_help(sent, [], sent, viewer, id, regions, is_known, schema, history)
      }
    }
  }
}

proof fn viewer_has_known(
  is_known: [Bool],
  viewer: Size,
  recipient: Size,
  schema: Schema,
  history: History,
) {
  require is_all_known(is_known, recipient, [], schema, history), history.sees(viewer, recipient)
  claim has_all_of(is_known, viewer, schema, history)

  prove every id: Size {
    if history.is_available(recipient, id) { history.is_available(viewer, id) }
  }
}

spec fn has_all_of(is_known: [Bool], viewer: Size, schema: Schema, history: History) -> Bool {
  every set: List<Bool> {
    if holds_all(set, viewer, [], schema, history) { is_subset(is_known, set) }
  }
}

// `both` is the extra fields and the sent ones.
proof fn elsewhere_is_no_help(
  extra: [Size],
  sent: [Size],
  both: [Size],
  viewer: Size,
  id: Size,
  regions: [Size],
  is_known: [Bool],
  schema: Schema,
  history: History,
) {
  require are_regions(regions, schema.rules, is_known), id < regions.size
  require are_declared(history, schema), are_below(sent, regions.size)
  require has_all_of(is_known, viewer, schema, history),
    are_elsewhere(extra, regions[id], regions, is_known)
  require every each: Size { both.has(each) == (extra.has(each) or sent.has(each)) }
  claim knows(viewer, both, id, schema, history) == knows(viewer, sent, id, schema, history)

  sending_more_gives_more(viewer, sent, both, schema, history)
  prove every set: List<Bool> {
    if knows(viewer, both, id, schema, history) and holds_all(set, viewer, sent, schema, history) {
      is_in(id, set)
    }
  } by {
    outside_gives_nothing(regions[id], set, regions, schema.rules, is_known)
    prove holds_all(with_all_outside(regions[id], set, regions), viewer, both, schema, history)
  }
}

proof fn sending_more_gives_more(
  viewer: Size,
  fewer: [Size],
  more: [Size],
  schema: Schema,
  history: History,
) {
  require every id in fewer { more.has(id) }
  claim every id in 0..schema.fields.size {
    if knows(viewer, fewer, id, schema, history) { knows(viewer, more, id, schema, history) }
  }
}

proof fn idle_gives_nothing(
  idle: [Size],
  recipient: Size,
  sent: [Size],
  schema: Schema,
  history: History,
) {
  require make_no_difference(idle, recipient, sent, schema, history),
    every id in sent { idle.has(id) }
  claim every viewer: Size {
    every id: Size {
      if history.sees(viewer, recipient) { not learns(viewer, sent, id, schema, history) }
    }
  } by {
    sending_more_gives_more(viewer, idle + sent, idle, schema, history)
  }
}
