// Why an outlook is always that of its viewer, however it has been moved and undone.
part of exposure

// What an outlook knew at one moment.
spec data Sight {
  viewer: Size,
  idle: List<Size>,
  reached: List<Bool>,
  earlier: List<Bool>,
  if_sent: List<Bool>,
}

spec fn Outlook.sight(self) -> Sight {
  Sight {
    viewer: @viewer,
    idle: @idle,
    reached: @reached.is_known,
    earlier: @earlier.is_known,
    if_sent: @if_sent.is_known,
  }
}

spec fn Outlook.is_about(self, schema: Schema, history: History) -> Bool {
  identical(@reached.rules, history.sharing)
    and identical(@earlier.rules, schema.rules)
    and identical(@if_sent.rules, schema.rules)
}

spec fn Sight.is_right(self, sent: [Size], schema: Schema, history: History) -> Bool {
  is_all_reached(@reached, @viewer, history)
    and is_all_known(@earlier, @viewer, @idle, schema, history)
    and is_all_known(@if_sent, @viewer, @idle + sent, schema, history)
}

spec fn Sight.is_checked(
  self,
  learners: Map<Size, Size>,
  recipient: Size,
  sent: [Size],
  schema: Schema,
  history: History,
) -> Bool {
  @is_right(sent, schema, history)
    and make_no_difference(@idle, recipient, sent, schema, history)
    and is_covered(@viewer, learners, recipient, sent, schema, history)
}

spec fn is_all_reached(reached: [Bool], viewer: Size, history: History) -> Bool {
  opaque
  reached.size == history.recipients.size
    and history.sharing.is_closed(reached)
    and is_in(viewer, reached)
    and every set: List<Bool> {
      if history.sharing.is_closed(set) and is_in(viewer, set) { is_subset(reached, set) }
    }
}

spec fn grew_by(before: [Bool], added: [Size], after: [Bool]) -> Bool {
  after.size <= Size.max_items() and adds_just(before, added, after)
}

// Each move starts where the one before it ended, and the first starts at the recipient.
spec fn leads_back(path: [Move], now: Sight, recipient: Size) -> Bool {
  (if path.is_empty() {
    now.viewer == recipient
  } else {
    path[0].seen == recipient and path[path.size - 1].after == now
  }) and every at in 1..path.size { path[at - 1].after == path[at].before }
}

proof fn more_is_available(
  before: [Bool],
  added: [Size],
  after: [Bool],
  seen: Size,
  viewer: Size,
  fields: [Size],
  history: History,
) {
  require is_all_reached(before, seen, history), is_all_reached(after, viewer, history)
  require adds_just(before, added, after)
  require every field: Size {
    fields.has(field) == any holder in added { history.recipients[holder].received.has(field) }
  }

  claim every field: Size {
    history.is_available(viewer, field) == (history.is_available(seen, field) or fields.has(field))
  }
}

proof fn more_is_known(
  before: [Bool],
  after: Knowledge,
  seen: Size,
  viewer: Size,
  fields: [Size],
  sent: [Size],
  schema: Schema,
  history: History,
) {
  require is_all_known(before, seen, sent, schema, history), identical(after.rules, schema.rules)
  require every field: Size {
    history.is_available(viewer, field) == (history.is_available(seen, field) or fields.has(field))
  }

  require after.is_settled(), after.is_implied_by(before, fields)
  require is_subset(before, after.is_known), are_in(fields, after.is_known)
  claim is_all_known(after.is_known, viewer, sent, schema, history)
}

pub proof fn known_is_exact(
  known: [Bool],
  viewer: Size,
  sent: [Size],
  schema: Schema,
  history: History,
) {
  require is_all_known(known, viewer, sent, schema, history)
  claim known.size == schema.fields.size
  claim every id, is_known in known { is_known == knows(viewer, sent, id, schema, history) }
}

pub proof fn viewer_knows_more(
  viewer: Size,
  seen: Size,
  sent: [Size],
  schema: Schema,
  history: History,
) {
  require history.sees(viewer, seen)
  claim every id in 0..schema.fields.size {
    if knows(seen, sent, id, schema, history) { knows(viewer, sent, id, schema, history) }
  }
}

proof fn finds_new_secrets(
  secrets: [Size],
  move: Move,
  recipient: Size,
  sent: [Size],
  schema: Schema,
  history: History,
) {
  require move.before.is_right(sent, schema, history), move.after.is_right(sent, schema, history)
  require every id: Size {
    secrets.has(id)
      == (move.if_sent.has(id) and schema.fields[id].is_secret and not move.after.earlier[id])
  }

  require history.sees(move.seen, recipient), history.sees(move.after.viewer, recipient)
  require make_no_difference(move.before.idle, recipient, sent, schema, history)
  claim every id in secrets {
    learns(move.after.viewer, sent, id, schema, history)
      and not knows(recipient, sent, id, schema, history)
  }

  claim every id: Size {
    if learns(move.after.viewer, sent, id, schema, history) {
      secrets.has(id) or learns(move.seen, sent, id, schema, history)
    }
  }

  idle = move.before.idle
  viewer_knows_more(move.seen, recipient, sent, schema, history)
  sending_more_gives_more(move.seen, sent, idle + sent, schema, history)
  known_is_exact(move.before.earlier, move.seen, idle, schema, history)
  known_is_exact(move.before.if_sent, move.seen, idle + sent, schema, history)
  known_is_exact(move.after.earlier, move.after.viewer, idle, schema, history)
  known_is_exact(move.after.if_sent, move.after.viewer, idle + sent, schema, history)
}

// A viewer whom the recipient sees in turn has just what the recipient has.
proof fn views_are_enough(
  views: [View],
  learners: Map<Size, Size>,
  recipient: Size,
  sent: [Size],
  schema: Schema,
  history: History,
) {
  require every other in 0..history.recipients.size {
    if history.sees(Size(other), recipient) {
      history.sees(recipient, other) or any view in views { view.viewer == other }
    }
  }

  claim if every view in views {
    is_covered(view.viewer, learners, recipient, sent, schema, history)
  } {
    every viewer in 0..history.recipients.size {
      if history.sees(Size(viewer), recipient) {
        is_covered(Size(viewer), learners, recipient, sent, schema, history)
      }
    }
  }

  prove every peer in 0..history.recipients.size {
    if history.sees(Size(peer), recipient) and history.sees(recipient, peer) {
      is_covered(Size(peer), learners, recipient, sent, schema, history)
    }
  } by {
    prove every id: Size {
      history.is_available(Size(peer), id) == history.is_available(recipient, id)
    }
  }
}
