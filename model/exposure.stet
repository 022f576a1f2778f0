// Finds the secrets that a release would give to those who see its recipient.
//
// Each viewer has to be checked, since one who has more may be able to work out more, or may know
// the secret already. But a viewer has all that the one whom they see has, so only the difference
// is learned, and it's forgotten again on the way back.
//
// A field is idle unless its region has both a secret and a field that's sent. It makes no
// difference who has one, so everyone starts with them all, and nobody spends time working them
// out.
part proofs/exposure, proofs/idle

import ../common/id_sets { are_below, are_in, is_in, is_subset }
import ../inference/knowledge { Knowledge, adds_just }
import ../inference/regions { are_regions, outside_gives_nothing, regions_of, with_all_outside }
import ./history { History, View }
import ./schema { Schema }

// This leaves out a viewer who would only learn what the one whom they see would learn too.
pub data Exposure {
  viewers: List<Size> = [],
  // For each secret, the first of those viewers to learn it.
  learners: Map<Size, Size> = Map(),
}

// `earlier` is what the recipient can work out without the fields that are sent.
pub fn exposure_of(
  schema: Schema,
  history: History,
  recipient: Size,
  earlier: Knowledge,
  sent: [Size],
) -> Exposure {
  proved require recipient < history.recipients.size, are_below(sent, schema.fields.size)
  proved require are_declared(history, schema), identical(earlier.rules, schema.rules)
  proved require is_all_known(earlier.is_known, recipient, [], schema, history)
  claim result.is_real(recipient, sent, schema, history)
  claim result.is_complete(recipient, sent, schema, history)

  var exposure = Exposure {}
  views = history.viewers_of(recipient)
  proof views_are_enough(views, exposure.learners, recipient, sent, schema, history)
  if views.is_empty() { return exposure }

  idle = idle_fields(schema, earlier.is_known, sent)
  proof idle_makes_no_difference(idle, earlier.is_known, recipient, sent, schema, history)
  if idle.size == schema.fields.size {
    proof idle_gives_nothing(idle, recipient, sent, schema, history)
    return exposure
  }

  var outlook = Outlook.new(schema, history, recipient, earlier, idle, sent)
  var path = List<Move>()
  for at, view in views {
    invariant outlook.is_about(schema, history) and leads_back(path, outlook.sight(), recipient)
    invariant outlook.sight().is_checked(exposure.learners, recipient, sent, schema, history)
    invariant every move in path {
      move.before.is_checked(exposure.learners, recipient, sent, schema, history)
    }

    invariant exposure.is_real(recipient, sent, schema, history)
    invariant every done in 0..at {
      is_covered(views[done].viewer, exposure.learners, recipient, sent, schema, history)
    }

    while outlook.viewer != view.seen and path.pop() is some(move) {
      invariant outlook.is_about(schema, history) and leads_back(path, outlook.sight(), recipient)
      invariant outlook.sight().is_checked(exposure.learners, recipient, sent, schema, history)
      invariant every each in path {
        each.before.is_checked(exposure.learners, recipient, sent, schema, history)
      }

      outlook.undo(move)
    }

    prove history.sees(view.viewer, outlook.viewer) and history.sees(view.viewer, recipient)
    move = outlook.move_to(view.viewer, schema, history, proof_only(sent))
    secrets =
      move.if_sent.filter(id => schema.fields[id].is_secret and not outlook.earlier.is_known[id])
    proof finds_new_secrets(secrets, move, recipient, sent, schema, history)
    exposure.add(view.viewer, secrets)
    path.push(move)
  }

  proof views_are_enough(views, exposure.learners, recipient, sent, schema, history)
  exposure
}

fn idle_fields(schema: Schema, is_known: [Bool], sent: [Size]) -> List<Size> {
  proved require is_known.size == schema.fields.size, are_below(sent, is_known.size)
  claim are_idle(result, is_known, sent, schema)
  claim if result.size == is_known.size {
    every id in 0..is_known.size { result.has(id) }
  }

  // Without sums, viewers are usually checked sooner than the regions could be found.
  if schema.rules.sums.rows.is_empty() { return [] }

  regions = regions_of(schema.rules, is_known)
  with_sent = Set.of(sent.filter(id => not is_known[id]).map(id => regions[id]))
  live = Set.of(schema.secrets().map(id => regions[id]).filter(region => with_sent.has(region)))
  var idle = List<Size>()
  for id, region in regions {
    invariant every each: Size {
      idle.has(each) == (each < id and not live.has(regions[each]))
    }

    invariant idle.size <= id
      and if idle.size == id {
        every each in 0..id { idle.has(each) }
      }

    if not live.has(region) { idle.push(id) }
  }

  prove are_idle_by(regions, idle, is_known, sent, schema)
  idle
}

fn Exposure.add(edit self, viewer: Size, secrets: [Size]) {
  claim @viewers == if secrets.is_empty() { old @viewers } else { old @viewers + [viewer] }
  claim every secret: Size {
    @learners.has(secret) == ((old @learners).has(secret) or secrets.has(secret))
  }

  claim every secret, learner in @learners {
    (old @learners).get(secret) == learner or (learner == viewer and secrets.has(secret))
  }

  if not secrets.is_empty() { @viewers.push(viewer) }
  for secret in secrets { _ = @learners.get_or_insert(secret, viewer) }
}

// Whose fields one viewer has, and what they can work out without and with those that are sent.
// Both of those count the idle fields as known.
type Outlook {
  viewer: Size,
  reached: Knowledge,
  earlier: Knowledge,
  if_sent: Knowledge,
  idle: ProofOnly<List<Size>>,
}

// Whose outlook it was, and what was added to each part to make it that of someone who sees them.
type Move {
  seen: Size,
  reached: List<Size>,
  earlier: List<Size>,
  if_sent: List<Size>,
  before: ProofOnly<Sight>,
  after: ProofOnly<Sight>,
}
  claim @before.idle == @after.idle
  claim @before.viewer == @seen and grew_by(@before.reached, @reached, @after.reached)
  claim grew_by(@before.earlier, @earlier, @after.earlier)
  claim grew_by(@before.if_sent, @if_sent, @after.if_sent)

fn Outlook.new(
  schema: Schema,
  history: History,
  recipient: Size,
  known: Knowledge,
  idle: [Size],
  sent: [Size],
) -> Outlook {
  proved require recipient < history.recipients.size, are_below(sent, schema.fields.size)
  proved require identical(known.rules, schema.rules), are_below(idle, schema.fields.size)
  proved require is_all_known(known.is_known, recipient, [], schema, history)
  claim result.viewer == recipient and result.idle == idle and result.is_about(schema, history)
  claim result.sight().is_right(sent, schema, history)

  var earlier = copy known
  _ = earlier.learn(idle)
  var reached = Knowledge.new(history.sharing), if_sent = copy earlier
  _ = reached.learn([recipient])
  _ = if_sent.learn(sent)
  Outlook { viewer: recipient, reached, earlier, if_sent, idle: proof_only(idle) }
}

fn Outlook.move_to(
  edit self,
  viewer: Size,
  schema: Schema,
  history: History,
  sent: ProofOnly<List<Size>>,
) -> Move {
  proved require @is_about(schema, history), @sight().is_right(sent, schema, history)
  proved require viewer < history.recipients.size, history.sees(viewer, @viewer)
  proved require are_declared(history, schema)
  claim @is_about(schema, history)
    and @viewer == viewer
    and @idle == old @idle
    and @sight().is_right(sent, schema, history)
  claim result.before == (old self).sight() and result.after == @sight()

  spec before = @sight()
  seen = replace(edit @viewer, viewer)
  reached = @reached.learn([viewer])
  prove is_all_reached(@reached.is_known, viewer, history)
  fields = history.received_by(reached)
  proof more_is_available(before.reached, reached, @reached.is_known, seen, viewer, fields, history)
  earlier = @earlier.learn(fields)
  proof more_is_known(before.earlier, @earlier, seen, viewer, fields, @idle, schema, history)
  if_sent = @if_sent.learn(fields)
  proof more_is_known(before.if_sent, @if_sent, seen, viewer, fields, @idle + sent, schema, history)
  Move { seen, reached, earlier, if_sent, before: proof_only(before), after: proof_only(@sight()) }
}

fn Outlook.undo(edit self, move: Move) {
  proved require @sight() == move.after
  claim @sight() == move.before and identical(@reached.rules, old @reached.rules)
  claim identical(@earlier.rules, old @earlier.rules)
    and identical(@if_sent.rules, old @if_sent.rules)

  @viewer = move.seen
  @reached.forget(move.reached)
  @earlier.forget(move.earlier)
  @if_sent.forget(move.if_sent)
}

// The rest of this file is for claims.

pub spec fn are_declared(history: History, schema: Schema) -> Bool {
  every recipient in history.recipients {
    every field in recipient.received { field < schema.fields.size }
  }
}

// The set has what's available to the viewer and what's sent, and nothing leads out of it.
pub spec fn holds_all(
  set: [Bool],
  viewer: Size,
  sent: [Size],
  schema: Schema,
  history: History,
) -> Bool {
  schema.rules.is_closed(set) and are_in(sent, set) and every id: Size {
    if history.is_available(viewer, id) { is_in(id, set) }
  }
}

// It's the least such set.
pub spec fn is_all_known(
  known: [Bool],
  viewer: Size,
  sent: [Size],
  schema: Schema,
  history: History,
) -> Bool {
  opaque
  known.size == schema.fields.size
    and holds_all(known, viewer, sent, schema, history)
    and every set: List<Bool> {
      if holds_all(set, viewer, sent, schema, history) { is_subset(known, set) }
    }
}

pub spec fn knows(viewer: Size, sent: [Size], id: Int, schema: Schema, history: History) -> Bool {
  every set: List<Bool> {
    if holds_all(set, viewer, sent, schema, history) { is_in(id, set) }
  }
}

// It's a secret that the viewer can work out with the fields that are sent, and can't without.
pub spec fn learns(viewer: Size, sent: [Size], id: Size, schema: Schema, history: History) -> Bool {
  opaque
  id < schema.fields.size
    and schema.fields[id].is_secret
    and knows(viewer, sent, id, schema, history)
    and not knows(viewer, [], id, schema, history)
}

// Everyone that it names sees the recipient, and would learn a secret that the recipient wouldn't.
pub spec fn Exposure.is_real(
  self,
  recipient: Size,
  sent: [Size],
  schema: Schema,
  history: History,
) -> Bool {
  (every viewer in @viewers {
    viewer < history.recipients.size
      and history.sees(viewer, recipient)
      and any id: Size { learns(viewer, sent, id, schema, history) }
  })
    and every id, viewer in @learners {
      @viewers.has(viewer)
        and learns(viewer, sent, id, schema, history)
        and not knows(recipient, sent, id, schema, history)
    }
}

pub spec fn Exposure.is_complete(
  self,
  recipient: Size,
  sent: [Size],
  schema: Schema,
  history: History,
) -> Bool {
  every viewer in 0..history.recipients.size {
    if history.sees(Size(viewer), recipient) {
      is_covered(Size(viewer), @learners, recipient, sent, schema, history)
    }
  }
}

// Each secret that the viewer would learn has a learner, or else the recipient would learn it too.
pub spec fn is_covered(
  viewer: Size,
  learners: Map<Size, Size>,
  recipient: Size,
  sent: [Size],
  schema: Schema,
  history: History,
) -> Bool {
  every id: Size {
    if learns(viewer, sent, id, schema, history) {
      learners.has(id) or learns(recipient, sent, id, schema, history)
    }
  }
}
