// Finds the secrets that a release would give to those who see its recipient.
//
// Each viewer has to be checked, since one who has more may be able to work out more, or may know
// the secret already. But a viewer has all that the one whom they see has, so only the difference
// is learned, and it's forgotten again on the way back.
import ../inference/knowledge { Knowledge }
import ../inference/rules { are_below }
import ./history { History }
import ./schema { Schema }

// This leaves out a viewer who would only learn what the one whom they see would learn too.
pub data Exposure {
  viewers: List<Size> = [],
  // For each secret, the first of those viewers to learn it.
  learners: Map<Size, Size> = Map(),
}

// `earlier` is what the recipient can work out without the fields that are sent.
pub fn exposure_of(
  schema: Schema,
  history: History,
  recipient: Size,
  earlier: Knowledge,
  sent: [Size],
) -> Exposure {
  proved require recipient < history.recipients.size, are_below(sent, schema.fields.size)

  var exposure = Exposure {}
  views = history.viewers_of(recipient)
  if views.is_empty() { return exposure }

  var outlook = Outlook.new(history, recipient, earlier, sent), path = List<Move>()
  for view in views {
    while path.last() is some(last) and last.viewer != view.seen {
      outlook.undo(last)
      path.truncate(path.size - 1)
    }

    move = outlook.move_to(history, view.viewer)
    secrets =
      move.if_sent.filter(id => schema.fields[id].is_secret and not outlook.earlier.is_known[id])
    if not secrets.is_empty() { exposure.viewers.push(view.viewer) }
    for secret in secrets { _ = exposure.learners.get_or_insert(secret, view.viewer) }
    path.push(move)
  }

  exposure
}

// Whose fields one viewer has, and what they can work out without and with those that are sent.
type Outlook { reached: Knowledge, earlier: Knowledge, if_sent: Knowledge }

// What was added to each part of an outlook to make it this viewer's.
type Move { viewer: Size, reached: List<Size>, earlier: List<Size>, if_sent: List<Size> }

fn Outlook.new(history: History, recipient: Size, earlier: Knowledge, sent: [Size]) -> Outlook {
  var reached = Knowledge.new(history.sharing)
  _ = reached.learn([recipient])
  Outlook { reached, earlier, if_sent: earlier.extended(sent) }
}

// The viewer has to see the one whose outlook this is.
fn Outlook.move_to(edit self, history: History, viewer: Size) -> Move {
  reached = @reached.learn([viewer])
  fields = history.received_by(reached)
  Move { viewer, reached, earlier: @earlier.learn(fields), if_sent: @if_sent.learn(fields) }
}

fn Outlook.undo(edit self, move: Move) {
  @reached.forget(move.reached)
  @earlier.forget(move.earlier)
  @if_sent.forget(move.if_sent)
}
