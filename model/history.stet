// Which fields each recipient has been given, and who shares with or sees whom.
part proofs/history

import ../common/id_sets { are_below, are_in, count_in, is_in }
import ../inference/knowledge { Knowledge }
import ../inference/rules { Rule, Rules }
import ./problem { Problem }

pub data Recipient { name: Text, received: Set<Size> }

// A field that was released, and the recipient it went to.
pub data Receipt { field: Size, recipient: Size }

// The viewer has all that the one who's seen has.
pub data View { viewer: Size, seen: Size }

pub type History {
  pub readonly recipients: List<Recipient>,
  // Each recipient is a fact here, and each group is a rule: reaching one member reaches them all.
  // So is each view, which only leads from the viewer to the one who's seen.
  pub readonly sharing: Rules,
  views: Set<View>,
  ids: Map<Text, Size>,
}
  claim @sharing.users.size == @recipients.size and @sharing.sums.rows.is_empty()
  claim every rule in @sharing.all { rule.needed == 1 }
  claim if @views.is_empty() {
    every group in @sharing.all { group.inputs == group.outputs }
  }
  claim every view in @views { @sharing.follows([view.viewer], view.seen) }
  claim every name, id in @ids { id < @recipients.size and @recipients[id].name == name }
  claim every id, recipient in @recipients {
    @ids.get(recipient.name) is some(found) and found == id
  }

pub fn History.new() -> History {
  History { recipients: [], sharing: Rules.new(), views: Set(), ids: Map() }
}

pub fn History.add_recipient(edit self, name: Str) fails Problem {
  claim fails == (old self).declares(name)
  claim if fails { identical(self, old self) }
  claim if succeeds { @has_new_recipient(old self, name) }

  if @ids.has(name) { fail :duplicate_recipient(name) }
  @ids[name] = @sharing.add_fact()
  @recipients.push(Recipient { name, received: Set() })
}

pub fn History.add_group(edit self, members: [Text]) fails Problem {
  claim succeeds == (old self).declares_all(members)
  claim if fails { identical(self, old self) }
  claim if succeeds { @has_new_group(old self, members) }

  var ids = List<Size>()
  for at, name in members {
    invariant every id in ids { id < @recipients.size }
    invariant every id, each in @recipients { ids.has(id) == members[..at].has(each.name) }

    ids.push(@id_of(name))
  }

  prove every set: List<Bool> {
    (count_in(ids, set) >= 1 and not are_in(ids, set)) == @splits(set, members)
  }

  @sharing.add(Rule { inputs: ids, needed: 1, outputs: ids })
}

pub fn History.add_viewer(edit self, viewer: Str, seen: Str) fails Problem {
  claim succeeds == ((old self).declares(viewer) and (old self).declares(seen))
  claim if fails { identical(self, old self) }
  claim if succeeds {
    @has_new_view(old self, (old self).id_of(viewer), (old self).id_of(seen))
  }

  view = View { viewer: @id_of(viewer), seen: @id_of(seen) }

  // A needless rule could change the order of a search, and so which derivation is shown.
  if view.viewer == view.seen or not @views.add(view) { return }
  @sharing.add(Rule { inputs: [view.viewer], needed: 1, outputs: [view.seen] })
}

pub fn History.id_of(self, name: Str) -> Size fails Problem {
  claim succeeds == @declares(name)
  claim if succeeds {
    result < @recipients.size and @recipients[result].name == name
  }

  @ids.get(name) else fail :unknown_recipient(name)
}

pub fn History.record(edit self, recipient: Size, fields: [Size]) {
  proved require recipient < @recipients.size
  claim identical(@sharing, old @sharing) and @recipients.size == old @recipients.size
  claim every id, each in @recipients {
    each.name == (old @recipients)[id].name and every field: Size {
      each.received.has(field)
        == ((old @recipients)[id].received.has(field) or (id == recipient and fields.has(field)))
    }
  }

  @recipients[recipient].received.extend(fields)
}

// Returns what was given to a recipient, and then to everyone that groups and views lead them to.
pub fn History.available_to(self, recipient: Size) -> List<Receipt> {
  proved require recipient < @recipients.size
  claim every receipt in result { @is_receipt_for(recipient, receipt.field, receipt.recipient) }
  claim every field: Size {
    (any receipt in result { receipt.field == field }) == @is_available(recipient, field)
  }

  peers = @peers_of(recipient)
  var receipts = List<Receipt>()
  for at, peer in peers {
    invariant every done in peers[..at] {
      every field in @recipients[done].received {
        any receipt in receipts { receipt.field == field }
      }
    }

    fields = @recipients[peer].received.keys()
    receipts.append(fields.map(field => Receipt { field, recipient: peer }))
  }

  receipts
}

// Returns, for each field that's available to a recipient, someone that it was given to.
pub fn History.holders_for(self, recipient: Size) -> Map<Size, Size> {
  proved require recipient < @recipients.size
  claim every field, holder in result { @is_receipt_for(recipient, field, holder) }
  claim every field: Size {
    if @is_available(recipient, field) { result.has(field) }
  }

  // The first receipt wins, since the recipient's own come before their peers'.
  var holders = Map<Size, Size>()
  for receipt in @available_to(recipient) {
    _ = holders.get_or_insert(receipt.field, receipt.recipient)
  }

  holders
}

// Returns what was given to these recipients themselves.
pub fn History.received_by(self, holders: [Size]) -> List<Size> {
  proved require are_below(holders, @recipients.size)
  claim every field: Size {
    result.has(field) == any holder in holders { @recipients[holder].received.has(field) }
  }

  holders.flat_map(holder => @recipients[holder].received.keys())
}

fn History.peers_of(self, recipient: Size) -> List<Size> {
  proved require recipient < @recipients.size
  claim every peer in result { peer < @recipients.size }
  claim every peer in 0..@recipients.size {
    result.has(peer) == @sharing.follows([recipient], peer)
  }

  var reached = Knowledge.new(@sharing)
  reached.learn([recipient])
}

// Returns everyone who may have more than this recipient, and has all that they have.
//
// Each comes with the recipient through whom they were found. The search is depth first, so that a
// caller can work out what each one has by adding to what that recipient has.
pub fn History.viewers_of(self, recipient: Size) -> List<View> {
  proved require recipient < @recipients.size
  claim every view in result { @is_view_of(view, recipient) }
  claim every other in 0..@recipients.size {
    if @sees(Size(other), recipient) {
      @sees(recipient, other) or any view in result { view.viewer == other }
    }
  }

  // The members of a group all have the same.
  if @views.is_empty() {
    prove every other in 0..@recipients.size {
      if @sees(Size(other), recipient) { @sees(recipient, other) }
    } by {
      groups_run_both_ways(self, Size(other), recipient)
    }

    return []
  }

  recipient_count = @recipients.size
  leading_to = @rules_leading_to_each()
  var found = List<View>(), pending: List<View> = [View { viewer: recipient, seen: recipient }]
  var is_found = List.filled(recipient_count, false), followed = Set<Size>()
  while pending.pop() is some(view) {
    decreases (recipient_count - found.size, pending.size)
    invariant is_found.size == recipient_count and found.size == is_found.count_of(true)
    invariant every each in found { @is_view_of(each, recipient) }
    invariant every each in pending { @is_view_of(each, recipient) }
    invariant is_met(recipient, is_found, pending)
    invariant every other, is_done in is_found {
      if is_done {
        any each in found { each.viewer == other }
      }
    }

    invariant every id in followed {
      id < @sharing.all.size
        and every input in @sharing.all[id].inputs { is_met(input, is_found, pending) }
    }

    invariant every other, is_done in is_found {
      if is_done {
        every id in leading_to[other] { followed.has(id) }
      }
    }

    if is_found[view.viewer] { continue }
    is_found[view.viewer] = true

    // Each recipient is found at most once.
    if found.size >= recipient_count { never }
    found.push(view)
    spec was_followed = followed
    for at, id in leading_to[view.viewer] {
      invariant every done in leading_to[view.viewer][..at] { followed.has(done) }
      invariant every done in was_followed { followed.has(done) }

      if not followed.add(id) { continue }
      pending.append(@sharing.all[id].inputs.map(viewer => View { viewer, seen: view.viewer }))
    }
  }

  // Without this step, the proof takes a long search.
  prove every id, rule in @sharing.all {
    every output in rule.outputs {
      if is_found[output] { leading_to[output].has(id) and followed.has(id) }
    }
  }

  // Nobody is pending any more.
  prove every id in followed { are_in(@sharing.all[id].inputs, is_found) }
  proof nobody_else_sees(self, recipient, is_found, is_found.map(is_done => not is_done))
  found.filter(view => view.viewer != recipient)
}

fn History.rules_leading_to_each(self) -> List<List<Size>> {
  claim result.size == @recipients.size
  claim every ids in result { are_below(ids, @sharing.all.size) }
  claim every output, ids in result {
    every id, rule in @sharing.all { ids.has(id) == rule.outputs.has(output) }
  }

  var leading_to = List.filled(@recipients.size, List<Size>())
  for id, rule in @sharing.all {
    for at, seen in rule.outputs {
      invariant every output, ids in leading_to {
        every other: Size {
          ids.has(other)
            == if other == id {
              rule.outputs[..at].has(output)
            } else {
              other < id and @sharing.all[other].outputs.has(output)
            }
        }
      }

      leading_to[seen].push(id)
    }
  }

  leading_to
}

pub spec fn History.declares(self, name: Str) -> Bool { @ids.has(name) }

pub spec fn History.declares_all(self, names: [Text]) -> Bool {
  every name in names { @declares(name) }
}

// There's one more recipient, who has been given nothing and is in no group.
pub spec fn History.has_new_recipient(self, before: History, name: Str) -> Bool {
  @recipients.last() is some(recipient)
    and recipient.name == name
    and recipient.received.is_empty()
    and identical(@recipients, before.recipients + [recipient])
    and @sharing.all == before.sharing.all
}

// Whatever reaches one of the members now reaches them all, and nothing else has changed.
pub spec fn History.has_new_group(self, before: History, members: [Text]) -> Bool {
  identical(@recipients, before.recipients)
    and before.sharing.all.is_prefix_of(@sharing.all)
    and every set: List<Bool> {
      @sharing.is_closed(set) == (before.sharing.is_closed(set) and not @splits(set, members))
    }
}

// Whatever reaches the viewer now reaches the one who's seen, and nothing else has changed.
pub spec fn History.has_new_view(self, before: History, viewer: Size, seen: Size) -> Bool {
  identical(@recipients, before.recipients)
    and before.sharing.all.is_prefix_of(@sharing.all)
    and every set: List<Bool> {
      @sharing.is_closed(set)
        == (before.sharing.is_closed(set) and (is_in(seen, set) or not is_in(viewer, set)))
    }
}

// They're the same, or a chain of groups and views leads from the viewer to the other.
pub spec fn History.sees(self, viewer: Size, seen: Int) -> Bool { @sharing.follows([viewer], seen) }

// The viewer sees the other, who sees the recipient.
pub spec fn History.is_view_of(self, view: View, recipient: Size) -> Bool {
  view.viewer < @recipients.size
    and view.seen < @recipients.size
    and @sees(view.viewer, view.seen)
    and @sees(view.seen, recipient)
}

// The field was given to this recipient, or to one that a chain of groups and views leads them to.
pub spec fn History.is_available(self, recipient: Size, field: Size) -> Bool {
  any id, peer in @recipients {
    @sharing.follows([recipient], id) and peer.received.has(field)
  }
}

// The field was given to the holder, who is this recipient or one that such a chain leads them to.
pub spec fn History.is_receipt_for(self, recipient: Size, field: Size, holder: Size) -> Bool {
  holder < @recipients.size
    and @sharing.follows([recipient], holder)
    and @recipients[holder].received.has(field)
}

// The set has some of the members, but not all.
spec fn History.splits(self, set: [Bool], members: [Text]) -> Bool {
  (any id, each in @recipients { members.has(each.name) and is_in(id, set) })
    and any id, each in @recipients { members.has(each.name) and not is_in(id, set) }
}
