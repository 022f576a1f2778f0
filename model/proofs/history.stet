// Why the search for a recipient's viewers misses nobody.
part of history

spec fn is_met(viewer: Size, is_found: [Bool], pending: [View]) -> Bool {
  is_in(viewer, is_found) or any view in pending { view.viewer == viewer }
}

// If no rule leads into a set, then nobody outside it sees anyone inside.
proof fn nobody_else_sees(history: History, recipient: Size, set: [Bool], outsiders: [Bool]) {
  require is_in(recipient, set), outsiders.size == history.recipients.size
  require every id, is_outside in outsiders { is_outside == not is_in(id, set) }
  require every rule in history.sharing.all {
    if any output in rule.outputs { is_in(output, set) } { are_in(rule.inputs, set) }
  }

  claim every other in 0..history.recipients.size {
    if history.sees(Size(other), recipient) { is_in(other, set) }
  }

  // A chain that starts among the outsiders can't leave them.
  prove history.sharing.is_closed(outsiders)
}

proof fn groups_run_both_ways(history: History, one: Size, other: Size) {
  require one < history.recipients.size, other < history.recipients.size, history.views.is_empty()
  claim if history.sees(one, other) { history.sees(other, one) }

  prove every set: List<Bool> {
    if history.sees(one, other) and history.sharing.is_closed(set) and is_in(other, set) {
      is_in(one, set)
    }
  } by {
    nobody_else_sees(
      history,
      other,
      set,
      range_list(0, history.recipients.size).map(id => not is_in(id, set)),
    )
  }
}
