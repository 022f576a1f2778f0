// The terms that the package's claims are written in. None of this is compiled.
part of leaks

// Some chain of relationships and sums gives the field, from what's available to the recipient and
// what's sent. That is, it's in every set that has those fields, that no relationship leads out of,
// and that leaves each other field more than one value that fits the sums.
spec fn Dataset.can_work_out(self, recipient_id: Size, sent: [Text], field: Int) -> Bool {
  every set: List<Bool> {
    if @schema.rules.is_closed(set)
        and @has_history(set, recipient_id)
        and @schema.has_names(set, sent) {
      is_in(field, set)
    }
  }
}

spec fn Dataset.has_history(self, set: [Bool], recipient_id: Size) -> Bool {
  every id: Size {
    if @history.is_available(recipient_id, id) { is_in(id, set) }
  }
}

// The viewer has what the recipient is sent, and can work out the field with it but not without.
// Each recipient counts as one of their own viewers.
spec fn Dataset.would_learn(
  self,
  viewer: Size,
  recipient_id: Size,
  sent: [Text],
  field: Int,
) -> Bool {
  viewer < @history.recipients.size
    and @history.sees(viewer, recipient_id)
    and @can_work_out(viewer, sent, field)
    and not @can_work_out(viewer, [], field)
}

spec fn Dataset.would_expose(self, recipient_id: Size, sent: [Text], field: Int) -> Bool {
  any viewer: Size { @would_learn(viewer, recipient_id, sent, field) }
}

// No secret is sent, and nobody can work one out afterward that they couldn't before.
spec fn Dataset.is_safe(self, recipient_id: Size, sent: [Text]) -> Bool {
  every id, field in @schema.fields {
    if field.is_secret {
      not sent.has(field.name) and not @would_expose(recipient_id, sent, id)
    }
  }
}

// No recipient can work out a secret that they couldn't before.
spec fn Dataset.exposes_no_more_than(self, before: Dataset) -> Bool {
  every recipient_id in 0..@history.recipients.size {
    every id, field in @schema.fields {
      if field.is_secret and @can_work_out(Size(recipient_id), [], id) {
        before.can_work_out(Size(recipient_id), [], id)
      }
    }
  }
}

spec fn Dataset.are_necessary(
  self,
  recipient_id: Size,
  safe: [Text],
  withheld: [Withheld],
) -> Bool {
  every each in withheld { @is_necessary(recipient_id, safe, each) }
}

// Restoring just this field would expose the secret that's named beside it, which is protected.
spec fn Dataset.is_necessary(self, recipient_id: Size, safe: [Text], withheld: Withheld) -> Bool {
  any id, field in @schema.fields {
    field.name == withheld.would_expose
      and field.is_secret
      and not @can_work_out(recipient_id, [], id)
      and @would_expose(recipient_id, safe + [withheld.field], id)
  }
}

// Each secret is on the lists that it belongs on, and no other field is on any of them.
spec fn Dataset.sorts_secrets(self, recipient_id: Size, request: [Text], review: Review) -> Bool {
  every id, field in @schema.fields {
    is_exposed = @can_work_out(recipient_id, [], id)
    would_be = @would_expose(recipient_id, request, id)
    review.already_exposed.has(field.name) == (field.is_secret and is_exposed)
      and review.protected.has(field.name) == (field.is_secret and not is_exposed)
      and review.exposed.has(field.name) == (field.is_secret and not is_exposed and would_be)
  }
}

// The steps lead to the secret, and each of them is true.
spec fn Dataset.can_follow(
  self,
  derivation: Derivation,
  secret: Text,
  recipient_id: Size,
  request: [Text],
) -> Bool {
  derivation.leads_to(secret)
    and every step in derivation.steps { is_true(step, @schema, @history, recipient_id, request) }
}

// The derivation is the recipient's own, unless the review names a viewer who would learn the
// secret where the recipient wouldn't. An old leak is never blamed on the request.
spec fn Dataset.explains(
  self,
  review: Review,
  derivation: Derivation,
  secret: Text,
  recipient_id: Size,
  request: [Text],
) -> Bool {
  if review.viewer_who_learns(secret) is some(name) {
    @history.declares(name) and every viewer, each in @history.recipients {
      if each.name == name {
        @learns_alone(Size(viewer), recipient_id, request, secret)
          and @can_follow(derivation, secret, Size(viewer), request)
      }
    }
  } else {
    @can_follow(
      derivation,
      secret,
      recipient_id,
      if review.already_exposed.has(secret) { [] } else { request },
    )
  }
}

spec fn Dataset.learns_alone(
  self,
  viewer: Size,
  recipient_id: Size,
  request: [Text],
  secret: Text,
) -> Bool {
  @schema.declares(secret) and every id, field in @schema.fields {
    if field.name == secret {
      @would_learn(viewer, recipient_id, request, id)
        and not @can_work_out(recipient_id, request, id)
    }
  }
}

// No requested field is silently dropped, and no other is offered.
spec fn Dataset.covers_request(
  self,
  request: [Text],
  safe: [Text],
  secrets: [Text],
  withheld: [Withheld],
) -> Bool {
  every field in @schema.fields {
    secrets.has(field.name) == (request.has(field.name) and field.is_secret)
      and is_listed(field.name, safe, withheld) == (request.has(field.name) and not field.is_secret)
  }
}

spec fn is_listed(name: Text, safe: [Text], withheld: [Withheld]) -> Bool {
  safe.has(name) or any each in withheld { each.field == name }
}

spec fn Dataset.declares(self, recipient: Str, fields: [Text]) -> Bool {
  @history.declares(recipient) and @schema.declares_all(fields)
}

// The recipient has now received these fields too, and nothing else has changed.
spec fn Dataset.remembers(self, before: Dataset, recipient_id: Size, sent: [Text]) -> Bool {
  identical(@schema, before.schema)
    and identical(@history.sharing, before.history.sharing)
    and @history.recipients.size == before.history.recipients.size
    and every other, now in @history.recipients {
      every id, field in @schema.fields {
        now.received.has(Size(id))
          == (before.history.recipients[other].received.has(Size(id))
            or (other == recipient_id and sent.has(field.name)))
      }
    }
}

// The names are just those of the fields that the recipient has received, and each is there once.
spec fn Dataset.lists_received(self, recipient_id: Size, names: [Text]) -> Bool {
  names.all_distinct(name => name) and every id, field in @schema.fields {
    names.has(field.name) == @history.recipients[recipient_id].received.has(Size(id))
  }
}

// There's one more field, and the relationships, the sums and the history are as they were.
spec fn Dataset.has_new_field(
  self,
  before: Dataset,
  name: Str,
  is_secret: Bool,
  value: Int,
) -> Bool {
  @schema.fields.last() is some(field)
    and field.name == name
    and field.is_secret == is_secret
    and field.value == value
    and @schema.fields == before.schema.fields + [field]
    and @schema.rules.all == before.schema.rules.all
    and @schema.has_sums_of(before.schema)
    and identical(@history, before.history)
}

spec fn Dataset.is_blank(self) -> Bool {
  @schema.fields.is_empty()
    and @schema.rules.all.is_empty()
    and @schema.rules.sums.rows.is_empty()
    and @history.recipients.is_empty()
    and @history.sharing.all.is_empty()
}

// Every field, relationship, sum, group, view, recipient and release is still there.
spec fn Dataset.forgets_nothing(self, before: Dataset) -> Bool {
  before.schema.fields.is_prefix_of(@schema.fields)
    and before.schema.rules.all.is_prefix_of(@schema.rules.all)
    and before.schema.rule_names.is_prefix_of(@schema.rule_names)
    and before.schema.sum_names.keys().is_prefix_of(@schema.sum_names.keys())
    and (every id, sum in before.schema.rules.sums.rows {
      identical(@schema.rules.sums.rows[id], sum)
    })
    and before.history.sharing.all.is_prefix_of(@history.sharing.all)
    and before.history.recipients.size <= @history.recipients.size
    and every id, was in before.history.recipients {
      now = @history.recipients[id]
      now.name == was.name and every field: Size {
        if was.received.has(field) { now.received.has(field) }
      }
    }
}

// A field that's available to one of these recipients is available to them all.
spec fn Dataset.have_the_same_fields(self, members: [Text]) -> Bool {
  every one, first in @history.recipients {
    every other, second in @history.recipients {
      if members.has(first.name) and members.has(second.name) {
        every field: Size {
          if @history.is_available(one, field) { @history.is_available(other, field) }
        }
      }
    }
  }
}

// Every field that's available to the one who's seen is available to the viewer.
spec fn Dataset.has_all_of(self, viewer: Size, seen: Size) -> Bool {
  every field: Size {
    if @history.is_available(seen, field) { @history.is_available(viewer, field) }
  }
}

// The recipient can work out just what they could before.
spec fn Dataset.knows_the_same(self, before: Dataset, recipient_id: Size) -> Bool {
  every id in 0..@schema.fields.size {
    @can_work_out(recipient_id, [], id) == before.can_work_out(recipient_id, [], id)
  }
}
