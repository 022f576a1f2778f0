// Works out what a request would expose. Both `review` and `approve` start from this.
part of leaks

type Assessment {
  recipient_id: Size,
  requested: List<Size>,
  // What the recipient can work out without the request, and with it.
  earlier: Knowledge,
  if_sent: Knowledge,
  // What their viewers would learn besides.
  exposure: Exposure,
  // The secrets that are protected now, but that the request would give to any of them.
  exposed: List<Size>,
}

fn Dataset.assess(self, recipient: Str, fields: [Text]) -> Assessment fails Problem {
  from self
  claim fails == not @declares(recipient, fields)
  claim if succeeds {
    result.recipient_id == @history.id_of(recipient) and @is_assessment_of(result, fields)
  }

  recipient_id = @history.id_of(recipient)
  requested = @schema.ids_of(fields)
  earlier = @knowledge_of(recipient_id)
  if_sent = earlier.extended(requested)
  proof knowledge_is_all_known(self, earlier, recipient_id)
  exposure = exposure_of(@schema, @history, recipient_id, earlier, requested)
  proof same_meaning(self, recipient_id, earlier, [], [])
  proof same_meaning(self, recipient_id, earlier, fields, requested)
  proof exposure_is_exact(self, recipient_id, exposure, fields, requested)
  exposed = @newly_known(earlier, if_sent, exposure.learners)
  Assessment { recipient_id, requested, earlier, if_sent, exposure, exposed }
}

fn Dataset.newly_known(
  self,
  earlier: Knowledge,
  if_sent: Knowledge,
  learners: Map<Size, Size>,
) -> List<Size> {
  proved require earlier.is_known.size == @schema.fields.size,
    if_sent.is_known.size == @schema.fields.size
  claim are_below(result, @schema.fields.size)
  claim every id, field in @schema.fields {
    result.has(id)
      == (field.is_secret
        and not earlier.is_known[id]
        and (if_sent.is_known[id] or learners.has(Size(id))))
  }

  @schema.secrets()
    .filter(id => not earlier.is_known[id] and (if_sent.is_known[id] or learners.has(id)))
}

// Returns what a recipient can work out from earlier releases.
fn Dataset.knowledge_of(self, recipient_id: Size) -> Knowledge {
  proved require recipient_id < @history.recipients.size
  claim @is_knowledge_of(result, recipient_id)

  fields = @history.available_to(recipient_id).map(receipt => receipt.field)
  var knowledge = Knowledge.new(@schema.rules)
  _ = knowledge.learn(fields)
  knowledge
}
