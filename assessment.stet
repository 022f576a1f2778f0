// Works out what a request would expose. Both `review` and `approve` start from this.
part of leaks

type Assessment {
  recipient_id: Size,
  requested: List<Size>,
  // What the recipient can work out without the request, and with it.
  earlier: Knowledge,
  if_sent: Knowledge,
  // What their viewers would learn besides.
  exposure: Exposure,
}

fn Dataset.assess(self, recipient: Str, fields: [Text]) -> Assessment fails Problem {
  from self
  claim fails == not @declares(recipient, fields)
  claim if succeeds {
    result.recipient_id == @history.id_of(recipient) and @is_assessment_of(result, fields)
  }

  recipient_id = @history.id_of(recipient)
  requested = @schema.ids_of(fields)
  earlier = @knowledge_of(recipient_id)
  if_sent = earlier.extended(requested)
  proof knowledge_is_all_known(self, earlier, recipient_id)
  exposure = exposure_of(@schema, @history, recipient_id, earlier, requested)
  proof same_meaning(self, recipient_id, earlier, [], [])
  proof same_meaning(self, recipient_id, earlier, fields, requested)
  proof exposure_is_exact(self, recipient_id, exposure, fields, requested)
  Assessment { recipient_id, requested, earlier, if_sent, exposure }
}

// Says whether a secret is protected now, but the request would give it to the recipient or to one
// of their viewers.
fn Assessment.exposes(self, secret: Size) -> Bool {
  proved require secret < @earlier.is_known.size, secret < @if_sent.is_known.size

  not @earlier.is_known[secret] and (@if_sent.is_known[secret] or @exposure.learners.has(secret))
}

// Returns what a recipient can work out from earlier releases.
fn Dataset.knowledge_of(self, recipient_id: Size) -> Knowledge {
  proved require recipient_id < @history.recipients.size
  claim @is_knowledge_of(result, recipient_id)

  fields = @history.available_to(recipient_id).map(receipt => receipt.field)
  var knowledge = Knowledge.new(@schema.rules)
  _ = knowledge.learn(fields)
  knowledge
}
