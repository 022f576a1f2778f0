// Finds secret fields that can be rebuilt from released ones, and chooses what else to hold back.
//
// Declare a Dataset's fields, relationships and recipients. Then `review` a request to see what's
// safe, and `approve` what you send, so that later reviews take it into account.

pub module

import ./inference/knowledge { Knowledge }
import ./model/history { History, Receipt }
import ./model/problem
import ./model/schema { Field, Schema }

pub type Problem = problem.Problem

// It holds the names of fields, and never their contents. Names are compared exactly.
pub type Dataset { schema: Schema, history: History }

pub fn Dataset.new() -> Dataset { Dataset { schema: Schema.new(), history: History.new() } }

// Declares a field that may be released. Its value is what it costs to withhold, in any unit.
pub fn Dataset.add_field(edit self, name: Str, value: Int) fails Problem {
  if value < 0 { fail :negative_value(name) }
  @schema.add_field(Field { name, is_secret: false, value })
}

// Declares a field that no recipient should learn.
pub fn Dataset.add_secret(edit self, name: Str) fails Problem {
  @schema.add_field(Field { name, is_secret: true, value: 0 })
}

// Declares that whoever knows all of `from` can work out all of `to`. If `from` is empty, then
// everyone knows them.
pub fn Dataset.add_relationship(edit self, name: Str, from: [Text], to: [Text]) fails Problem {
  @schema.add_relationship(name, from, to)
}

// Declares that any one of these fields can be worked out from all the others.
pub fn Dataset.add_equation(edit self, name: Str, fields: [Text]) fails Problem {
  @schema.add_equation(name, fields)
}

pub fn Dataset.add_recipient(edit self, name: Str) fails Problem { @history.add_recipient(name) }

// Declares that these recipients share all that they have, including what they got before now and
// what they get from their other groups.
pub fn Dataset.add_group(edit self, members: [Text]) fails Problem { @history.add_group(members) }

// Records a release that has already happened, whatever it exposed. For a new one, use `approve`.
pub fn Dataset.record(edit self, recipient: Str, fields: [Text]) fails Problem {
  @history.record(@history.id_of(recipient), @schema.ids_of(fields))
}

// Returns the fields that were approved or recorded for this recipient alone. To keep a history
// from one run to the next, save these and pass them to `record`.
pub fn Dataset.released_to(self, recipient: Str) -> List<Text> fails Problem {
  @schema.names_of(@history.recipients[@history.id_of(recipient)].received.keys())
}

// Records a release if it's safe. It fails with `:would_expose` if the fields include a secret, or
// would give away one that's still protected. Call it just before you send them, since a review
// doesn't cover what has been released or declared after it.
pub fn Dataset.approve(edit self, recipient: Str, fields: [Text]) fails Problem {
  id = @history.id_of(recipient)
  requested = @schema.ids_of(fields)
  revealed = @secrets_revealed(id, requested)
  if not revealed.is_empty() { fail :would_expose(@schema.names_of(revealed)) }
  @history.record(id, requested)
}

fn Dataset.secrets_revealed(self, recipient: Size, requested: [Size]) -> List<Size> {
  var knowledge = @knowledge_from(@history.available_to(recipient))
  revealed = Set.of(requested + knowledge.learn(requested))
  @schema.secrets().filter(secret => revealed.has(secret))
}

fn Dataset.knowledge_from(self, receipts: [Receipt]) -> Knowledge {
  from self

  var knowledge = Knowledge.new(@schema.rules)
  _ = knowledge.learn(receipts.map(receipt => receipt.field))
  knowledge
}
