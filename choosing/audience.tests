import ../model/schema { Schema }
import ./effort { Effort }
import ./search { propose }
import ./selection { select }

fn letters(text: Str) -> List<Text> { text.char_list().map(letter => "{letter}") }

// The fields are a to f, which are worth 2 to 7, and the secret is x. Each of the ways is some
// fields that together give it.
fn schema_with(ways: [Str]) -> Schema {
  var schema = Schema.new()
  for at, name in letters("abcdefx") {
    schema.add_field(Field { name, is_secret: name == "x", value: 2 + at })
  }

  for way in ways { schema.add_relationship(way, letters(way), ["x"]) }
  schema
}

fn knowing(schema: Schema, names: Str) -> Knowledge {
  from schema

  var knowledge = Knowledge.new(schema.rules)
  _ = knowledge.learn(schema.ids_of(letters(names)))
  knowledge
}

test "a field that one member can't be given is learned by none" {
  schema = schema_with(["ae", "abf"])
  var audience = audience_of([knowing(schema, "f"), knowing(schema, "e")])
  expect offer_to_all(schema.fields, edit audience, 0) == 1
  expect audience.all(member => not member.knowledge.is_known[0])

  expect offer_to_all(schema.fields, edit audience, 1) is none
  expect audience.all(member => member.knowledge.is_known[1])
}

test "a selection is safe for each member, though not for all of them together" {
  schema = schema_with(["ae", "bf", "cef"])
  audience: List<Knowledge> = [knowing(schema, "e"), knowing(schema, "f")]
  selection = select(schema.fields, audience, [0, 1, 2, 3])
  expect schema.names_of(selection.kept) == ["c", "d"]
}

test "the cheapest choice for all may be the cheapest for none" {
  schema = schema_with(["ace", "bcf"])
  audience: List<Knowledge> = [knowing(schema, "e"), knowing(schema, "f")]
  var effort = Effort { steps_left: 10_000 }
  proposal = propose(schema.fields, audience, [0, 1, 2], Set(), edit effort)
  expect schema.names_of(proposal.withheld.keys()) == ["c"] and proposal.is_cheapest
}

test "withholding a field is no help against a member who has it already" {
  schema = schema_with(["abf", "ace"])
  audience: List<Knowledge> = [knowing(schema, "e"), knowing(schema, "af")]
  var effort = Effort { steps_left: 10_000 }
  proposal = propose(schema.fields, audience, [0, 1, 2], Set(), edit effort)
  expect schema.names_of(proposal.withheld.keys().sorted()) == ["a", "b"] and proposal.is_cheapest
}
