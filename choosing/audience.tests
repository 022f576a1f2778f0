import ../model/samples { knowing, schema_with }
import ./effort { Allowance, Effort }
import ./search { propose }
import ./selection { select }

test "a field that one member can't be given is learned by none" {
  schema = schema_with(["ae>x", "abf>x"])
  earlier: List<Knowledge> = [knowing(schema, "f"), knowing(schema, "e")]
  var audience = Audience.new(schema.fields, earlier)
  expect audience.offer(0) == 1
  expect audience.members.all(member => not member.knowledge.is_known[0])

  expect audience.offer(1) is none
  expect audience.members.all(member => member.knowledge.is_known[1])
}

test "any member can be asked first, and those who were asked before a refuser take the field back" {
  schema = schema_with(["ae>x", "bf>x"])
  earlier: List<Knowledge> = [knowing(schema, "ef"), knowing(schema, "e"), knowing(schema, "")]
  var audience = Audience.new(schema.fields, earlier)
  audience.ask_first(2)
  expect audience.offer(0) == 1 and audience.offer(1) == 0
  expect audience.members.all(member => member.knowledge.is_known[..2] == [false, false])

  audience.forget([[], [], []])
  expect audience.offer(0) == 0
}

test "a selection is safe for each member, though not for all of them together" {
  schema = schema_with(["ae>x", "bf>x", "cef>x"])
  audience: List<Knowledge> = [knowing(schema, "e"), knowing(schema, "f")]
  selection = select(schema.fields, audience, [0, 1, 2, 3])
  expect schema.names_of(selection.kept) == ["c", "d"]
}

test "the cheapest choice for all may be the cheapest for none" {
  schema = schema_with(["ace>x", "bcf>x"], value_of_a: 2)
  audience: List<Knowledge> = [knowing(schema, "e"), knowing(schema, "f")]
  var allowance = Allowance.new(Effort.new(10_000))
  proposal = propose(schema.fields, audience, [0, 1, 2], Set(), edit allowance)
  expect schema.names_of(proposal.withheld.keys()) == ["c"] and proposal.is_cheapest
}

test "withholding a field is no help against a member who has it already" {
  schema = schema_with(["abf>x", "ace>x"], value_of_a: 2)
  audience: List<Knowledge> = [knowing(schema, "e"), knowing(schema, "af")]
  var allowance = Allowance.new(Effort.new(10_000))
  proposal = propose(schema.fields, audience, [0, 1, 2], Set(), edit allowance)
  expect schema.names_of(proposal.withheld.keys().sorted()) == ["a", "b"] and proposal.is_cheapest
}
