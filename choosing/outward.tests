import ../model/samples { knowing, letters, schema_with }

// The fields a to f are worth 1 to 6. Each member has the fields in their history.
fn guess(declarations: [Str], histories: [Str] = [""], steps: Size = 10_000) -> Text? {
  schema = schema_with(declarations)
  earlier = histories.map(history => knowing(schema, history))
  var effort = Effort.new(steps)
  found = try guess_outward(schema.fields, earlier, schema.ids_of(letters("abcdef")), edit effort)
  schema.names_of(found.keys()).join("")
}

test "the cheapest way out is taken, and fields that only looked cheap are left out" {
  expect guess(["x=ae", "a=bc"]) == "ab"
  expect guess(["x=ad", "a=ef"]) == "d"
  expect guess(["xae", "abc"]) == "ab"
}

test "a secret in two sums is hidden in both, by a ring if that's cheaper" {
  expect guess(["x=af", "x=be"]) == "ab"
  expect guess(["e=xa", "f=xb", "d=ab"]) == "ab"
}

test "a relationship is only followed back from its result" {
  expect guess(["x=ae", "b>a"]) == "ab"
  expect guess(["x=ae", "a>b"]) == "a"
  expect guess(["ab>xy"]) == "a"
}

test "a relationship can start from a field that's already been tried" {
  expect guess(["x=af", "a=be", "a>b"]) == "ab"
}

test "what's hidden for one secret is free for the next" {
  expect guess(["x=ac", "a=ef", "y=bc"]) == "c"
  expect guess(["a=xy"]) == ""
}

test "each member needs a screen of fields that they don't have" {
  expect guess(["x=abc"], ["a"]) == "b"
  expect guess(["x=abc"], ["", "a"]) == "ab"
  expect guess(["x=abc"], ["x"]) == ""
}

test "there's no guess if the effort runs out" {
  expect guess(["x=ae", "a=bc"], steps: each(0, 50, 250)) is none
}
