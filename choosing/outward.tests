import ../model/schema { Part, Schema }

fn letters(text: Str) -> List<Text> { text.char_list().map(letter => "{letter}") }

// The fields a to f are worth 1 to 6, and the secrets are x and y. A sum is written as "a=bx", an
// equation as "abx" and a relationship as "ab>x". Each member has the fields in their history.
fn guess(declared: [Str], histories: [Str] = [""], steps: Size = 10_000) -> Text? {
  var schema = Schema.new()
  for at, name in letters("abcdefxy") {
    schema.add_field(Field { name, is_secret: name >= "x", value: at + 1 })
  }

  for each in declared {
    if each.cut('=') is (total, some(parts)) {
      schema.add_sum(each, total, letters(parts).map(field => Part { field }))
    } else if each.cut('>') is (from, some(to)) {
      schema.add_relationship(each, letters(from), letters(to))
    } else {
      schema.add_equation(each, letters(each))
    }
  }

  nothing = Knowledge.new(schema.rules)
  earlier = histories.map(history => nothing.extended(schema.ids_of(letters(history))))
  var effort = Effort { steps_left: steps }
  found = try guess_outward(schema.fields, earlier, schema.ids_of(letters("abcdef")), edit effort)
  schema.names_of(found.keys()).join("")
}

test "the cheapest way out is taken, and fields that only looked cheap are left out" {
  expect guess(["x=ae", "a=bc"]) == "ab"
  expect guess(["x=ad", "a=ef"]) == "d"
  expect guess(["xae", "abc"]) == "ab"
}

test "a secret in two sums is hidden in both, by a ring if that's cheaper" {
  expect guess(["x=af", "x=be"]) == "ab"
  expect guess(["e=xa", "f=xb", "d=ab"]) == "ab"
}

test "a relationship is only followed back from its result" {
  expect guess(["x=ae", "b>a"]) == "ab"
  expect guess(["x=ae", "a>b"]) == "a"
  expect guess(["ab>xy"]) == "a"
}

test "a relationship can start from a field that's already been tried" {
  expect guess(["x=af", "a=be", "a>b"]) == "ab"
}

test "what's hidden for one secret is free for the next" {
  expect guess(["x=ac", "a=ef", "y=bc"]) == "c"
  expect guess(["a=xy"]) == ""
}

test "each member needs a screen of fields that they don't have" {
  expect guess(["x=abc"], ["a"]) == "b"
  expect guess(["x=abc"], ["", "a"]) == "ab"
  expect guess(["x=abc"], ["x"]) == ""
}

test "there's no guess if the effort runs out" {
  expect guess(["x=ae", "a=bc"], steps: each(0, 50, 250)) is none
}
