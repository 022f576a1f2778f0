import ../model/samples { letters, schema_with }

// For each field that's offered, this gives what was learned, and then each route as
// "from+helpers>to".
fn offer_each(declarations: [Str], offered: Str) -> List<Text> {
  schema = schema_with(declarations)
  var knowledge = Knowledge.new(schema.rules), dangers = Dangers.new(), lines = List<Text>()
  for name in letters(offered) {
    verdict = dangers.offer(schema.fields, edit knowledge, schema.ids_of([name])[0])
    var line = schema.names_of(verdict.learned).join("")
    for route in verdict.routes {
      helpers = schema.names_of(route.helpers).join("")
      line.add(" {schema.fields[route.from].name}+{helpers}>{schema.fields[route.to].name}")
    }

    expect (verdict.secret is none) == verdict.routes.is_empty()
    lines.push(line)
  }

  lines
}

test "each link of a chain is a danger, and a later field is only followed as far as one" {
  expect offer_each(["b>c", "ac>d", "d>x", "e>c"], "abe") == ["a", "bcd d+>x c+a>d b+>c", "e e+>c"]
}

test "facts that only expose a secret together aren't dangers" {
  expect offer_each(["a>bc", "bc>x", "d>b"], "ad") == ["abc a+>x", "db"]
}

test "a dead end isn't a danger" {
  expect offer_each(["a>b", "a>c", "c>x", "d>b"], "ad") == ["abc c+>x a+>c", "db"]
}
