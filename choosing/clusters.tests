import ../model/schema { Part, Schema }

// The fields are a to f, and the secrets are x and y. Each relationship is written as "ab>x",
// and each sum as "a=bx".
fn clusters_of(relationships: [Str], released: Str) -> List<Text> {
  var schema = Schema.new()
  for name in letters("abcdefxy") {
    schema.add_field(Field { name, is_secret: name >= "x", value: 1 })
  }

  for relationship in relationships {
    if relationship.cut('=') is (total, some(parts)) {
      schema.add_sum(relationship, total, letters(parts).map(field => Part { field }))
      continue
    }

    (from, to) = relationship.cut('>')
    schema.add_relationship(relationship, letters(from), letters(to else ""))
  }

  var earlier = Knowledge.new(schema.rules)
  _ = earlier.learn(schema.ids_of(letters(released)))
  found = clusters(schema.fields, earlier, schema.ids_of(letters("abcdef")))
  found.map(cluster => schema.names_of(cluster).join(""))
}

fn letters(text: Str) -> List<Text> { text.char_list().map(letter => "{letter}") }

test "fields are in one cluster if their chains meet" {
  expect clusters_of(["ab>x", "cd>y"], "") == ["ab", "cd"]
  expect clusters_of(["ab>x", "bc>y", "e>c"], "") == ["abce"]
}

test "fields are in one cluster if one relationship gives them both" {
  expect clusters_of(["a>bc", "bd>x", "ce>y"], "") == ["abcde"]
}

test "clusters aren't joined by a dead end, a released field or a secret" {
  expect clusters_of(["ab>x", "cd>y", "ac>e"], "") == ["ab", "cd"]
  expect clusters_of(["abe>x", "cde>y"], "e") == ["ab", "cd"]
  expect clusters_of(["ab>x", "cd>y", "xc>y"], "") == ["ab", "cd"]
}

test "a secret that's already exposed makes no cluster" {
  expect clusters_of(["ab>x", "xc>y"], "x") == ["c"]
}

test "sums are joined by any field that isn't known yet, even a secret" {
  expect clusters_of(["a=bx", "c=dy"], "") == ["ab", "cd"]
  expect clusters_of(["a=xy", "b=cx"], "") == ["abc"]
  expect clusters_of(["a=ex", "c=ey"], "") == ["ace"]
  expect clusters_of(["a=ex", "c=ey"], "e") == ["a", "c"]
}

test "a cluster runs through both sums and relationships" {
  expect clusters_of(["a=bc", "cd>x", "e>b"], "") == ["abcde"]
}
