import ../model/samples { knowing, letters, schema_with }

fn clusters_of(declarations: [Str], released: Str) -> List<Text> {
  schema = schema_with(declarations)
  found = clusters(schema.fields, knowing(schema, released), schema.ids_of(letters("abcdef")))
  found.map(cluster => schema.names_of(cluster).join(""))
}

test "fields are in one cluster if their chains meet" {
  expect clusters_of(["ab>x", "cd>y"], "") == ["ab", "cd"]
  expect clusters_of(["ab>x", "bc>y", "e>c"], "") == ["abce"]
}

test "fields are in one cluster if one relationship gives them both" {
  expect clusters_of(["a>bc", "bd>x", "ce>y"], "") == ["abcde"]
}

test "clusters aren't joined by a dead end, a released field or a secret" {
  expect clusters_of(["ab>x", "cd>y", "ac>e"], "") == ["ab", "cd"]
  expect clusters_of(["abe>x", "cde>y"], "e") == ["ab", "cd"]
  expect clusters_of(["ab>x", "cd>y", "xc>y"], "") == ["ab", "cd"]
}

test "a secret that's already exposed makes no cluster" {
  expect clusters_of(["ab>x", "xc>y"], "x") == ["c"]
}

test "sums are joined by any field that isn't known yet, even a secret" {
  expect clusters_of(["a=bx", "c=dy"], "") == ["ab", "cd"]
  expect clusters_of(["a=xy", "b=cx"], "") == ["abc"]
  expect clusters_of(["a=ex", "c=ey"], "") == ["ace"]
  expect clusters_of(["a=ex", "c=ey"], "e") == ["a", "c"]
}

test "a cluster runs through both sums and relationships" {
  expect clusters_of(["a=bc", "cd>x", "e>b"], "") == ["abcde"]
}
