import ../inference/knowledge { Knowledge }

fn schema_of(names: [Text]) -> Schema {
  var schema = Schema.new()
  for name in names { schema.add_field(Field { name, is_secret: false, value: 1 }) }
  schema
}

// Returns the given fields, and then those that follow from them.
fn Schema.closure(self, given: [Text]) -> List<Text> {
  var knowledge = Knowledge.new(@rules)
  @names_of(knowledge.learn(@ids_of(given)))
}

test "a relationship needs all of its inputs, and only runs one way" {
  var schema = schema_of(["street", "city", "postcode", "district"])
  schema.add_relationship("address", ["city", "street", "city"], ["postcode", "district"])
  expect schema.closure(["street", "city"]) == ["street", "city", "postcode", "district"]
  expect schema.closure(["city"]) == ["city"]
  expect schema.closure(["postcode", "district"]) == ["postcode", "district"]
}

test "an equation gives any one of its fields from the others" {
  var schema = schema_of(["gross", "tax", "net"])
  schema.add_equation("pay", ["gross", "tax", "net", "tax"])
  expect schema.closure(["gross", "tax"]) == ["gross", "tax", "net"]
  expect schema.closure(["gross", "net"]) == ["gross", "net", "tax"]
  expect schema.closure(["tax", "net"]) == ["tax", "net", "gross"]
  expect schema.closure(["tax"]) == ["tax"]
}

test "a sum gives any one of its fields from the others" {
  var schema = schema_of(["gross", "tax", "net"])
  schema.add_sum("pay", "net", [Part { field: "gross" }, Part { field: "tax", weight: -1 }])
  expect schema.closure(["gross", "tax"]) == ["gross", "tax", "net"]
  expect schema.closure(["tax", "net"]) == ["tax", "net", "gross"]
  expect schema.closure(["tax"]) == ["tax"]
}

test "a declaration that's refused changes nothing" {
  var schema = schema_of(["a", "b"])
  before = copy schema
  expect schema.add_field(Field { name: "a", is_secret: true, value: 0 }) fails :duplicate_field(
    "a"
  )
  expect schema.add_relationship("r", ["A"], ["b"]) fails :unknown_field("A")
  expect schema.add_relationship("r", ["a"], ["c"]) fails :unknown_field("c")
  expect schema.add_relationship("r", ["a"], []) fails :determines_nothing("r")
  expect schema.add_equation("e", ["a", "c"]) fails :unknown_field("c")
  expect schema.add_equation("e", []) fails :determines_nothing("e")
  expect schema.add_sum("s", "a", [Part { field: "b" }, Part { field: "c" }]) fails :unknown_field(
    "c"
  )
  expect schema == before
}
