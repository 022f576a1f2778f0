import leaks { Dataset, Withheld }
import ../test/reviews { steps_to }
import ./samples { dataset_of, parts, payroll }

fn explanation(dataset: Dataset, request: [Text]) -> Text {
  derivation = dataset.review("ann", request).derivation("salary") else return "none"
  "{derivation}"
}

test "a derivation says where each field came from, and leaves out those that it doesn't use" {
  var dataset = payroll()
  dataset.add_group(["ann", "bo"])
  dataset.approve("bo", ["name", "grade"])
  expect explanation(dataset, ["name", "bonus"]) == """
    grade was released to bo
    percent follows from grade (bonus scale)
    bonus is in this request
    salary follows from bonus, percent (bonus formula)
    """
}

test "an old leak isn't blamed on the request, or on a peer who has the same field" {
  var dataset = payroll()
  dataset.add_group(["bo", "ann"])
  dataset.record("bo", ["bonus"])
  dataset.record("ann", ["bonus", "percent"])
  expect explanation(dataset, ["salary", "bonus"]) == """
    bonus was released to ann
    percent was released to ann
    salary follows from bonus, percent (bonus formula)
    """
}

test "a secret can be exposed in one step, or not at all" {
  var dataset = payroll()
  expect explanation(dataset, ["bonus"]) == "none"
  expect explanation(dataset, ["salary"]) == "salary is in this request"
  dataset.add_relationship("public record", from: [], to: ["salary"])
  expect explanation(dataset, []) == "salary is known to everyone (public record)"
}

test "a relationship's name is only a label, which others and one sum can have too" {
  var dataset = dataset_of(["town"], [("phone", 4), ("postcode", 6)])
  dataset.add_relationship("lookup", from: ["phone"], to: ["postcode"])
  dataset.add_relationship("lookup", from: ["postcode"], to: ["town"])
  review = dataset.review("ann", ["phone"])
  expect review.withheld == [Withheld { field: "phone", value: 4, would_expose: "town" }]
  expect steps_to("town", review) == [
    "phone is in this request",
    "postcode follows from phone (lookup)",
    "town follows from postcode (lookup)",
  ]

  for name in ["a", "b"] { dataset.add_field(name, 1) }
  dataset.add_sum("lookup", "a", parts(["b"]))
  expect dataset.add_sum("lookup", "a", parts(["b"])) fails :duplicate_sum("lookup")
}
