import leaks { Dataset }
import ./samples { payroll }

fn explanation(dataset: Dataset, request: [Text]) -> Text {
  derivation = dataset.review("ann", request).derivation("salary") else return "none"
  "{derivation}"
}

test "a derivation says where each field came from, and leaves out those that it doesn't use" {
  var dataset = payroll()
  dataset.add_group(["ann", "bo"])
  dataset.approve("bo", ["name", "grade"])
  expect explanation(dataset, ["name", "bonus"]) == """
    grade was released to bo
    percent follows from grade (bonus scale)
    bonus is in this request
    salary follows from bonus, percent (bonus formula)
    """
}

test "an old leak isn't blamed on the request, or on a peer who has the same field" {
  var dataset = payroll()
  dataset.add_group(["bo", "ann"])
  dataset.record("bo", ["bonus"])
  dataset.record("ann", ["bonus", "percent"])
  expect explanation(dataset, ["salary", "bonus"]) == """
    bonus was released to ann
    percent was released to ann
    salary follows from bonus, percent (bonus formula)
    """
}

test "a secret can be exposed in one step, or not at all" {
  var dataset = payroll()
  expect explanation(dataset, ["bonus"]) == "none"
  expect explanation(dataset, ["salary"]) == "salary is in this request"
  dataset.add_relationship("public record", from: [], to: ["salary"])
  expect explanation(dataset, []) == "salary is known to everyone (public record)"
}
