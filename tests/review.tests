import leaks { Dataset, Withheld }
import ./samples { payroll, small_payroll }

test "the cheaper side of a leak is withheld" {
  review = payroll().review("ann", ["percent", "bonus", "name"])
  expect review.exposed == ["salary"] and review.protected == ["salary"]
  expect review.already_exposed == []
  expect review.safe == ["name", "bonus"]
  expect review.withheld == [Withheld { field: "percent", value: 2, would_expose: "salary" }]
}

test "a field that would rebuild a withheld one is withheld too" {
  review = payroll().review("ann", ["bonus", "percent", "grade"])
  expect review.safe == ["bonus"] and review.cost() == 5
}

test "what was released before can't be taken back, however cheap it is" {
  var dataset = payroll()
  dataset.approve("ann", ["grade"])
  review = dataset.review("ann", ["bonus", "percent", "grade"])
  expect review.safe == ["percent", "grade"] and review.cost() == 8
}

test "a secret that's already exposed isn't called protected, and nothing is withheld for it" {
  var dataset = payroll()
  dataset.approve("ann", ["bonus"])
  dataset.approve("bo", ["grade"])
  dataset.add_group(["ann", "bo"])
  review = dataset.review("ann", ["salary", "bonus", "percent"])
  expect review.already_exposed == ["salary"] and review.protected == [] and review.exposed == []
  expect review.safe == ["bonus", "percent"] and review.requested_secrets == ["salary"]
  expect dataset.review("cy", []).protected == ["salary"]
}

test "a secret that follows from nothing is already exposed to everyone" {
  var dataset = payroll()
  dataset.add_relationship("public record", from: [], to: ["salary"])
  expect dataset.review("ann", []).already_exposed == ["salary"]
}

test "everyone knows the only field of an equation, so withholding it wouldn't help" {
  var dataset = small_payroll()
  dataset.add_equation("fixed rate", ["percent"])
  review = dataset.review("ann", ["bonus", "percent"])
  expect review.protected == ["salary"] and review.exposed == ["salary"]
  expect review.safe == ["percent"] and review.cost() == 8 and review.is_cheapest
  expect review.withheld == [Withheld { field: "bonus", value: 8, would_expose: "salary" }]
  expect dataset.approve("ann", ["bonus"]) fails :would_expose(["salary"])
}

test "the order of a request, and its repeats, make no difference" {
  dataset = small_payroll()
  review = dataset.review("ann", ["salary", "bonus", "percent"])
  expect dataset.review("ann", ["percent", "bonus", "percent", "salary", "bonus"]) == review
  expect review.safe == ["bonus"] and review.requested_secrets == ["salary"]
  expect review.withheld == [Withheld { field: "percent", value: 2, would_expose: "salary" }]
}

test "the largest values add up" {
  var dataset = payroll()
  for name in ["a", "b", "c"] {
    dataset.add_field(name, Int.max_value())
    dataset.add_relationship("copy", from: [name], to: ["salary"])
  }

  expect dataset.review("ann", ["a", "b", "c"]).cost() == 3 * i128(Int.max_value())
}

test "the largest effort is allowed" {
  review = payroll().review("ann", ["bonus", "percent", "grade"], effort: 1 << 56)
  expect review.safe == ["bonus"] and review.is_cheapest
}

test "a dataset with no fields has nothing to review" {
  var dataset = Dataset.new()
  dataset.add_recipient("ann")
  review = dataset.review("ann", [])
  expect review.safe == [] and review.protected == [] and review.cost() == 0
}

test "one valuable field is withheld to save many that are worth more together" {
  var dataset = payroll(), request: List<Text> = ["bonus"]
  for month in 1..=12 {
    dataset.add_field("rate {month}", 7)
    dataset.add_relationship("month {month}", from: ["bonus", "rate {month}"], to: ["salary"])
    request.push("rate {month}")
  }

  review = dataset.review("ann", request)
  expect review.cost() == 8 and review.is_cheapest

  hurried = dataset.review("ann", request, effort: 0)
  expect hurried.cost() == 84 and not hurried.is_cheapest
}

test "a field that's worth nothing is still only withheld if it has to be" {
  var dataset = payroll()
  for name in ["a", "b", "c"] { dataset.add_field(name, 0) }
  dataset.add_relationship("pair", from: ["a", "b"], to: ["salary"])
  expect dataset.review("ann", ["c", "b", "a"]).safe == ["a", "c"]
}

// In each triangle, any two fields expose the secret, so only the most valuable can be sent.
test "hundreds of separate leaks are each stopped at the least cost" {
  var dataset = payroll(), request = List<Text>()
  for n in 0..300 {
    dataset.add_secret("secret {n}")
    for side in 0..3 { dataset.add_field("{n}.{side}", 4 + side) }
    for side in 0..3 {
      dataset.add_relationship("pair", ["{n}.{side}", "{n}.{(side + 1) % 3}"], ["secret {n}"])
      request.push("{n}.{side}")
    }
  }

  review = dataset.review("ann", request)
  expect review.cost() == 300 * (4 + 5) and review.is_cheapest
}

// The tangle has fewer fields, so it's searched first.
test "a leak that's too hard to finish leaves effort for the next, and isn't called cheapest" {
  var dataset = payroll(), request: List<Text> = ["bonus"]
  dataset.add_secret("tangle")
  for n in 0..30 {
    dataset.add_field("part {n}", 1)
    for other in 0..n {
      dataset.add_relationship("pair", ["part {other}", "part {n}"], ["tangle"])
    }

    request.push("part {n}")
  }

  for n in 0..40 {
    dataset.add_field("rate {n}", 7)
    dataset.add_relationship("rate", from: ["bonus", "rate {n}"], to: ["salary"])
    request.push("rate {n}")
  }

  review = dataset.review("ann", request, effort: 20_000)
  expect review.cost() == 29 + 8 and not review.is_cheapest
}
