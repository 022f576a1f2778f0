import leaks { Dataset, Withheld }
import ../test/reviews { steps_to, withheld_by }
import ./samples { dataset_of, parts, small_payroll }

fn office() -> Dataset {
  var dataset = small_payroll()
  for name in ["cy", "di"] { dataset.add_recipient(name) }
  dataset
}

// A request for the percent would expose the salary, since the bonus went to the holder.
fn check_percent_is_withheld(dataset: Dataset, recipient: Str, holder: Str) {
  review = dataset.review(recipient, ["percent"])
  expect review.exposed == ["salary"] and withheld_by(review) == ["percent"]
  expect steps_to("salary", review) == [
    "bonus was released to {holder}",
    "percent is in this request",
    "salary follows from bonus, percent (formula)",
  ]
}

test "a viewer has what was released to the one they see, before or after the declaration" {
  var dataset = office()
  is_released_first = each(false, true)
  if is_released_first { dataset.approve("bo", ["bonus"]) }
  dataset.add_viewer("ann", sees: "bo")
  if not is_released_first { dataset.approve("bo", ["bonus"]) }
  check_percent_is_withheld(dataset, "ann", holder: "bo")
  expect dataset.approve("ann", ["percent"]) fails :would_expose(["salary"])
  expect dataset.released_to("ann") == []
}

test "a viewer's secret is still protected from the one they see, as it wouldn't be in a group" {
  var dataset = office(), grouped = office()
  dataset.add_viewer("ann", sees: "bo")
  dataset.record("ann", ["salary"])
  for_ann = dataset.review("ann", ["bonus", "percent"])
  expect for_ann.already_exposed == ["salary"] and for_ann.withheld.is_empty()

  for_bo = dataset.review("bo", ["bonus", "percent"])
  expect for_bo.protected == ["salary"] and for_bo.exposed == ["salary"]
  expect withheld_by(for_bo) == ["percent"] and for_bo.cost() == 2 and for_bo.is_cheapest

  grouped.add_group(["ann", "bo"])
  grouped.record("ann", ["salary"])
  in_group = grouped.review("bo", ["bonus", "percent"])
  expect in_group.already_exposed == ["salary"] and in_group.withheld.is_empty()
}

test "a viewer sees along a chain" {
  var dataset = office()
  dataset.add_viewer("ann", sees: "bo")
  dataset.add_viewer("bo", sees: "cy")
  dataset.record("cy", ["bonus"])
  check_percent_is_withheld(dataset, "ann", holder: "cy")
  expect dataset.review("di", ["percent"]).safe == ["percent"]
}

test "a chain runs through the groups at both ends" {
  var dataset = office()
  dataset.add_group(["ann", "di"])
  dataset.add_group(["bo", "cy"])
  dataset.add_viewer("ann", sees: "bo")
  dataset.record("cy", ["bonus"])
  check_percent_is_withheld(dataset, "di", holder: "cy")
}

test "seeing two recipients can expose a secret to the viewer alone" {
  var dataset = office()
  dataset.record("bo", ["bonus"])
  dataset.record("cy", ["percent"])
  for name in ["bo", "cy"] { dataset.add_viewer("ann", sees: name) }
  for_ann = dataset.review("ann", [])
  expect for_ann.already_exposed == ["salary"]
  expect steps_to("salary", for_ann) == [
    "bonus was released to bo",
    "percent was released to cy",
    "salary follows from bonus, percent (formula)",
  ]

  for name in ["bo", "cy"] { expect dataset.review(name, []).protected == ["salary"] }
  check_percent_is_withheld(dataset, "bo", holder: "bo")
}

test "what a viewer sees is solved together with their request" {
  var dataset = office()
  secrets: List<Text> = ["s1", "s2", "s3", "s4", "s5"]
  for name in secrets { dataset.add_secret(name) }
  dataset.add_field("all", 5)
  dataset.add_field("rest", 3)
  dataset.add_sum("everyone", "all", parts(secrets))
  dataset.add_sum("the others", "rest", parts(secrets[1..]))
  dataset.add_viewer("ann", sees: "bo")
  dataset.approve("bo", ["all"])
  review = dataset.review("ann", ["rest"])
  expect review.exposed == ["s1"] and withheld_by(review) == ["rest"]
  expect steps_to("s1", review) == [
    "all was released to bo",
    "rest is in this request",
    "s1 = all - rest (sums: 1 × everyone, -1 × the others)",
  ]
}

test "two who see each other are a group, and repeats and mistakes change nothing" {
  var dataset = office(), grouped = office()
  dataset.add_viewer("ann", sees: "bo")
  dataset.add_viewer("bo", sees: "ann")
  dataset.approve("ann", ["bonus"])
  check_percent_is_withheld(dataset, "bo", holder: "ann")

  review = dataset.review("bo", ["percent"])
  grouped.add_group(["ann", "bo"])
  grouped.approve("ann", ["bonus"])
  expect grouped.review("bo", ["percent"]) == review

  dataset.add_viewer("ann", sees: "ann")
  dataset.add_viewer("ann", sees: "bo")
  expect dataset.add_viewer("zed", sees: "yan") fails :unknown_recipient("zed")
  expect dataset.add_viewer("ann", sees: "yan") fails :unknown_recipient("yan")
  expect dataset.review("bo", ["percent"]) == review
}

test "a release is refused if it would complete a secret for a viewer" {
  var dataset = office()
  dataset.add_viewer("ann", sees: "bo")
  dataset.add_viewer("ann", sees: "cy")
  dataset.approve(each("ann", "cy"), ["bonus"])
  expect dataset.approve("bo", ["percent"]) fails :would_expose(["salary"])
  expect dataset.released_to("bo") == []
  dataset.approve("di", ["percent"])
}

test "a viewer who knows the secret blocks nothing, and doesn't excuse one who doesn't" {
  var dataset = office()
  dataset.add_viewer("ann", sees: "cy")
  dataset.add_viewer("cy", sees: "bo")
  dataset.record("ann", ["salary"])
  dataset.approve("cy", ["bonus"])
  expect dataset.approve("bo", ["percent"]) fails :would_expose(["salary"])
  dataset.record("cy", ["salary"])
  dataset.approve("bo", ["percent"])
}

test "a review withholds what a viewer would need, and the rest can be approved" {
  var dataset = office()
  dataset.add_viewer("ann", sees: "bo")
  dataset.approve("ann", ["percent"])
  review = dataset.review("bo", ["bonus", "percent"])
  expect review.safe == ["percent"] and review.is_cheapest
  expect review.withheld == [Withheld { field: "bonus", value: 8, would_expose: "salary" }]
  dataset.approve("bo", review.safe)
}

test "a choice that's cheapest for one viewer gives way to one that's cheapest for all" {
  var dataset = dataset_of(["x"], [("a", 2), ("b", 2), ("c", 2), ("shared", 5)])
  for name in ["a", "b", "c"] {
    dataset.add_recipient(name)
    dataset.add_viewer(name, sees: "bo")
    dataset.add_field("key {name}", 1)
    dataset.add_relationship("lock", from: [name, "key {name}", "shared"], to: ["x"])
    dataset.approve(name, ["key {name}"])
  }

  review = dataset.review("bo", ["a", "b", "c", "shared"])
  expect withheld_by(review) == ["shared"] and review.is_cheapest
}

test "a secret that only a viewer would learn is exposed, by that viewer's derivation" {
  var dataset = office()
  dataset.add_viewer("ann", sees: "bo")
  dataset.add_viewer("ann", sees: "cy")
  dataset.approve("cy", ["bonus"])
  check_percent_is_withheld(dataset, "bo", holder: "cy")
  review = dataset.review("bo", ["percent"])
  expect review.protected == ["salary"] and review.viewer_who_learns("salary") == "ann"
  expect review.viewer_who_learns("percent") is none
}

test "a derivation is the recipient's own if they would learn the secret too" {
  var dataset = office()
  dataset.add_viewer("ann", sees: "bo")
  dataset.approve("ann", ["bonus"])
  review = dataset.review("bo", ["bonus", "percent"])
  expect steps_to("salary", review)[0] == "bonus is in this request"
  expect review.viewer_who_learns("salary") is none
}

test "a field that's in no sum can still complete a secret with what sums give a viewer" {
  var dataset = dataset_of(["prize"], [("allowance", 2), ("menu", 1)])
  dataset.add_equation("draw", ["prize", "menu", "allowance"])
  employees: List<Text> = ["cy", "di", "ed"]
  for name in employees {
    dataset.add_secret("base of {name}")
    dataset.add_field("gross of {name}", 5)
    dataset.add_sum(name, "gross of {name}", parts(["base of {name}", "allowance"]))
    dataset.add_recipient(name)
    dataset.add_viewer(name, sees: "bo")
    dataset.record(name, ["gross of {name}", "base of {name}"])
  }

  review = dataset.review("bo", ["menu"])
  expect review.exposed == ["prize"] and withheld_by(review) == ["menu"]
  expect review.viewer_who_learns("prize") is some(viewer) and employees.has(viewer)
  expect dataset.approve("bo", ["menu"]) fails :would_expose(["prize"])
}

test "two viewers of one recipient don't pool what they have, unless they're a group" {
  var dataset = dataset_of(["s"], [("a", 1), ("b", 1), ("c", 1)])
  dataset.add_equation("formula", ["s", "a", "b", "c"])
  dataset.add_recipient("cy")
  for name in ["ann", "cy"] { dataset.add_viewer(name, sees: "bo") }
  dataset.record("ann", ["a"])
  dataset.record("cy", ["b"])
  var grouped = copy dataset

  review = dataset.review("bo", ["c"])
  expect review.exposed == [] and review.withheld == []
  dataset.approve("bo", ["c"])
  for name in ["ann", "cy"] { expect dataset.review(name, []).protected == ["s"] }

  grouped.add_group(["ann", "cy"])
  expect grouped.approve("bo", ["c"]) fails :would_expose(["s"])
}
