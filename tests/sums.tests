import leaks { Dataset }
import ../test/reviews { steps_to, withheld_by }
import ./samples { dataset_of, parts, weighted }

const salaries: List<Text> = ["s1", "s2", "s3", "s4", "s5"]

test "a total of five salaries and a total of four of them give away the fifth" {
  var dataset = dataset_of(salaries, [("all", 5), ("rest", 3)])
  dataset.add_sum("everyone", "all", parts(salaries))
  dataset.add_sum("the others", "rest", parts(salaries[1..]))
  review = dataset.review("ann", ["all", "rest"])
  expect review.exposed == ["s1"] and withheld_by(review) == ["rest"]
  expect review.is_cheapest and review.cost() == 3
  expect steps_to("s1", review) == [
    "all is in this request",
    "rest is in this request",
    "s1 = all - rest (sums: 1 × everyone, -1 × the others)",
  ]

  expect dataset.approve("ann", ["all", "rest"]) fails :would_expose(["s1"])
  dataset.approve("ann", ["all"])
  expect dataset.approve("ann", ["rest"]) fails :would_expose(["s1"])
}

test "equations still apply one at a time" {
  var dataset = dataset_of(salaries, [("all", 5), ("rest", 3)])
  dataset.add_equation("everyone", salaries + ["all"])
  dataset.add_equation("the others", salaries[1..] + ["rest"])
  expect dataset.review("ann", ["all", "rest"]).safe == ["all", "rest"]
  dataset.approve("ann", ["all", "rest"])
}

fn add_plus_and_minus(edit dataset: Dataset) {
  dataset.add_sum("added", "plus", parts(["a", "b"]))
  dataset.add_sum("taken", "minus", weighted([("a", 1), ("b", -1)]))
}

test "the weights decide whether two sums give anything" {
  var dataset = dataset_of(["a", "b"], [("plus", 4), ("minus", 6), ("double", 1)])
  add_plus_and_minus(edit dataset)
  dataset.add_sum("doubled", "double", weighted([("a", 2), ("b", 2)]))
  expect dataset.review("ann", ["plus", "double"]).withheld.is_empty()

  two = dataset.review("ann", ["plus", "minus"])
  expect withheld_by(two) == ["plus"]
  expect steps_to("a", two)[2..] == ["2 × a = plus + minus (sums: 1 × added, 1 × taken)"]

  three = dataset.review("ann", ["plus", "minus", "double"])
  expect three.exposed == ["a", "b"] and withheld_by(three) == ["plus", "double"]
  expect three.is_cheapest and three.cost() == 5
}

test "the reasoning is exact with the largest weights" {
  n = Int.max_value()
  var dataset = dataset_of(["a", "b"], [("x", 1), ("y", 2)])
  dataset.add_sum("first", "x", weighted([("a", n), ("b", n - 1)]))
  dataset.add_sum("second", "y", weighted([("a", n - 1), ("b", n - 2)]))
  review = dataset.review("ann", ["x", "y"])
  expect review.exposed == ["a", "b"] and withheld_by(review) == ["x"]
  expect steps_to("a", review)[2]
    == "a = {n - 1} × y - {n - 2} × x (sums: -{n - 2} × first, {n - 1} × second)"
  dataset.approve("ann", [each("x", "y")])
}

// Ann shares with Bo, who was given the letter.
fn mixed() -> Dataset {
  values: List<(Text, Int)> = [("plus", 4), ("minus", 6), ("letter", 1), ("top", 7)]
  var dataset = dataset_of(["a", "b", "c", "d"], values)
  dataset.add_relationship("reading", from: ["letter"], to: ["minus"])
  dataset.add_relationship("lookup", from: ["a"], to: ["c"])
  dataset.add_group(["ann", "bo"])
  dataset.record("bo", ["letter"])
  dataset
}

fn add_three_sums(edit dataset: Dataset) {
  add_plus_and_minus(edit dataset)
  dataset.add_sum("topped", "top", parts(["c", "d"]))
}

test "sums and relationships feed each other, starting from what a peer was given" {
  var dataset = mixed()
  add_three_sums(edit dataset)
  review = dataset.review("ann", ["plus", "top"])
  expect review.exposed == ["a", "b", "c", "d"] and withheld_by(review) == ["plus"]
  expect steps_to("d", review) == [
    "letter was released to bo",
    "minus follows from letter (reading)",
    "plus is in this request",
    "top is in this request",
    "2 × a = plus + minus (sums: 1 × added, 1 × taken)",
    "c follows from a (lookup)",
    "d = top - c (sums: 1 × topped)",
  ]
}

test "a new sum applies to earlier releases" {
  var dataset = mixed()
  dataset.record("ann", ["plus"])
  add_three_sums(edit dataset)
  review = dataset.review("ann", ["top"])
  expect review.already_exposed == ["a", "b", "c"]
  expect review.exposed == ["d"] and withheld_by(review) == ["top"]
}

test "sums can give a secret total without its parts, or fix a secret for everyone" {
  var dataset = dataset_of(["a", "b", "payroll"], [("costs", 9), ("rent", 2)])
  dataset.add_sum("wages", "payroll", parts(["a", "b"]))
  dataset.add_sum("outgoings", "costs", parts(["a", "b", "rent"]))
  review = dataset.review("ann", ["costs", "rent"])
  expect review.exposed == ["payroll"] and withheld_by(review) == ["rent"]

  dataset.add_secret("z")
  dataset.add_sum("more wages", "payroll", parts(["a", "b", "z"]))
  later = dataset.review(each("ann", "bo"), [])
  expect later.already_exposed == ["z"]
  expect steps_to("z", later) == ["z = 0 (sums: -1 × wages, 1 × more wages)"]
}

// Returns a table of 4 by 4 with its totals, and its fields that aren't secret.
fn small_table() -> (Dataset, List<Text>) {
  secrets: List<Text> = ["11", "12", "21", "22", "23", "33", "34", "43", "44"]
  var values: List<(Text, Int)> = [("41", 2)]
  for cell in ["13", "14", "24", "31", "32", "42"] { values.push((cell, 5)) }
  for n in 1..=4 { values.extend([("row {n}", 100), ("column {n}", 100)]) }
  var dataset = dataset_of(secrets, values)
  for n in 1..=4 {
    dataset.add_sum("row {n}", "row {n}", parts(List.filled_by(4, i => "{n}{i + 1}")))
    dataset.add_sum("column {n}", "column {n}", parts(List.filled_by(4, i => "{i + 1}{n}")))
  }

  (dataset, values.map(((name, _)) => name))
}

test "a table gives away a cell, though every row and column has two secrets" {
  (dataset, request) = small_table()
  review = dataset.review("ann", request)
  expect review.exposed == ["23"] and withheld_by(review) == ["41"] and review.is_cheapest
}

test "with no effort, a table's answer is still safe, and what's withheld is necessary" {
  (dataset, request) = small_table()
  review = dataset.review("ann", request, effort: 0)
  var approved = copy dataset
  approved.approve("ann", review.safe)
  for withheld in review.withheld {
    expect approved.approve("ann", [withheld.field]) fails :would_expose(["23"])
  }
}

test "a sum that's refused says why, and changes nothing" {
  var dataset = dataset_of(["a"], [("b", 1), ("t", 2)])
  dataset.add_sum("first", "t", parts(["a", "b"]))
  before = dataset.review("ann", ["b", "t"])
  expect dataset.add_sum("first", "t", parts(["a"])) fails :duplicate_sum("first")
  expect dataset.add_sum("next", "t", parts(["a", "c"])) fails :unknown_field("c")
  expect dataset.add_sum("next", "u", parts(["a"])) fails :unknown_field("u")
  expect dataset.add_sum("next", "t", []) fails :no_parts("next")
  expect dataset.add_sum("next", "t", weighted([("a", 0), ("b", 1)])) fails :zero_weight("a")
  expect dataset.add_sum("next", "t", parts(["a", "a"])) fails :repeated_field("a")
  expect dataset.add_sum("next", "t", parts(["t", "a"])) fails :repeated_field("t")
  expect dataset.review("ann", ["b", "t"]) == before

  dataset.add_relationship("first", from: ["a"], to: ["b"])
  dataset.add_sum("next", "t", parts(["a"]))
}
