import ./samples { payroll, small_payroll }

test "a release is refused if any chain leads to a secret" {
  var dataset = payroll()
  expect dataset.approve("ann", ["salary"]) fails :would_expose(["salary"])
  expect dataset.approve("ann", ["bonus", "percent"]) fails :would_expose(["salary"])
  expect dataset.approve("ann", ["name", "bonus", "grade"]) fails :would_expose(["salary"])
  expect dataset.released_to("ann") == []

  dataset.approve("ann", ["grade", "name", "percent", "grade"])
  expect dataset.released_to("ann") == ["name", "percent", "grade"]
}

test "a secret can't be collected a piece at a time" {
  var dataset = payroll()
  dataset.approve("ann", ["bonus"])
  expect dataset.approve("ann", ["grade"]) fails :would_expose(["salary"])
  dataset.approve("bo", ["grade"])
}

test "a secret can't be collected by recipients who share, even through a third" {
  var dataset = payroll()
  dataset.add_group(["ann", "bo"])
  dataset.add_group(["bo", "cy"])
  dataset.approve("ann", ["bonus"])
  expect dataset.approve("cy", ["grade"]) fails :would_expose(["salary"])
}

test "a secret can't be collected by any two members of a larger group" {
  var dataset = payroll()
  for name in ["di", "ed"] { dataset.add_recipient(name) }
  members: List<Text> = ["ann", "bo", "cy", "di"]
  dataset.add_group(members)
  dataset.approve(members[each(0..4)], ["bonus"])
  expect dataset.approve(members[each(0..4)], ["grade"]) fails :would_expose(["salary"])
  dataset.approve("ed", ["grade"])
}

test "a recipient who's declared late has nothing until they join a group" {
  var dataset = payroll()
  dataset.add_group(["ann", "bo"])
  dataset.approve("ann", ["bonus"])
  dataset.add_recipient("di")
  expect dataset.review("di", ["grade"]).safe == ["grade"]

  dataset.add_group(["bo", "di"])
  expect dataset.approve("di", ["grade"]) fails :would_expose(["salary"])
}

test "a group of nobody, or of one recipient however often they're named, shares nothing" {
  var dataset = small_payroll()
  dataset.record("ann", ["bonus"])
  dataset.add_group([])
  dataset.add_group(["bo"])
  dataset.add_group(["bo", "bo"])
  dataset.approve("bo", ["percent"])
  expect dataset.approve("ann", ["percent"]) fails :would_expose(["salary"])
}

test "an exposed secret blocks nothing but itself" {
  var dataset = payroll()
  dataset.record("ann", ["bonus", "percent"])
  dataset.approve("ann", ["bonus", "grade"])
  expect dataset.approve("ann", ["salary"]) fails :would_expose(["salary"])
}

test "an exposed secret can lead to another" {
  var dataset = payroll()
  dataset.add_secret("pension")
  dataset.add_field("pension rate", 1)
  dataset.add_equation("pension formula", ["salary", "pension", "pension rate"])
  dataset.record("ann", ["salary"])
  expect dataset.approve("ann", ["pension rate"]) fails :would_expose(["pension"])
}

test "released fields are listed by their first release, and then as they were declared" {
  var dataset = payroll()
  dataset.add_group(["ann", "bo"])
  dataset.approve("ann", ["grade"])
  dataset.approve("bo", ["percent"])
  dataset.record("ann", ["bonus", "grade", "salary", "bonus"])
  dataset.approve("ann", ["name", "bonus"])
  expect dataset.released_to("ann") == ["grade", "salary", "bonus", "name"]
  expect dataset.released_to("bo") == ["percent"]
}

test "a history can be carried over to a new dataset" {
  var first = payroll(), second = payroll()
  first.approve("ann", ["bonus"])
  second.record("ann", first.released_to("ann"))
  expect second.approve("ann", ["grade"]) fails :would_expose(["salary"])
}

test "a mistake is refused, and changes nothing" {
  var dataset = payroll()
  expect dataset.approve("Ann", ["name"]) fails :unknown_recipient("Ann")
  expect dataset.approve("ann", ["name", "bonsu"]) fails :unknown_field("bonsu")
  expect dataset.record("ann", ["name", "bonsu"]) fails :unknown_field("bonsu")
  expect dataset.released_to("di") fails :unknown_recipient("di")
  expect dataset.add_field("salary", 1) fails :duplicate_field("salary")
  expect dataset.add_secret("name") fails :duplicate_field("name")
  expect dataset.add_field("age", -1) fails :negative_value("age")
  expect dataset.released_to("ann") == []
  dataset.add_field("age", 0)
}

test "names that differ in case or spaces are different names" {
  var dataset = small_payroll()
  for name in ["Bonus", "bonus "] { dataset.add_field(name, 1) }
  dataset.add_recipient("Cy")
  dataset.approve("Cy", ["Bonus", "bonus ", "percent"])
  expect dataset.approve("Cy", ["bonus"]) fails :would_expose(["salary"])
  expect dataset.approve("cy", ["percent"]) fails :unknown_recipient("cy")
}
