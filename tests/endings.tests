// Ends views and groups as README.md says to.
import leaks { Dataset }
import ./samples { payroll }

const recipients: List<Text> = ["ann", "bo", "cy"]

// What a caller keeps from one run to the next, besides each recipient's history.
data Sharing { groups: List<List<Text>> = [], views: List<(Text, Text)> = [] }

fn first_run(sharing: Sharing) -> Dataset {
  var dataset = payroll()
  for group in sharing.groups { dataset.add_group(group) }
  for (viewer, seen) in sharing.views { dataset.add_viewer(viewer, seen) }
  dataset
}

// Returns the next run's dataset, once just some of the sharing goes on.
fn next_run(dataset: Dataset, before: Sharing, _after: Sharing) -> Dataset {
  var next = first_run(before)
  for name in recipients { next.record(name, dataset.released_to(name)) }
  next
}

fn check_salary_is_kept_from_ann(take dataset: Dataset) {
  review = dataset.review("ann", ["percent"])
  expect review.protected == ["salary"] and review.exposed == ["salary"]
  expect review.withheld.map(withheld => withheld.field) == ["percent"]
  expect dataset.approve("ann", ["percent"]) fails :would_expose(["salary"])
}

test "a former viewer keeps what she saw, and has nothing that came later" {
  sharing = Sharing { views: [("ann", "bo")] }
  var first = first_run(sharing)
  first.approve("bo", ["bonus"])

  var second = next_run(first, sharing, Sharing {})
  second.record("bo", ["salary"])
  check_salary_is_kept_from_ann(second)
}

test "a former member keeps what reached her through the group, by any chain" {
  sharing = Sharing { groups: [["ann", "bo"]], views: [("bo", "cy")] }
  var first = first_run(sharing)
  first.approve("cy", ["bonus"])

  var second = next_run(first, sharing, Sharing { views: sharing.views })
  second.record("cy", ["salary"])
  expect second.review("bo", []).already_exposed == ["salary"]
  check_salary_is_kept_from_ann(second)
}
