// Ends views and groups as README.md says to.
import leaks { Dataset }
import random
import ../test/reviews { withheld_by }
import ./plain { Plain }
import ./samples { payroll }

const recipients: List<Text> = ["ann", "bo", "cy"]

// What a caller keeps from one run to the next, besides each recipient's history.
data Sharing { groups: List<List<Text>> = [], views: List<(Text, Text)> = [] }

fn new_run(sharing: Sharing) -> Dataset {
  var dataset = payroll()
  for group in sharing.groups { dataset.add_group(group) }
  for (viewer, seen) in sharing.views { dataset.add_viewer(viewer, seen) }
  dataset
}

// Returns everyone whose fields reach the recipient, by any chain.
fn Sharing.sources_of(self, recipient: Str) -> List<Text> {
  Plain { groups: @groups, views: @views }.peers(recipient).keys()
}

// Returns the next run's dataset, once just some of the sharing goes on.
fn next_run(take dataset: Dataset, before: Sharing, after: Sharing) -> Dataset {
  var ended = before.views.filter(view => not after.views.has(view))
  for group in before.groups.filter(group => not after.groups.has(group)) {
    for member in group { ended.extend(group.map(other => (member, other))) }
  }

  for (loser, seen) in ended {
    for source in before.sources_of(seen) { dataset.record(loser, dataset.released_to(source)) }
  }

  var next = new_run(after)
  for name in recipients { next.record(name, dataset.released_to(name)) }
  next
}

fn check_salary_is_kept_from_ann(take dataset: Dataset) {
  review = dataset.review("ann", ["percent"])
  expect review.protected == ["salary"] and review.exposed == ["salary"]
  expect withheld_by(review) == ["percent"]
  expect dataset.approve("ann", ["percent"]) fails :would_expose(["salary"])
}

test "a former viewer keeps what she saw, and has nothing that came later" {
  sharing = Sharing { views: [("ann", "bo")] }
  var first = new_run(sharing)
  first.approve("bo", ["bonus"])

  var second = next_run(first, sharing, Sharing {})
  second.record("bo", ["salary"])
  check_salary_is_kept_from_ann(second)
}

test "a former member keeps what reached her through the group, by any chain" {
  sharing = Sharing { groups: [["ann", "bo"]], views: [("bo", "cy")] }
  var first = new_run(sharing)
  first.approve("cy", ["bonus"])

  var second = next_run(first, sharing, Sharing { views: sharing.views })
  second.record("cy", ["salary"])
  expect second.review("bo", []).already_exposed == ["salary"]
  check_salary_is_kept_from_ann(second)
}

// A field reaches those who see its recipient at the time, and they never lose it.
test "however sharing ends, everyone counts as having just what really reached them" {
  var rng = random.new(each(0..300))
  var sharing = Sharing {
    groups: List.filled_by(Size(rng.below(3)), _ => rng.sample(recipients, Size(2 + rng.below(2)))),
    views: List.filled_by(
      Size(rng.below(5)),
      _ => (recipients[rng.below(3)], recipients[rng.below(3)]),
    ),
  }

  // Nobody shares in the second dataset. It's told of each field that reaches anyone.
  var dataset = new_run(sharing), truth = payroll()
  fields: List<Text> = ["salary", "bonus", "percent", "grade"]
  for _ in 0..4 {
    receiver = recipients[rng.below(3)]
    sent = rng.sample(fields, 1)
    dataset.record(receiver, sent)
    for name in recipients {
      if sharing.sources_of(name).has(receiver) { truth.record(name, sent) }
    }

    var remaining = copy sharing
    remaining.groups.retain(_ => rng.chance(0.7))
    remaining.views.retain(_ => rng.chance(0.7))
    dataset = next_run(dataset, sharing, remaining)
    sharing = remaining
    for name in recipients {
      expect dataset.review(name, []).protected == truth.review(name, []).protected
      for field in fields {
        review = dataset.review(name, [field])
        is_own_leak = review.exposed == ["salary"] and review.viewer_who_learns("salary") is none
        expect is_own_leak == (truth.review(name, [field]).exposed == ["salary"])
      }
    }
  }
}
