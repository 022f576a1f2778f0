// Times datasets with many viewers, and exits with 1 if one is wrong or slow.
import leaks { Dataset, Problem, Review }
import ./reviews { withheld_by }

// A dataset, and what one of its recipients asks for.
type Sample { dataset: Dataset, recipient: Text, request: List<Text> }

fn add_salary(edit dataset: Dataset, n: Int, percent: Str) {
  dataset.add_secret("salary {n}")
  dataset.add_field("bonus {n}", 8)
  dataset.add_equation("formula", ["salary {n}", "bonus {n}", percent])
}

// Each recipient but the last sees the next. One has a bonus, and another asks for its percent.
fn chain(size: Int, holder: Int, asker: Int) -> Sample {
  var dataset = Dataset.new()
  dataset.add_field("percent", 2)
  add_salary(edit dataset, 0, "percent")
  for n in 0..size { dataset.add_recipient("r{n}") }
  for n in 1..size { dataset.add_viewer("r{n - 1}", sees: "r{n}") }
  dataset.record("r{holder}", ["bonus 0"])
  Sample { dataset, recipient: "r{asker}", request: ["percent"] }
}

// Everyone in the chain also has a note of their own, so no two of them know the same.
fn chain_with_notes(size: Int) -> Sample {
  var sample = chain(size, holder: size - 2, asker: size - 1)
  for n in 0..size {
    sample.dataset.add_field("note {n}", 1)
    sample.dataset.record("r{n}", ["note {n}"])
  }

  sample
}

// The recipients are all one group, which sees a clerk.
fn board(size: Int) -> Sample {
  var sample = chain(2, holder: 0, asker: 1)
  members = List.filled_by(Size(size), n => "member {n}")
  for name in members {
    sample.dataset.add_recipient(name)
    sample.dataset.add_viewer(name, sees: "r1")
  }

  sample.dataset.add_group(members + ["r0"])
  sample
}

// Every employee has their own bonus and sees the notices, which are to show some of the percents.
fn notices(employees: Int, shown: Size) -> Sample {
  var dataset = Dataset.new()
  dataset.add_recipient("notices")
  for n in 0..employees {
    dataset.add_field("percent {n}", 2)
    add_salary(edit dataset, n, "percent {n}")
    dataset.add_recipient("r{n}")
    dataset.add_viewer("r{n}", sees: "notices")
    dataset.record("r{n}", ["bonus {n}"])
  }

  Sample { dataset, recipient: "notices", request: List.filled_by(shown, n => "percent {n}") }
}

// Prints a line about one sample, and says whether it was quick and withheld the whole request. The
// time includes declaring it.
fn measure(name: Str, declare: fn() -> Sample fails Problem, holder: Str) -> Bool {
  start = Clock.monotonic()
  var sample = declare()
  review = sample.dataset.review(sample.recipient, sample.request)
  time = Clock.monotonic() - start
  Console.print("{name}: {time.ms()} ms, cost {review.cost()}")

  sample.dataset.approve(sample.recipient, sample.request) catch :would_expose(secrets) {
    return time < 10s and secrets == review.exposed and is_expected(review, sample.request, holder)
  }

  false
}

fn is_expected(review: Review, request: [Text], holder: Str) -> Bool {
  derivation = review.derivation("salary 0") else return false
  withheld_by(review) == request
    and review.is_cheapest
    and "{derivation.steps[0]}" == "bonus 0 was released to {holder}"
}

fn main() -> u8 {
  size = 100_000
  last = size - 1
  results = [
    measure("chain of 100,000, for the first", () => chain(size, last, asker: 0), "r{last}"),
    measure("the same, for the last", () => chain(size, holder: 0, asker: last), "r0"),
    measure("the same with a note each", () => chain_with_notes(size), "r{last - 1}"),
    measure("board of 100,000", () => board(size), "r0"),
    measure("notices for 100,000, with 10 at risk", () => notices(size, 10), "r0"),
    measure("notices for 1,000, all at risk", () => notices(1_000, 1_000), "r0"),
  ]

  if results.all(is_sound => is_sound) { 0 } else { 1 }
}
