// Times datasets with many viewers, and exits with 1 if one is wrong or slow.
import ./plan { Limits, Plan, names, refusal }
import ./reviews { steps_to, withheld_by }

fn add_salary(edit plan: Plan, n: Int, percent: Str) {
  plan.add_secret("salary {n}")
  plan.add_field("bonus {n}", 8, is_requested: false)
  plan.add_equation(["salary {n}", "bonus {n}", percent])
}

// Each recipient but the last sees the next. One has a bonus, and the request is for its percent.
fn chain(size: Int, holder: Int) -> Plan {
  var plan = Plan.new()
  plan.add_field("percent", 2)
  add_salary(edit plan, 0, "percent")
  for n in 1..size { plan.add_viewer("r{n - 1}", sees: "r{n}") }
  plan.record("r{size - 1}", [])
  plan.record("r{holder}", ["bonus 0"])
  plan
}

// Everyone in the chain also has a note of their own, so no two of them know the same.
fn chain_with_notes(size: Int) -> Plan {
  var plan = chain(size, holder: size - 2)
  for n in 0..size {
    plan.add_field("note {n}", 1, is_requested: false)
    plan.record("r{n}", ["note {n}"])
  }

  plan
}

// The recipients are all one group, which sees a clerk, r1.
fn board(size: Size) -> Plan {
  var plan = chain(2, holder: 0)
  members = names("member", size)
  for name in members { plan.add_viewer(name, sees: "r1") }
  plan.add_group(members + ["r0"])
  plan
}

// Every employee has their own bonus and sees the reader, who's to be sent some of the percents.
fn notices(employees: Int, shown: Int) -> Plan {
  var plan = Plan.new()
  for n in 0..employees {
    plan.add_field("percent {n}", 2, is_requested: n < shown)
    add_salary(edit plan, n, "percent {n}")
    plan.add_viewer("r{n}", has: ["bonus {n}"])
  }

  plan
}

// Says whether the whole request is withheld and refused, because of the holder's bonus.
fn withholds_all(name: Str, plan: Plan, recipient: Str, holder: Str) -> Bool {
  request = plan.request()
  plan.passes(name, [:written], limits: Limits { bytes: none }, is_right: dataset => {
    review = dataset.review(recipient, request)
    withheld_by(review) == request
      and review.is_cheapest
      and steps_to("salary 0", review).first() == "bonus 0 was released to {holder}"
      and not review.exposed.is_empty()
      and refusal(edit dataset, request, recipient) == review.exposed
  })
}

fn main() -> u8 {
  size = 100_000
  last = size - 1
  results = [
    withholds_all("chain of 100,000, for the first", chain(size, last), "r0", "r{last}"),
    withholds_all("the same, for the last", chain(size, holder: 0), "r{last}", "r0"),
    withholds_all("the same with a note each", chain_with_notes(size), "r{last}", "r{last - 1}"),
    withholds_all("board of 100,000", board(size), "r1", "r0"),
    withholds_all("notices for 100,000, with 10 at risk", notices(size, 10), "reader", "r0"),
    withholds_all("notices for 1,000, all at risk", notices(1_000, 1_000), "reader", "r0"),
  ]

  if results.all(is_sound => is_sound) { 0 } else { 1 }
}
