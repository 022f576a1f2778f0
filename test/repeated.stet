// Real datasets repeat one small form for each invoice, day or employee. This draws such forms,
// and exits with 1 if reviews don't scale with the number of records.
import leaks { Dataset }
import random
import ./plan { Plan }

// A relationship names its fields by slot. The first four are a record's own, the next two are
// shared by every record, and the last two are the first two of the record before.
const own_slots = 4
const declared_slots = 6
const slots: List<Int> = [0, 1, 2, 3, 4, 5, 6, 7]

fn name_of(slot: Int, record: Int) -> Text {
  if slot < own_slots { return "field {slot} of {record}" }
  if slot < declared_slots { return "shared {slot}" }
  "field {slot - declared_slots} of {record - 1}"
}

// The same seed gives the same form, however many records there are. In a wide form, some
// relationships are declared just once, between the fields of all the records.
fn form(seed: Int, records: Size, is_wide: Bool = false) -> Plan {
  var rng = random.new(seed), plan = Plan.new()
  starts_with_secret = rng.chance(0.5)
  for slot in 0..declared_slots {
    is_secret = rng.chance(0.15)
    is_requested = rng.chance(0.8)
    value = 1 + rng.below(9)
    for record in 0..if slot < own_slots { records } else { 1 } {
      name = name_of(slot, record)
      if is_secret or (starts_with_secret and slot == 0 and record == 0) {
        plan.add_secret(name)
      } else {
        plan.add_field(name, value, is_requested)
      }
    }
  }

  numbers = List.filled_by(records, record => record)
  for _ in 0..1 + rng.below(3) {
    related = rng.sample(slots, Size(2 + rng.below(3)))
    is_equation = rng.chance(0.5)
    for group in numbers[1..].chunks(if is_wide and rng.chance(0.7) { records } else { 1 }) {
      to = group.map(record => name_of(related[0], record))
      from = related[1..].flat_map(slot => group.map(record => name_of(slot, record)))
      if is_equation { plan.add_equation(from + to) } else { plan.add_relationship(from, to) }
    }
  }

  plan
}

// About one form in 100 is of the slow kind that README.md describes.
fn are_quick(is_wide: Bool) -> Bool {
  var slow = List<Int>()
  for seed in 0..300 {
    plan = form(seed, 3_000, is_wide)

    // The second try rules out a pause of the machine's.
    if not (plan.keeps_pace(times: 30) or plan.keeps_pace(times: 30)) { slow.push(seed) }
  }

  Console.print("slow {if is_wide { "wide" } else { "narrow" }} forms: {slow}")
  slow.size <= 3
}

// Returns the least value of a field that's shared or near the start, and is enough to withhold.
fn cheapest_cure(plan: Plan, dataset: Dataset) -> Int? {
  request = plan.request()
  var cures = List<Int>()
  for name in Set.of(slots.map(slot => name_of(slot, 1))) {
    if not plan.fields[name].is_requested { continue }
    var trial = copy dataset
    trial.approve("reader", request.filter(other => other != name)) catch _ { continue }
    cures.push(plan.value_of(name))
  }

  cures.min()
}

// Each record gets the effort that it would by default if there were 50,000 of them.
fn are_cheap() -> Bool {
  var costly = List<Int>()
  for seed in 0..1_000 {
    plan = form(seed, 1_000)
    dataset = plan.declare(:written)
    cure = cheapest_cure(plan, dataset) else continue
    review = dataset.review("reader", plan.request(), effort: 2_000_000)
    if review.cost() > cure { costly.push(seed) }
  }

  Console.print("forms that cost more than withholding one field would: {costly}")
  costly.is_empty()
}

fn main() -> u8 {
  results = [are_quick(is_wide: false), are_quick(is_wide: true), are_cheap()]
  if results.all(has_passed => has_passed) { 0 } else { 1 }
}
