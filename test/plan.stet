// How every script builds and times a dataset. Write it down as a Plan, perhaps starting from one
// in shapes.stet, and give `passes` the calls to check. payroll.stet is a short one to copy.
import leaks { Dataset, Part, Problem }
import random
import unix

pub type Kind = sum | equation

// A secret has no value.
pub data PlannedField { value: Int?, is_requested: Bool }

pub type Link = sum(Text, List<Part>) | equation(List<Text>) | relationship(List<Text>, List<Text>)

// The total or the results come last.
pub fn Link.fields(self) -> List<Text> {
  match self {
    :sum(total, parts) => parts.map(each => each.field) + [total]
    :equation(fields) => fields
    :relationship(from, to) => from + to
  }
}

data PlannedRecipient { sees: List<Text> = [], has: List<Text> = [] }

// The recipient "reader" is always declared, and so is any other who is named in `record` or as a
// viewer.
pub type Plan {
  pub readonly fields: Map<Text, PlannedField> = Map(),
  pub readonly links: List<Link> = [],
  recipients: Map<Text, PlannedRecipient> = Map(),
  groups: List<List<Text>> = [],
}

pub fn Plan.new() -> Plan { Plan {} }

pub fn Plan.add_field(edit self, name: Str, value: Int, is_requested: Bool = true) {
  require not @fields.has(name)

  @fields[name] = PlannedField { value, is_requested }
}

pub fn Plan.add_secret(edit self, name: Str) {
  @add_field(name, 0)
  @make_secret(name)
}

pub fn Plan.make_secret(edit self, name: Str) {
  require @fields.has(name)

  @fields[name] = PlannedField { value: none, is_requested: false }
}

pub fn Plan.value_of(self, name: Str) -> Int { @fields[name].value else panic("{name} is secret") }

pub fn Plan.set_value(edit self, name: Str, value: Int) { @fields[name].value = value }

pub fn Plan.add_sum(edit self, total: Str, take parts: List<Part>) {
  @links.push(:sum(total, parts))
}

pub fn Plan.add_equation(edit self, take fields: List<Text>) { @links.push(:equation(fields)) }

pub fn Plan.add_relationship(edit self, take from: List<Text>, take to: List<Text>) {
  @links.push(:relationship(from, to))
}

pub fn Plan.add_total(edit self, kind: Kind, total: Str, parts: [Text]) {
  match kind {
    :sum => @add_sum(total, parts.map(field => Part { field }))
    :equation => @add_equation(parts + [total])
  }
}

pub fn Plan.record(edit self, recipient: Str, fields: [Text]) {
  @recipients.get_or_insert(recipient, PlannedRecipient {}).has.extend(fields)
}

pub fn Plan.add_viewer(edit self, viewer: Str, sees: Str = "reader", has: [Text] = []) {
  @record(viewer, has)
  @recipients[viewer].sees.push(sees)
}

pub fn Plan.add_group(edit self, members: [Text]) { @groups.push(members) }

pub fn Plan.request(self) -> List<Text> {
  @fields.filter_map((name, field) => if field.is_requested { copy name } else { none })
}

// `numbered` goes by the number that ends each name, so a ledger is declared a day at a time.
pub type Order = written | reversed | sorted | numbered | shuffled(Int)

// Returns the positions of some declarations in the order to make them.
fn Order.arrange(self, count: Size, name_at: fn(Size) -> Text) -> List<Size> {
  var positions = List.filled_by(count, at => Size(at))
  match self {
    :written => {}
    :reversed => positions.reverse()
    :sorted => {
      keys = positions.map(name_at)
      positions.sort_by(at => keys[at][..])
    }
    :numbered => {
      keys = positions.map(at => name_at(at).cut_last(' ').1?.to_int() else panic("no number"))
      positions.sort_by(at => keys[at])
    }
    :shuffled(seed) => {
      var rng = random.new(seed)
      rng.shuffle(edit positions)
    }
  }

  positions
}

pub fn Plan.declare(self, order: Order) -> Dataset {
  var dataset = Dataset.new()
  dataset.add_recipient("reader")
  for at in order.arrange(@fields.size, at => @fields.key_at(at)) {
    name = @fields.key_at(at)
    value = @fields.value_at(at).value
    if value is some(worth) { dataset.add_field(name, worth) } else { dataset.add_secret(name) }
  }

  for at in order.arrange(@links.size, at => @links[at].fields().last() else "") {
    match @links[at] {
      :sum(total, parts) => {
        positions = order.arrange(parts.size, each => parts[each].field)
        dataset.add_sum("sum {at}", total, positions.map(each => parts[each]))
      }
      :equation(fields) => dataset.add_equation("equation", fields)
      :relationship(from, to) => dataset.add_relationship("relationship", from, to)
    }
  }

  recipients = order.arrange(@recipients.size, at => @recipients.key_at(at))
  for at in recipients {
    name = @recipients.key_at(at)
    if name != "reader" { dataset.add_recipient(name) }
  }

  for at in recipients {
    name = @recipients.key_at(at)
    for seen in @recipients.value_at(at).sees { dataset.add_viewer(name, seen) }
    dataset.record(name, @recipients.value_at(at).has)
  }

  for members in @groups { dataset.add_group(members) }
  dataset
}

pub const every_order: List<Order> = [:written, :reversed, :sorted, :shuffled(1), :shuffled(2)]

// The time is for declaring the dataset and making the calls. The memory is the most that the
// script has used so far.
pub data Limits { time: Duration? = 10s, bytes: Int? = 1_000_000_000 }

fn Limits.allow(self, time: Duration, bytes: Int) -> Bool {
  not (@time is some(limit) and time >= limit) and not (@bytes is some(most) and bytes >= most)
}

// Prints a line about each order, and says whether the calls were right in all of them, and kept to
// the limits.
pub fn Plan.passes(
  self,
  name: Str,
  orders: [Order],
  is_right: fn(edit Dataset) -> Bool fails Problem,
  limits: Limits = Limits {},
) -> Bool {
  for order in orders {
    start = Clock.monotonic()
    var dataset = @declare(order)
    was_right = is_right(edit dataset)
    time = Clock.monotonic() - start
    :ok(_, _, bytes) = Process.resource_usage() else panic("the memory can't be measured")
    verdict = if was_right { "" } else { ", WRONG" }
    Console.print("{name}, {order}: {time.ms()} ms, {bytes / 1_000_000} MB{verdict}")
    if not (was_right and limits.allow(time, bytes)) { return false }
  }

  true
}

// Says whether a review with no effort takes at most so many times as long as declaring the
// dataset, plus the slack. Declaring takes linear time, so that limit suits any machine.
pub fn Plan.keeps_pace(self, times: Int, slack: Duration = 0s, order: Order = :written) -> Bool {
  request = @request()
  start = Clock.monotonic()
  dataset = @declare(order)
  declared = Clock.monotonic()
  _ = dataset.review("reader", request, effort: 0)
  Clock.monotonic() - declared <= (declared - start) * times + slack
}

pub fn names(noun: Str, count: Size) -> List<Text> { List.filled_by(count, n => "{noun} {n}") }

// Returns the secrets for which the recipient is refused these fields, or else approves them.
pub fn refusal(edit dataset: Dataset, fields: [Text], recipient: Str = "reader") -> List<Text> {
  dataset.approve(recipient, fields) catch :would_expose(secrets) { return secrets }
  []
}
