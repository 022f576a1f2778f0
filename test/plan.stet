// Lets a script write a dataset down once, and time it with its declarations in several orders.
import leaks { Dataset, Part, Problem }
import random
import unix

pub type Kind = sum | equation

// A secret has no value.
pub data PlannedField { value: Int?, is_requested: Bool }

pub data Link { kind: Kind, total: Text, parts: List<Text> }

// The recipient "reader" is always declared, and each of the others sees them.
pub type Plan {
  pub readonly fields: Map<Text, PlannedField> = Map(),
  pub readonly links: List<Link> = [],
  histories: Map<Text, List<Text>> = Map(),
}

pub fn Plan.new() -> Plan { Plan {} }

pub fn Plan.add_field(edit self, name: Str, value: Int, is_requested: Bool = true) {
  require not @fields.has(name)

  @fields[name] = PlannedField { value, is_requested }
}

pub fn Plan.add_secret(edit self, name: Str) {
  @add_field(name, 0)
  @make_secret(name)
}

pub fn Plan.make_secret(edit self, name: Str) {
  require @fields.has(name)

  @fields[name] = PlannedField { value: none, is_requested: false }
}

pub fn Plan.value_of(self, name: Str) -> Int { @fields[name].value else panic("{name} is secret") }

pub fn Plan.set_value(edit self, name: Str, value: Int) { @fields[name].value = value }

pub fn Plan.add_total(edit self, kind: Kind, total: Str, parts: [Text]) {
  @links.push(Link { kind, total, parts })
}

pub fn Plan.record(edit self, recipient: Str, fields: [Text]) {
  @histories.get_or_insert(recipient, []).extend(fields)
}

pub fn Plan.request(self) -> List<Text> {
  @fields.filter_map((name, field) => if field.is_requested { copy name } else { none })
}

pub type Order = written | reversed | sorted | shuffled(Int)

// Returns the positions of some declarations, which have these names, in the order to make them.
fn Order.arrange(self, names: [Text]) -> List<Size> {
  var positions = List.filled_by(names.size, at => Size(at))
  match self {
    :written => {}
    :reversed => positions.reverse()
    :sorted => positions.sort_by(at => names[at][..])
    :shuffled(seed) => {
      var rng = random.new(seed)
      rng.shuffle(edit positions)
    }
  }

  positions
}

fn Plan.declare(self, order: Order) -> Dataset {
  var dataset = Dataset.new()
  dataset.add_recipient("reader")
  for at in order.arrange(@fields.keys()) {
    name = @fields.key_at(at)
    value = @fields.value_at(at).value
    if value is some(worth) { dataset.add_field(name, worth) } else { dataset.add_secret(name) }
  }

  for at in order.arrange(@links.map(link => link.total)) {
    link = @links[at]
    parts = order.arrange(link.parts).map(each => link.parts[each])
    match link.kind {
      :sum => dataset.add_sum("sum {at}", link.total, parts.map(field => Part { field }))
      :equation => dataset.add_equation("equation {at}", parts + [link.total])
    }
  }

  for at in order.arrange(@histories.keys()) {
    recipient = @histories.key_at(at)
    if recipient != "reader" { dataset.add_recipient(recipient) }
    dataset.add_viewer(recipient, sees: "reader")
    dataset.record(recipient, @histories.value_at(at))
  }

  dataset
}

pub const every_order: List<Order> = [:written, :reversed, :sorted, :shuffled(1), :shuffled(2)]

// Prints a line about each order, and says whether the calls were right in all of them, in under
// ten seconds and 1 GB. The memory is the most that the script has used so far.
pub fn Plan.passes(
  self,
  name: Str,
  orders: [Order],
  is_right: fn(edit Dataset) -> Bool fails Problem,
) -> Bool {
  for order in orders {
    start = Clock.monotonic()
    var dataset = @declare(order)
    was_right = is_right(edit dataset)
    time = Clock.monotonic() - start
    :ok(_, _, bytes) = Process.resource_usage() else panic("the memory can't be measured")
    verdict = if was_right { "" } else { ", WRONG" }
    Console.print("{name}, {order}: {time.ms()} ms, {bytes / 1_000_000} MB{verdict}")
    if not (was_right and time < 10s and bytes < 1_000_000_000) { return false }
  }

  true
}

pub fn names(noun: Str, count: Size) -> List<Text> { List.filled_by(count, n => "{noun} {n}") }

// Returns the secrets for which the reader is refused these fields, or else approves them.
pub fn refusal(edit dataset: Dataset, fields: [Text]) -> List<Text> {
  dataset.approve("reader", fields) catch :would_expose(secrets) { return secrets }
  []
}
