// Makes generated calls, many of them mistakes, and checks just which are refused and why.
import leaks { Dataset, Part, Problem }

// With so few names, calls often repeat one or use one that isn't declared.
type Name = a | b | c
type Names = List<Name> where it.size <= 3

type Weight = Int where -1 <= it <= 2
type Parts = List<(Name, Weight)> where it.size <= 3

type Call =
  | add_field(Name, Int)
  | add_secret(Name)
  | add_relationship(Names, Names)
  | add_equation(Names)
  | add_sum(Name, Name, Parts)
  | add_recipient(Name)
  | add_group(Names)
  | add_viewer(Name, Name)
  | record(Name, Names)
  | review(Name, Names)
  | released_to(Name)

fn texts(names: [Name]) -> List<Text> { names.map(name => "{name.name}") }

fn make(call: Call, edit dataset: Dataset) {
  match call {
    :add_field(field, value) => dataset.add_field(field.name, value)
    :add_secret(field) => dataset.add_secret(field.name)
    :add_relationship(from, to) => dataset.add_relationship("r", texts(from), texts(to))
    :add_equation(fields) => dataset.add_equation("e", texts(fields))
    :add_sum(sum, total, parts) => {
      weighted = parts.map(((field, weight)) => Part { field: field.name, weight })
      dataset.add_sum(sum.name, total.name, weighted)
    }
    :add_recipient(recipient) => dataset.add_recipient(recipient.name)
    :add_group(members) => dataset.add_group(texts(members))
    :add_viewer(viewer, seen) => dataset.add_viewer(viewer.name, seen.name)
    :record(recipient, fields) => dataset.record(recipient.name, texts(fields))
    :review(recipient, fields) => _ = dataset.review(recipient.name, texts(fields))
    :released_to(recipient) => _ = dataset.released_to(recipient.name)
  }
}

type Declared { fields: List<Name> = [], sums: List<Name> = [], recipients: List<Name> = [] }

fn Declared.unknown_field(self, names: [Name]) -> Problem? {
  :unknown_field((try names.first_where(name => not @fields.has(name))).name)
}

fn Declared.unknown_recipient(self, names: [Name]) -> Problem? {
  :unknown_recipient((try names.first_where(name => not @recipients.has(name))).name)
}

fn Declared.problem_with_sum(self, sum: Name, total: Name, parts: Parts) -> Problem? {
  if @sums.has(sum) { return :duplicate_sum(sum.name) }
  if not @fields.has(total) { return :unknown_field(total.name) }
  for at, (field, weight) in parts {
    if not @fields.has(field) { return :unknown_field(field.name) }
    if field == total or parts[..at].any(earlier => earlier.0 == field) {
      return :repeated_field(field.name)
    }

    if weight == 0 { return :zero_weight(field.name) }
  }

  if parts.is_empty() { :no_parts(sum.name) } else { none }
}

fn Declared.problem_with(self, call: Call) -> Problem? {
  match call {
    :add_field(field, value) if value < 0 => :negative_value(field.name)
    :add_field(field, _) | :add_secret(field) => {
      if @fields.has(field) { :duplicate_field(field.name) } else { none }
    }
    :add_relationship(from, []) => @unknown_field(from) else :determines_nothing("r")
    :add_relationship(from, to) => @unknown_field(from + to)
    :add_equation([]) => :determines_nothing("e")
    :add_equation(fields) => @unknown_field(fields)
    :add_sum(sum, total, parts) => @problem_with_sum(sum, total, parts)
    :add_recipient(recipient) => {
      if @recipients.has(recipient) { :duplicate_recipient(recipient.name) } else { none }
    }
    :add_group(members) => @unknown_recipient(members)
    :add_viewer(viewer, seen) => @unknown_recipient([viewer, seen])
    :record(recipient, fields) | :review(recipient, fields) => {
      @unknown_recipient([recipient]) else @unknown_field(fields)
    }
    :released_to(recipient) => @unknown_recipient([recipient])
  }
}

test "a call is refused for its first mistake, and otherwise succeeds" (calls: List<Call>) {
  var dataset = Dataset.new(), declared = Declared {}
  for call in calls {
    if declared.problem_with(call) is some(expected) {
      expect make(call, edit dataset) fails problem and problem == expected
      continue
    }

    make(call, edit dataset)
    if call is :add_field(field, _) | :add_secret(field) { declared.fields.push(field) }
    if call is :add_sum(sum, _, _) { declared.sums.push(sum) }
    if call is :add_recipient(recipient) { declared.recipients.push(recipient) }
  }
}
