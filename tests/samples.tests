import leaks { Dataset, Part }

// The salary follows from the bonus and its percentage, and the percentage from the grade.
pub fn payroll() -> Dataset {
  var dataset = Dataset.new()
  dataset.add_secret("salary")
  dataset.add_field("name", 10)
  dataset.add_field("bonus", 8)
  dataset.add_field("percent", 2)
  dataset.add_field("grade", 3)
  dataset.add_equation("bonus formula", ["salary", "bonus", "percent"])
  dataset.add_relationship("bonus scale", from: ["grade"], to: ["percent"])
  for name in ["ann", "bo", "cy"] { dataset.add_recipient(name) }
  dataset
}

// It has just the salary, the bonus and its percentage, and the recipients ann and bo.
pub fn small_payroll() -> Dataset {
  var dataset = dataset_of(["salary"], [("bonus", 8), ("percent", 2)])
  dataset.add_equation("formula", ["salary", "bonus", "percent"])
  dataset
}

// It has just these fields, and the recipients ann and bo.
pub fn dataset_of(secrets: [Text], values: [(Text, Int)]) -> Dataset {
  var dataset = Dataset.new()
  for name in secrets { dataset.add_secret(name) }
  for (name, value) in values { dataset.add_field(name, value) }
  for name in ["ann", "bo"] { dataset.add_recipient(name) }
  dataset
}

pub fn parts(fields: [Text]) -> List<Part> { fields.map(field => Part { field }) }

pub fn weighted(weights: [(Text, Int)]) -> List<Part> {
  weights.map(((field, weight)) => Part { field, weight })
}
