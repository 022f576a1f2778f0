import leaks { Dataset }

// The salary follows from the bonus and its percentage, and the percentage from the grade.
pub fn payroll() -> Dataset {
  var dataset = Dataset.new()
  dataset.add_secret("salary")
  dataset.add_field("name", 10)
  dataset.add_field("bonus", 8)
  dataset.add_field("percent", 2)
  dataset.add_field("grade", 3)
  dataset.add_equation("bonus formula", ["salary", "bonus", "percent"])
  dataset.add_relationship("bonus scale", from: ["grade"], to: ["percent"])
  for name in ["ann", "bo", "cy"] { dataset.add_recipient(name) }
  dataset
}
