// An employer answers two requests for one employee's record, from people who compare notes.
import leaks { Dataset, Review }

fn employee_record() -> Dataset {
  var dataset = Dataset.new()
  dataset.add_secret("salary")
  dataset.add_secret("home town")
  dataset.add_field("job title", value: 9)
  dataset.add_field("bonus", value: 8)
  dataset.add_field("grade", value: 3)
  dataset.add_field("bonus percent", value: 2)
  dataset.add_field("postcode", value: 4)
  dataset.add_equation("bonus formula", ["salary", "bonus", "bonus percent"])
  dataset.add_relationship("bonus scale", from: ["grade"], to: ["bonus percent"])
  dataset.add_relationship("postcode map", from: ["postcode"], to: ["home town"])
  dataset
}

fn print_derivation(review: Review, secret: Str) {
  derivation = review.derivation(secret) else panic("an exposed secret has a derivation")
  for step in derivation.steps { Console.print("    {step}") }
}

fn answer(edit dataset: Dataset, recipient: Str, request: [Text]) {
  Console.print("The {recipient} asks for {request.join(", ")}")
  review = dataset.review(recipient, request)
  for secret in review.already_exposed {
    Console.print("  Already exposed: {secret}")
    print_derivation(review, secret)
  }

  for secret in review.exposed {
    Console.print("  Would expose: {secret}")
    print_derivation(review, secret)
  }

  for withheld in review.withheld {
    Console.print("  Withheld: {withheld.field}, to protect {withheld.would_expose}")
  }

  dataset.approve(recipient, review.safe)
  Console.print("  Sent: {review.safe.join(", ")}")
}

fn main() {
  var dataset = employee_record()
  dataset.add_recipient("auditor")
  dataset.add_recipient("consultant")
  dataset.add_group(["auditor", "consultant"])
  answer(edit dataset, "auditor", ["bonus", "bonus percent"])

  // It turns out that a postcode was sent last year.
  dataset.record("consultant", ["postcode"])
  answer(edit dataset, "consultant", ["job title", "grade"])
}
