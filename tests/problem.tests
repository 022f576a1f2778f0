import leaks { Problem }
import ./samples { payroll }

fn text_of(problem: Problem) -> Text { "{problem}" }

test text_of {
  :unknown_field("bonsu")             => `there's no field called "bonsu"`
  :duplicate_field("bonus")           => `there's already a field called "bonus"`
  :negative_value("age")              => `the value of "age" can't be negative`
  :determines_nothing("scale")        => `the relationship "scale" determines no fields`
  :duplicate_sum("pay")               => `there's already a sum called "pay"`
  :no_parts("pay")                    => `the sum "pay" has no parts`
  :zero_weight("bonus")               => `the weight of "bonus" can't be 0`
  :repeated_field("bonus")            => `a sum can't have "bonus" twice`
  :unknown_recipient("Ann")           => `there's no recipient called "Ann"`
  :duplicate_recipient("ann")         => `there's already a recipient called "ann"`
  :would_expose(["salary"])           => "the release would expose salary"
  :would_expose(["salary", "health"]) => "the release would expose salary, health"
}

test "a refused release names every secret that it would expose, and no other" {
  var dataset = payroll()
  for secret in ["pension", "health", "address"] { dataset.add_secret(secret) }
  dataset.add_relationship("pension formula", from: ["salary"], to: ["pension"])
  expect dataset.approve("ann", ["address", "grade", "bonus"]) fails problem
    and "{problem}" == "the release would expose salary, pension, address"
}
