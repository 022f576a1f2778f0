import big { Integer }
import leaks { Formula, Multiple, Step }
import ./samples { dataset_of, parts, weighted }

fn last_step(weights: [(Text, Int)]) -> Text {
  var dataset = dataset_of(["x"], [("a", 1), ("b", 1), ("t", 1)])
  dataset.add_sum("first", "t", weighted(weights))
  derivation = dataset.review("ann", ["a", "b", "t"]).derivation("x") else return "none"
  "{derivation.steps[derivation.steps.size - 1]}"
}

test last_step {
  [("x", 1)]                      => "x = t (sums: 1 × first)"
  [("x", -1)]                     => "x = -t (sums: -1 × first)"
  [("a", 1), ("x", 1)]            => "x = t - a (sums: 1 × first)"
  [("b", 4), ("x", 6), ("a", -2)] => "6 × x = 2 × a + t - 4 × b (sums: 1 × first)"
  [("a", -3), ("x", -1)]          => "x = -3 × a - t (sums: -1 × first)"
  [("x", Int.min_value())]        => "9223372036854775808 × x = -t (sums: -1 × first)"
}

fn multiple(times: Int, name: Str) -> Multiple { Multiple { name, times: Integer.from_int(times) } }

test "a formula is data, with its fields and its sums in the order of declaration" {
  var dataset = dataset_of(["x", "y"], [("minus", 1), ("plus", 1)])
  dataset.add_sum("added", "plus", parts(["x", "y"]))
  dataset.add_sum("taken", "minus", weighted([("x", 1), ("y", -1)]))
  formula = Formula {
    times: Integer.from_int(2),
    terms: [multiple(-1, "minus"), multiple(1, "plus")],
    sums: [multiple(1, "added"), multiple(-1, "taken")],
  }

  expect dataset.review("ann", ["plus", "minus"]).derivation("y") is some(derivation)
    and derivation.steps.last() == Step { field: "y", source: :solved(formula) }
}
