// Explains, by name, how sums give a field.
import big { Integer }
import ../algebra/row { Row }
import ./schema { Schema }

// A field or a sum, multiplied by a whole number that isn't 0.
pub data Multiple { name: Text, times: Integer }

// It says that `times` × a step's field equals the terms added up. To check it, write each of its
// sums as "weighted parts = total", multiply both sides, and add them all.
pub data Formula {
  // This is positive.
  times: Integer,
  // Multiples of earlier steps' fields, in the order of declaration. With none, the field is 0.
  terms: List<Multiple>,
  // These are in the order of declaration too, and their multipliers have no common factor.
  sums: List<Multiple>,
}

// Rearranges a row so that just one of its fields is on the left.
pub fn formula_of(row: Row, field: Size, schema: Schema) -> Formula {
  Formula {
    times: row.weights.entries[field],
    terms: row.others(field)
      .map(id => Multiple { name: schema.fields[id].name, times: row.weights.entries[id].neg() }),
    sums: row.multipliers.entries.keys().sorted().map(id => Multiple {
      name: schema.sum_names.key_at(id),
      times: row.multipliers.entries[id],
    }),
  }
}

// Returns a line such as "2 × b = plus - minus (sums: 1 × first, -1 × second)".
pub fn formula_text(formula: Formula, field: Str) -> Text {
  sums = formula.sums.map(sum => "{sum.times} × {sum.name}")
  "{product_text(formula.times, field)} = {total_text(formula.terms)} (sums: {sums.join(", ")})"
}

// The terms that are added come first, since "a - b" is easier to read than "-b + a".
fn total_text(terms: [Multiple]) -> Text {
  if terms.is_empty() { return "0" }

  var text = ""
  for at, term in terms.sorted_by(term => term.times.negative) {
    text.add(sign_text(term.times.negative, is_first: at == 0))
    text.add(product_text(term.times.abs(), term.name))
  }

  text
}

table sign_text(is_negative: Bool, is_first: Bool) -> Str {
  false | true  => ""
  true  | true  => "-"
  false | false => " + "
  true  | false => " - "
}

fn product_text(times: Integer, name: Str) -> Text {
  if times.to_int() == 1 { name } else { "{times} × {name}" }
}
