// Explains, by name, how sums give a field.
import big { Integer }
import ../algebra/row { Row }
import ./schema { Schema }

// A field or a sum, multiplied by a whole number that isn't 0.
pub data Multiple { name: Text, times: Integer }

// It says that `times` × a step's field equals the terms added up. To check it, write each of its
// sums as "weighted parts = total", multiply both sides, and add them all.
pub data Formula {
  // This is positive.
  times: Integer,
  // Multiples of earlier steps' fields, in the order of declaration. With none, the field is 0.
  terms: List<Multiple>,
  // These are in the order of declaration too, and their multipliers have no common factor.
  sums: List<Multiple>,
}

// Rearranges a row so that just one of its fields is on the left.
pub fn formula_of(row: Row, field: Size, schema: Schema) -> Formula {
  proved require row.is_formula_for(field, schema.rules.sums, schema.fields.size)
  claim adds_up(result, schema.fields[field].name, schema)
  claim schema.declares_all(names_in(result.terms))
  claim every id, each in schema.fields {
    names_in(result.terms).has(each.name) == (id != field and row.weights.at(id) != 0)
  }

  terms = terms_of(row, field, schema)
  sums = sums_of(row, schema)
  prove every id in 0..schema.fields.size {
    weight_from(sums, id, schema) == row.weights.at(id)
  } by {
    same_weight(sums, row, id, schema)
  }

  Formula { times: row.weights.entries[field], terms, sums }
}

// The other fields change their signs as they move to the right.
fn terms_of(row: Row, field: Size, schema: Schema) -> List<Multiple> {
  proved require row.weights.is_below(schema.fields.size)
  claim are_multiples(result) and schema.declares_all(names_in(result))
  claim every id, each in schema.fields {
    names_in(result).has(each.name) == (id != field and row.weights.at(id) != 0)
      and times_of(each.name, result) == if id == field { 0 } else { -row.weights.at(id) }
  }

  ids = row.others(field)
  var terms = List<Multiple>()
  for at, id in ids {
    invariant terms.size == at and every done, term in terms {
      term.name == schema.fields[ids[done]].name
        and term.times.value() == -row.weights.at(ids[done])
    }

    terms.push(Multiple { name: schema.fields[id].name, times: row.weights.entries[id].neg() })
  }

  terms
}

fn sums_of(row: Row, schema: Schema) -> List<Multiple> {
  proved require row.multipliers.is_below(schema.sum_names.size)
  claim are_multiples(result) and every sum in result { schema.sum_names.has(sum.name) }
  claim every id in 0..schema.sum_names.size {
    multiplier_of(id, result, schema) == row.multipliers.at(id)
  }

  ids = row.multipliers.entries.keys().sorted()
  ids.map(id => Multiple { name: schema.sum_names.key_at(id), times: row.multipliers.entries[id] })
}

// Returns a line such as "2 × b = plus - minus (sums: 1 × first, -1 × second)".
pub fn formula_text(formula: Formula, field: Str) -> Text {
  sums = formula.sums.map(sum => "{sum.times} × {sum.name}")
  "{product_text(formula.times, field)} = {total_text(formula.terms)} (sums: {sums.join(", ")})"
}

// The terms that are added come first, since "a - b" is easier to read than "-b + a".
fn total_text(terms: [Multiple]) -> Text {
  if terms.is_empty() { return "0" }

  var text = ""
  for at, term in terms.sorted_by(term => term.times.negative) {
    text.add(sign_text(term.times.negative, is_first: at == 0))
    text.add(product_text(term.times.abs(), term.name))
  }

  text
}

table sign_text(is_negative: Bool, is_first: Bool) -> Str {
  false | true  => ""
  true  | true  => "-"
  false | false => " + "
  true  | false => " - "
}

fn product_text(times: Integer, name: Str) -> Text {
  if times.to_int() == 1 { name } else { "{times} × {name}" }
}

// The formula's sums, multiplied as it says and added, give exactly what it says of the field.
pub spec fn adds_up(formula: Formula, name: Text, schema: Schema) -> Bool {
  opaque
  formula.times.value() > 0
    and schema.declares(name)
    and are_multiples(formula.terms)
    and are_multiples(formula.sums)
    and (every term in formula.terms { schema.declares(term.name) and term.name != name })
    and (every sum in formula.sums { schema.sum_names.has(sum.name) })
    and every id, field in schema.fields {
      weight_from(formula.sums, id, schema)
        == if field.name == name {
          formula.times.value()
        } else {
          -times_of(field.name, formula.terms)
        }
    }
}

// None is multiplied by 0, and no name is there twice.
spec fn are_multiples(multiples: [Multiple]) -> Bool {
  multiples.all_distinct(each => each.name) and every each in multiples { each.times.value() != 0 }
}

// A field's weight once these multiples of the declared sums are added up.
spec fn weight_from(multiples: [Multiple], field: Int, schema: Schema) -> Int {
  opaque
  weights = schema.rules.sums.column(field)
  range_list(0, weights.size).sum(id => multiplier_of(id, multiples, schema) * weights[id])
}

spec fn multiplier_of(sum: Int, multiples: [Multiple], schema: Schema) -> Int {
  if schema.sum_names.keys().get(sum) is some(name) { times_of(name, multiples) } else { 0 }
}

spec fn times_of(name: Text, multiples: [Multiple]) -> Int {
  if multiples.first_where(each => each.name == name) is some(found) {
    found.times.value()
  } else {
    0
  }
}

pub spec fn names_in(multiples: [Multiple]) -> [Text] { multiples.map(each => each.name) }

proof fn same_weight(multiples: [Multiple], row: Row, field: Int, schema: Schema) {
  require every id in 0..schema.sum_names.size {
    multiplier_of(id, multiples, schema) == row.multipliers.at(id)
  }

  claim weight_from(multiples, field, schema)
    == row.multipliers.dot(schema.rules.sums.column(field))
}
