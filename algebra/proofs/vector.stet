// Lemmas about dot products.
part of vector

pub proof fn dot_of_mix(
  g: Int,
  total: Vector,
  a: Int,
  first: Vector,
  b: Int,
  second: Vector,
  amounts: [Int],
) {
  require is_mix(g, total, a, first, b, second)
  claim g * total.dot(amounts) == a * first.dot(amounts) + b * second.dot(amounts)

  ids = range_list(0, amounts.size)
  sum_scaled(ids, g, id => total.at(id) * amounts[id], id => g * (total.at(id) * amounts[id]))
  sum_scaled(ids, a, id => first.at(id) * amounts[id], id => a * (first.at(id) * amounts[id]))
  sum_scaled(ids, b, id => second.at(id) * amounts[id], id => b * (second.at(id) * amounts[id]))
  prove every id in ids { g * total.at(id) == a * first.at(id) + b * second.at(id) }
  prove every id in ids {
    g * (total.at(id) * amounts[id])
      == a * (first.at(id) * amounts[id]) + b * (second.at(id) * amounts[id])
  }
}

// If every product but one is 0, then that one is their total.
pub proof fn dot_of_one(vector: Vector, amounts: [Int], only: Int) {
  require 0 <= only < amounts.size
  require every id, amount in amounts { id == only or amount == 0 or vector.at(id) == 0 }
  claim vector.dot(amounts) == vector.at(only) * amounts[only]

  sum_differs_at(range_list(0, amounts.size), only, id => vector.at(id) * amounts[id], _ => 0)
}

pub proof fn dot_of_none(vector: Vector, amounts: [Int]) {
  require every id, amount in amounts { amount == 0 or vector.at(id) == 0 }
  claim vector.dot(amounts) == 0
}

pub proof fn dot_with_amount(vector: Vector, amounts: [Int], at: Int, amount: Int) {
  require 0 <= at < amounts.size
  claim vector.dot(amounts.with_item_at(at, amount))
    == vector.dot(amounts) + vector.at(at) * (amount - amounts[at])

  changed = amounts.with_item_at(at, amount)
  sum_differs_at(
    range_list(0, amounts.size),
    at,
    id => vector.at(id) * amounts[id],
    id => vector.at(id) * changed[id],
  )
}

pub proof fn dot_of_scaled(vector: Vector, amounts: [Int], factor: Int) {
  claim vector.dot(amounts.map(amount => factor * amount)) == factor * vector.dot(amounts)

  scaled = amounts.map(amount => factor * amount)
  sum_scaled(
    range_list(0, amounts.size),
    factor,
    id => vector.at(id) * amounts[id],
    id => vector.at(id) * scaled[id],
  )
}

// Scales the amounts, and changes one of them so that the row adds up to 0.
pub spec fn balanced(amounts: [Int], row: Vector, lead: Size) -> [Int] {
  require lead < amounts.size

  amounts
    .map(amount => row.at(lead) * amount)
    .with_item_at(lead, row.at(lead) * amounts[lead] - row.dot(amounts))
}

pub proof fn dot_of_balanced(other: Vector, amounts: [Int], row: Vector, lead: Size) {
  require lead < amounts.size
  claim other.dot(balanced(amounts, row, lead))
    == row.at(lead) * other.dot(amounts) - other.at(lead) * row.dot(amounts)

  dot_of_scaled(other, amounts, row.at(lead))
  dot_with_amount(
    other,
    amounts.map(amount => row.at(lead) * amount),
    lead,
    row.at(lead) * amounts[lead] - row.dot(amounts),
  )
}

pub proof fn dot_of_same(vector: Vector, amounts: [Int], others: [Int]) {
  require amounts.size == others.size
  require every id, amount in amounts { amount == others[id] or vector.at(id) == 0 }
  claim vector.dot(amounts) == vector.dot(others)
}
