// A whole number for each id, of any size. Most are 0, and those take no space or time.
import big { Integer }

pub type Vector { pub readonly entries: Map<Size, Integer> }

Vector is Equal

pub fn Vector.new() -> Vector { Vector { entries: Map() } }

pub fn Vector.has(self, id: Size) -> Bool { @entries.has(id) }

pub fn Vector.add(edit self, id: Size, take amount: Integer) {
  total = if @entries.get(id) is some(number) { number.add(amount) } else { amount }
  if total.is_zero() { @entries.swap_remove(id) } else { @entries[id] = total }
}

pub fn Vector.remove(edit self, id: Size) { @entries.swap_remove(id) }

// The time that this takes only depends on the other vector.
pub fn Vector.add_multiple(edit self, factor: Integer, other: Vector) {
  for id, number in other.entries { @add(id, factor.mul(number)) }
}

pub fn Vector.times(self, factor: Integer) -> Vector {
  var product = Vector.new()
  product.add_multiple(factor, self)
  product
}

// Returns none unless the divisor goes exactly into every number.
pub fn Vector.divided_by(self, divisor: Integer) -> Vector? {
  var quotient = Vector.new()
  for id, number in @entries { quotient.add(id, try exact_quotient(number, divisor)) }
  quotient
}

// Returns the largest factor that the numbers have in common, or none if that isn't 2 or more.
pub fn Vector.common_factor(self) -> Integer? {
  var factor = big.Nat.zero()
  for _, number in @entries {
    factor = factor.gcd(number.magnitude)
    if factor.to_u64() == 1 { return none }
  }

  if factor.is_zero() { none } else { factor.to_integer() }
}

pub fn exact_quotient(number: Integer, divisor: Integer) -> Integer? {
  division = try number.div_rem_truncated(divisor)
  if division.remainder.is_zero() { division.quotient } else { none }
}

pub spec fn Vector.at(self, id: Int) -> Int {
  if @entries.get(id) is some(number) { number.value() } else { 0 }
}

// Multiplies each amount by the number that has its position as an id, and adds them up.
pub spec fn Vector.dot(self, amounts: [Int]) -> Int {
  range_list(0, amounts.size).sum(id => @at(id) * amounts[id])
}
