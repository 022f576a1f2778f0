// A whole number for each id, of any size. Most are 0, and those take no space or time.
part proofs/vector

import big { Integer }

pub type Vector { pub readonly entries: Map<Size, Integer> }
  claim every _, number in @entries { number.value() != 0 }

Vector is Equal

pub fn Vector.new() -> Vector {
  claim result.entries.is_empty()

  Vector { entries: Map() }
}

pub fn Vector.has(self, id: Size) -> Bool {
  claim result == (@at(id) != 0)

  @entries.has(id)
}

pub fn Vector.add(edit self, id: Size, take amount: Integer) {
  claim every other: Size {
    @at(other) == (old self).at(other) + if other == id { (old amount).value() } else { 0 }
  }

  total = if @entries.get(id) is some(number) { number.add(amount) } else { amount }
  if total.is_zero() { @entries.swap_remove(id) } else { @entries[id] = total }
}

pub fn Vector.remove(edit self, id: Size) {
  claim every other: Size {
    @at(other) == if other == id { 0 } else { (old self).at(other) }
  }

  @entries.swap_remove(id)
}

// The time that this takes only depends on the other vector.
pub fn Vector.add_multiple(edit self, factor: Integer, other: Vector) {
  claim every id: Size { @at(id) == (old self).at(id) + factor.value() * other.at(id) }

  for id, number in other.entries { @add(id, factor.mul(number)) }
}

pub fn Vector.times(self, factor: Integer) -> Vector {
  claim every id: Size { result.at(id) == factor.value() * @at(id) }

  var product = Vector.new()
  product.add_multiple(factor, self)
  product
}

// Returns none unless the divisor goes exactly into every number.
pub fn Vector.divided_by(self, divisor: Integer) -> Vector? {
  claim if result is some(quotient) {
    every id: Size { divisor.value() * quotient.at(id) == @at(id) }
  }

  var quotient = Vector.new()
  for id, number in @entries {
    invariant every each: Size {
      if _rest.has(each) {
        quotient.at(each) == 0
      } else {
        divisor.value() * quotient.at(each) == @at(each)
      }
    }

    quotient.add(id, try exact_quotient(number, divisor))
  }

  quotient
}

// Returns the largest factor that the numbers have in common, or none if that isn't 2 or more.
pub fn Vector.common_factor(self) -> Integer? {
  claim if result is some(factor) { factor.value() != 0 }

  var factor = big.Nat.zero()
  for _, number in @entries {
    factor = factor.gcd(number.magnitude)
    if factor.to_u64() == 1 { return none }
  }

  if factor.is_zero() { none } else { factor.to_integer() }
}

pub fn exact_quotient(number: Integer, divisor: Integer) -> Integer? {
  claim if result is some(quotient) { divisor.value() * quotient.value() == number.value() }

  division = try number.div_rem_truncated(divisor)
  if division.remainder.is_zero() { division.quotient } else { none }
}

pub spec fn Vector.at(self, id: Int) -> Int {
  if @entries.get(id) is some(number) { number.value() } else { 0 }
}

// Only ids below the limit have a number that isn't 0.
pub spec fn Vector.is_below(self, limit: Int) -> Bool {
  every id: Size {
    if @at(id) != 0 { id < limit }
  }
}

// Multiplies each amount by the number that has its position as an id, and adds them up.
pub spec fn Vector.dot(self, amounts: [Int]) -> Int {
  opaque
  range_list(0, amounts.size).sum(id => @at(id) * amounts[id])
}

// g × total = a × first + b × second
pub spec fn is_mix(g: Int, total: Vector, a: Int, first: Vector, b: Int, second: Vector) -> Bool {
  every id: Size { g * total.at(id) == a * first.at(id) + b * second.at(id) }
}
