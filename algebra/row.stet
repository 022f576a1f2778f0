// Adds multiples of sums together, and keeps track of which were used.
import big { Integer }
import ./vector { Vector, exact_quotient }

// Multiplying each sum by its multiplier, and adding them, gives these weights. The multipliers
// have no common factor, which also keeps the numbers as small as they can be.
pub data Row { multipliers: Vector, weights: Vector }

pub fn Row.of_sum(id: Size, sum: Vector) -> Row {
  var multipliers = Vector.new()
  multipliers.add(id, Integer.from_int(1))
  Row { multipliers, weights: sum }
}

// Adds the multiple of another row that cancels a fact, which both of them have.
pub fn Row.eliminate(edit self, fact: Size, other: Row) {
  ours = copy @weights.entries[fact]
  theirs = other.weights.entries[fact]
  if exact_quotient(ours, theirs) is some(ratio) {
    @add_multiple(ratio.neg(), other)
  } else {
    self = @times(theirs)
    @add_multiple(ours.neg(), other)
  }

  @reduce()
}

// Returns the row's facts other than this one, in order.
pub fn Row.others(self, fact: Size) -> List<Size> {
  @weights.entries.keys().filter(other => other != fact).sorted()
}

pub fn Row.times(self, factor: Integer) -> Row {
  Row { multipliers: @multipliers.times(factor), weights: @weights.times(factor) }
}

fn Row.add_multiple(edit self, factor: Integer, other: Row) {
  @multipliers.add_multiple(factor, other.multipliers)
  @weights.add_multiple(factor, other.weights)
}

fn Row.reduce(edit self) {
  factor = @multipliers.common_factor() else return

  // These always divide exactly, but the library's greatest common divisor isn't proved.
  multipliers = @multipliers.divided_by(factor) else return
  weights = @weights.divided_by(factor) else return
  self = Row { multipliers, weights }
}
