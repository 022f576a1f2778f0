// Some multiples of the sums, and what they add up to.
import ./vector { Vector }

// Multiplying each sum by its multiplier, and adding them, gives these weights.
pub data Row { multipliers: Vector, weights: Vector }

// Returns the row's facts other than this one, in order.
pub fn Row.others(self, fact: Size) -> List<Size> {
  @weights.entries.keys().filter(other => other != fact).sorted()
}
