import big { Integer }
import ./vector { Vector }

pub fn vector_of(numbers: [Int]) -> Vector {
  var vector = Vector.new()
  for id, number in numbers { vector.add(id, Integer.from_int(number)) }
  vector
}
