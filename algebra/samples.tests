import big { Integer }
import ./matrix { Matrix }
import ./vector { Vector }

pub fn vector_of(numbers: [Int]) -> Vector {
  var vector = Vector.new()
  for id, number in numbers { vector.add(id, Integer.from_int(number)) }
  vector
}

pub fn matrix_of(rows: [List<Int>]) -> Matrix {
  var matrix = Matrix.new()
  for numbers in rows { matrix.push(vector_of(numbers)) }
  matrix
}
