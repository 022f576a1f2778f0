import ./samples { vector_of }

test "a number that cancels is no longer stored" {
  var vector = vector_of([4, 0, -6, 1])
  vector.add_multiple(Integer.from_int(2), vector_of([-2, 5, 3]))
  expect vector == vector_of([0, 10, 0, 1]) and vector.entries.size == 2
}

test "a product is exact, however large, and dividing undoes it" (numbers: List<Int>, n: Int) {
  factor = Integer.from_int(n).mul_int(Int.max_value()).add_int(1)
  vector = vector_of(numbers)
  expect vector.times(factor).divided_by(factor) == vector
}

test "a division that would leave a remainder gives nothing" {
  expect vector_of([4, 7]).divided_by(Integer.from_int(2)) is none
  expect vector_of([4]).divided_by(Integer.from_int(0)) is none
}

fn common_factor_of(numbers: [Int]) -> Text {
  factor = vector_of(numbers).common_factor() else return "none"
  "{factor}"
}

test common_factor_of {
  [12, -18, 0]      => "6"
  [6, 10, 15]       => "none"
  [-1]              => "none"
  []                => "none"
  [Int.min_value()] => "9223372036854775808"
}
