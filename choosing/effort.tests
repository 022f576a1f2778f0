test "a search stops at its share, and what it overspends comes out of the others'" {
  var effort = Effort { steps_left: 10, reserved: 6 }
  effort.spend(3)
  expect not effort.is_spent()
  effort.spend(1)
  expect effort.is_spent()
  effort.spend(2)
  expect effort.steps_left == 4
  effort.spend(i128(Int.max_value()) * 4)
  expect effort.steps_left == 0
}
