test "a search stops at its share, and what it overspends comes out of the others'" {
  var effort = Effort { steps_left: 10, reserved: 6 }
  effort.spend(3)
  expect not effort.is_spent()
  effort.spend(1)
  expect effort.is_spent()
  effort.spend(2)
  expect effort.steps_left == 4
  effort.spend(i128(Int.max_value()) * 4)
  expect effort.steps_left == 0
}

test "each share is an equal part of what the earlier ones left" {
  var allowance = Allowance.new(Effort.new(120)), first = allowance.share(3)
  expect first.search.available() == 40 and first.guess.available() == 10
  first.search.spend(20)
  allowance.pay_for(first)
  second = allowance.share(2)
  expect second.search.available() == 50 and second.guess.available() == 15
}

test "half of an effort is only spent from the start if the whole is" {
  effort = Effort { steps_left: each(0..8), reserved: each(0..8) }
  expect effort.first_half().is_spent() == effort.is_spent()
  expect effort.first_half().available() == effort.available().ceil_div(2)
}

// Plays a round whose search takes all that it's given, and returns how much that was.
fn Budget.play_round(edit self, members: Size, at_risk: Size) -> Size {
  var allowance = @start_round(members, at_risk)
  steps = allowance.search.available()
  allowance.search.spend(steps)
  @end_round(allowance, members, fields: 2, recipients: 2)
  steps
}

test "small rounds share one effort, and the others each get all of it" {
  var budget = Budget.new(1_000)
  expect budget.play_round(members: 1, at_risk: 0) == 1_000
  expect budget.play_round(members: 4, at_risk: 3) == 500
  expect budget.play_round(members: 7, at_risk: 7) == 1_000

  // The first small round also paid 200 for its passes.
  expect budget.play_round(members: 14, at_risk: 1) == 150
  expect budget.play_round(members: 15, at_risk: 1) == 0
}
