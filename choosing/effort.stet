// How much longer a search may go on. It counts steps and not time, so that the same question gets
// the same answer on every machine.
pub data Effort {
  steps_left: Size,
  // The search stops once only these are left, so that later ones get their share.
  reserved: Size = 0,
}

// Work is paid for as a whole, so the last piece may cost more than is left.
pub fn Effort.spend(edit self, steps: i128) {
  require steps >= 0
  claim @steps_left == max(old @steps_left - steps, 0)
  claim @steps_left <= old @steps_left
  claim steps == 0 or @steps_left == 0 or @steps_left < old @steps_left

  @steps_left = if steps >= @steps_left { 0 } else { Size(@steps_left - steps) }
}

pub fn Effort.is_spent(self) -> Bool { @steps_left <= @reserved }
