// How much longer a search may go on. It counts steps and not time, so that the same question gets
// the same answer on every machine.
pub data Effort { steps_left: Int }

pub fn Effort.spend(edit self, steps: Int) { @steps_left -= steps }

pub fn Effort.is_spent(self) -> Bool { @steps_left <= 0 }
