// How a review's effort is shared out. It counts steps and not time, so that the same question gets
// the same answer on every machine.
//
// A review has a Budget, which gives each round an Allowance. The round gives a share of that to
// each cluster, and each of the cluster's trials may use the first half of what's left.
import ../common/prices

// How much longer some work may go on.
pub type Effort {
  pub readonly steps_left: Size,
  // The work stops once only these are left, so that later work gets its share.
  reserved: Size = 0,
}

pub fn Effort.new(steps: Size) -> Effort { Effort { steps_left: steps } }

// Work is paid for as a whole, so the last piece may cost more than is left.
pub fn Effort.spend(edit self, steps: i128) {
  require steps >= 0
  claim @steps_left == max(old @steps_left - steps, 0)
  claim @steps_left <= old @steps_left
  claim steps == 0 or @steps_left == 0 or @steps_left < old @steps_left

  @steps_left = if steps >= @steps_left { 0 } else { Size(@steps_left - steps) }
}

pub fn Effort.is_spent(self) -> Bool { @steps_left <= @reserved }

fn Effort.available(self) -> Size { max(@steps_left - @reserved, 0) }

// Returns a share that runs out after so many steps. Pass it to `pay_for` once it has been used.
fn Effort.limited_to(self, steps: Size) -> Effort {
  require steps <= @steps_left

  Effort { steps_left: @steps_left, reserved: @steps_left - steps }
}

fn Effort.share(self, ways: Size) -> Effort {
  require ways > 0

  @limited_to(@available() / ways)
}

// This share is rounded up, so that it's only spent if the whole is.
pub fn Effort.first_half(self) -> Effort { @limited_to(@available() - @available() / 2) }

// What a share didn't use is left for later work, and what it overspent is taken from that.
pub fn Effort.pay_for(edit self, share: Effort) {
  // A search ends because of this, whatever was done with the share.
  claim @steps_left <= old @steps_left

  @steps_left = min(@steps_left, share.steps_left)
}

// The outward guess has steps of its own, since the search would leave it none.
pub data Allowance { search: Effort, guess: Effort }

// The guess gets a quarter as many as the search, on top of those.
pub fn Allowance.new(search: Effort) -> Allowance {
  Allowance { search, guess: Effort.new(search.available() / 4) }
}

// Returns an equal share of what's left.
pub fn Allowance.share(self, ways: Size) -> Allowance {
  require ways > 0

  Allowance { search: @search.share(ways), guess: @guess.share(ways) }
}

pub fn Allowance.pay_for(edit self, share: Allowance) {
  @search.pay_for(share.search)
  @guess.pay_for(share.guess)
}

// A review takes another round whenever its choice puts more viewers at risk. There can't be many
// rounds that double the audience, so those and the first each get the whole effort. But each
// cheapest choice may put just one more viewer at risk, so the small rounds share one effort
// between them, and each may use half of what's left.
pub type Budget { whole: Effort, for_small_rounds: Effort, is_small_round: Bool = false }

pub fn Budget.new(steps: Size) -> Budget {
  Budget { whole: Effort.new(steps), for_small_rounds: Effort.new(steps) }
}

// `members` is the size of the audience before those who are at risk join it.
pub fn Budget.start_round(edit self, members: Size, at_risk: Size) -> Allowance {
  @is_small_round = 0 < at_risk < members
  Allowance.new(if @is_small_round { @for_small_rounds.first_half() } else { @whole })
}

// A small round pays for its passes over the dataset, as well as its search.
pub fn Budget.end_round(edit self, used: Allowance, members: Size, fields: Size, recipients: Size) {
  if not @is_small_round { return }
  @for_small_rounds.pay_for(used.search)
  @for_small_rounds.spend(prices.round_entry * (i128(members) * fields + recipients))
}
