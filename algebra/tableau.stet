// Rows that say just what the sums do, rearranged by Gauss-Jordan elimination.
//
// Each row is some multiples of the sums, added up. It only keeps the weights of the facts that
// aren't known, since a large table's rows would otherwise have thousands. The rest can be worked
// out again from its multipliers. A row may have a lead, which is a fact that no other row has.
import big { Integer }
import ./matrix { Matrix }
import ./row { Row }
import ./vector { Vector, exact_quotient }

pub type Tableau {
  pub readonly sums: read Matrix,
  // A row's multipliers have no common factor, which keeps its numbers as small as they can be.
  multipliers: Matrix,
  pub readonly weights: Matrix,
  pub readonly leads: List<Size?>,
  // Roughly how many digits have been worked on. It wraps, so only a difference means anything.
  pub readonly work: u64 = 0,
}

// Starts with a row for each sum, and no fact known.
pub fn Tableau.new(sums: Matrix) -> Tableau {
  var multipliers = Matrix.new()
  for id in 0..sums.rows.size {
    multipliers.push(Vector.new())
    multipliers.add(id, id, Integer.from_int(1))
  }

  Tableau {
    sums,
    multipliers,
    weights: copy sums,
    leads: List.filled_by(sums.rows.size, _ => none),
  }
}

// Takes a fact that's now known out of the rows.
pub fn Tableau.hide(edit self, fact: Size) {
  for id in @weights.rows_with(fact) {
    @work +%= 1
    if @leads[id] == fact { @leads[id] = none }
  }

  @weights.clear_column(fact)
}

// Puts a hidden fact back, with the weights that it would have had if it were never hidden.
pub fn Tableau.restore(edit self, fact: Size) {
  for sum in @sums.rows_with(fact) {
    weight = @sums.rows[sum].entries[fact]
    for id in @multipliers.rows_with(sum) {
      multiplier = @multipliers.rows[id].entries[sum]
      @work +%= digits_of(multiplier)
      @weights.add(id, fact, multiplier.mul(weight))
    }
  }
}

// Returns a row with its hidden facts too, and with the sign that makes this one's weight positive.
pub fn Tableau.whole_row(edit self, id: Size, fact: Size) -> Row {
  sign = Integer.from_int(@weights.rows[id].entries[fact].sign())
  multipliers = @multipliers.rows[id].times(sign)
  for sum, multiplier in multipliers.entries {
    @work +%= u64(@sums.rows[sum].entries.size) *% digits_of(multiplier)
  }

  Row { weights: @sums.combine(multipliers), multipliers }
}

// Makes one of a row's facts its lead, by eliminating it from every other row.
pub fn Tableau.pivot(edit self, id: Size, fact: Size) {
  for other in @weights.rows_with(fact) {
    if other != id { @eliminate(other, fact, source: id) }
  }

  @leads[id] = fact
}

// Adds the multiple of another row that cancels a fact, which both of them have.
fn Tableau.eliminate(edit self, id: Size, fact: Size, source: Size) {
  ours = copy @weights.rows[id].entries[fact]
  theirs = copy @weights.rows[source].entries[fact]
  digits = digits_of(ours) *% digits_of(theirs)
  @work +%= @size_of(source) *% digits
  if exact_quotient(ours, theirs) is some(ratio) {
    @add_multiple(id, ratio.neg(), source)
  } else {
    @work +%= @size_of(id) *% digits
    @multiply(id, theirs)
    @add_multiple(id, ours.neg(), source)
  }

  @reduce(id)
}

fn Tableau.add_multiple(edit self, id: Size, factor: Integer, source: Size) {
  @multipliers.add_multiple(id, factor, @multipliers.rows[source])
  @weights.add_multiple(id, factor, @weights.rows[source])
}

fn Tableau.multiply(edit self, id: Size, factor: Integer) {
  @multipliers.rescale(id, @multipliers.rows[id].times(factor))
  @weights.rescale(id, @weights.rows[id].times(factor))
}

fn Tableau.reduce(edit self, id: Size) {
  factor = @multipliers.rows[id].common_factor() else return

  // These always divide exactly, but the library's greatest common divisor isn't proved.
  multipliers = @multipliers.rows[id].divided_by(factor) else return
  weights = @weights.rows[id].divided_by(factor) else return
  @multipliers.rescale(id, multipliers)
  @weights.rescale(id, weights)
}

fn Tableau.size_of(self, id: Size) -> u64 {
  u64(@multipliers.rows[id].entries.size + @weights.rows[id].entries.size)
}

// A digit has 64 bits.
fn digits_of(number: Integer) -> u64 { u64(number.magnitude.limbs.size) }
