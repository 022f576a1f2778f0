// Runs random declarations and releases through both the package and the plain version.
import big { Integer }
import leaks { Dataset, Derivation, Formula, Review }
import random { Rng }
import ../test/reviews { withheld_by }
import ./plain { Plain, Relationship, Sum }
import ./samples { weighted }

const recipients: List<Text> = ["ann", "bo", "cy", "di", "ed"]

type Pair { dataset: Dataset, plain: Plain, names: List<Text>, rng: Rng }

fn Pair.empty(seed: Int) -> Pair {
  var pair = Pair { dataset: Dataset.new(), plain: Plain {}, names: [], rng: random.new(seed) }
  for name in recipients { pair.dataset.add_recipient(name) }
  pair
}

fn Pair.new(seed: Int) -> Pair {
  var pair = Pair.empty(seed)
  for _ in 0..3 + pair.rng.below(7) { pair.add_field() }
  for _ in 0..pair.rng.below(12) { pair.add_relationship() }
  pair
}

fn Pair.with_sums(seed: Int) -> Pair {
  var pair = Pair.empty(seed)
  for _ in 0..1 + pair.rng.below(3) { pair.add_secret() }
  for _ in 0..3 + pair.rng.below(4) { pair.add_field() }
  for _ in 0..pair.rng.below(4) { pair.add_relationship() }
  for _ in 0..1 + pair.rng.below(3) { pair.add_sum() }
  pair
}

// Returns up to `most` names, which may repeat.
fn Pair.some_fields(edit self, least: Int, most: Int) -> List<Text> {
  List.filled_by(Size(least + @rng.below(most - least + 1)), _ => @names[@rng.below(@names.size)])
}

fn Pair.some_recipient(edit self) -> Text { recipients[@rng.below(recipients.size)] }

fn Pair.add_field(edit self) {
  if @rng.chance(0.25) { @add_secret() } else { @add_valued_field() }
}

fn Pair.add_secret(edit self) {
  name = "f{@names.size}"
  @dataset.add_secret(name)
  @plain.secrets.push(name)
  @names.push(name)
}

fn Pair.add_valued_field(edit self) {
  name = "f{@names.size}"
  value = @rng.below(8)
  @dataset.add_field(name, value)
  @plain.values[name] = value
  @names.push(name)
}

fn Pair.add_relationship(edit self) {
  if @rng.chance(0.3) {
    name = "r{@plain.relationships.size}"
    fields = @some_fields(3, 5)
    @dataset.add_equation(name, fields)
    @plain.add_equation(name, fields)
  } else {
    from = if @rng.chance(0.2) { @some_fields(0, 2) } else { @some_fields(2, 4) }
    @relate(from, @some_fields(1, 2))
  }
}

fn Pair.relate(edit self, from: [Text], to: [Text]) {
  name = "r{@plain.relationships.size}"
  @dataset.add_relationship(name, from, to)
  @plain.relationships.push(Relationship { name, from, to })
}

// Small weights often cancel, and the largest would overflow anything but exact arithmetic.
const weights: List<Int> = [1, 1, 1, 1, 1, 1, -1, -1, 2, -2, 6, Int.max_value(), Int.min_value()]

fn Pair.add_sum(edit self) {
  name = "s{@plain.sums.size}"
  fields = @rng.sample(@names, Size(min(2 + @rng.below(4), @names.size)))
  parts = fields[1..].map(field => (field, weights[@rng.below(weights.size)]))
  @dataset.add_sum(name, fields[0], weighted(parts))
  @plain.sums[name] = Sum { total: fields[0], parts }
}

fn Pair.add_viewer(edit self, viewer: Str, seen: Str) {
  @dataset.add_viewer(viewer, seen)
  @plain.views.push((viewer, seen))
}

// Each recipient has a few fields, and some of them see others.
fn Pair.with_viewers(seed: Int, has_sums: Bool) -> Pair {
  var pair = if has_sums { Pair.with_sums(seed) } else { Pair.new(seed) }
  for _ in 0..2 + pair.rng.below(5) {
    pair.add_viewer(pair.some_recipient(), pair.some_recipient())
  }

  for name in recipients { pair.record(name, pair.some_fields(0, 1)) }
  pair
}

fn Pair.change_something(edit self) {
  recipient = @some_recipient()
  match @rng.below(5) {
    0 => @add_field()
    1 => @add_relationship()
    2 => {
      group = List.filled_by(Size(@rng.below(6)), _ => @some_recipient())
      @dataset.add_group(group)
      @plain.groups.push(group)
    }
    3 => @record(recipient, @some_fields(0, 2))
    else => @approve(recipient, @some_fields(1, 3))
  }
}

fn Pair.record(edit self, recipient: Str, fields: [Text]) {
  @dataset.record(recipient, fields)
  @note_release(recipient, fields)
}

fn Pair.approve(edit self, recipient: Str, fields: [Text]) {
  leaked = @plain.leaked(recipient, fields)
  revealed = @plain.secrets.filter(secret => fields.has(secret) or leaked.has(secret))
  if revealed.is_empty() {
    known_to_each = recipients.map(name => @plain.exposed(name, []))
    @dataset.approve(recipient, fields)
    @note_release(recipient, fields)
    expect recipients.map(name => @plain.exposed(name, [])) == known_to_each
  } else {
    expect @dataset.approve(recipient, fields) fails :would_expose(secrets) and secrets == revealed
  }
}

fn Pair.note_release(edit self, recipient: Str, fields: [Text]) {
  @plain.record(recipient, @names.filter(name => fields.has(name)))
}

fn Pair.check_history(self) {
  for name in recipients {
    expect @dataset.released_to(name) == @plain.released_to(name)
  }
}

fn Pair.check(self, recipient: Str, request: [Text], review: Review) {
  before = @plain.exposed(recipient, [])
  expect review.already_exposed == before
  expect review.protected == @plain.secrets.filter(secret => not before.has(secret))
  expect review.exposed == @plain.leaked(recipient, request)
  expect @plain.leaked(recipient, review.safe).is_empty()

  own = @plain.exposed(recipient, request)
  for name in @names {
    viewer = review.viewer_who_learns(name)
    expect (viewer is not none) == (review.exposed.has(name) and not own.has(name))
    if viewer is some(learner) {
      expect @plain.peers(learner).has(recipient) and not @plain.exposed(learner, []).has(name)
    }

    if before.has(name) or review.exposed.has(name) {
      derivation = review.derivation(name) else panic("{name} has no derivation")
      @replay(viewer else recipient, if before.has(name) { [] } else { request }, name, derivation)
    } else {
      expect review.derivation(name) is none
    }
  }

  for withheld in review.withheld {
    expect withheld.value == @plain.values[withheld.field]
    expect review.protected.has(withheld.would_expose)
    expect @plain.leaked(recipient, review.safe + [withheld.field]).has(withheld.would_expose)
  }

  requested = @names.filter(name => request.has(name))
  withheld_names = withheld_by(review)
  expect review.requested_secrets == requested.filter(name => @plain.secrets.has(name))
  expect withheld_names == requested.filter(name => withheld_names.has(name))
  expect review.safe
    == requested.filter(name => not @plain.secrets.has(name) and not withheld_names.has(name))
}

// Checks that each step is true and is used, and that the last one gives the secret.
fn Pair.replay(self, recipient: Str, request: [Text], secret: Str, derivation: Derivation) {
  var known = Set<Text>(), used = Set<Text>()
  for step in derivation.steps {
    match step.source {
      :requested => expect request.has(step.field)
      :released_to(peer) => {
        expect @plain.peers(recipient).has(peer) and @plain.releases.has((peer, step.field))
      }
      :derived(name, from) => {
        expect @plain.gives(name, from, step.field) and from.all(field => known.has(field))
        used.extend(from)
      }
      :solved(formula) => {
        @check_formula(step.field, formula)
        expect formula.terms.all(term => known.has(term.name))
        used.extend(formula.terms.map(term => term.name))
      }
    }

    expect known.add(step.field)
  }

  used.add(secret)
  expect derivation.steps.last()?.field == secret and used == known
}

// Does what an auditor would do on paper.
fn Pair.check_formula(self, field: Str, formula: Formula) {
  var common = big.Nat.zero()
  for sum in formula.sums { common = common.gcd(sum.times.magnitude) }
  expect common.to_u64() == 1 and formula.times.sign() == 1
  expect (formula.sums + formula.terms).all(multiple => not multiple.times.is_zero())

  sums = formula.sums.map(sum => sum.name)
  terms = formula.terms.map(term => term.name)
  expect sums == @plain.sums.keys().filter(name => sums.has(name))
  expect terms == @names.filter(name => name != field and terms.has(name))

  // With everything moved to the left of the formula, each field should cancel.
  for name in @names {
    var left = if name == field { copy formula.times } else { Integer.from_int(0) }
    if formula.terms.first_where(term => term.name == name) is some(term) {
      left = term.times.neg()
    }

    for sum in formula.sums {
      left = left.sub(sum.times.mul(@plain.sums[sum.name].weight_of(name)))
    }

    expect left.is_zero()
  }
}

// Checks a review with the default effort and with little, and then changes something.
fn Pair.check_round(edit self) {
  recipient = @some_recipient()
  request = @some_fields(0, 24)
  least_cost = @plain.least_cost(recipient, request)
  review = @dataset.review(recipient, request)
  @check(recipient, request, review)
  expect review.is_cheapest and review.cost() == least_cost
  expect @dataset.review(recipient, request.reversed()) == review

  hurried = @dataset.review(recipient, request, effort: Size(@rng.below(200)))
  @check(recipient, request, hurried)
  expect not hurried.is_cheapest or hurried.cost() == least_cost

  if @rng.chance(0.2) { @approve(recipient, review.safe) }
  @check_history()
  @change_something()
  @check_history()
}

test "every review and approval agrees with the plain version" {
  var pair = Pair.new(each(0..300))
  for _ in 0..8 { pair.check_round() }
}

test "so does every one with sums, including those declared after a release" {
  var pair = Pair.with_sums(each(0..300))
  for _ in 0..4 {
    pair.check_round()
    if pair.rng.chance(0.4) { pair.add_sum() }
  }
}

test "so does every one with viewers, including those declared after a release" {
  var pair = Pair.with_viewers(each(0..150), has_sums: each(false, true))
  for _ in 0..4 {
    pair.check_round()
    if pair.rng.chance(0.4) {
      pair.add_viewer(pair.some_recipient(), pair.some_recipient())
    }
  }
}

// Starts a new run, which declares everything in the opposite order and then loads the history.
fn Pair.next_run(self) -> Dataset {
  var dataset = Dataset.new()
  for name in reverse @names {
    if @plain.values.get(name) is some(value) {
      dataset.add_field(name, value)
    } else {
      dataset.add_secret(name)
    }
  }

  for rule in reverse @plain.relationships {
    dataset.add_relationship(rule.name, rule.from, rule.to)
  }

  for name, sum in @plain.sums { dataset.add_sum(name, sum.total, weighted(sum.parts)) }
  for name in reverse recipients { dataset.add_recipient(name) }
  for group in reverse @plain.groups { dataset.add_group(group) }
  for (viewer, seen) in reverse @plain.views { dataset.add_viewer(viewer, seen) }
  for name in recipients { dataset.record(name, @dataset.released_to(name)) }
  dataset
}

test "a history that's carried over protects just what it did before" {
  seed = each(0..100)
  var pair = match each(0..3) {
    0 => Pair.new(seed)
    1 => Pair.with_sums(seed)
    else => Pair.with_viewers(seed, has_sums: false)
  }

  for _ in 0..12 { pair.change_something() }
  next_run = pair.next_run()
  for recipient in recipients {
    request = pair.some_fields(0, 6)
    before = pair.dataset.review(recipient, request)
    after = next_run.review(recipient, request)
    expect after.already_exposed == before.already_exposed.reversed()
    expect after.exposed == before.exposed.reversed() and after.cost() == before.cost()
  }
}

// The choices in `check_round` are mostly easy. Here they're tangled enough to need the search.
test "the cheapest choice is found among conflicts that overlap" {
  var pair = Pair.empty(each(0..100))
  pair.add_secret()
  for _ in 0..10 { pair.add_valued_field() }
  request = pair.names[1..].map(name => name)
  for _ in 0..14 {
    from = pair.rng.sample(request, Size(2 + pair.rng.below(2)))
    pair.relate(from, if pair.rng.chance(0.6) { ["f0"] } else { pair.rng.sample(request, 1) })
  }

  review = pair.dataset.review("ann", request)
  pair.check("ann", request, review)
  expect review.is_cheapest and review.cost() == pair.plain.least_cost("ann", request)
}

// Clusters are searched apart, so `is_cheapest` would be wrong if sums linked two of them.
test "the cheapest choice is found among sums that share fields which nobody knows" {
  var pair = Pair.empty(each(0..100))
  for _ in 0..3 { pair.add_secret() }
  for _ in 0..9 { pair.add_valued_field() }
  for _ in 0..4 { pair.add_sum() }
  pair.add_relationship()
  pair.approve("ann", pair.rng.sample(pair.names[3..], 2))
  request = pair.rng.sample(pair.names[3..], 7)
  review = pair.dataset.review("ann", request)
  pair.check("ann", request, review)
  expect review.is_cheapest and review.cost() == pair.plain.least_cost("ann", request)
}

// Everyone sees ann, directly or not, and has other fields, so each has conflicts of their own.
test "the cheapest choice is found among the conflicts of several viewers" {
  var pair = Pair.empty(each(0..150))
  for _ in 0..2 { pair.add_secret() }
  for _ in 0..11 { pair.add_valued_field() }
  fields = pair.names[2..].map(name => name)
  for _ in 0..9 {
    to = if pair.rng.chance(0.7) { pair.names[..2] } else { fields[..] }
    pair.relate(pair.rng.sample(fields, Size(3 + pair.rng.below(2))), pair.rng.sample(to, 1))
  }

  if pair.rng.chance(0.3) { pair.add_sum() }
  for at in 1..recipients.size {
    pair.add_viewer(recipients[at], recipients[pair.rng.below(at)])
    pair.record(recipients[at], pair.some_fields(1, 2))
  }

  request = pair.rng.sample(fields, 7)
  review = pair.dataset.review("ann", request)
  pair.check("ann", request, review)
  expect review.is_cheapest and review.cost() == pair.plain.least_cost("ann", request)
  pair.approve("ann", review.safe)
}
