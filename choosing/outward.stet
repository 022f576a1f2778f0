// Guesses what to withhold by working outward from each secret. The time that this takes depends on
// what's near the secret, and not on how many ways there are to reach it from afar.
//
// A screen is a set of facts that includes a secret, and has an even number from each link. Then
// none of them is the only fact that a link lacks. That ignores weights, so a screen may not be
// safe, and only a trial can tell.
//
// Where no fact is in more than two sums, as in a ledger with its totals, a screen is a path from
// one of the secret's sums to the other. This is then Dijkstra's search, and finds the cheapest.
import ../common/prices
import ../inference/knowledge { Knowledge }
import ../model/schema { Field }
import ./effort { Effort }
import ./links { Links }
import ./selection { are_fields_for_all }

type Value = Int where it >= 0

// A fact that isn't listed costs nothing to hide.
type Values = Map<Size, Value>

// Returns the candidates that screen the secrets which they're linked to, for every member of the
// audience. It's none if the effort runs out, or if some secret has no screen.
pub fn guess_outward(
  fields: [Field],
  earlier: [Knowledge],
  candidates: [Size],
  edit effort: Effort,
) -> Set<Size>? {
  proved require are_fields_for_all(candidates, fields, earlier)

  var values = Map.of(candidates, id => (id, Value(fields[id].value)))
  for knowledge in earlier {
    links = try Links.around(candidates, fields, knowledge, edit effort)
    var hidden = Set<Size>()
    for fact, _ in links.givers {
      if not fields[fact].is_secret or hidden.has(fact) { continue }
      for each in try screen_for(fact, links, values, edit effort) {
        hidden.add(each)
        values.swap_remove(each)
      }
    }
  }

  Set.of(candidates.filter(id => not values.has(id)))
}

// A row is some links added up, in which a fact that's there twice cancels. So a screen has an even
// number from each row too.
type ParityRow = Set<Size>

// A fact that the screen may use, and the row that says whether it does.
type Pivot { fact: Size, row: ParityRow }

// No row has a pivot's fact. A link is only added once it could give the secret or one of those.
type Elimination { rows: List<ParityRow> = [], pivots: List<Pivot> = [], added: Set<Size> = Set() }

// A row that has the secret needs another of its facts to be hidden. Each of those is charged the
// least that's left of their values, and the one that's then paid for is eliminated. Once no row
// has the secret, the pivots are enough to screen it.
fn screen_for(secret: Size, links: Links, values: Values, edit effort: Effort) -> Set<Size>? {
  var state = Elimination {}, left = Values()
  state.add_givers(secret, links, edit effort)
  while not effort.is_spent() {
    decreases effort.steps_left

    at = state.shortest_with(secret) else return state.screen(secret)
    facts = state.rows[at].keys().filter(fact => fact != secret)
    effort.spend(prices.screen_entry * (1 + i128(facts.size) + state.rows.size))
    owed = facts.map(fact => left.get(fact) else values.get(fact) else 0)
    least = try owed.find_min_by(value => value)
    for each, fact in facts { left[fact] = Value(owed[each] - owed[least]) }
    cheapest = facts[least]
    state.add_givers(cheapest, links, edit effort)
    state.eliminate(cheapest, edit effort)
  }

  none
}

fn Elimination.shortest_with(self, fact: Size) -> Size? {
  claim if result is some(at) { at < @rows.size }

  at = try @rows.find_min_by(row => (not row.has(fact), row.size))
  if @rows[at].has(fact) { at } else { none }
}

fn Elimination.add_givers(edit self, fact: Size, links: Links, edit effort: Effort) {
  claim effort.steps_left <= old effort.steps_left

  ids = links.givers.get(fact) else return
  for id in ids {
    if effort.is_spent() { return }

    // A sum or an equation is one row for all of its facts. A relationship has one for each result,
    // and its inputs may have been eliminated by now.
    is_relationship = not links.all[id].has(fact)
    if not is_relationship and not @added.add(id) { continue }
    var row = copy links.all[id]
    effort.spend(prices.screen_entry * i128(row.size))
    if is_relationship {
      row.add(fact)
      effort.spend(prices.screen_entry * i128(@pivots.size))
      for pivot in @pivots { pivot.cancel_in(edit row, edit effort) }
    }

    @rows.push(row)
  }
}

fn Elimination.eliminate(edit self, fact: Size, edit effort: Effort) {
  claim effort.steps_left <= old effort.steps_left

  at = @shortest_with(fact) else return
  pivot = Pivot { fact, row: @rows.swap_remove(at) }
  for edit row in @rows { pivot.cancel_in(edit row, edit effort) }
  @pivots.push(pivot)
}

fn Pivot.cancel_in(self, edit row: ParityRow, edit effort: Effort) {
  claim effort.steps_left <= old effort.steps_left

  if not row.has(@fact) { return }
  effort.spend(prices.screen_entry * i128(@row.size))
  for fact in @row {
    if not row.swap_remove(fact) { row.add(fact) }
  }
}

// Most pivots led nowhere, so this only takes those whose rows would otherwise be odd.
fn Elimination.screen(self, secret: Size) -> Set<Size> {
  var screen = Set.of([secret])
  for pivot in reverse @pivots {
    if pivot.row.count(fact => screen.has(fact)) % 2 == 1 { screen.add(pivot.fact) }
  }

  screen
}
