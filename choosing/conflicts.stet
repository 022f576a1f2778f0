// Works out, from the refusals in a trial, which candidates can't all be released together.
import ../common/id_sets { are_below }
import ../common/prices
import ./audience { Audience }
import ./dangers { Route }
import ./effort { Effort }

// A refusal can be blamed on the nearest items that the guess releases, or on the sources that
// those were worked out from. The first finds a cure beside the secret, where the second would take
// a trial for each day of a ledger. The second finds one field that's behind everything. So trials
// take turns at them.
type Blame = nearest | sources

pub type Conflicts {
  // A candidate goes by its position here, which is called an item.
  pub readonly candidates: Set<Size>,
  // Each is some items that together expose a secret.
  pub readonly all: Set<List<Size>> = Set(),
  blame: Blame = :nearest,
  // For a member and one of their dangers, the items that it needs in order to expose a secret, out
  // of those that this trial has kept.
  accomplices: Map<(Size, Size), Set<Size>> = Map(),
}
  claim every conflict in @all {
    are_below(conflict, @candidates.size) and conflict.all_distinct(item => item)
  }
  claim every _, items in @accomplices {
    every item in items { item < @candidates.size }
  }

pub fn Conflicts.new(candidates: [Size]) -> Conflicts {
  Conflicts { candidates: Set.of(candidates) }
}

// Notes the conflicts behind a member's latest refusal, for as long as the effort lasts.
pub fn Conflicts.note_refusal(
  edit self,
  audience: Audience,
  refuser: Size,
  guess: [Bool],
  edit effort: Effort,
) {
  proved require refuser < audience.members.size, guess.size == @candidates.size
  claim identical(@candidates, old @candidates)

  for route in audience.members[refuser].verdict.routes {
    if effort.is_spent() { break }
    @note_route(audience, refuser, route, guess, edit effort)
  }
}

pub fn Conflicts.end_trial(edit self) {
  @accomplices = Map()
  @blame = if @blame == :nearest { :sources } else { :nearest }
}

// Along a chain, each danger needs all the accomplices of the one before, so the conflicts would
// grow with the square. Past this many, the rest of the chain is left for a later trial.
const many_accomplices = 50

// Finds a danger's accomplices. If it's a candidate, then they and it are a conflict.
fn Conflicts.note_route(
  edit self,
  audience: Audience,
  refuser: Size,
  route: Route,
  guess: [Bool],
  edit effort: Effort,
) {
  proved require refuser < audience.members.size, guess.size == @candidates.size
  proved require route.to < audience.fields.size, are_below(route.helpers, audience.fields.size)
  claim identical(@candidates, old @candidates)

  var items = Set<Size>()
  if not audience.fields[route.to].is_secret {
    items.add_all(@accomplices.get((refuser, route.to)) else return)
  }

  knowledge = audience.members[refuser].knowledge
  support =
    knowledge.support(route.helpers, fact => @blame == :nearest and @is_released(fact, guess))
  effort.spend(prices.conflict_fact * (1 + i128(items.size) + support.size))
  for fact in support {
    invariant every item in items { item < @candidates.size }

    // One member may have had a candidate all along, and then withholding it wouldn't help.
    if audience.earlier[refuser].is_known[fact] { continue }
    item = @candidates.position(fact) else continue
    if knowledge.reason_for(fact) is :given or (@blame == :nearest and not guess[item]) {
      items.add(item)
    }
  }

  if items.size < many_accomplices or not @is_released(route.from, guess) {
    @accomplices[(refuser, route.from)] = items
  }

  items.add(@candidates.position(route.from) else return)
  conflict = items.keys().sorted()

  // Without this step, the proof takes a long search.
  prove are_below(conflict, @candidates.size) and conflict.all_distinct(item => item)
  @all.put(conflict)
}

// Says whether a fact is one of the items that the guess doesn't withhold.
fn Conflicts.is_released(self, fact: Size, guess: [Bool]) -> Bool {
  @candidates.position(fact) is some(item) and guess.get(item) == false
}
