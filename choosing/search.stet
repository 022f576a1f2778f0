// Looks for the cheapest fields to withhold. Its answer is only a proposal, which `select` then
// checks field by field, so a mistake here could cost value but couldn't leak a secret.
//
// A conflict is a set of candidates that together expose a secret, so one of them has to go. There
// can be exponentially many, so they're found as they're needed: choose a cheap set that hits the
// conflicts so far, try releasing all the rest, and note the conflicts that this runs into.
//
// That can run out of effort far from the answer, as when a ledger has a conflict for each way of
// adding up its days and months. Then a guess that works outward from the secrets is tried too.
import ../common/id_sets { are_below }
import ../common/prices
import ../inference/knowledge { Knowledge }
import ../model/schema { Field }
import ./audience { Audience }
import ./clusters { clusters_for_all }
import ./dangers { Route }
import ./effort { Allowance, Effort }
import ./hitting_set
import ./outward { guess_outward }
import ./selection { are_fields, are_fields_for_all }

pub data Proposal { withheld: Set<Size>, is_cheapest: Bool }

// `earlier` is what each member of the audience knows without the candidates. `previous` is what
// was withheld for a smaller audience, which is tried even if there's no effort left.
pub fn propose(
  fields: [Field],
  earlier: [Knowledge],
  candidates: [Size],
  previous: Set<Size>,
  edit allowance: Allowance,
) -> Proposal {
  proved require are_fields_for_all(candidates, fields, earlier), candidates.all_distinct(id => id)
  proved require not earlier.is_empty()

  // Each cluster gets an equal share of the steps that are left. Small ones go first, so that the
  // large ones get what they don't use.
  smallest_first = clusters_for_all(fields, earlier, candidates).sorted_by(cluster => cluster.size)
  var audience = Audience.new(fields, earlier)
  var proposal = Proposal { withheld: Set(), is_cheapest: true }
  for done, cluster in smallest_first {
    var share = allowance.share(smallest_first.size - done)
    found = search(edit audience, cluster, previous, edit share.search, edit share.guess)
    allowance.pay_for(share)
    proposal.withheld.add_all(found.withheld)
    if not found.is_cheapest { proposal.is_cheapest = false }

    // This can't affect another cluster's choice, but saves it from working out the same dead ends.
    audience.learn(cluster.filter(id => not found.withheld.has(id)))
  }

  proposal
}

// Here a candidate goes by its position in `candidates`, which is called an item.
type Search {
  candidates: Set<Size>,
  values: List<Int>,
  conflicts: Set<List<Size>>,
  // Trials take turns at blaming the nearest items that the guess releases, and the ones that those
  // were worked out from. The first finds a cure beside the secret, where the second would take a
  // trial for each day of a ledger. The second finds one field that's behind everything.
  blames_nearest: Bool = true,
}
  claim @candidates.size == @values.size
  claim hitting_set.is_well_formed(@conflicts.keys(), @values)

// It leaves the audience as it found it.
fn search(
  edit audience: Audience,
  candidates: [Size],
  previous: Set<Size>,
  edit effort: Effort,
  edit extra: Effort,
) -> Proposal {
  proved require are_fields_for_all(candidates, audience.fields, audience.earlier)
  proved require not candidates.is_empty(), candidates.all_distinct(id => id)
  claim audience.is_about_the_same(old audience)

  // The most valuable come first, so that a trial withholds cheap fields where it has a choice.
  by_value = candidates.sorted_by(id => -audience.fields[id].value)
  values = by_value.map(id => audience.fields[id].value)
  var state = Search { candidates: Set.of(by_value), values, conflicts: Set() }
  var best = state.trial(edit audience, List.filled(values.size, false), edit effort)

  // Offering a field last changes nothing if it was refused anyway.
  last_time = by_value.map(id => previous.has(id))
  if List.filled_by(best.size, item => last_time[item] and not best[item]).has(true) {
    mended = state.trial(edit audience, last_time, edit effort)
    if hitting_set.cost_of(mended, values) < hitting_set.cost_of(best, values) { best = mended }
  }

  var is_cheapest = false
  while not effort.is_spent() {
    decreases effort.steps_left

    limit = hitting_set.cost_of(best, values)
    match hitting_set.cheaper_than(limit, state.conflicts.keys(), values, edit effort) {
      // Either this trial beats the best, or it runs into a conflict that the guess missed.
      :found(guess) => {
        withheld = state.trial(edit audience, guess, edit effort)
        if hitting_set.cost_of(withheld, values) < limit { best = withheld }
      }
      // Any safe answer has to hit these conflicts, so none is cheaper.
      :impossible => {
        is_cheapest = true
        break
      }
      :out_of_effort => break
    }
  }

  if not is_cheapest
      and guess_outward(audience.fields, audience.earlier, candidates, edit extra)
        is some(outward) {
    guess = by_value.map(id => outward.has(id))
    limit = hitting_set.cost_of(best, values)
    if hitting_set.cost_of(guess, values) < limit {
      // This one trial isn't paid for, since that would take from the later clusters' shares.
      var unpaid = Effort.new(0)
      checked = state.trial(edit audience, guess, edit unpaid)
      if hitting_set.cost_of(checked, values) < limit { best = checked }
    }
  }

  var withheld = Set<Size>()
  for item, id in by_value {
    if best[item] { withheld.add(id) }
  }

  Proposal { withheld, is_cheapest }
}

// Tries releasing each item, with the guessed ones last, and returns which had to be withheld.
fn Search.trial(
  edit self,
  edit audience: Audience,
  guess: [Bool],
  edit effort: Effort,
) -> List<Bool> {
  proved require are_below(@candidates.keys(), audience.fields.size), guess.size == @values.size
  claim audience.is_about_the_same(old audience)
  claim result.size == guess.size
  claim effort.steps_left <= old effort.steps_left
  claim identical(@candidates, old @candidates)

  // There may be more conflicts than we can afford, so half the effort is saved for using them.
  var half = effort.first_half()
  var is_withheld = List.filled(guess.size, false)
  var kept = List.filled(audience.members.size, List<Size>())
  var accomplices = List.filled(audience.members.size, Accomplices())
  for is_guessed in [false, true] {
    for item, id in @candidates.keys() {
      invariant kept.size == audience.members.size
        and every learned in kept { are_below(learned, audience.fields.size) }
      invariant accomplices.size == audience.members.size
        and every each in accomplices { @are_items(each) }

      if guess[item] != is_guessed { continue }
      at = offer_and_pay(edit audience, id, edit half) else {
        for other, member in audience.members { kept[other].extend(member.verdict.learned) }
        continue
      }

      is_withheld[item] = true

      // Who refuses makes no difference once no more conflicts are being noted.
      if half.is_spent() { audience.ask_first(at) }
      knowledge = audience.members[at].knowledge
      for route in audience.members[at].verdict.routes {
        if half.is_spent() { break }
        @note_conflict(
          audience.fields,
          audience.earlier[at],
          knowledge,
          guess,
          route,
          edit accomplices[at],
          edit half,
        )
      }
    }
  }

  steps_before = audience.solving_steps()
  audience.forget(kept)
  half.spend(audience.solving_steps() -% steps_before)
  effort.pay_for(half)
  @blames_nearest = not @blames_nearest
  is_withheld
}

fn offer_and_pay(edit audience: Audience, field: Size, edit effort: Effort) -> Size? {
  proved require field < audience.fields.size
  claim audience.is_about_the_same(old audience)
  claim if result is some(at) { at < audience.members.size }
  claim effort.steps_left <= old effort.steps_left

  steps_before = audience.solving_steps()
  refuser = audience.offer(field)
  effort.spend(audience.members.size)
  effort.spend(audience.solving_steps() -% steps_before)
  for turn in 0..audience.members.size {
    at = audience.asked_in(turn)
    member = audience.members[at]
    users = member.knowledge.rules.users
    effort.spend(member.verdict.learned.sum(fact => i128(1 + users[fact].size)))
    if refuser == at { break }
  }

  refuser
}

// For each danger, the kept items that it needs in order to expose a secret.
type Accomplices = Map<Size, Set<Size>>

// Along a chain, each danger needs all the accomplices of the one before, so the conflicts would
// grow with the square. Past this many, the rest of the chain is left for a later trial.
const many_accomplices = 50

// Finds a danger's accomplices. If it's a candidate, then they and it are a conflict.
fn Search.note_conflict(
  edit self,
  fields: [Field],
  earlier: Knowledge,
  knowledge: Knowledge,
  guess: [Bool],
  route: Route,
  edit accomplices: Accomplices,
  edit effort: Effort,
) {
  proved require route.to < fields.size, are_fields(route.helpers, fields, knowledge)
  proved require earlier.is_known.size == fields.size, @are_items(accomplices)
  proved require guess.size == @values.size
  claim @are_items(accomplices) and identical(@candidates, old @candidates)
  claim effort.steps_left <= old effort.steps_left

  var items = Set<Size>()
  if not fields[route.to].is_secret { items.add_all(accomplices.get(route.to) else return) }
  support = knowledge.support(route.helpers, fact => @blames_nearest and @is_released(fact, guess))
  effort.spend(prices.conflict_fact * (1 + i128(items.size) + support.size))
  for fact in support {
    invariant every item in items { item < @candidates.size }

    // One member may have had a candidate all along, and then withholding it wouldn't help.
    if earlier.is_known[fact] { continue }
    item = @candidates.position(fact) else continue
    if knowledge.reason_for(fact) is :given or (@blames_nearest and not guess[item]) {
      items.add(item)
    }
  }

  if items.size < many_accomplices or not @is_released(route.from, guess) {
    accomplices[route.from] = items
  }

  items.add(@candidates.position(route.from) else return)
  conflict = items.keys().sorted()

  // Without this step, the proof takes a long search.
  prove are_below(conflict, @values.size) and conflict.all_distinct(item => item)
  @conflicts.put(conflict)
}

// Says whether a fact is one of the items that the guess doesn't withhold.
fn Search.is_released(self, fact: Size, guess: [Bool]) -> Bool {
  @candidates.position(fact) is some(item) and guess.get(item) == false
}

spec fn Search.are_items(self, accomplices: Accomplices) -> Bool {
  every _, items in accomplices {
    every item in items { item < @candidates.size }
  }
}
