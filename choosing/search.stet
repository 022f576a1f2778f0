// Looks for the cheapest fields to withhold. Its answer is only a proposal, which `select` then
// checks field by field, so a mistake here could cost value but couldn't leak a secret.
//
// A conflict is a set of candidates that together expose a secret, so one of them has to go. There
// can be exponentially many, so they're found as they're needed: choose a cheap set that hits the
// conflicts so far, try releasing all the rest, and note the conflicts that this runs into.
//
// That's `Search.improve`. Two other guesses are tried as well. One is the previous round's choice.
// The other works outward from the secrets, for when the search runs out of effort far from the
// answer, as when a ledger has a conflict for each way of adding up its days and months.
import ../common/id_sets { are_below }
import ../inference/knowledge { Knowledge }
import ../model/schema { Field }
import ./audience { Audience }
import ./clusters { clusters_for_all }
import ./conflicts { Conflicts }
import ./effort { Allowance, Effort }
import ./hitting_set { cheaper_than, cost_of }
import ./outward { guess_outward }
import ./selection { are_fields_for_all }
import ./trial { run_trial }

pub data Proposal { withheld: Set<Size>, is_cheapest: Bool }

// `earlier` is what each member of the audience knows without the candidates. `previous` is what
// was withheld for a smaller audience, which is tried even if there's no effort left.
pub fn propose(
  fields: [Field],
  earlier: [Knowledge],
  candidates: [Size],
  previous: Set<Size>,
  edit allowance: Allowance,
) -> Proposal {
  proved require are_fields_for_all(candidates, fields, earlier), candidates.all_distinct(id => id)
  proved require not earlier.is_empty()

  // Each cluster gets an equal share of the steps that are left. Small ones go first, so that the
  // large ones get what they don't use.
  smallest_first = clusters_for_all(fields, earlier, candidates).sorted_by(cluster => cluster.size)
  var audience = Audience.new(fields, earlier)
  var proposal = Proposal { withheld: Set(), is_cheapest: true }
  for done, cluster in smallest_first {
    var share = allowance.share(smallest_first.size - done)
    found = search_cluster(edit audience, cluster, previous, edit share)
    allowance.pay_for(share)
    proposal.withheld.add_all(found.withheld)
    if not found.is_cheapest { proposal.is_cheapest = false }

    // This can't affect another cluster's choice, but saves it from working out the same dead ends.
    audience.learn(cluster.filter(id => not found.withheld.has(id)))
  }

  proposal
}

// It leaves the audience knowing what it did before.
fn search_cluster(
  edit audience: Audience,
  cluster: [Size],
  previous: Set<Size>,
  edit allowance: Allowance,
) -> Proposal {
  proved require are_fields_for_all(cluster, audience.fields, audience.earlier)
  proved require not cluster.is_empty(), cluster.all_distinct(id => id)
  claim audience.is_about_the_same(old audience)

  var search = Search.start(edit audience, cluster, edit allowance.search)
  search.try_previous(edit audience, previous, edit allowance.search)
  is_cheapest = search.improve(edit audience, edit allowance.search)
  if not is_cheapest {
    search.try_outward(edit audience, cluster, edit allowance.guess)
  }

  Proposal { withheld: search.withheld(), is_cheapest }
}

type Search {
  conflicts: Conflicts,
  // These have an entry for each item: its value, and whether the best choice so far withholds it.
  values: List<Int>,
  best: List<Bool>,
}
  claim @conflicts.candidates.size == @values.size and @best.size == @values.size
  claim not @values.is_empty() and every value in @values { value >= 0 }

// The first guess is that nothing has to be withheld.
fn Search.start(edit audience: Audience, cluster: [Size], edit effort: Effort) -> Search {
  proved require are_below(cluster, audience.fields.size)
  proved require not cluster.is_empty(), cluster.all_distinct(id => id)
  claim audience.is_about_the_same(old audience) and result.is_for(audience)

  // The most valuable come first, so that a trial withholds cheap fields where it has a choice.
  by_value = cluster.sorted_by(id => -audience.fields[id].value)
  values = by_value.map(id => audience.fields[id].value)
  var conflicts = Conflicts.new(by_value)
  best = run_trial(edit audience, List.filled(values.size, false), edit conflicts, edit effort)
  Search { conflicts, values, best }
}

// The search itself. It returns true once no safe choice is cheaper than the best.
fn Search.improve(edit self, edit audience: Audience, edit effort: Effort) -> Bool {
  proved require @is_for(audience)
  claim audience.is_about_the_same(old audience) and @is_for(audience)

  while not effort.is_spent() {
    decreases effort.steps_left

    match cheaper_than(@best_cost(), @conflicts.all.keys(), @values, edit effort) {
      // Either this guess beats the best, or its trial runs into a conflict that it missed.
      :found(guess) => @try_guess(edit audience, guess, edit effort)
      // Any safe choice has to hit these conflicts.
      :impossible => return true
      :out_of_effort => break
    }
  }

  false
}

// Keeps the choice that a guess leads to, if it's cheaper than the best.
fn Search.try_guess(edit self, edit audience: Audience, guess: [Bool], edit effort: Effort) {
  proved require @is_for(audience), guess.size == @values.size
  claim audience.is_about_the_same(old audience) and @is_for(audience)
  claim effort.steps_left <= old effort.steps_left

  choice = run_trial(edit audience, guess, edit @conflicts, edit effort)
  if cost_of(choice, @values) < @best_cost() { @best = choice }
}

fn Search.try_previous(
  edit self,
  edit audience: Audience,
  previous: Set<Size>,
  edit effort: Effort,
) {
  proved require @is_for(audience)
  claim audience.is_about_the_same(old audience) and @is_for(audience)

  // Offering a field last changes nothing if it was refused anyway.
  guess = @guess_of(previous)
  if List.filled_by(guess.size, item => guess[item] and not @best[item]).has(true) {
    @try_guess(edit audience, guess, edit effort)
  }
}

fn Search.try_outward(edit self, edit audience: Audience, cluster: [Size], edit effort: Effort) {
  proved require @is_for(audience), are_fields_for_all(cluster, audience.fields, audience.earlier)
  claim audience.is_about_the_same(old audience)

  outward = guess_outward(audience.fields, audience.earlier, cluster, edit effort) else return
  guess = @guess_of(outward)
  if cost_of(guess, @values) >= @best_cost() { return }

  // This trial isn't paid for, since that would take from the later clusters' shares.
  var unpaid = Effort.new(0)
  @try_guess(edit audience, guess, edit unpaid)
}

fn Search.best_cost(self) -> i128 { cost_of(@best, @values) }

fn Search.guess_of(self, withheld: Set<Size>) -> List<Bool> {
  claim result.size == @values.size

  @conflicts.candidates.keys().map(id => withheld.has(id))
}

fn Search.withheld(self) -> Set<Size> {
  var withheld = Set<Size>()
  for item, id in @conflicts.candidates.keys() {
    if @best[item] { withheld.add(id) }
  }

  withheld
}

spec fn Search.is_for(self, audience: Audience) -> Bool {
  are_below(@conflicts.candidates.keys(), audience.fields.size)
}
