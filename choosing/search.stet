// Looks for the cheapest fields to withhold. Its answer is only a proposal, which `select` then
// checks field by field, so a mistake here could cost value but couldn't leak a secret.
//
// A conflict is a set of candidates that together expose a secret, so one of them has to go. There
// can be exponentially many, so they're found as they're needed: choose a cheap set that hits the
// conflicts so far, try releasing all the rest, and note the conflicts that this runs into.
//
// That can run out of effort far from the answer, as when a ledger has a conflict for each way of
// adding up its days and months. Then a guess that works outward from the secrets is tried too.
import ../common/id_sets { are_below }
import ../inference/knowledge { Knowledge }
import ../model/schema { Field }
import ./audience { Audience }
import ./clusters { clusters_for_all }
import ./conflicts { Conflicts }
import ./effort { Allowance, Effort }
import ./hitting_set
import ./outward { guess_outward }
import ./selection { are_fields_for_all }
import ./trial { run_trial }

pub data Proposal { withheld: Set<Size>, is_cheapest: Bool }

// `earlier` is what each member of the audience knows without the candidates. `previous` is what
// was withheld for a smaller audience, which is tried even if there's no effort left.
pub fn propose(
  fields: [Field],
  earlier: [Knowledge],
  candidates: [Size],
  previous: Set<Size>,
  edit allowance: Allowance,
) -> Proposal {
  proved require are_fields_for_all(candidates, fields, earlier), candidates.all_distinct(id => id)
  proved require not earlier.is_empty()

  // Each cluster gets an equal share of the steps that are left. Small ones go first, so that the
  // large ones get what they don't use.
  smallest_first = clusters_for_all(fields, earlier, candidates).sorted_by(cluster => cluster.size)
  var audience = Audience.new(fields, earlier)
  var proposal = Proposal { withheld: Set(), is_cheapest: true }
  for done, cluster in smallest_first {
    var share = allowance.share(smallest_first.size - done)
    found = search(edit audience, cluster, previous, edit share.search, edit share.guess)
    allowance.pay_for(share)
    proposal.withheld.add_all(found.withheld)
    if not found.is_cheapest { proposal.is_cheapest = false }

    // This can't affect another cluster's choice, but saves it from working out the same dead ends.
    audience.learn(cluster.filter(id => not found.withheld.has(id)))
  }

  proposal
}

type Search { conflicts: Conflicts, values: List<Int> }
  claim @conflicts.candidates.size == @values.size and every value in @values { value >= 0 }

// It leaves the audience as it found it.
fn search(
  edit audience: Audience,
  candidates: [Size],
  previous: Set<Size>,
  edit effort: Effort,
  edit extra: Effort,
) -> Proposal {
  proved require are_fields_for_all(candidates, audience.fields, audience.earlier)
  proved require not candidates.is_empty(), candidates.all_distinct(id => id)
  claim audience.is_about_the_same(old audience)

  // The most valuable come first, so that a trial withholds cheap fields where it has a choice.
  by_value = candidates.sorted_by(id => -audience.fields[id].value)
  values = by_value.map(id => audience.fields[id].value)
  var state = Search { conflicts: Conflicts.new(by_value), values }
  var best = state.trial(edit audience, List.filled(values.size, false), edit effort)

  // Offering a field last changes nothing if it was refused anyway.
  last_time = by_value.map(id => previous.has(id))
  if List.filled_by(best.size, item => last_time[item] and not best[item]).has(true) {
    mended = state.trial(edit audience, last_time, edit effort)
    if hitting_set.cost_of(mended, values) < hitting_set.cost_of(best, values) { best = mended }
  }

  var is_cheapest = false
  while not effort.is_spent() {
    decreases effort.steps_left

    limit = hitting_set.cost_of(best, values)
    match hitting_set.cheaper_than(limit, state.conflicts.all.keys(), values, edit effort) {
      // Either this trial beats the best, or it runs into a conflict that the guess missed.
      :found(guess) => {
        withheld = state.trial(edit audience, guess, edit effort)
        if hitting_set.cost_of(withheld, values) < limit { best = withheld }
      }
      // Any safe answer has to hit these conflicts, so none is cheaper.
      :impossible => {
        is_cheapest = true
        break
      }
      :out_of_effort => break
    }
  }

  if not is_cheapest
      and guess_outward(audience.fields, audience.earlier, candidates, edit extra)
        is some(outward) {
    guess = by_value.map(id => outward.has(id))
    limit = hitting_set.cost_of(best, values)
    if hitting_set.cost_of(guess, values) < limit {
      // This one trial isn't paid for, since that would take from the later clusters' shares.
      var unpaid = Effort.new(0)
      checked = state.trial(edit audience, guess, edit unpaid)
      if hitting_set.cost_of(checked, values) < limit { best = checked }
    }
  }

  var withheld = Set<Size>()
  for item, id in by_value {
    if best[item] { withheld.add(id) }
  }

  Proposal { withheld, is_cheapest }
}

fn Search.trial(
  edit self,
  edit audience: Audience,
  guess: [Bool],
  edit effort: Effort,
) -> List<Bool> {
  proved require are_below(@conflicts.candidates.keys(), audience.fields.size),
    guess.size == @values.size
  claim audience.is_about_the_same(old audience) and result.size == guess.size
  claim effort.steps_left <= old effort.steps_left

  // There may be more conflicts than we can afford, so half the effort is saved for using them.
  var half = effort.first_half()
  is_withheld = run_trial(edit audience, guess, edit @conflicts, edit half)
  effort.pay_for(half)
  is_withheld
}
