// A trial turns a guess at what to withhold into a safe choice, and notes the conflicts that it
// runs into.
import ../common/id_sets { are_below }
import ./audience { Audience }
import ./conflicts { Conflicts }
import ./effort { Effort }

// Offers each item to the audience, with the guessed ones last, and returns which were refused. It
// leaves the audience knowing what it did before. A trial always finishes, and its effort only
// limits how many conflicts it notes.
pub fn run_trial(
  edit audience: Audience,
  guess: [Bool],
  edit conflicts: Conflicts,
  edit effort: Effort,
) -> List<Bool> {
  proved require are_below(conflicts.candidates.keys(), audience.fields.size)
  proved require guess.size == conflicts.candidates.size
  claim audience.is_about_the_same(old audience) and result.size == guess.size
  claim identical(conflicts.candidates, old conflicts.candidates)
  claim effort.steps_left <= old effort.steps_left

  // There may be more conflicts than we can afford, so half the effort is saved for using them.
  var half = effort.first_half()
  var is_withheld = List.filled(guess.size, false)
  var learned = List.filled(audience.members.size, List<Size>())
  for is_guessed in [false, true] {
    for item, field in conflicts.candidates.keys() {
      invariant learned.size == audience.members.size
        and every facts in learned { are_below(facts, audience.fields.size) }

      if guess[item] != is_guessed { continue }
      refuser = offer_and_pay(edit audience, field, edit half) else {
        for at, member in audience.members { learned[at].extend(member.verdict.learned) }
        continue
      }

      is_withheld[item] = true

      // Who refuses makes no difference once no more conflicts are being noted.
      if half.is_spent() {
        audience.ask_first(refuser)
      } else {
        conflicts.note_refusal(audience, refuser, guess, edit half)
      }
    }
  }

  conflicts.end_trial()
  steps_before = audience.solving_steps()
  audience.forget(learned)
  half.spend(audience.solving_steps() -% steps_before)
  effort.pay_for(half)
  is_withheld
}

fn offer_and_pay(edit audience: Audience, field: Size, edit effort: Effort) -> Size? {
  proved require field < audience.fields.size
  claim audience.is_about_the_same(old audience)
  claim if result is some(at) { at < audience.members.size }

  steps_before = audience.solving_steps()
  refuser = audience.offer(field)
  effort.spend(audience.members.size)
  effort.spend(audience.solving_steps() -% steps_before)
  for turn in 0..audience.members.size {
    at = audience.asked_in(turn)
    member = audience.members[at]
    users = member.knowledge.rules.users
    effort.spend(member.verdict.learned.sum(fact => i128(1 + users[fact].size)))
    if refuser == at { break }
  }

  refuser
}
