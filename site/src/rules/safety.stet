// What a clerk can rely on when a trace shows no break. Rules 3 and 4 are defined apart, one by
// following a doubt forward and one by following a share back, so these hold each against the
// other. None of this runs.
import ./chain { Chain, Step }
import ./deed { Person, weight_among }
import ./dependence { owes_for, owes_share }
import ./fraction { Fraction }
import ./holdings { Holdings }
import ./sources { brings_in, is_traced, rests_on }

// The deed at `at` is a break by this person, and no holding of theirs has come to an end between
// it and the first `count` deeds. This goes by the holdings alone, and by neither rule.
pub spec fn has_signed_away(chain: Chain, count: Int, person: Person, at: Int) -> Bool {
  0 <= at < count <= chain.steps.size
    and not chain.steps[at].is_applied
    and chain.steps[at].deed.giver == person
    and every later in at..count {
      chain.holdings_after(later).parts_of(person) == 0
        or chain.holdings_after(later + 1).parts_of(person) > 0
    }
}

// Both rules hold a person to what they have signed away.
pub proof fn signing_away_is_remembered(chain: Chain, count: Size, person: Person, at: Int) {
  require has_signed_away(chain, count, person, at)
  claim owes_share(chain.steps, count, person) and rests_on(chain.steps, count, person, at)

  if at < count - 1 {
    signing_away_is_remembered(chain, count - 1, person, at)
    holders_go_on_holding(chain.steps[count - 1], chain.holdings_after(count - 1), person)
  }
}

// A contested share always rests on a break.
pub proof fn contested_rests_on_break(chain: Chain, count: Size, person: Person) {
  require count <= chain.steps.size and owes_share(chain.steps, count, person)
  claim any at in 0..count {
    rests_on(chain.steps, count, person, at) and not chain.steps[at].is_applied
  }

  step = chain.steps[count - 1]
  holders_go_on_holding(step, chain.holdings_after(count - 1), person)
  if owes_share(chain.steps, count - 1, person) {
    contested_rests_on_break(chain, count - 1, person)
  }

  if owes_share(chain.steps, count - 1, step.deed.giver) {
    contested_rests_on_break(chain, count - 1, step.deed.giver)
  }
}

// Every break that contests a share is in its trace.
pub proof fn contesting_break_is_traced(chain: Chain, count: Size, person: Person, cause: Size) {
  require count <= chain.steps.size and owes_for(chain.steps, count, person, cause)
  claim is_traced(chain.steps, count, person, cause)

  step = chain.steps[count - 1]
  holders_go_on_holding(step, chain.holdings_after(count - 1), person)
  if owes_for(chain.steps, count - 1, person, cause) {
    contesting_break_is_traced(chain, count - 1, person, cause)
  }
}

// Only a deed's giver can come out of it with nothing.
proof fn holders_go_on_holding(step: Step, before: Holdings, person: Person) {
  require step.follows(before)
  claim (step.held.top() > 0) == (before.parts_of(step.deed.giver) > 0)
  claim if person != step.deed.giver and before.parts_of(person) > 0 {
    step.after.parts_of(person) > 0
  }

  claim if step.is_applied and step.deed.split.gives_to(person) { step.after.parts_of(person) > 0 }

  if step.is_applied {
    (giver, split) = (step.deed.giver, step.deed.split)
    prove holdings.is_moved_for(person, before, step.after, giver, step.amount, split)
    something_is_left(
      before.parts_of(person),
      before.all_parts(),
      step.after.parts_of(person),
      step.after.all_parts(),
      step.amount,
      holdings.net_weight(person, giver, split),
      split.total_weight.value(),
    )
  }
}

// The algebra of that, where  has / new_whole == had / whole + amount * net / total.
proof fn something_is_left(
  had: Int,
  whole: Int,
  has: Int,
  new_whole: Int,
  amount: Fraction,
  net: Int,
  total: Int,
) {
  require had >= 0 and whole > 0 and new_whole > 0 and amount.top() > 0 and total > 0
  require (has * whole - had * new_whole) * amount.bottom() * total
    == amount.top() * net * whole * new_whole
  claim if net > 0 or (net == 0 and had > 0) { has > 0 }
  claim if net + total > 0 and amount.top() * whole <= had * amount.bottom() { has > 0 }
}
