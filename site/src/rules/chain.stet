// The chain of title: every deed in order of date, with what it did to the holdings.
import ./deed { Deed, Person, Title, weight_among }
import ./fraction { Fraction }
import ./holdings { Holdings }

pub data Step {
  deed: Deed,
  held: Fraction,    // What the giver held just before.
  amount: Fraction,  // What the deed would convey, as a part of the whole property.
  is_applied: Bool,  // A deed that isn't applied is a break.
  after: Holdings,
}

pub spec fn Step.follows(self, before: Holdings) -> Bool {
  @held.equals(before.parts_of(@deed.giver), before.all_parts())
    and @deed.amount.comes_to(@amount, @held)
    and @is_applied == (@amount.top() > 0 and before.covers(@deed.giver, @amount))
    and if @is_applied {
      holdings.is_moved(before, @after, @deed.giver, @amount, @deed.split)
    } else {
      identical(@after, before)
    }
}

fn take_step(before: Holdings, deed: Deed) -> Step {
  claim result.follows(before) and identical(result.deed, deed)

  // Whatever a deed says, it takes nothing from anyone but its giver.
  claim holdings.only_giver_loses(before, result.after, deed.giver)

  held = before.share(deed.giver)
  amount = deed.amount.given(held)

  // "All that they hold" comes to zero if the giver holds nothing, and that's a break too.
  if not amount.is_zero() and before.after(deed.giver, amount, deed.split) is some(after) {
    return Step { deed, held, amount, is_applied: true, after }
  }

  Step { deed, held, amount, is_applied: false, after: before }
}

pub type Chain {
  pub readonly title: Title,
  pub readonly opening: Holdings,
  pub readonly steps: List<Step>,
}
  claim @opening.all_parts() == @title.owners.total_weight.value()
  claim every person: Person {
    @opening.parts_of(person) == weight_among(@title.owners.receivers, person)
  }
  claim every i, step in @steps {
    step.follows(if i == 0 { @opening } else { @steps[i - 1].after })
  }
  claim every i in 1..@steps.size { day_of(@steps[i - 1].deed) <= day_of(@steps[i].deed) }

pub spec fn day_of(deed: Deed) -> Int { deed.entry.date.day_number() }

// The chain takes each of the deeds once, and those of one day in the order that they're given in.
pub spec fn Chain.is_of(self, title: Title, deeds: [Deed]) -> Bool {
  taken = @steps.map(step => step.deed)
  identical(@title, title)
    and is_permutation(taken, deeds)
    and keeps_ties(taken, deeds, (a, b) => day_of(a) < day_of(b))
}

pub fn Chain.new(title: Title, deeds: [Deed]) -> Chain {
  claim result.is_of(title, deeds)

  opening = Holdings(title.owners)
  in_order = deeds.sorted_by(deed => deed.entry.day())
  var steps = List<Step>()
  for at, deed in in_order {
    invariant steps.size == at and every i, step in steps {
      identical(step.deed, in_order[i])
        and step.follows(if i == 0 { opening } else { steps[i - 1].after })
    }

    step = if at == 0 { take_step(opening, deed) } else { take_step(steps[at - 1].after, deed) }
    steps.push(step)
  }

  Chain { title, opening, steps }
}

// The holdings once the first `count` deeds have been taken.
pub spec fn Chain.holdings_after(self, count: Int) -> Holdings {
  if 0 < count <= @steps.size { @steps[count - 1].after } else { @opening }
}

pub fn Chain.after(self, count: Size) -> read Holdings {
  require count <= @steps.size
  claim identical(result, @holdings_after(count))

  if count == 0 { @opening } else { @steps[count - 1].after }
}
