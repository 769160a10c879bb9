// What it means to depend on a break, as definitions for claims. None of this runs, and it shares
// nothing with the code in doubts.stet that it judges. A break is known by its position.
import ./chain { Step }
import ./deed { Person }

// Whether the deed at `at` depends on some break.
pub spec fn is_in_doubt(steps: [Step], at: Int) -> Bool {
  if not 0 <= at < steps.size { return false }
  step = steps[at]
  (leans_on_promise(step) and awaits_share(steps, at, step.deed.giver))
    or (step.is_applied and owes_share(steps, at, step.deed.giver))
}

// Whether it depends on the break at `cause`.
pub spec fn depends_on(steps: [Step], at: Int, cause: Int) -> Bool {
  claim if result { cause < at and is_first_break(steps, cause) }

  if not 0 <= at < steps.size { return false }
  step = steps[at]
  (leans_on_promise(step) and awaits_from(steps, at, step.deed.giver, cause))
    or (step.is_applied and owes_for(steps, at, step.deed.giver, cause))
}

// A break that doesn't come of an earlier one.
pub spec fn is_first_break(steps: [Step], at: Int) -> Bool {
  0 <= at < steps.size
    and not steps[at].is_applied
    and not awaits_share(steps, at, steps[at].deed.giver)
}

// A stated share that the giver holds anyway doesn't need what they were promised.
pub spec fn leans_on_promise(step: Step) -> Bool {
  not (step.is_applied and step.deed.amount.is_stated())
}

// After `count` deeds, a person awaits a share if they were to receive from a break, or have come
// into the estate of someone who awaited one. That lasts until they convey all that they hold.
pub spec fn awaits_share(steps: [Step], count: Int, person: Person) -> Bool {
  if not 0 < count <= steps.size { return false }
  step = steps[count - 1]
  (giver, is_receiver) = (step.deed.giver, step.deed.split.gives_to(person))
  if not step.is_applied { return is_receiver or awaits_share(steps, count - 1, person) }
  (is_receiver and not step.deed.amount.is_stated() and awaits_share(steps, count - 1, giver))
    or (awaits_share(steps, count - 1, person)
      and not (person == giver and step.deed.amount.is_all()))
}

// After `count` deeds, a person owes a share if their own deed broke, or they have received from
// someone who owed one. That lasts until a deed of theirs is applied and leaves them nothing.
pub spec fn owes_share(steps: [Step], count: Int, person: Person) -> Bool {
  if not 0 < count <= steps.size { return false }
  step = steps[count - 1]
  (giver, is_receiver) = (step.deed.giver, step.deed.split.gives_to(person))
  if not step.is_applied {
    return person == giver or owes_share(steps, count - 1, person)
  }

  (is_receiver and owes_share(steps, count - 1, giver))
    or (owes_share(steps, count - 1, person)
      and (person != giver or step.after.parts_of(giver) > 0))
}

// Whatever a person holds while they owe a share is contested.
pub spec fn holds_kept_share(steps: [Step], count: Int, person: Person) -> Bool {
  0 < count <= steps.size
    and steps[count - 1].after.parts_of(person) > 0
    and owes_share(steps, count, person)
}

// The next two follow one break as `awaits_share` and `owes_share` follow any. A break that comes
// of earlier ones passes the blame back to them.
pub spec fn awaits_from(steps: [Step], count: Int, person: Person, cause: Int) -> Bool {
  claim if result { cause < count and is_first_break(steps, cause) }

  if not 0 < count <= steps.size { return false }
  step = steps[count - 1]
  (giver, is_receiver) = (step.deed.giver, step.deed.split.gives_to(person))
  is_passed_on = awaits_from(steps, count - 1, giver, cause)
  if not step.is_applied {
    return (is_receiver and (is_passed_on or (cause == count - 1 and is_first_break(steps, cause))))
      or awaits_from(steps, count - 1, person, cause)
  }

  (is_receiver and not step.deed.amount.is_stated() and is_passed_on)
    or (awaits_from(steps, count - 1, person, cause)
      and not (person == giver and step.deed.amount.is_all()))
}

pub spec fn owes_for(steps: [Step], count: Int, person: Person, cause: Int) -> Bool {
  claim if result { cause < count and is_first_break(steps, cause) }

  if not 0 < count <= steps.size { return false }
  step = steps[count - 1]
  (giver, is_receiver) = (step.deed.giver, step.deed.split.gives_to(person))
  if not step.is_applied {
    is_blamed = awaits_from(steps, count - 1, giver, cause)
      or (cause == count - 1 and is_first_break(steps, cause))
    return (person == giver and is_blamed) or owes_for(steps, count - 1, person, cause)
  }

  (is_receiver and owes_for(steps, count - 1, giver, cause))
    or (owes_for(steps, count - 1, person, cause)
      and (person != giver or step.after.parts_of(giver) > 0))
}

// The earliest break has nothing to come of, so a chain with no first break has no break at all.
pub proof fn unbroken_without_first_break(steps: [Step], count: Int) {
  require 0 <= count <= steps.size
  require every at in 0..count { not is_first_break(steps, at) }
  claim every at in 0..count { steps[at].is_applied }
  claim every person: Person { not awaits_share(steps, count, person) }

  if count > 0 { unbroken_without_first_break(steps, count - 1) }
}
