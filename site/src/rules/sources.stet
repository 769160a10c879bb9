// Traces a share back to the title.
import ./chain { Chain, Step }
import ./deed { Person }
import ./dependence { depends_on }
import ./fraction { Fraction }

// After `count` deeds, a person's share rests on the deeds that added to it or took from it since
// they last held nothing, on any break of theirs since their previous holding ended, and on
// whatever their givers' shares rested on when they gave. While they hold nothing, only those
// breaks are left, for their next share to rest on.
pub spec fn rests_on(steps: [Step], count: Int, person: Person, position: Int) -> Bool {
  claim if result { 0 <= position < count }

  if not 0 < count <= steps.size { return false }
  step = steps[count - 1]
  if not step.is_applied {
    return (position == count - 1 and person == step.deed.giver)
      or rests_on(steps, count - 1, person, position)
  }

  is_receiver = step.deed.split.gives_to(person)
  (person != step.deed.giver or step.after.parts_of(person) > 0)
    and ((position == count - 1 and (is_receiver or person == step.deed.giver))
      or rests_on(steps, count - 1, person, position)
      or (is_receiver and rests_on(steps, count - 1, step.deed.giver, position)))
}

// A trace lists the deeds that a share rests on, and the breaks that those depend on.
pub spec fn is_traced(steps: [Step], count: Int, person: Person, position: Int) -> Bool {
  any behind in 0..count {
    rests_on(steps, count, person, behind) and brings_in(steps, behind, position)
  }
}

pub spec fn brings_in(steps: [Step], behind: Int, position: Int) -> Bool {
  position == behind or depends_on(steps, behind, position)
}

// Returns the positions of the deeds that a person's share rests on, from the latest back.
pub fn deeds_behind(steps: [Step], count: Size, person: Person) -> List<Size> {
  require count <= steps.size
  claim every position: Size {
    result.has(position) == rests_on(steps, count, person, position)
  }

  var found = List<Size>(), holders: List<Person> = [person]
  for at in reverse 0..count {
    invariant every position: Size {
      rests_on(steps, count, person, position)
        == (found.has(position) or any_rests_on(steps, at, holders, position))
    }

    (earlier, is_behind) = step_back(steps, at, holders)
    if is_behind { found.push(at) }
    holders = earlier
  }

  found
}

spec fn any_rests_on(steps: [Step], count: Int, holders: [Person], position: Int) -> Bool {
  any holder in holders { rests_on(steps, count, holder, position) }
}

// Given those whose shares matter just after a deed, returns those whose shares matter just before
// it, and whether the deed itself does.
fn step_back(steps: [Step], at: Size, holders: [Person]) -> (List<Person>, Bool) {
  require at < steps.size
  claim every position: Size {
    any_rests_on(steps, at + 1, holders, position)
      == ((result.1 and position == at) or any_rests_on(steps, at, result.0, position))
  }

  step = steps[at]
  if not step.is_applied { return (holders, holders.has(step.deed.giver)) }

  receivers = step.deed.split.people()
  var earlier = holders.filter(holder => holder != step.deed.giver or step.after.has_share(holder))
  is_received = earlier.any(holder => receivers.has(holder))
  is_given = earlier.has(step.deed.giver)
  if is_received and not is_given { earlier.push(step.deed.giver) }
  (earlier, is_received or is_given)
}

// The traced share at one point of the chain.
pub data Passage {
  carried: Map<Person, Fraction>,          // How much of it each person holds.
  brought: Map<Person, Fraction> = Map(),  // How much of that the latest deed brought them.
}

// Follows a share back, with a passage for each count of deeds from 0 to `count`. An undivided
// share has no corners, so a part of someone's holding comes from all its sources in proportion.
pub fn passages(chain: Chain, count: Size, person: Person) -> List<Passage> {
  var carried = Map<Person, Fraction>(), found = List<Passage>()
  if chain.after(count).has_share(person) { carried[person] = chain.after(count).share(person) }
  for step in reverse chain.steps[..count] {
    brought = brought_by(step, carried)
    found.push(Passage { carried, brought })
    for receiver, amount in brought { hand_back(edit carried, receiver, step.deed.giver, amount) }
  }

  found.push(Passage { carried, brought: carried })
  found.reversed()
}

fn brought_by(step: Step, carried: Map<Person, Fraction>) -> Map<Person, Fraction> {
  var brought = Map<Person, Fraction>()
  if not step.is_applied { return brought }
  for (receiver, gain) in step.deed.split.portions(step.amount) {
    traced = carried.get(receiver) else continue
    brought[receiver] = traced.times(gain).divided_by(step.after.share(receiver))
  }

  brought
}

fn hand_back(
  edit carried: Map<Person, Fraction>,
  receiver: Person,
  giver: Person,
  amount: Fraction,
) {
  left = carried[receiver].minus(amount) else panic("a deed brings no more than is held after it")
  if left.is_zero() { _ = carried.swap_remove(receiver) } else { carried[receiver] = left }
  carried[giver] = amount.plus(carried.get(giver) else fraction.zero())
}
