// The algebra behind Holdings.after. None of this runs.
part of holdings

// Cutting the parts smaller doesn't change whether the giver has enough.
proof fn covered_after_cutting(
  held: Int,
  whole: Int,
  amount: Fraction,
  weight: Int,
  worth: Fraction,
) {
  require weight > 0 and worth.equals(amount.top() * whole, amount.bottom() * weight)
  claim (amount.top() * whole <= held * amount.bottom())
    == (worth.top() * weight <= held * worth.bottom())

  order_is_kept(amount.top() * whole, held * amount.bottom(), worth.bottom())
}

pub proof fn order_is_kept(a: Int, b: Int, factor: Int) {
  require factor > 0
  claim (a <= b) == (a * factor <= b * factor)
}

// Moving whole parts after the cut is the same as moving the fraction.
proof fn moved_after_cutting(
  before: Holdings,
  after: Holdings,
  giver: Int,
  amount: Fraction,
  split: Split,
  worth: Fraction,
) {
  require worth.equals(
    amount.top() * before.all_parts(),
    amount.bottom() * split.total_weight.value(),
  )
  require after.all_parts() == before.all_parts() * worth.bottom()
  require every person: Person {
    after.parts_of(person)
      == before.parts_of(person) * worth.bottom() + worth.top() * net_weight(person, giver, split)
  }

  claim is_moved(before, after, giver, amount, split)
}

// Any list of different people that has every holder in it accounts for all the parts.
pub proof fn all_are_counted(held: Holdings, people: [Person]) {
  require every later, person in people {
    every earlier in 0..later { people[earlier] != person }
  }

  require every person: Person { held.parts_of(person) == 0 or people.has(person) }
  claim people.sum(person => held.parts_of(person)) == held.all_parts()

  counted_up_to(held, people, held.parts.size)
}

spec fn part_below(held: Holdings, person: Int, limit: Int) -> Int {
  if person < limit { held.parts_of(person) } else { 0 }
}

proof fn counted_up_to(held: Holdings, people: [Person], limit: Size) {
  require limit <= held.parts.size
  require every later, person in people {
    every earlier in 0..later { people[earlier] != person }
  }

  require every person: Person { held.parts_of(person) == 0 or people.has(person) }
  claim people.sum(person => part_below(held, person, limit)) == count_all(held.parts[..limit])

  if limit > 0 { counted_up_to(held, people, limit - 1) }
}
