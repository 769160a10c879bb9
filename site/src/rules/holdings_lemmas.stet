// The algebra behind Holdings.after. None of this runs.
part of holdings

// Cutting the parts smaller doesn't change whether the giver has enough.
proof fn covered_after_cutting(
  held: Int,
  whole: Int,
  amount: Fraction,
  weight: Int,
  worth: Fraction,
) {
  require weight > 0 and worth.equals(amount.top() * whole, amount.bottom() * weight)
  claim (amount.top() * whole <= held * amount.bottom())
    == (worth.top() * weight <= held * worth.bottom())

  order_is_kept(amount.top() * whole, held * amount.bottom(), worth.bottom())
}

proof fn order_is_kept(a: Int, b: Int, factor: Int) {
  require factor > 0
  claim (a <= b) == (a * factor <= b * factor)
}

// Moving whole parts after the cut is the same as moving the fraction.
proof fn moved_after_cutting(
  before: Holdings,
  after: Holdings,
  giver: Int,
  amount: Fraction,
  split: Split,
  worth: Fraction,
) {
  require worth.equals(
    amount.top() * before.all_parts(),
    amount.bottom() * split.total_weight.value(),
  )
  require after.all_parts() == before.all_parts() * worth.bottom()
  require every person: Person {
    after.parts_of(person)
      == before.parts_of(person) * worth.bottom() + worth.top() * net_weight(person, giver, split)
  }

  claim is_moved(before, after, giver, amount, split)
}
