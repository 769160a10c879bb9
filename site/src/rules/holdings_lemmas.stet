// The algebra behind Holdings.after. None of this runs.
part of holdings

// Cutting the parts smaller doesn't change whether the giver has enough.
proof fn covered_after_cutting(
  held: Int,
  whole: Int,
  amount: Fraction,
  weight: Int,
  worth: Fraction,
) {
  require weight > 0 and worth.equals(amount.top() * whole, amount.bottom() * weight)
  claim (amount.top() * whole <= held * amount.bottom())
    == (worth.top() * weight <= held * worth.bottom())

  order_is_kept(amount.top() * whole, held * amount.bottom(), worth.bottom())
  order_is_kept(worth.top() * weight, held * worth.bottom(), amount.bottom())
}

proof fn order_is_kept(a: Int, b: Int, factor: Int) {
  require factor > 0
  claim (a <= b) == (a * factor <= b * factor)
}

// Moving whole parts after the cut is the same as moving the fraction.
proof fn moved_after_cutting(
  before: Holdings,
  after: Holdings,
  giver: Int,
  amount: Fraction,
  split: Split,
  worth: Fraction,
) {
  require worth.equals(
    amount.top() * before.all_parts(),
    amount.bottom() * split.total_weight.value(),
  )
  require after.all_parts() == before.all_parts() * worth.bottom()
  require every person: Person {
    after.parts_of(person)
      == before.parts_of(person) * worth.bottom() + worth.top() * net_weight(person, giver, split)
  }

  claim is_moved(before, after, giver, amount, split)

  prove every person: Person { is_moved_for(person, before, after, giver, amount, split) } by {
    one_share_moves(
      before.parts_of(person),
      after.parts_of(person),
      before.all_parts(),
      after.all_parts(),
      net_weight(person, giver, split),
      amount.top(),
      amount.bottom(),
      split.total_weight.value(),
      worth.top(),
      worth.bottom(),
    )
  }
}

proof fn one_share_moves(
  held: Int,
  held_after: Int,
  whole: Int,
  whole_after: Int,
  net: Int,
  top: Int,
  bottom: Int,
  weight: Int,
  each: Int,
  pieces: Int,
) {
  require each * (bottom * weight) == top * whole * pieces
  require whole_after == whole * pieces and held_after == held * pieces + each * net
  claim (held_after * whole - held * whole_after) * bottom * weight
    == top * net * whole * whole_after

  big.multiply_both_sides(net * whole, each * (bottom * weight), top * whole * pieces)
}
