// Why no owner's part of a charge can come to exceed their share. None of this runs.
part of burden

pub proof fn still_fits(before: Burden, after: Burden, shares: Holdings, step: Step) {
  require step.follows(shares) and before.fits(shares) and after.follows(before, step)
  claim after.fits(step.after)

  if step.is_applied {
    prove every person: Person { after.fits_for(person, step.after) } by {
      still_fits_for(person, before, after, shares, step)
    }
  }
}

// The parts of those who own something are all of a charge.
pub proof fn owners_carry_all(burden: Burden, shares: Holdings, owners: [Person]) {
  require burden.fits(shares)
  require every later, person in owners {
    every earlier in 0..later { owners[earlier] != person }
  }

  require every person: Person { owners.has(person) == (shares.parts_of(person) > 0) }
  claim burden.size.top() == 0
    or owners.sum(person => burden.weight_of(person)) == burden.total_weight()

  if burden.size.top() > 0 { holdings.all_are_counted(burden.spread.value, owners) }
}

// Some top / bottom, with no limit on either.
spec data Ratio { top: Int, bottom: Int }

spec fn Ratio.is_proper(self) -> Bool { @top >= 0 and @bottom > 0 }

spec fn ratio_of(value: Fraction) -> Ratio { Ratio { top: value.top(), bottom: value.bottom() } }

spec fn share_of(shares: Holdings, person: Int) -> Ratio {
  Ratio { top: shares.parts_of(person), bottom: shares.all_parts() }
}

spec fn is_within(size: Ratio, weight: Ratio, share: Ratio) -> Bool {
  size.top * weight.top * share.bottom <= share.top * size.bottom * weight.bottom
}

proof fn still_fits_for(
  person: Person,
  before: Burden,
  after: Burden,
  shares: Holdings,
  step: Step,
) {
  require step.is_applied and step.follows(shares) and after.follows(before, step)
  require before.fits_for(person, shares) and before.fits_for(step.deed.giver, shares)
  claim after.fits_for(person, step.after)

  (giver, split) = (step.deed.giver, step.deed.split)
  (net, total) = (holdings.net_weight(person, giver, split), split.total_weight.value())
  (size, amount) = (ratio_of(before.size), ratio_of(step.amount))
  (had, has) = (share_of(before.spread.value, person), share_of(after.spread.value, person))
  (held, holds) = (share_of(shares, person), share_of(step.after, person))
  (giver_had, giver_held) = (share_of(before.spread.value, giver), share_of(shares, giver))
  prove holdings.is_moved_for(person, shares, step.after, giver, step.amount, split)
  prove net >= -total and (person == giver or net >= 0)
  if before.is_on(giver) {
    prove after.is_moved_for(person, before, step)
    new_weight = had.top * amount.bottom * giver_held.top * total
      + giver_had.top * amount.top * held.bottom * net
    new_share = held.top * amount.bottom * total + amount.top * net * held.bottom
    something_was_held(amount, giver_held)
    weight_after(had, has, giver_had.top, amount, ratio_of(step.held), giver_held, net, total)
    change_is_within(size, had, held, giver_had.top, giver_held.top, amount, net, total)
    compare_across(
      size,
      has,
      holds,
      Ratio { top: new_weight, bottom: had.bottom * giver_held.top },
      Ratio { top: new_share, bottom: held.bottom },
      amount.bottom * total,
    )
  } else if person != giver {
    share_grows(held, holds, amount, net, total)
    larger_share_is_enough(size, had, held, holds)
  }
}

proof fn something_was_held(amount: Ratio, held: Ratio) {
  require amount.is_proper() and held.is_proper()
  require amount.top > 0 and amount.top * held.bottom <= held.top * amount.bottom
  claim held.top > 0
}

// This writes the weight after a deed in terms of the giver's parts, in place of the step's `held`.
proof fn weight_after(
  had: Ratio,
  has: Ratio,
  giver_had: Int,
  amount: Ratio,
  held: Ratio,
  parts: Ratio,
  net: Int,
  total: Int,
) {
  require had.bottom > 0 and held.bottom > 0 and held.top * parts.bottom == parts.top * held.bottom
  require (has.top * had.bottom - had.top * has.bottom) * (had.bottom * amount.bottom * held.top)
      * total
    == giver_had * amount.top * held.bottom * net * had.bottom * has.bottom
  claim has.top * (had.bottom * parts.top) * (amount.bottom * total)
    == (had.top * amount.bottom * parts.top * total + giver_had * amount.top * parts.bottom * net)
      * has.bottom
}

// A receiver gains no more of the charge than of the property, and the giver loses the same
// proportion of both.
proof fn change_is_within(
  size: Ratio,
  had: Ratio,
  held: Ratio,
  giver_had: Int,
  giver_held: Int,
  amount: Ratio,
  net: Int,
  total: Int,
) {
  require amount.is_proper() and held.is_proper() and giver_held > 0 and total > 0
  require is_within(size, had, held)
  require size.top * giver_had * held.bottom <= giver_held * size.bottom * had.bottom
  require amount.top * held.bottom <= giver_held * amount.bottom
  require net >= 0 or (net >= -total and had.top == giver_had and held.top == giver_held)
  claim size.top
      * (had.top * amount.bottom * giver_held * total + giver_had * amount.top * held.bottom * net)
      * held.bottom
    <= (held.top * amount.bottom * total + amount.top * net * held.bottom) * size.bottom
      * (had.bottom * giver_held)

  (staying, moving) = (amount.bottom * giver_held * total, amount.top * held.bottom * net)
  (own_part, own_share) = (size.top * had.top * held.bottom, held.top * size.bottom * had.bottom)

  // The giver keeps what stays, less what moves, and that's never less than nothing.
  if net < 0 { mul_monotonic(own_part, own_share, staying + moving) }
}

// What's true of a weight and a share that are `scale` times as large is true of these.
proof fn compare_across(
  size: Ratio,
  has: Ratio,
  holds: Ratio,
  weight: Ratio,
  share: Ratio,
  scale: Int,
) {
  require has.bottom > 0
    and holds.bottom > 0
    and weight.bottom > 0
    and share.bottom > 0
    and scale > 0
  require has.top * weight.bottom * scale == weight.top * has.bottom
  require holds.top * share.bottom * scale == share.top * holds.bottom
  require is_within(size, weight, share)
  claim is_within(size, has, holds)

  holdings.order_is_kept(
    size.top * has.top * holds.bottom,
    holds.top * size.bottom * has.bottom,
    weight.bottom * share.bottom * scale,
  )
}

proof fn share_grows(held: Ratio, holds: Ratio, amount: Ratio, net: Int, total: Int) {
  require held.is_proper() and holds.is_proper() and amount.is_proper() and net >= 0 and total > 0
  require (holds.top * held.bottom - held.top * holds.bottom) * amount.bottom * total
    == amount.top * net * held.bottom * holds.bottom
  claim held.top * holds.bottom <= holds.top * held.bottom
}

proof fn larger_share_is_enough(size: Ratio, had: Ratio, held: Ratio, holds: Ratio) {
  require size.is_proper() and had.is_proper() and held.is_proper() and holds.is_proper()
  require is_within(size, had, held) and held.top * holds.bottom <= holds.top * held.bottom
  claim is_within(size, had, holds)
}

// A product of two fractions, in terms of whatever those are known to equal.
proof fn product_equals(product: Fraction, a: Fraction, b: Fraction, first: Ratio, second: Ratio) {
  require product.equals(a.top() * b.top(), a.bottom() * b.bottom())
  require a.equals(first.top, first.bottom) and b.equals(second.top, second.bottom)
  claim product.equals(first.top * second.top, first.bottom * second.bottom)

  (top, bottom) = (first.top * second.top, first.bottom * second.bottom)
  multiply_both_sides(
    product.top() * (a.bottom() * b.bottom()),
    a.top() * b.top() * product.bottom(),
    bottom,
  )
}

// The fractions that the code compares when it lays a charge are those that the claim speaks of.
proof fn same_amount(amount: Amount, asked: Fraction, held: Fraction, share: Ratio) {
  spec top = meant(amount, share.top, share.bottom).0
  spec bottom = meant(amount, share.top, share.bottom).1

  require share.is_proper()
    and held.equals(share.top, share.bottom)
    and amount.comes_to(asked, held)

  claim asked.equals(top, bottom)
  claim (asked.top() * held.bottom() < held.top() * asked.bottom())
    == (top * share.bottom < share.top * bottom)
  claim if asked.top() * held.bottom() <= held.top() * asked.bottom() {
    asked.top() * share.bottom <= share.top * asked.bottom()
  }

  if amount is :of_holding(part) { product_equals(asked, part, held, ratio_of(part), share) }
}
