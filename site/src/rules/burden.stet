// Whose shares a charge lies on, and how it follows them when they change hands.
import big { Nat }
import ./chain { Step }
import ./charge { Charge }
import ./deed { Amount, Person, Receiver, Split }
import ./fraction { Fraction }
import ./holdings { Holdings }
import ./numbering { StopNumber }

part burden_lemmas

// A charge that's in force.
pub type Burden {
  pub readonly charge: Charge,
  pub readonly stop: StopNumber,  // The stop that laid it.
  pub readonly size: Fraction,    // How much of the property it first lay on, which may be nothing.
  pub readonly short: Fraction,   // How much more than that it was for.
  // It's divided among people as the property is, so its parts always total all of it.
  // It's frozen so that the stops between two of its moves can share it.
  spread: Frozen<Holdings>,
}

// A person's part of a charge is  size * weight_of(person) / total_weight().
pub spec fn Burden.weight_of(self, person: Int) -> Int { @spread.parts_of(person) }

pub spec fn Burden.total_weight(self) -> Int { @spread.all_parts() }

pub spec fn Burden.is_on(self, person: Int) -> Bool { @size.top() > 0 and @weight_of(person) > 0 }

pub spec fn Burden.has_part(self, person: Int, part: Fraction) -> Bool {
  part.equals(@size.top() * @weight_of(person), @size.bottom() * @total_weight())
}

// Nobody's part of it exceeds their share.
pub spec fn Burden.fits(self, shares: Holdings) -> Bool {
  every person: Person { @fits_for(person, shares) }
}

pub spec fn Burden.fits_for(self, person: Int, shares: Holdings) -> Bool {
  @size.top() * @weight_of(person) * shares.all_parts()
    <= shares.parts_of(person) * @size.bottom() * @total_weight()
}

// It lies on every share in full, or on its giver alone, for the lesser of what it's for and what
// they hold.
pub spec fn Burden.is_laid_on(self, shares: Holdings) -> Bool {
  :holding(giver, amount) =
    @charge.reach else return @size.top() == @size.bottom() and identical(@spread.value, shares)
  (held, whole) = (shares.parts_of(giver), shares.all_parts())
  (top, bottom) = meant(amount, held, whole)
  (every person: Person {
    @weight_of(person) == if person == giver { @total_weight() } else { 0 }
  })
    and if top * whole < held * bottom {
      @size.equals(top, bottom)
    } else {
      @size.equals(held, whole)
    }
}

// The top and the bottom of what an amount comes to, for a giver who holds  held / whole.
spec fn meant(amount: Amount, held: Int, whole: Int) -> (Int, Int) {
  match amount {
    :of_property(part) => (part.top(), part.bottom())
    :of_holding(part) => (part.top() * held, part.bottom() * whole)
  }
}

// Lays a charge on the holdings of that moment.
pub fn Burden.new(charge: Charge, shares: Holdings, stop: StopNumber) -> Burden {
  claim identical(result.charge, charge) and result.stop == stop
  claim result.is_laid_on(shares)
  claim result.fits(shares)

  :holding(giver, amount) = charge.reach else return Burden {
    charge,
    stop,
    size: fraction.one(),
    short: fraction.zero(),
    spread: Frozen.of(shares),
  }

  held = shares.share(giver)
  asked = amount.given(held)
  spread = Frozen.of(Holdings(Split([Receiver { person: giver, weight: Nat.from_u64(1) }])))
  prove spread.all_parts() == 1 and every person: Person {
    spread.parts_of(person) == if person == giver { 1 } else { 0 }
  }

  proof same_amount(amount, asked, held, share_of(shares, giver))
  if asked.minus(held) is some(short) { return Burden { charge, stop, size: held, short, spread } }
  Burden { charge, stop, size: asked, short: fraction.zero(), spread }
}

// "All" from someone who holds nothing is short too, though not by any amount.
pub fn Burden.is_short(self) -> Bool { @size.is_zero() or not @short.is_zero() }

pub fn Burden.lies_on(self, person: Person) -> Bool {
  claim result == @is_on(person)

  not @size.is_zero() and @spread.has_share(person)
}

// How much of the property a person holds under this charge.
pub fn Burden.part(self, person: Person) -> Fraction {
  claim @has_part(person, result)

  @size.times(@spread.share(person))
}

// One charge, and how much of the property it lies on in one owner's share or in one deed.
pub data Part { key stop: StopNumber, charge: Charge, size: Fraction }

pub spec fn Part.names(self, burden: Burden) -> Bool {
  @stop == burden.stop and identical(@charge, burden.charge)
}

// These name each charge that's on a person's share, in order and with their part, and no other.
pub spec fn are_parts_on(parts: [Part], burdens: [Burden], person: Int) -> Bool {
  carried = burdens.filter(burden => burden.is_on(person))
  parts.size == carried.size and every at, part in parts {
    part.names(carried[at]) and carried[at].has_part(person, part.size)
  }
}

// The charges on a person's share.
pub fn parts_on(burdens: [Burden], person: Person) -> List<Part> {
  claim are_parts_on(result, burdens, person)

  burdens
    .filter(burden => burden.lies_on(person))
    .map(burden => Part { stop: burden.stop, charge: burden.charge, size: burden.part(person) })
}

fn Burden.is_moved_by(self, step: Step) -> Bool { step.is_applied and @lies_on(step.deed.giver) }

// A deed for a third of its giver's holding takes a third of their part with it. So of the whole
// charge, it takes  their weight / total weight * amount / held.
spec fn Burden.leaving_top(self, step: Step) -> Int {
  @weight_of(step.deed.giver) * step.amount.top() * step.held.bottom()
}

spec fn Burden.leaving_bottom(self, step: Step) -> Int {
  @total_weight() * step.amount.bottom() * step.held.top()
}

fn Burden.leaving(self, step: Step) -> Fraction {
  claim result.equals(@leaving_top(step), @leaving_bottom(step))

  (own, sold) = (@spread.share(step.deed.giver), step.amount.divided_by(step.held))
  leaving = own.times(sold)
  proof product_equals(leaving, own, sold, share_of(@spread.value, step.deed.giver), Ratio {
    top: step.amount.top() * step.held.bottom(),
    bottom: step.amount.bottom() * step.held.top(),
  })

  leaving
}

// These name each charge on the share of an applied deed's giver, with how much of it goes.
pub spec fn are_parts_passed(parts: [Part], burdens: [Burden], step: Step) -> Bool {
  moved = burdens.filter(burden => step.is_applied and burden.is_on(step.deed.giver))
  parts.size == moved.size and every at, part in parts { part.is_passed(moved[at], step) }
}

spec fn Part.is_passed(self, burden: Burden, step: Step) -> Bool {
  @names(burden)
    and @size.equals(
      burden.size.top() * burden.leaving_top(step),
      burden.size.bottom() * burden.leaving_bottom(step),
    )
}

// The charges that go to a deed's receivers, of those that are in force just before it.
pub fn parts_passed(burdens: [Burden], step: Step) -> List<Part> {
  claim are_parts_passed(result, burdens, step)

  burdens.filter(burden => burden.is_moved_by(step)).map(burden => burden.part_passed(step))
}

fn Burden.part_passed(self, step: Step) -> Part {
  claim result.is_passed(self, step)

  Part { stop: @stop, charge: @charge, size: @size.times(@leaving(step)) }
}

// It's the same charge, of the same size, and only what leaves has moved, by the receivers'
// portions.
pub spec fn Burden.follows(self, before: Burden, step: Step) -> Bool {
  identical(self, Burden { ..before, spread: @spread })
    and if step.is_applied and before.is_on(step.deed.giver) {
      every person: Person { @is_moved_for(person, before, step) }
    } else {
      identical(self, before)
    }
}

// This is as holdings.is_moved_for, with what leaves in place of the deed's amount.
spec fn Burden.is_moved_for(self, person: Int, before: Burden, step: Step) -> Bool {
  (@weight_of(person) * before.total_weight() - before.weight_of(person) * @total_weight())
      * before.leaving_bottom(step) * step.deed.split.total_weight.value()
    == before.leaving_top(step) * holdings.net_weight(person, step.deed.giver, step.deed.split)
      * before.total_weight() * @total_weight()
}

pub fn Burden.after(self, step: Step) -> Burden {
  claim result.follows(self, step)

  if not @is_moved_by(step) { return self }
  spread = @spread.after(step.deed.giver, @leaving(step), step.deed.split)
    else panic("a deed that's applied conveys no more than its giver held")
  Burden { ..self, spread: Frozen.of(spread) }
}
