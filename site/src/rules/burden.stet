// Whose shares a charge lies on, and how it follows them when they change hands.
import big { Nat }
import ./chain { Step }
import ./charge { Charge }
import ./deed { Person, Receiver, Split }
import ./fraction { Fraction }
import ./holdings { Holdings }

// A charge that's in force.
pub type Burden {
  pub readonly charge: Charge,
  pub readonly stop: Size,       // The number of the stop that laid it.
  pub readonly size: Fraction,   // How much of the property it first lay on, which may be nothing.
  pub readonly short: Fraction,  // How much more than that it was for.
  // It's divided among people as the property is, so its parts always total all of it.
  // It's frozen so that the stops between two of its moves can share it.
  spread: Frozen<Holdings>,
}

// Lays a charge on the holdings of that moment.
pub fn Burden.new(charge: Charge, holdings: Holdings, stop: Size) -> Burden {
  :holding(giver, amount) = charge.reach else return Burden {
    charge,
    stop,
    size: fraction.one(),
    short: fraction.zero(),
    spread: Frozen.of(holdings),
  }

  held = holdings.share(giver)
  asked = amount.given(held)
  spread = Frozen.of(Holdings(Split([Receiver { person: giver, weight: Nat.from_u64(1) }])))
  if asked.minus(held) is some(short) { return Burden { charge, stop, size: held, short, spread } }
  Burden { charge, stop, size: asked, short: fraction.zero(), spread }
}

// "All" from someone who holds nothing is short too, though not by any amount.
pub fn Burden.is_short(self) -> Bool { @size.is_zero() or not @short.is_zero() }

pub fn Burden.lies_on(self, person: Person) -> Bool {
  not @size.is_zero() and @spread.has_share(person)
}

// How much of the property a person holds under this charge.
pub fn Burden.part(self, person: Person) -> Fraction { @size.times(@spread.share(person)) }

// One charge, and how much of the property it lies on in one owner's share or in one deed.
pub data Part { key stop: Size, charge: Charge, size: Fraction }

// The charges on a person's share.
pub fn parts_on(burdens: [Burden], person: Person) -> List<Part> {
  burdens
    .filter(burden => burden.lies_on(person))
    .map(burden => Part { stop: burden.stop, charge: burden.charge, size: burden.part(person) })
}

fn Burden.is_moved_by(self, step: Step) -> Bool { step.is_applied and @lies_on(step.deed.giver) }

// A deed for a third of its giver's holding takes a third of their part with it.
fn Burden.leaving(self, step: Step) -> Fraction {
  @spread.share(step.deed.giver).times(step.amount.divided_by(step.held))
}

// The charges that go to a deed's receivers, of those that are in force just before it.
pub fn parts_passed(burdens: [Burden], step: Step) -> List<Part> {
  burdens.filter(burden => burden.is_moved_by(step)).map(burden => Part {
    stop: burden.stop,
    charge: burden.charge,
    size: burden.size.times(burden.leaving(step)),
  })
}

pub fn Burden.after(self, step: Step) -> Burden {
  if not @is_moved_by(step) { return self }
  spread = @spread.after(step.deed.giver, @leaving(step), step.deed.split)
    else panic("a deed that's applied conveys no more than its giver held")
  Burden { ..self, spread: Frozen.of(spread) }
}
