// What people own on paper only, because a deed that should have brought it to them is a break.
// This never counts toward anyone's share. It tells the clerk who may turn up with a claim.
import ./chain { Step }
import ./deed { Person }
import ./fraction { Fraction }

// A claim has no size if it's for "all" of a share that the record knows nothing about.
pub type Claim = sized(Fraction) | unsized

pub type Claims = Map<Person, Claim>

pub fn claim_of(claims: Claims, person: Person) -> Claim {
  claims.get(person) else Claim.sized(fraction.zero())
}

pub fn after(take claims: Claims, step: Step) -> Claims {
  giver = step.deed.giver
  own = claim_of(claims, giver)
  (passed, left) = divide(own, step)
  if left.is_nothing() {
    claims.retain((person, _) => person != giver)
  } else {
    claims[giver] = left
  }

  if passed.is_nothing() { return claims }
  for (person, portion) in step.deed.split.portions(fraction.one()) {
    earlier = claim_of(claims, person)
    claims[person] = earlier.plus(passed.times(portion))
  }

  claims
}

// Returns the claim that a deed passes on, and what's left of the giver's own.
fn divide(own: Claim, step: Step) -> (Claim, Claim) {
  match step.deed.amount {
    :of_property(_) if step.is_applied => (:sized(fraction.zero()), own)
    :of_property(part) => (:sized(part), own.less(part))
    :of_holding(part) => {
      left = own.times(fraction.one().minus(part) else fraction.zero())
      if step.is_applied { return (own.times(part), left) }
      passed = own.times(part).plus(:sized(step.amount))
      (if passed.is_nothing() { :unsized } else { passed }, left)
    }
  }
}

fn Claim.is_nothing(self) -> Bool { self is :sized(size) and size.is_zero() }

fn Claim.times(self, part: Fraction) -> Claim {
  :sized(size) = self else return if part.is_zero() { :sized(part) } else { :unsized }
  :sized(size.times(part))
}

fn Claim.plus(self, other: Claim) -> Claim {
  if self is :sized(a) and other is :sized(b) { :sized(a.plus(b)) } else { :unsized }
}

// Selling more than was promised leaves nothing.
fn Claim.less(self, part: Fraction) -> Claim {
  :sized(size) = self else return :unsized
  :sized(size.minus(part) else fraction.zero())
}

pub fn Claim.text(self) -> Text {
  if self is :sized(size) { size.text() } else { "?" }
}
