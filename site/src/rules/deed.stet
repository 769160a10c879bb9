// What a deed says, before anyone has checked whether it could be true.
import big { Nat }
import time
import ./fraction { Fraction }

// A person's position in the record's list of names.
pub type Person = Size

pub table Kind | label: Str {
  sale         | "Sale"
  gift         | "Gift"
  inheritance  | "Inheritance"
  exchange     | "Exchange"
  auction      | "Auction"
  transfer     | "Transfer"
}

// A deed conveys either a stated part of the whole property, or a part of whatever its giver holds.
// An estate, which passes on everything, is `:of_holding(one())`.
pub type Amount = of_property(Fraction) | of_holding(Fraction)

// Claims use these two, and never the code's versions below, so that a slip there is refused.
pub spec fn Amount.is_stated(self) -> Bool { self is :of_property(_) }

pub spec fn Amount.is_all(self) -> Bool {
  match self {
    :of_property(_) => false
    :of_holding(part) => part.top() == part.bottom()
  }
}

pub fn Amount.is_relative(self) -> Bool {
  claim result != @is_stated()

  self is :of_holding(_)
}

pub fn Amount.is_everything(self) -> Bool {
  claim result == @is_all()

  self is :of_holding(part) and part.is_one()
}

// Says that `meant` is what this comes to, for a giver who holds `held`.
pub spec fn Amount.comes_to(self, meant: Fraction, held: Fraction) -> Bool {
  match self {
    :of_property(part) => identical(meant, part)
    :of_holding(part) => meant.equals(part.top() * held.top(), part.bottom() * held.bottom())
  }
}

// The part of the whole property that's meant, if the giver holds `held`.
pub fn Amount.given(self, held: Fraction) -> Fraction {
  claim @comes_to(result, held)

  match self {
    :of_property(part) => part
    :of_holding(part) => part.times(held)
  }
}

pub data Receiver { person: Person, weight: Nat }

// How something is divided. Weights of 2, 1 and 1 give a half and two quarters.
pub type Split { pub readonly receivers: List<Receiver>, pub readonly total_weight: Nat }
  claim @total_weight.value() == @receivers.sum(receiver => receiver.weight.value())
  claim @total_weight.value() > 0
  // Each receiver gets something, and is listed once.
  claim every receiver in @receivers { receiver.weight.value() > 0 }
  claim every later, receiver in @receivers {
    every earlier in 0..later { @receivers[earlier].person != receiver.person }
  }

pub fn Split.new(receivers: [Receiver]) -> Split {
  require not receivers.is_empty() and receivers.all(receiver => not receiver.weight.is_zero())
  require are_different_people(receivers)
  claim identical(result.receivers, receivers)

  var total_weight = Nat.zero()
  for receiver in receivers { total_weight = total_weight.add(receiver.weight) }

  Split { receivers, total_weight }
}

fn are_different_people(receivers: [Receiver]) -> Bool {
  for at, receiver in receivers {
    if receivers[..at].any(earlier => earlier.person == receiver.person) { return false }
  }

  true
}

pub spec fn weight_among(receivers: [Receiver], person: Int) -> Int {
  receivers.sum(receiver => if receiver.person == person { receiver.weight.value() } else { 0 })
}

pub spec fn Split.gives_to(self, person: Int) -> Bool {
  any receiver in @receivers { receiver.person == person }
}

pub fn Split.people(self) -> List<Person> {
  claim result.size == @receivers.size
  claim every i, receiver in @receivers { result[i] == receiver.person }
  claim every person: Person { result.has(person) == @gives_to(person) }

  @receivers.map(receiver => receiver.person)
}

// What each receiver gets out of `amount`.
pub fn Split.portions(self, amount: Fraction) -> List<(Person, Fraction)> {
  claim result.size == @receivers.size
  claim every i, receiver in @receivers { result[i].0 == receiver.person }

  // These are the very weights by which Holdings.after moves the shares.
  claim every (person, portion) in result {
    portion.equals(
      amount.top() * weight_among(@receivers, person),
      amount.bottom() * @total_weight.value(),
    )
  }

  @receivers.map(it => (it.person, amount.times(Fraction(it.weight, @total_weight))))
}

// Where a deed is found in the registry's books.
pub data Entry { reference: Text, date: time.Date, date_as_written: Text = "", note: Text = "" }

// The date as a count of days, which is how the rules compare dates.
pub fn Entry.day(self) -> Int { @date.day_number() }

// The deed that the chain starts from. It grants the whole property, and is taken on trust.
pub data Title { entry: Entry, owners: Split }

pub data Deed { entry: Entry, kind: Kind, giver: Person, split: Split, amount: Amount }
