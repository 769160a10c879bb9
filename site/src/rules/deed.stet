// What a deed says, before anyone has checked whether it could be true.
import big { Nat }
import time
import ./fraction { Fraction }

// A person's position in the record's list of names.
pub type Person = Size

pub table Kind | label: Str {
  sale         | "Sale"
  gift         | "Gift"
  inheritance  | "Inheritance"
  exchange     | "Exchange"
  auction      | "Auction"
  transfer     | "Transfer"
}

// A deed conveys either a stated part of the whole property, or a part of whatever its giver holds.
// An estate, which passes on everything, is `:of_holding(one())`.
pub type Amount = of_property(Fraction) | of_holding(Fraction)

pub fn Amount.is_relative(self) -> Bool { self is :of_holding(_) }
pub fn Amount.is_everything(self) -> Bool { self is :of_holding(part) and part.is_one() }

// The part of the whole property that's meant, if the giver holds `held`.
pub fn Amount.given(self, held: Fraction) -> Fraction {
  claim match self {
    :of_property(part) => result == part
    :of_holding(part) => result.equals(part.top() * held.top(), part.bottom() * held.bottom())
  }

  match self {
    :of_property(part) => part
    :of_holding(part) => part.times(held)
  }
}

pub data Receiver { person: Person, weight: Nat }

// How something is divided. Weights of 2, 1 and 1 give a half and two quarters.
pub type Split { pub readonly receivers: List<Receiver>, pub readonly total_weight: Nat }
  claim @total_weight.value() == @receivers.sum(receiver => receiver.weight.value())
  claim @total_weight.value() > 0

pub fn Split.new(receivers: [Receiver]) -> Split {
  require receivers.any(receiver => not receiver.weight.is_zero())

  var total_weight = Nat.zero()
  for receiver in receivers { total_weight = total_weight.add(receiver.weight) }

  Split { receivers, total_weight }
}

pub spec fn weight_among(receivers: [Receiver], person: Int) -> Int {
  receivers.sum(receiver => if receiver.person == person { receiver.weight.value() } else { 0 })
}

pub fn Split.people(self) -> List<Person> { @receivers.map(receiver => receiver.person) }

// What each receiver gets out of `amount`.
pub fn Split.portions(self, amount: Fraction) -> List<(Person, Fraction)> {
  @receivers.map(it => (it.person, amount.times(Fraction(it.weight, @total_weight))))
}

// Where a deed is found in the registry's books.
pub data Entry { reference: Text, date: time.Date, note: Text = "" }

// The date as a count of days, which is how the rules compare dates.
pub fn Entry.day(self) -> Int { @date.day_number() }

// The deed that the chain starts from. It grants the whole property, and is taken on trust.
pub data Title { entry: Entry, owners: Split }

pub data Deed { entry: Entry, kind: Kind, giver: Person, split: Split, amount: Amount }
