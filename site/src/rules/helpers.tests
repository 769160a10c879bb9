// Short ways to write deeds in tests, and a type from which whole histories are generated.
import big { Nat }
import time
import ./chain { Chain }
import ./charge { Charge, Reach }
import ./deed { Amount, Deed, Entry, Person, Receiver, Split, Title }
import ./fraction { ratio }
import ./holdings { Holdings }

pub const everything = Amount.of_holding(fraction.one())

pub fn part(top: u64, bottom: u64) -> Amount { :of_property(ratio(top, bottom)) }

pub fn equally(people: [Person]) -> Split {
  Split(people.map(person => Receiver { person, weight: Nat.from_u64(1) }))
}

fn entry(day: Int) -> Entry {
  Entry { reference: "R", date: time.Date.from_day_number(day) }
}

pub fn conveys(giver: Person, amount: Amount, to: [Person], day: Int = 1) -> Deed {
  Deed { entry: entry(day), kind: :sale, giver, split: equally(to), amount }
}

pub fn mortgage(reach: Reach) -> Charge {
  Charge { reference: "M", kind: :mortgage, holder: "Banco Sul", reach }
}

// People 0 and 1 start with a half each, on day 0.
pub fn chain_of(deeds: [Deed]) -> Chain {
  Chain(Title { entry: entry(0), owners: equally([0, 1]) }, deeds)
}

// With only five people and a few amounts, generated deeds often meet.
pub const cast_size = 5
pub type Someone = Size where it < cast_size
pub type Offer = all | half_of_theirs | twelfth | sixth | quarter | half
pub data Sketch { giver: Someone, offer: Offer, first: Someone, second: Someone? }

// This is for tests that do much with each deed.
pub type FewSketches = List<Sketch> where it.size <= 16

pub fn sketched(sketches: [Sketch]) -> List<Deed> {
  sketches.map(sketch => {
    amount = match sketch.offer {
      :all => everything
      :half_of_theirs => Amount.of_holding(ratio(1, 2))
      :twelfth => part(1, 12)
      :sixth => part(1, 6)
      :quarter => part(1, 4)
      :half => part(1, 2)
    }

    // The reader refuses a deed to its own giver, or to one person twice.
    var to: List<Person> = [
      if sketch.first == sketch.giver { (sketch.first + 1) % cast_size } else { sketch.first },
    ]
    if sketch.second is some(second) and second != sketch.giver and second != to[0] {
      to.push(second)
    }

    conveys(sketch.giver, amount, to)
  })
}

// Each owner's number and share, as in "1: 2/3".
pub fn shares(held: Holdings) -> List<Text> {
  held.owners().map(person => "{person}: {held.share(person).text()}")
}
