// Who holds what at one moment. This is the only file that can move a share.
import big { Nat }
import ./deed { Person, Split, weight_among }
import ./fraction { Fraction }

part holdings_lemmas

// The property is cut into `whole` equal parts, and each person holds some number of them.
pub type Holdings { parts: List<Nat>, pub readonly whole: Nat }
  // The shares always total one whole property.
  claim @parts.sum(held => held.value()) == @whole.value()
  claim @whole.value() > 0

// A person's share is parts_of(person) / all_parts().
pub spec fn Holdings.parts_of(self, person: Int) -> Int {
  if 0 <= person < @parts.size { @parts[person].value() } else { 0 }
}

pub spec fn Holdings.all_parts(self) -> Int { @whole.value() }

pub spec fn Holdings.covers(self, giver: Int, amount: Fraction) -> Bool {
  amount.top() * @all_parts() <= @parts_of(giver) * amount.bottom()
}

// The holdings that a title starts with.
pub fn Holdings.new(owners: Split) -> Holdings {
  claim result.all_parts() == owners.total_weight.value()
  claim every person: Person {
    result.parts_of(person) == weight_among(owners.receivers, person)
  }

  var parts = List<Nat>()
  hand_out(edit parts, owners, Nat.from_u64(1))
  Holdings { parts, whole: owners.total_weight }
}

pub fn Holdings.share(self, person: Person) -> Fraction {
  claim result.equals(@parts_of(person), @all_parts())

  if person < @parts.size { Fraction(@parts[person], @whole) } else { Fraction(Nat.zero(), @whole) }
}

// A person's share is this many parts of `whole`.
pub fn Holdings.numerator(self, person: Person) -> Nat {
  claim result.value() == @parts_of(person)

  if person < @parts.size { @parts[person] } else { Nat.zero() }
}

// The same shares, with the property cut into as few parts as they allow.
pub fn Holdings.in_lowest_terms(self) -> Holdings {
  claim every person: Person {
    result.parts_of(person) * @all_parts() == @parts_of(person) * result.all_parts()
  }

  // The library's gcd isn't proved, so it only proposes a divisor.
  var common = @whole
  for held in @parts { common = common.gcd(held) }
  whole = fraction.exact_quotient(@whole, common) else return self
  parts = joined(@parts, common) else return self
  Holdings { parts, whole }
}

pub fn Holdings.has_share(self, person: Person) -> Bool {
  claim result == (@parts_of(person) > 0)

  person < @parts.size and not @parts[person].is_zero()
}

// Everyone who holds something.
pub fn Holdings.owners(self) -> List<Person> {
  claim every person: Person { result.has(person) == (@parts_of(person) > 0) }
  claim every later, person in result {
    every earlier in 0..later { result[earlier] < person }
  }

  claim result.sum(person => @parts_of(person)) == @all_parts()

  var owners = List<Person>()
  for person in 0..@parts.size {
    invariant owners.sum(owner => @parts_of(owner)) == count_all(@parts[..person])

    if @has_share(person) { owners.push(person) }
  }

  owners
}

// The same people, from the largest share to the smallest.
pub fn Holdings.owners_by_share(self) -> List<Person> {
  claim every person: Person { result.has(person) == (@parts_of(person) > 0) }
  claim every later, person in result {
    every earlier in 0..later { result[earlier] != person }
  }

  claim result.sum(person => @parts_of(person)) == @all_parts()
  claim every at in 1..result.size { @parts_of(result[at - 1]) >= @parts_of(result[at]) }

  var owners = @owners()
  owners.sort_with((a, b) => @parts[a].compare(@parts[b]) > 0)
  owners
}

// Says that `after` is `before` with `amount` taken from the giver and divided by the split.
pub spec fn is_moved(
  before: Holdings,
  after: Holdings,
  giver: Int,
  amount: Fraction,
  split: Split,
) -> Bool {
  every person: Person { is_moved_for(person, before, after, giver, amount, split) }
}

// This is  share after - share before == amount * net weight / total weight,  multiplied across.
pub spec fn is_moved_for(
  person: Int,
  before: Holdings,
  after: Holdings,
  giver: Int,
  amount: Fraction,
  split: Split,
) -> Bool {
  (after.parts_of(person) * before.all_parts() - before.parts_of(person) * after.all_parts())
      * amount.bottom() * split.total_weight.value()
    == amount.top() * net_weight(person, giver, split) * before.all_parts() * after.all_parts()
}

// A receiver gains by their weight, the giver loses all of the weight, and anyone else has none.
pub spec fn net_weight(person: Int, giver: Int, split: Split) -> Int {
  weight_among(split.receivers, person)
    - if person == giver { split.total_weight.value() } else { 0 }
}

pub spec fn only_giver_loses(before: Holdings, after: Holdings, giver: Int) -> Bool {
  every person: Person {
    person == giver
      or after.parts_of(person) * before.all_parts() >= before.parts_of(person) * after.all_parts()
  }
}

// Returns the holdings after a conveyance, or none if the giver holds less than `amount`.
pub fn Holdings.after(self, giver: Person, amount: Fraction, split: Split) -> Holdings? {
  claim (result is not none) == @covers(giver, amount)
  claim if result is some(after) { is_moved(self, after, giver, amount, split) }
  claim if result is some(after) { only_giver_loses(self, after, giver) }

  // Each unit of weight is worth this many of today's parts. Cutting every part into its
  // denominator makes that a whole number.
  worth = Fraction(amount.numerator.mul(@whole), amount.denominator.mul(split.total_weight))
  proof covered_after_cutting(
    @parts_of(giver),
    @all_parts(),
    amount,
    split.total_weight.value(),
    worth,
  )
  var parts = cut(@parts, worth.denominator)
  make_room(edit parts, giver)
  parts[giver] = try parts[giver].checked_sub(worth.numerator.mul(split.total_weight))
  hand_out(edit parts, split, worth.numerator)
  after = Holdings { parts, whole: @whole.mul(worth.denominator) }
  proof moved_after_cutting(self, after, giver, amount, split, worth)
  after
}

spec fn count_of(parts: [Nat], person: Int) -> Int {
  if 0 <= person < parts.size { parts[person].value() } else { 0 }
}

spec fn count_all(parts: [Nat]) -> Int { parts.sum(held => held.value()) }

fn cut(parts: [Nat], pieces: Nat) -> List<Nat> {
  claim count_all(result) == count_all(parts) * pieces.value()
  claim every person: Person {
    count_of(result, person) == count_of(parts, person) * pieces.value()
  }

  var smaller = List<Nat>()
  for at, held in parts {
    invariant smaller.size == at and count_all(smaller) == count_all(parts[..at]) * pieces.value()

    smaller.push(held.mul(pieces))
  }

  smaller
}

// Undoes a cut, unless someone's parts can't be put together that many at a time.
fn joined(parts: [Nat], pieces: Nat) -> List<Nat>? {
  claim if result is some(larger) { count_all(larger) * pieces.value() == count_all(parts) }
  claim if result is some(larger) {
    every person: Person {
      count_of(larger, person) * pieces.value() == count_of(parts, person)
    }
  }

  var larger = List<Nat>()
  for at, held in parts {
    invariant larger.size == at and count_all(larger) * pieces.value() == count_all(parts[..at])

    larger.push(try fraction.exact_quotient(held, pieces))
  }

  larger
}

fn make_room(edit parts: List<Nat>, person: Person) {
  claim person < parts.size
  claim count_all(parts) == count_all(old parts)
  claim every anyone: Person { count_of(parts, anyone) == count_of(old parts, anyone) }

  while parts.size <= person { parts.push(Nat.from_u64(0)) }
}

// Gives each receiver `each` parts for every unit of their weight.
fn hand_out(edit parts: List<Nat>, split: Split, each: Nat) {
  claim count_all(parts) == count_all(old parts) + each.value() * split.total_weight.value()
  claim every person: Person {
    count_of(parts, person)
      == count_of(old parts, person) + each.value() * weight_among(split.receivers, person)
  }

  for at, receiver in split.receivers {
    invariant count_all(parts)
      == count_all(old parts) + each.value() * split.receivers[..at].sum(it => it.weight.value())
    invariant every person: Person {
      count_of(parts, person)
        == count_of(old parts, person) + each.value() * weight_among(split.receivers[..at], person)
    }

    make_room(edit parts, receiver.person)
    parts[receiver.person] = parts[receiver.person].add(each.mul(receiver.weight))
  }
}
