import ./deed { Deed }
import ./doubts
import ./fraction { ratio }
import ./helpers { Sketch, cast_size, chain_of, conveys, everything, part, sketched }

fn claims_after(deeds: [Deed]) -> List<Text> {
  var claims = Map<Person, Claim>()
  for step in chain_of(deeds).steps { claims = after(claims, step) }
  claims.map((person, owed) => "{person}: {owed.text()}")
}

const oversold = conveys(0, part(3, 4), [2])

expect claims_after([conveys(0, everything, [2])]).is_empty()
expect claims_after([oversold]) == ["2: 3/4"]
expect claims_after([oversold, conveys(2, everything, [3, 4])]) == ["3: 3/8", "4: 3/8"]
expect claims_after([oversold, conveys(2, part(1, 4), [3])]) == ["2: 1/2", "3: 1/4"]
expect claims_after([oversold, conveys(2, part(3, 4), [3])]) == ["3: 3/4"]
expect claims_after([oversold, conveys(2, part(7, 8), [3])]) == ["3: 7/8"]
expect claims_after([oversold, conveys(1, part(2, 3), [2])]) == ["2: 17/12"]

test "a claim goes with a part of a real share, but not with a stated one" {
  promised = conveys(0, part(3, 4), [1])
  expect claims_after([promised, conveys(1, :of_holding(ratio(1, 3)), [2])]) == ["1: 1/2", "2: 1/4"]
  expect claims_after([promised, conveys(1, part(1, 2), [2])]) == ["1: 3/4"]
}

test "a break for a part of a share passes on that part of the claim" {
  half = deed.Amount.of_holding(ratio(1, 2))
  expect claims_after([oversold, conveys(2, half, [3])]) == ["2: 3/8", "3: 3/8"]
}

test "a claim of unknown size stays so when a stated share of it is sold" {
  deeds = [conveys(4, everything, [2]), conveys(2, part(1, 4), [3])]
  expect claims_after(deeds) == ["2: ?", "3: 1/4"]
}

test "a stranger's estate is a claim of unknown size" {
  expect claims_after([conveys(4, everything, [2]), conveys(2, everything, [3])]) == ["3: ?"]
}

fn size_of(claims: Claims, person: Person) -> Fraction? {
  owed = claims.get(person) else return fraction.zero()
  :sized(size) = owed else return none
  size
}

fn total_of(claims: Claims) -> Fraction? {
  var total = fraction.zero()
  for person, _ in claims { total = total.plus(try size_of(claims, person)) }
  total
}

test "only a break makes a claim, and only a break or a flagged deed moves one" (
  sketches: List<Sketch>,
) {
  steps = chain_of(sketched(sketches)).steps
  var claims = Map<Person, Claim>()
  for at, finding in doubts.examine(steps) {
    (step, before) = (steps[at], claims)
    claims = after(claims, step)
    expect claims.all((_, owed) => owed != :sized(fraction.zero()))
    for person in 0..cast_size {
      if person == step.deed.giver or step.deed.split.people().has(person) { continue }
      expect claims.get(person) == before.get(person)
    }

    if step.is_applied {
      expect total_of(claims) == total_of(before)
      expect finding.is_flagged() or claims == before
      continue
    }

    // A break's receivers are each left with a claim, which has grown by their portion at least.
    for (person, portion) in step.deed.split.portions(step.amount) {
      expect claims.has(person)
      if size_of(before, person) is some(earlier) and size_of(claims, person) is some(later) {
        expect not earlier.plus(portion).exceeds(later)
        expect step.deed.amount.is_relative() or later == earlier.plus(portion)
      }
    }
  }
}
