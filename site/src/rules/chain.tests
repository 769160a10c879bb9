import ./fraction { ratio }
import ./helpers { Sketch, cast_size, chain_of, conveys, everything, part, shares, sketched }

test "an estate is divided, and the shares merge again" {
  chain = chain_of([conveys(0, everything, [2, 3, 4]), conveys(2, part(1, 6), [1])])
  expect shares(chain.after(1)) == ["1: 1/2", "2: 1/6", "3: 1/6", "4: 1/6"]
  expect shares(chain.after(2)) == ["1: 2/3", "3: 1/6", "4: 1/6"]
}

test "a deed for more than its giver held is left unapplied, and not cut down to fit" {
  chain = chain_of([conveys(0, part(2, 3), [2]), conveys(0, part(1, 2), [3])])
  expect chain.steps.map(step => step.is_applied) == [false, true]
  expect shares(chain.after(1)) == ["0: 1/2", "1: 1/2"]
}

test "the estate of someone who holds nothing is a break" {
  expect not chain_of([conveys(4, everything, [2])]).steps[0].is_applied
}

test "deeds are taken by date, and those of one day in the order given" {
  chain = chain_of([
    conveys(3, everything, [4], day: 9),
    conveys(2, everything, [3], day: 9),
    conveys(0, everything, [2], day: 5),
  ])

  expect chain.steps.map(step => (step.deed.giver, step.is_applied))
    == [(0, true), (3, false), (2, true)]
}

test "the chain agrees with a plain list of fractions" (sketches: List<Sketch>) {
  var plain = List.filled_by(cast_size, person => ratio(if person < 2 { 1 } else { 0 }, 2))
  for step in chain_of(sketched(sketches)).steps {
    (giver, receivers) = (step.deed.giver, step.deed.split.receivers)
    amount = match step.deed.amount {
      :of_property(stated) => stated
      :of_holding(stated) => stated.times(plain[giver])
    }

    left = plain[giver].minus(amount)
    expect step.is_applied == (left is not none and not amount.is_zero())
    if left is some(kept) {
      plain[giver] = kept
      each = amount.divided_by(ratio(u64(receivers.size), 1))
      for receiver in receivers { plain[receiver.person] = plain[receiver.person].plus(each) }
    }

    expect List.filled_by(cast_size, person => step.after.share(person)) == plain
    expect fraction.total(plain).is_one()
  }
}
