import ./deed { Deed }
import ./fraction { ratio }
import ./helpers {
  FewSketches, Sketch, Someone, cast_size, chain_of, conveys, everything, part, sketched,
}

fn behind(deeds: [Deed], person: Person) -> List<Size> {
  deeds_behind(chain_of(deeds).steps, deeds.size, person)
}

test "a merged share goes back along both of its branches, and no other" {
  deeds = [
    conveys(0, everything, [2, 3]),
    conveys(1, everything, [4]),
    conveys(2, everything, [4]),
    conveys(3, part(1, 8), [0]),
  ]
  expect behind(deeds, 4) == [2, 1, 0]
  expect behind(deeds, 0) == [3, 0]
  expect behind(deeds, 1).is_empty()
}

test "a sale that made the share smaller counts, but not one after it was passed on" {
  expect behind(
    [conveys(0, part(1, 8), [1]), conveys(0, part(1, 8), [2]), conveys(0, part(1, 8), [3])],
    2,
  ) == [1, 0]
}

test "a share that was sold off isn't behind one that's bought later" {
  deeds = [conveys(0, part(1, 4), [2]), conveys(2, everything, [3]), conveys(1, part(1, 4), [2])]
  expect behind(deeds, 2) == [2]
}

test "a break is behind the share that its giver kept, but not one from before or after" {
  deeds = [
    conveys(0, part(1, 8), [2]),
    conveys(0, part(3, 4), [4]),
    conveys(0, everything, [3]),
    conveys(1, part(1, 8), [0]),
  ]
  expect behind(deeds, 3) == [2, 1, 0]
  expect behind(deeds, 2) == [0]
  expect behind(deeds, 0) == [3]
}

test "a part of a merged share comes from its sources in proportion" {
  chain = chain_of([conveys(0, part(1, 4), [1]), conveys(1, part(3, 8), [2])])
  traced = passages(chain, 2, 2)
  expect traced[1].brought.map((person, amount) => (person, amount)) == [(1, ratio(1, 8))]
  expect (traced[0].carried[0], traced[0].carried[1]) == (ratio(1, 8), ratio(1, 4))
}

test "all of a share is found at every step, in hands that held it" (
  sketches: List<Sketch>,
  person: Someone,
) {
  chain = chain_of(sketched(sketches))
  share = chain.after(sketches.size).share(person)
  listed = deeds_behind(chain.steps, sketches.size, person)
  traced = passages(chain, sketches.size, person)
  for count, passage in traced {
    expect fraction.total(passage.carried.values()) == share
    expect passage.carried.all(
      (holder, amount) => not amount.exceeds(chain.after(count).share(holder))
    )
    if count == 0 { continue }
    step = chain.steps[count - 1]
    giver = step.deed.giver
    is_involved = if step.is_applied {
      not passage.brought.is_empty() or passage.carried.has(giver)
    } else if chain.steps[count - 1..].find_where(it => it.after.has_share(giver)) is some(wait) {
      traced[count + wait].carried.has(giver)
    } else {
      giver == person
    }

    expect listed.has(count - 1) == is_involved
  }
}

// Dyes what one deed conveys, and lets the dye run forward through the later deeds.
fn dyed_by(chain: Chain, position: Size) -> List<Fraction> {
  var dyed = List.filled(cast_size, fraction.zero())
  for at, step in chain.steps {
    if at < position or not step.is_applied { continue }
    giver = step.deed.giver
    moved = if at == position {
      step.amount
    } else {
      dyed[giver].times(step.amount).divided_by(step.held)
    }

    dyed[giver] = dyed[giver].minus(moved) else fraction.zero()
    for receiver in step.deed.split.receivers {
      portion = Fraction(receiver.weight, step.deed.split.total_weight)
      dyed[receiver.person] = dyed[receiver.person].plus(moved.times(portion))
    }
  }

  dyed
}

test "what a deed accounts for, traced back, is what reaches the owner going forward" (
  sketches: FewSketches,
) {
  chain = chain_of(sketched(sketches))
  for person in 0..cast_size {
    traced = passages(chain, sketches.size, person)
    for position, step in chain.steps {
      expected = if step.is_applied { dyed_by(chain, position)[person] } else { fraction.zero() }
      expect fraction.total(traced[position + 1].brought.values()) == expected
    }
  }
}
