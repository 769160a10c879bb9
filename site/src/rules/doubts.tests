import ./deed { Amount, Deed }
import ./fraction { ratio }
import ./helpers { Sketch, chain_of, conveys, everything, part, sketched }

fn causes(deeds: [Deed]) -> List<List<Size>> { examine(chain_of(deeds).steps).map(it => it.causes) }

// Person 0 holds a half, so this is a break.
fn oversold(to: Person) -> Deed { conveys(0, part(3, 4), [to]) }

test "a share that never arrived is followed through every later hand" {
  expect causes([oversold(2), conveys(2, everything, [3]), conveys(3, part(1, 4), [4])])
    == [[], [0], [0]]
}

test "a share that the giver kept is followed through every later hand" {
  expect causes([oversold(2), conveys(0, everything, [3]), conveys(3, part(1, 4), [4])])
    == [[], [0], [0]]
}

test "another branch of the family isn't flagged" {
  expect causes([oversold(2), conveys(1, everything, [3]), conveys(3, part(1, 4), [4])])
    == [[], [], []]
}

test "a receiver can still sell what they hold by other deeds" {
  expect causes([oversold(1), conveys(1, part(1, 2), [2]), conveys(2, everything, [3])])
    == [[], [], []]
}

test "heirs inherit the promise along with the share" {
  deeds = [oversold(1), conveys(1, everything, [2]), conveys(2, part(3, 4), [3])]
  expect causes(deeds) == [[], [0], [0]]
}

test "conveying a part of a share doesn't use up the promise, but conveying all of it does" {
  half = Amount.of_holding(ratio(1, 2))
  expect causes([oversold(1), conveys(1, half, [2]), conveys(1, everything, [3])]) == [[], [0], [0]]
  expect causes([oversold(1), conveys(1, everything, [2]), conveys(1, everything, [3])])
    == [[], [0], []]
}

test "two breaks by one giver are each their own, and a later deed depends on both" {
  expect causes([oversold(2), oversold(3), conveys(0, part(1, 4), [4])]) == [[], [], [0, 1]]
}

test "a deed names both the break whose share was kept and the one whose share never came" {
  deeds = [conveys(1, part(3, 4), [2]), oversold(1), conveys(1, everything, [3])]
  expect causes(deeds).map(it => it.sorted()) == [[], [], [0, 1]]
}

test "a break that reaches a deed by two ways is named once" {
  deeds = [oversold(2), conveys(0, everything, [2]), conveys(2, everything, [3])]
  expect causes(deeds) == [[], [0], [0]]
}

test "a doubt leaves with the share, and doesn't touch one that's bought later" {
  deeds = [
    oversold(2),
    conveys(0, part(1, 2), [3]),
    conveys(1, part(1, 4), [0]),
    conveys(0, everything, [4]),
  ]
  expect causes(deeds) == [[], [0], [], []]
  expect examine(chain_of(deeds).steps).map(it => it.contested)
    == [Set.of([0]), Set.of([3]), Set.of([3]), Set.of([3])]
}

test "breaks by someone with nothing contest all of their next holding, whatever the sizes" {
  deeds = [
    conveys(2, part(1, 100), [3]),
    conveys(2, everything, [3]),
    conveys(0, part(1, 2), [2]),
    conveys(2, part(1, 4), [4]),
    conveys(1, part(1, 4), [2]),
    conveys(2, part(1, 2), [4]),
  ]
  expect causes(deeds) == [[], [], [], [0, 1], [], [0, 1]]
}

// This asks what "depends" means without using the rule: would the deed turn out differently?
test "the first deed that mending a break would change is flagged, or is a break" (
  sketches: List<Sketch>,
) {
  deeds = sketched(sketches)
  steps = chain_of(deeds).steps
  findings = examine(steps)
  for broken, step in steps {
    if step.is_applied or step.held.is_zero() { continue }
    var mended = copy deeds
    mended[broken].amount = everything
    for at, other in chain_of(mended).steps {
      if at <= broken { continue }
      if other.is_applied == steps[at].is_applied and other.amount == steps[at].amount { continue }
      expect not steps[at].is_applied or findings[at].is_flagged()
      break
    }
  }
}
