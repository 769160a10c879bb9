import ./deed { Receiver }
import ./fraction { ratio }
import ./helpers { shares }

fn split(weights: [(Person, u64)]) -> Split {
  Split(weights.map(((person, weight)) => Receiver { person, weight: Nat.from_u64(weight) }))
}

test "a title is divided by its weights" {
  expect shares(Holdings(split([(0, 2), (1, 1), (3, 1)]))) == ["0: 1/2", "1: 1/4", "3: 1/4"]
}

test "a conveyance merges with what a receiver already holds" {
  before = Holdings(split([(0, 2), (1, 1)]))
  after = before.after(0, ratio(1, 2), split([(1, 1), (2, 4)])) else panic("two thirds is enough")
  expect shares(after) == ["0: 1/6", "1: 13/30", "2: 2/5"]
}

test "a giver can convey exactly what they hold, and no more" {
  before = Holdings(split([(0, 1), (1, 2)]))
  expect before.after(0, ratio(1, 3), split([(2, 1)])).map(it => shares(it)) == ["1: 2/3", "2: 1/3"]
  expect before.after(0, ratio(333_334, 1_000_000), split([(2, 1)])) is none
  expect before.after(7, ratio(1, 1000), split([(2, 1)])) is none
}
