import ./deed { Deed }
import ./fraction { ratio }
import ./helpers { chain_of, conveys, everything, part }

fn claims_after(deeds: [Deed]) -> List<Text> {
  var claims = Map<Person, Claim>()
  for step in chain_of(deeds).steps { claims = after(claims, step) }
  claims.map((person, owed) => "{person}: {owed.text()}")
}

const oversold = conveys(0, part(3, 4), [2])

expect claims_after([conveys(0, everything, [2])]).is_empty()
expect claims_after([oversold]) == ["2: 3/4"]
expect claims_after([oversold, conveys(2, everything, [3, 4])]) == ["3: 3/8", "4: 3/8"]
expect claims_after([oversold, conveys(2, part(1, 4), [3])]) == ["2: 1/2", "3: 1/4"]
expect claims_after([oversold, conveys(2, part(3, 4), [3])]) == ["3: 3/4"]

test "a claim goes with a part of a real share, but not with a stated one" {
  promised = conveys(0, part(3, 4), [1])
  expect claims_after([promised, conveys(1, :of_holding(ratio(1, 3)), [2])]) == ["1: 1/2", "2: 1/4"]
  expect claims_after([promised, conveys(1, part(1, 2), [2])]) == ["1: 3/4"]
}

test "a stranger's estate is a claim of unknown size" {
  expect claims_after([conveys(4, everything, [2]), conveys(2, everything, [3])]) == ["3: ?"]
}
