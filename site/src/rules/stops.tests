import ./helpers { chain_of, conveys, everything }

test "a deed counts from its own day" {
  chain = chain_of([conveys(0, everything, [2], day: 5), conveys(1, everything, [2], day: 5)])
  expect [-1, 0, 4, 5, 99_999].map(day => latest_on(merge(chain, []), chain, day))
    == [none, 0, 0, 2, 2]
}
