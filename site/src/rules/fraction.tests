type Denominator = u16 where it > 0

expect ratio(6, 8).text() == "3/4"
expect ratio(5, 5).text() == "1"
expect ratio(0, 7).text() == "0"
expect ratio(1, 2).plus(ratio(1, 3)) == ratio(5, 6)
expect ratio(1, 2).minus(ratio(1, 3)) == ratio(1, 6)
expect ratio(1, 3).minus(ratio(1, 2)) is none
expect ratio(2, 3).times(ratio(3, 8)) == ratio(1, 4)
expect ratio(1, 4).divided_by(ratio(3, 8)) == ratio(2, 3)
expect total([ratio(1, 3), ratio(1, 3), ratio(1, 3)]).is_one()

test "a rounded figure says that it's rounded" {
  expect ratio(1, 8).percent() == "12.5%"
  expect ratio(1, 16).percent() == "6.25%"
  expect one().percent() == "100%"
  expect ratio(2, 3).percent() == "≈66.67%"
  expect ratio(1, 2000).percent() == "0.05%"
  expect ratio(1, 1_000_000).percent() == "≈0%"
}

test "equal fractions are written the same way" (top: u16, bottom: Denominator, by: Denominator) {
  expect ratio(u64(top) * by, u64(bottom) * by) == ratio(top, bottom)
}

test "a fraction stays exact beyond 64 bits" {
  var share = one()
  for _ in 0..30 { share = share.times(ratio(1, 7)) }
  expect share.text() == "1/22539340290692258087863249"
}
