import ./timeline { Viewport }

test "every stop has exactly one pin, and pins don't overlap" (gaps: List<u8>) {
  var days: List<Int> = [0]
  for gap in gaps { days.push(days[days.size - 1] + Int(gap % 16).pow(3)) }
  var next = 0, right = 0.0
  for pin in pins(days.size, Timeline(days, 600.0, Viewport {})) {
    expect pin.first == next and pin.x - pin.width / 2.0 >= right
    expect pin.x - pin.room / 2.0 >= 0.0
    (next, right) = (pin.last + 1, pin.x + pin.width / 2.0)
  }

  expect next == days.size
}

test "opening a crowd parts even the deeds of one day" {
  days = [0, 9000, 9000, 9000, 36_000]
  whole = Timeline(days, 900.0, Viewport {})
  expect pins(5, whole).map(pin => pin.count()) == [1, 3, 1]
  expect pins(5, Timeline(days, 900.0, whole.opened_at(1, 3))).map(pin => pin.first) == [1, 2, 3]
}
