// These are 1970, three days of 1980 with two deeds on the last, and 2070.
const days: List<Int> = [0, 3700, 3701, 3702, 3702, 36_525]

fn at(viewport: Viewport) -> Timeline { Timeline(days, 1000.0, viewport) }
fn is_near(a: F64, b: F64) -> Bool { (a - b).abs() < 0.01 }

test "the whole history fits at first, and no two stops share a place" (
  gaps: List<u16>,
  width: u8,
) {
  var any_days: List<Int> = [-20_000]
  for gap in gaps {
    any_days.push(any_days[any_days.size - 1] + gap % 4 * (gap / 8))
  }

  line = Timeline(any_days, 280.0 + F64(width) * 8.0, Viewport {})
  expect line.stop_x(0) > 0.0 and is_near(line.end_x(), line.width)
  for stop in 1..any_days.size {
    expect line.stop_x(stop - 1) < line.bend_x(stop) < line.stop_x(stop) < line.width
    expect line.spot_at(line.stop_x(stop) - 0.001) == :on_stop(stop)
  }
}

test "a day is found where it's drawn" {
  line = at(Viewport { zoom: each(1.0, 7.0, 200.0), left: 0.1 })
  spot = Spot.on_day(each(1, 3699, 3703, 20_000, 36_524))
  expect line.spot_at(line.x_of(spot)) == spot
}

test "a day with deeds is drawn after the last of them" {
  line = at(Viewport {})
  expect line.x_of(:on_day(3702)) == line.stop_x(4)
}

test "beyond the ends are the first and last stops" {
  line = at(Viewport {})
  expect line.spot_at(-500.0) == :on_stop(0) and line.spot_at(5000.0) == :on_stop(5)
  expect 0.0 < line.x_of(:on_day(-90_000)) < line.stop_x(0)
  expect line.stop_x(5) < line.x_of(:on_day(90_000)) < 1000.0
}

test "zooming keeps what's under the pointer, and opens a crowded year" {
  before = at(Viewport {})
  after = at(before.zoomed(8.0, before.stop_x(3)))
  expect is_near(after.stop_x(3), before.stop_x(3))
  expect is_near(before.stop_x(4) - before.stop_x(3), 14.0)
  expect is_near(after.stop_x(4) - after.stop_x(3), 96.0)
  expect after.zoomed(0.01, 700.0) == Viewport {}
}

test "the picture can't be dragged out of sight" {
  line = at(Viewport { zoom: 5.0, left: 0.3 })
  expect line.panned(1e9).left == 0.0
  expect is_near(at(line.panned(-1e9)).end_x(), 1000.0)
  expect is_near(at(line.panned(-40.0)).stop_x(2), line.stop_x(2) - 40.0)
}

test "opening a crowd puts it in the middle" {
  line = at(at(Viewport {}).opened_at(1, 4))
  expect is_near(line.stop_x(1) + line.stop_x(4), 1000.0)
}

test "ticks go from decades to months" {
  whole = at(Viewport {})
  expect whole.ticks().map(tick => tick.label)[..3] == ["1970", "1980", "1990"]
  expect whole.ticks()[1].x < whole.stop_x(1) and whole.stop_x(4) < whole.ticks()[2].x
  close = at(whole.opened_at(1, 4))
  expect close.ticks().map(tick => tick.label).has("Feb 1980")
}
