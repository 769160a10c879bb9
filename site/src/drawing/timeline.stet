// Where days and deeds fall across the picture.
//
// Time runs evenly between stops, and each stop also gets a slot of its own, so that two deeds of
// one day are never on top of each other. Zooming widens the slots until there's room for a label,
// and stretches the time between them.
import time
import ../dates
import ../rules/numbering { StopNumber }

// A place in the history. Several stops can share a day, so it may name one of them.
pub type Spot = on_day(Int) | on_stop(StopNumber)

// `left` is the part of the whole length that's out of sight on the left.
pub data Viewport { zoom: F64 = 1.0, left: F64 = 0.0 }

const lead = 16.0
const closed_slot = 14.0
const open_slot = 96.0
const widest_day = 4.0
const widest_bend = 110.0

pub type Timeline {
  days: List<Int>,  // Each stop's day, in order.
  pub readonly width: F64,
  pub readonly viewport: Viewport,
  pub readonly max_zoom: F64,
  per_day: F64,
  slot: F64,
  length: F64,
}

// A viewport that's out of bounds is brought back within them.
pub fn Timeline.new(days: [Int], width: F64, viewport: Viewport) -> Timeline {
  require not days.is_empty()

  // The tail, after the last deed, has room for the present owners' names.
  tail = min(160.0, width * 0.24)
  room = max(width - lead - tail, 1.0)
  (count, span) = (F64(days.size), F64(days[days.size - 1] - days[0]))
  first_slot = if span == 0.0 { room / (count + 1.0) } else { min(closed_slot, room * 0.4 / count) }
  first_per_day = (room - first_slot * count) / max(span, 1.0)
  max_zoom = max(1.0, max(widest_day / first_per_day, open_slot / first_slot))

  zoom = viewport.zoom.clamp(1.0, max_zoom)
  slot = min(first_slot * zoom, max(first_slot, open_slot))
  per_day = first_per_day * zoom
  length = max(width, lead + span * per_day + count * slot + tail)
  left = if zoom == 1.0 { 0.0 } else { viewport.left.clamp(0.0, 1.0 - width / length) }
  Timeline { days, width, viewport: Viewport { zoom, left }, max_zoom, per_day, slot, length }
}

fn Timeline.x_at(self, days_in: F64, slots: F64) -> F64 {
  lead + days_in * @per_day + slots * @slot - @viewport.left * @length
}

pub fn Timeline.end_x(self) -> F64 { (1.0 - @viewport.left) * @length }

// The part of the whole length that's in sight.
pub fn Timeline.shown_part(self) -> F64 { @width / @length }

// Where a stop has taken effect, which is the right side of its slot.
pub fn Timeline.stop_x(self, stop: StopNumber) -> F64 {
  @x_at(F64(@days[stop] - @days[0]), F64(stop + 1))
}

// The ribbons bend on the way to a stop, and borrow some of any quiet time before it.
pub fn Timeline.bend_width(self, stop: StopNumber) -> F64 {
  if not 0 < stop < @days.size { return 0.0 }
  min((@stop_x(stop) - @stop_x(stop - 1)) * 0.62, widest_bend)
}

pub fn Timeline.bend_x(self, stop: StopNumber) -> F64 { @stop_x(stop) - @bend_width(stop) }

// Where the holdings that a stop left begin to change.
pub fn Timeline.rest_end_x(self, stop: StopNumber) -> F64 {
  if stop + 1 < @days.size { @bend_x(stop + 1) } else { @end_x() }
}

// A day before the title or long after the last deed is kept just inside the picture's ends.
pub fn Timeline.x_of(self, spot: Spot) -> F64 {
  match spot {
    :on_stop(stop) => @stop_x(stop)
    :on_day(day) => {
      x = @x_at(F64(day - @days[0]), F64(@days.partition_point(it => it <= day)))
      x.clamp(@x_at(0.0, 0.0) - lead / 2.0, max(@end_x() - lead / 2.0, @x_at(0.0, 0.0)))
    }
  }
}

// Splits the distance to `x` into the days and the slots that it takes to get there.
fn Timeline.locate(self, x: F64) -> (F64, F64) {
  for stop, day in @days {
    start = @stop_x(stop) - @slot
    days_in = F64(day - @days[0])
    if x < start { return (days_in - (start - x) / @per_day, F64(stop)) }
    if x <= start + @slot { return (days_in, F64(stop) + (x - start) / @slot) }
  }

  ((x - @x_at(0.0, F64(@days.size))) / @per_day, F64(@days.size))
}

// What's drawn at `x`. Anything beyond the ends counts as the first or the last stop.
pub fn Timeline.spot_at(self, x: F64) -> Spot {
  (days_in, slots) = @locate(x)
  stop = StopNumber(slots.ceil().to_int_clamped(1, @days.size) - 1)
  day = @days[0] + days_in.round().to_int_clamped(0, @days[@days.size - 1] - @days[0])
  if day <= @days[stop] or stop + 1 == @days.size { return :on_stop(stop) }
  if day == @days[stop + 1] { :on_day(day - 1) } else { :on_day(day) }
}

fn Timeline.at_zoom(self, zoom: F64) -> Timeline { Timeline(@days, @width, Viewport { zoom }) }

// The viewport after sliding the picture `dx` pixels to the right.
pub fn Timeline.panned(self, dx: F64) -> Viewport {
  Timeline(@days, @width, Viewport { ..@viewport, left: @viewport.left - dx / @length }).viewport
}

// The viewport after zooming by `factor`, with what's at `x` staying there.
pub fn Timeline.zoomed(self, factor: F64, x: F64) -> Viewport {
  (days_in, slots) = @locate(x)
  next = @at_zoom(@viewport.zoom * factor)
  next.panned(x - next.x_at(days_in, slots))
}

// A viewport in which the stops from `first` to `last` are in the middle, and further apart.
pub fn Timeline.opened_at(self, first: StopNumber, last: StopNumber) -> Viewport {
  var next = @at_zoom(@viewport.zoom * 2.0)
  while next.viewport.zoom < @max_zoom and next.stop_x(last) - next.stop_x(first) < @width * 0.45 {
    next = @at_zoom(next.viewport.zoom * 1.2)
  }

  next.panned((@width - next.stop_x(first) - next.stop_x(last)) / 2.0)
}

// A viewport in which `spot` can be seen, which is this one if it already can.
pub fn Timeline.showing(self, spot: Spot) -> Viewport {
  x = @x_of(spot)
  if lead <= x <= @width - lead { @viewport } else { @panned(@width / 2.0 - x) }
}

// A viewport part of the way from one to another. Whatever is in the middle of `to` goes straight
// there from wherever it is in `from`.
pub fn Timeline.between(self, from: Viewport, to: Viewport, progress: F64) -> Viewport {
  (days_in, slots) = Timeline(@days, @width, to).locate(@width / 2.0)
  start_x = Timeline(@days, @width, from).x_at(days_in, slots)
  next = @at_zoom(from.zoom * (to.zoom / from.zoom).pow(progress))
  next.panned(start_x + (@width / 2.0 - start_x) * progress - next.x_at(days_in, slots))
}

pub data Tick { key day: Int, x: F64, label: Text }

const year_spacing = 44.0
const month_spacing = 64.0

const month_steps: List<Int> = [
  1, 3, 6, 12, 24, 60, 120, 240, 600, 1200, 2400, 6000, 12_000, 60_000,
]

// The years, or the months, that are in sight.
pub fn Timeline.ticks(self) -> List<Tick> {
  step = month_steps.first_where(
    months => F64(months) * 30.0 * @per_day
      >= if months < 12 { month_spacing } else { year_spacing }
  ) else return []
  (first, last) = (dates.date_of(@day_at(0.0)), dates.date_of(@day_at(@width)))
  var ticks = List<Tick>()
  for index in (first.year * 12 + first.month - 1) / step
      ..=(last.year * 12 + last.month - 1) / step {
    date = time.Date.of(index * step / 12, index * step % 12 + 1, 1) else continue
    day = date.day_number()
    x = @x_at(F64(day - @days[0]), F64(@days.partition_point(it => it < day)))
    label = if step < 12 { "{dates.month_name(date)} {date.year}" } else { "{date.year}" }
    if lead <= x <= @width - lead { ticks.push(Tick { day, x, label }) }
  }

  ticks
}

fn Timeline.day_at(self, x: F64) -> Int {
  match @spot_at(x) {
    :on_day(day) => day
    :on_stop(stop) => @days[stop]
  }
}
