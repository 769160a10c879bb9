// The row of pins under the ribbons. Deeds that are too close to tell apart share one.
import ../rules/numbering { StopNumber }
import ./timeline { Timeline }

// A pin for the stops from `first` to `last`. `room` is how wide its label may be, without
// meeting a neighbor's or the picture's edge.
pub data Pin { key first: StopNumber, last: StopNumber, x: F64, width: F64, room: F64 }

pub fn Pin.count(self) -> Int { @last - @first + 1 }

const least_gap = 24.0

// A long run of close deeds is cut into crowds of about this width, so there's a place to aim at.
const widest_crowd = 90.0

// Returns the pins that are in sight.
pub fn pins(stop_count: Size, line: Timeline) -> List<Pin> {
  var found = List<Pin>(), first: StopNumber = 0
  for last in 0..stop_count {
    (left, right) = (line.stop_x(first), line.stop_x(last))
    gap_after = if last + 1 < stop_count { line.stop_x(last + 1) - right } else { line.width }
    if gap_after < least_gap
        and (right - left < widest_crowd or is_last_of_run(last + 1, stop_count, line)) {
      continue
    }

    gap_before = if first > 0 { left - line.stop_x(first - 1) } else { line.width }
    if right >= 0.0 and left <= line.width {
      margin = min(gap_before, gap_after)
      found.push(Pin {
        first,
        last,
        x: (left + right) / 2.0,
        width: right - left + min(margin - 1.0, 20.0),
        room: min(right - left + margin, min(left + right, 2.0 * line.width - left - right)),
      })
    }

    first = last + 1
  }

  found
}

// Such a stop stays with its crowd, since it has no room for a pin of its own.
fn is_last_of_run(stop: StopNumber, stop_count: Size, line: Timeline) -> Bool {
  stop + 1 == stop_count or line.stop_x(stop + 1) - line.stop_x(stop) >= least_gap
}
