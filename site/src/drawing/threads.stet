// Lays out a traced share as thinner ribbons, inside those of the people that it passed through.
import ../history { History }
import ../rules/deed { Person }
import ../rules/numbering { StopNumber }
import ../tracing { Trace }
import ./lanes { Column, Layout, Span }

pub fn lay_out(traced: Trace, history: History, whole: Layout) -> Layout {
  // This works backward, so that each thread lies toward the side on which it's going to leave.
  var columns = List.filled(traced.passages.size, Column {})
  for stop in reverse 0..columns.size {
    for person, amount in traced.passages[stop].carried {
      lane = whole.columns[stop].lanes[person]
      height = min(amount.to_float() * whole.thickness, lane.height)
      middle = way_out(person, stop + 1, traced, whole, columns) else lane.middle()
      top = (middle - height / 2.0).clamp(lane.top, max(lane.bottom() - height, lane.top))
      columns[stop].lanes[person] = Span { top, height }
    }
  }

  for stop in 1..columns.size {
    before = copy columns[stop - 1]
    gains = traced.passages[stop].brought.map(
      (person, amount) => (person, amount.to_float() * whole.thickness)
    )
    columns[stop].connect(before, history.deed_at(history.stops[stop])?.giver, gains, whole.ranks)
  }

  Layout { ..whole, columns }
}

// The height at which a person's thread should meet the next stop, if the trace goes that far.
fn way_out(
  person: Person,
  next: StopNumber,
  traced: Trace,
  whole: Layout,
  columns: [Column],
) -> F64? {
  if (try columns.get(next)).lanes.get(person) is some(thread)
      and whole.columns[next].kept.get(person) is some(bend) {
    return thread.middle() + bend.from.middle() - bend.to.middle()
  }

  leaving =
    whole.columns[next].flows.filter(flow => traced.passages[next].brought.has(flow.receiver))
  if leaving.is_empty() { return none }
  leaving.sum(flow => flow.bend.from.middle()) / F64(leaving.size)
}
