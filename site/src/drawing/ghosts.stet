// The dashed lines of deeds that were left unapplied, and of those who own on paper only.
import ../history { Event }
import ./lanes { Layout, Span }
import ./shapes { Stretch }
import ./timeline { Timeline }

// The line of someone who owns on paper only.
pub fn claim_line(stretch: Stretch, layout: Layout, line: Timeline) -> Text {
  var points = List<(F64, F64)>()
  for stop in stretch.first..=stretch.last {
    if stop > 0 and layout.columns[stop - 1].place(stretch.person) is some(before) {
      points.push((line.bend_x(stop), before.middle()))
    }

    y = layout.columns[stop].ghosts[stretch.person].top
    points += [(line.stop_x(stop), y), (line.rest_end_x(stop), y)]
  }

  shapes.curve(points)
}

// The lines from an unapplied deed's giver toward its receivers, and where it's crossed out.
pub data Tear { x: F64, y: F64, lines: List<Text> }

pub fn tear(event: Event, layout: Layout, line: Timeline) -> Tear? {
  if event.verdict.is_applied { return none }
  targets = event.split.people().filter_map(person => layout.columns[event.stop].place(person))

  // A cross on a ribbon would seem to be about its owner, so it goes on a dashed line if it can.
  crossed = try (targets.first_where(target => target.height == 0.0) else targets.first())

  // A giver who holds nothing has no ribbon for the deed to start from.
  source = layout.columns[event.stop - 1].place(try event.giver)
    else Span { top: crossed.top, height: 0.0 }
  (start_x, x) = (line.bend_x(event.stop), line.stop_x(event.stop))
  start_y = nearest_edge(source, crossed.middle())
  lines =
    targets.map(target => shapes.curve([(start_x, start_y), (x, nearest_edge(target, start_y))]))
  Tear { x, y: nearest_edge(crossed, start_y), lines }
}

fn nearest_edge(span: Span, y: F64) -> F64 { y.clamp(span.top, span.bottom()) }
