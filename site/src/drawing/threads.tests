import ../charge_model { FewPlannedLines, modeled }
import ../helpers { generated_history, halves_then }
import ../lettering
import ../rules/helpers as sketching { Sketch }
import ./ghosts
import ./labels
import ./shapes
import ./timeline { Timeline, Viewport }

test "any share of any history is drawn inside its holders' ribbons, at its own thickness" (
  sketches: List<Sketch>,
) {
  history = generated_history(sketches)
  whole = lanes.lay_out(history, 400.0)
  for owner in history.owners_at(history.last_stop().number) {
    threads = lay_out(Trace(history, owner.person, history.last_stop().number, 1), history, whole)
    for stop, column in threads.columns {
      expect (
        column.lanes.values().sum(span => span.height) - owner.share.to_float() * whole.thickness
      ).abs() < 0.001
      for person, span in column.lanes {
        lane = whole.columns[stop].lanes[person]
        expect lane.top <= span.top and span.bottom() <= lane.bottom() + 0.001
      }
    }
  }
}

test "any history can be outlined and labeled, with a cross for each break" (
  sketches: List<Sketch>,
) {
  history = generated_history(sketches)
  whole = lanes.lay_out(history, 400.0)
  line = Timeline(history.stops.map(stop => stop.entry.day()), 900.0, Viewport {})
  for event in history.events {
    expect (ghosts.tear(event, whole, line) is none) == event.verdict.is_applied
  }

  var widths = lettering.Widths { names: Map.of(history.names + ["A"], it => (it, 30.0)) }
  for figure in lettering.figures.chars { widths.figures[figure] = 7.0 }
  for stretch in shapes.stretches(history, whole) {
    _ = labels.labels(stretch, "A", history, whole, line, widths)
    if stretch.standing == :on_paper {
      expect not ghosts.claim_line(stretch, whole, line).is_empty()
      continue
    }

    expect not stretch.outline(whole, line).is_empty()
    for stop in stretch.first..=stretch.last {
      expect stretch.share == history.holdings_at(stop).share(stretch.person).text()
    }
  }
}

test "ribbons and threads run straight through charges and releases, and lie as they would without" (
  lines: FewPlannedLines,
) {
  model = modeled(lines)
  (charged, bare) = (halves_then(model.text), halves_then(model.deeds_only))
  (whole, bare_whole) = (lanes.lay_out(charged, 400.0), lanes.lay_out(bare, 400.0))
  last = charged.last_stop()
  owner = charged.owners_at(last.number)[0].person
  threads = lay_out(Trace(charged, owner, last.number, 0), charged, whole)
  bare_threads = lay_out(Trace(bare, owner, bare.last_stop().number, 0), bare, bare_whole)
  for stop in charged.stops {
    (column, bare_stop) = (whole.columns[stop.number], bare.event_at(stop).stop)
    expect column.lanes == bare_whole.columns[bare_stop].lanes
    expect if stop.act is :deed {
      column == bare_whole.columns[bare_stop]
    } else {
      column.flows.is_empty() and column.kept.size == column.lanes.size
    }

    for person, span in bare_threads.columns[bare_stop].lanes {
      thread = threads.columns[stop.number].lanes[person]
      expect (thread.top - span.top).abs() < 0.001 and thread.height == span.height
    }
  }
}
