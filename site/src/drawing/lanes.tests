import ../helpers { farm, history_of, person_named }
import ../samples { Sample }

fn is_near(a: F64, b: F64) -> Bool { (a - b).abs() < 0.001 }

// Says that the pieces fill a lane, with no gap and no overlap.
fn fills(lane: Span, pieces: [Span]) -> Bool {
  var top = lane.top
  for piece in pieces.sorted_by(it => it.top) {
    if not is_near(piece.top, top) { return false }
    top = piece.bottom()
  }

  is_near(top, lane.bottom())
}

test "a ribbon is as thick as its share" {
  layout = lay_out(farm(), 500.0)
  lanes = layout.columns[4].lanes
  expect is_near(lanes[person_named(farm(), "Antônio Prado")].height, layout.thickness * 5.0 / 24.0)
  expect is_near(lanes[person_named(farm(), "Clara Prado")].height, layout.thickness / 3.0)
}

test "ribbons stay apart and inside the picture, and total the same thickness" {
  layout = lay_out(history_of(each(Sample.all).text), 500.0)
  for column in layout.columns {
    var bottom = 0.0, total = 0.0
    for _, lane in column.lanes {
      expect lane.top > bottom
      bottom = lane.bottom()
      total += lane.height
    }

    expect bottom < 500.0 and is_near(total, layout.thickness)
  }
}

test "what leaves each ribbon and what joins it fit exactly" {
  columns = lay_out(history_of(each(Sample.all).text), 500.0).columns
  for stop in 1..columns.size {
    column = columns[stop]
    for person, lane in columns[stop - 1].lanes {
      var leaving = column.flows.filter(flow => flow.giver == person).map(flow => flow.bend.from)
      if column.kept.get(person) is some(bend) { leaving.push(bend.from) }
      expect fills(lane, leaving)
    }

    for person, lane in column.lanes {
      var joining = column.flows.filter(flow => flow.receiver == person).map(flow => flow.bend.to)
      if column.kept.get(person) is some(bend) { joining.push(bend.to) }
      expect fills(lane, joining)
    }
  }
}

test "nothing flows at a break" { expect lay_out(farm(), 500.0).columns[6].flows.is_empty() }
