// Where each owner's ribbon lies from top to bottom, after each event.
import ../history { Event, History }
import ../rules/deed { Person }
import ./stacking { Wish }

pub data Span { top: F64, height: F64 }

pub fn Span.bottom(self) -> F64 { @top + @height }
pub fn Span.middle(self) -> F64 { @top + @height / 2.0 }

// A strip that bends from one span to another across an event.
pub data Bend { from: Span, to: Span }

// What one receiver gets from a deed.
pub data Flow { giver: Person, receiver: Person, bend: Bend }

// One event's part of the picture.
pub data Column {
  lanes: Map<Person, Span>,  // Each ribbon, once the event has taken effect.
  kept: Map<Person, Bend>,   // What each owner carries across the event.
  flows: List<Flow>,
}

// `thickness` is that of the whole property.
pub data Layout { thickness: F64, columns: List<Column> }

const widest_gap = 15.0

pub fn lay_out(history: History, height: F64) -> Layout {
  ranks = ranks_of(history)
  rows = history.events.map(
    event => history.after(event.number).owners().sorted_by(person => ranks[person])
  )
  most_rows = F64(rows.map(people => people.size).max() else 1)
  gap = min(widest_gap, height * 0.36 / (most_rows + 1.0))
  thickness = min(height * 0.7, height - gap * (most_rows + 1.0))

  var columns = List<Column>()
  for event in history.events {
    before = columns.last()?.lanes else Map<Person, Span>()
    people = rows[event.number]
    held = history.after(event.number)
    wishes = people.map(person => {
      size = held.share(person).to_float() * thickness
      wish(person, size, event, before, ranks, thickness)
        else Wish { middle: height / 2.0, height: size, weight: 1.0 }
    })

    var lanes = Map<Person, Span>()
    for at, top in stacking.stack(wishes, gap, height) {
      lanes[people[at]] = Span { top, height: wishes[at].height }
    }

    column = connect(before, lanes, event, ranks, thickness)
    columns.push(column)
  }

  Layout { thickness, columns }
}

// A bystander's ribbon would much rather run straight on. A giver or a receiver keeps the edge
// that's away from the other, and a newcomer peels off the bottom of the giver's ribbon.
fn wish(
  person: Person,
  size: F64,
  event: Event,
  before: Map<Person, Span>,
  ranks: [Int],
  thickness: F64,
) -> Wish? {
  giver = try event.giver
  lane = before.get(person) else {
    middle = (try before.get(giver)).bottom() - event.amount.to_float() * thickness / 2.0
    return Wish { middle, height: size, weight: 1.0 }
  }

  other = if person == giver { event.split.receivers[0].person } else { giver }
  middle = if ranks[person] < ranks[other] {
    lane.top + size / 2.0
  } else {
    lane.bottom() - size / 2.0
  }

  Wish { middle, height: size, weight: if event.people().has(person) { 4.0 } else { 200.0 } }
}

// Gives everyone one place in the order for good, so that ribbons never swap sides. A newcomer goes
// just below their giver, so a family stays together and an inheritance fans out without crossing.
fn ranks_of(history: History) -> List<Int> {
  var order = List<Person>()
  for event in history.events {
    if event.giver is some(giver) and not order.has(giver) { order.push(giver) }
    var at =
      order.find_where(person => person == event.giver).map(found => found + 1) else order.size
    for person in event.split.people() {
      if order.has(person) { continue }
      order.insert(at, person)
      at += 1
    }
  }

  var ranks = List.filled(history.names.size, 0)
  for rank, person in order { ranks[person] = rank }
  ranks
}

fn connect(
  before: Map<Person, Span>,
  lanes: Map<Person, Span>,
  event: Event,
  ranks: [Int],
  thickness: F64,
) -> Column {
  var column = Column { lanes, kept: Map(), flows: [] }
  for person, from in before {
    if lanes.get(person) is some(to) { column.kept[person] = Bend { from, to } }
  }

  giver = event.giver else return column
  if not event.verdict.is_applied { return column }

  // The giver's ribbon is sliced in the order of the lanes, so that the slices don't cross.
  var slices = event.gains().map(((person, gain)) => (person, gain.to_float() * thickness))
  if lanes.get(giver) is some(left) { slices.push((giver, left.height)) }
  var top = before[giver].top
  for (person, height) in slices.sorted_by(slice => ranks[slice.0]) {
    from = Span { top, height }
    top += height
    if person == giver {
      column.kept[giver] = Bend { from, to: lanes[giver] }
      continue
    }

    (arriving, staying) = divide(lanes[person], height, is_from_above: ranks[giver] < ranks[person])
    column.flows.push(Flow { giver, receiver: person, bend: Bend { from, to: arriving } })
    if edit column.kept.get(person) is some(bend) { bend.to = staying }
  }

  column
}

// Divides a receiver's lane between what arrives, on the giver's side, and what they already held.
fn divide(lane: Span, arriving: F64, is_from_above: Bool = true) -> (Span, Span) {
  staying = lane.height - arriving
  if is_from_above {
    (Span { top: lane.top, height: arriving }, Span { top: lane.top + arriving, height: staying })
  } else {
    (Span { top: lane.top + staying, height: arriving }, Span { top: lane.top, height: staying })
  }
}
