// Where each owner's ribbon lies from top to bottom, after each stop.
import ../history { Event, History }
import ../rules/deed { Person }
import ../rules/holdings { Holdings }
import ./stacking { Wish }

pub data Span { top: F64, height: F64 }

pub fn Span.bottom(self) -> F64 { @top + @height }
pub fn Span.middle(self) -> F64 { @top + @height / 2.0 }

// A strip that bends from one span to another across a stop.
pub data Bend { from: Span, to: Span }

// What one receiver gets from a deed.
pub data Flow { giver: Person, receiver: Person, bend: Bend }

// One stop's part of the picture.
pub data Column {
  lanes: Map<Person, Span> = Map(),  // Each ribbon, once the stop has taken effect.
  kept: Map<Person, Bend> = Map(),   // What each owner carries across the stop.
  flows: List<Flow> = [],
  // A line of no thickness, for each person who owns on paper only.
  ghosts: Map<Person, Span> = Map(),
}

pub fn Column.place(self, person: Person) -> Span? { @lanes.get(person) else @ghosts.get(person) }

// At a charge or a release, everything runs straight on.
fn Column.continued(self) -> Column {
  var next = Column { lanes: @lanes, ghosts: @ghosts }
  next.connect(self, none, [], [])
  next
}

// `thickness` is that of the whole property, and `ranks` has each person's place from the top.
pub data Layout { thickness: F64, gap: F64, ranks: List<Int>, columns: List<Column> }

const widest_gap = 15.0

pub fn lay_out(history: History, height: F64) -> Layout {
  ranks = ranks_of(history)
  rows =
    history.events.map(event => people_drawn(history, event).sorted_by(person => ranks[person]))
  gap_count = F64(rows.map(people => people.size).max() else 1) + 1.0
  gap = min(widest_gap, height * 0.44 / gap_count)
  frame = Frame { height, gap, thickness: min(height * 0.7, height - gap * gap_count), ranks }

  var columns = List<Column>()
  for stop in history.stops {
    before = columns.last() else Column {}
    event = history.deed_at(stop) else {
      columns.push(before.continued())
      continue
    }

    var column =
      frame.stack(rows[Size(event.number)], history.holdings_after(event.number), event, before)
    gains = if event.verdict.is_applied { event.gains() } else { [] }
    column.connect(
      before,
      event.giver,
      gains.map(it => (it.0, it.1.to_float() * frame.thickness)),
      ranks,
    )
    columns.push(column)
  }

  Layout { thickness: frame.thickness, gap, ranks, columns }
}

fn people_drawn(history: History, event: Event) -> List<Person> {
  held = history.holdings_after(event.number)
  held.owners() + event.claims.keys().filter(person => not held.has_share(person))
}

// What every column has in common.
type Frame { height: F64, gap: F64, thickness: F64, ranks: List<Int> }

fn Frame.stack(self, people: [Person], held: Holdings, event: Event, before: Column) -> Column {
  wishes = people.map(person => {
    size = held.share(person).to_float() * @thickness
    @wish(person, size, event, before)
      else Wish { middle: @height / 2.0, height: size, weight: 1.0 }
  })

  var column = Column {}
  for at, top in stacking.stack(wishes, @gap, @height) {
    edit places = if held.has_share(people[at]) { column.lanes } else { column.ghosts }
    places[people[at]] = Span { top, height: wishes[at].height }
  }

  column
}

// A bystander's ribbon would much rather run straight on, and a dashed line, which has no room for
// a label otherwise, even more so. A giver or a receiver keeps the edge
// that's away from the other, and a newcomer peels off the bottom of the giver's ribbon.
fn Frame.wish(self, person: Person, size: F64, event: Event, before: Column) -> Wish? {
  giver = try event.giver
  lane = before.place(person) else {
    leaving = if event.verdict.is_applied { event.amount.to_float() * @thickness } else { 0.0 }
    return Wish {
      middle: (try before.place(giver)).bottom() - leaving / 2.0,
      height: size,
      weight: 1.0,
    }
  }

  other = if person == giver { event.split.receivers[0].person } else { giver }
  middle = if @ranks[person] < @ranks[other] {
    lane.top + size / 2.0
  } else {
    lane.bottom() - size / 2.0
  }

  weight = if event.people().has(person) { 4.0 } else if size > 0.0 { 200.0 } else { 20_000.0 }
  Wish { middle, height: size, weight }
}

// Gives everyone one place in the order for good, so that ribbons never swap sides. A newcomer goes
// just below their giver, so a family stays together and an inheritance fans out without crossing.
fn ranks_of(history: History) -> List<Int> {
  var order = List<Person>()
  for event in history.events {
    if event.giver is some(giver) and not order.has(giver) { order.push(giver) }
    var at =
      order.find_where(person => person == event.giver).map(found => found + 1) else order.size
    for person in event.split.people() {
      if order.has(person) { continue }
      order.insert(at, person)
      at += 1
    }
  }

  var ranks = List.filled(history.names.size, 0)
  for rank, person in order { ranks[person] = rank }
  ranks
}

// Joins a column's lanes to those before it. `gains` are the thicknesses that leave the giver.
pub fn Column.connect(
  edit self,
  before: Column,
  giver: Person?,
  gains: [(Person, F64)],
  ranks: [Int],
) {
  for person, from in before.lanes {
    if @lanes.get(person) is some(to) { @kept[person] = Bend { from, to } }
  }

  if giver is some(person) and not gains.is_empty() {
    @add_flows(person, before.lanes[person], gains, ranks)
  }
}

// The giver's ribbon is sliced in the order of the lanes, so that the slices don't cross.
fn Column.add_flows(edit self, giver: Person, source: Span, gains: [(Person, F64)], ranks: [Int]) {
  var slices: List<(Person, F64)> = gains
  if @lanes.get(giver) is some(left) { slices.push((giver, left.height)) }
  var top = source.top
  for (person, height) in slices.sorted_by(slice => ranks[slice.0]) {
    from = Span { top, height }
    top += height
    if person == giver {
      @kept[giver] = Bend { from, to: @lanes[giver] }
      continue
    }

    (arriving, staying) =
      divide(@lanes[person], height, is_from_above: ranks[giver] < ranks[person])
    @flows.push(Flow { giver, receiver: person, bend: Bend { from, to: arriving } })
    if edit @kept.get(person) is some(bend) { bend.to = staying }
  }
}

// Divides a receiver's lane between what arrives, on the giver's side, and what they already held.
fn divide(lane: Span, arriving: F64, is_from_above: Bool = true) -> (Span, Span) {
  staying = lane.height - arriving
  if is_from_above {
    (Span { top: lane.top, height: arriving }, Span { top: lane.top + arriving, height: staying })
  } else {
    (Span { top: lane.top + staying, height: arriving }, Span { top: lane.top, height: staying })
  }
}
