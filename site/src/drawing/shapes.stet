// The outlines of the ribbons that are in sight, as SVG paths.
import ../history { Event, History }
import ../rules/deed { Person }
import ../rules/numbering { StopNumber }
import ./lanes { Bend, Column, Layout, Span }
import ./timeline { Timeline }

pub type Standing = held | contested | on_paper

// One stretch of a ribbon, through which its owner's share stays the same. It runs from the stop
// `first` until the one after `last`.
pub data Stretch {
  person: Person,
  first: StopNumber,
  last: StopNumber,
  standing: Standing,
  share: Text,
}

pub fn stretches(history: History, layout: Layout) -> List<Stretch> {
  var found = List<Stretch>(), latest = Map<Person, Size>()
  for stop, column in layout.columns {
    event = history.event_at(history.stops[stop])
    involved = if event.stop == stop { event.people() } else { [] }
    for person in column.lanes.keys() + column.ghosts.keys() {
      standing = standing_of(person, event, column)
      is_changed = involved.has(person) and (event.verdict.is_applied or standing == :on_paper)
      if not is_changed and latest.get(person) is some(at) and found[at].standing == standing {
        found[at].last = stop
        continue
      }

      share = if standing == :on_paper {
        event.claims[person].text()
      } else {
        history.holdings_after(event.number).share(person).text()
      }

      latest[person] = found.size
      found.push(Stretch { person, first: stop, last: stop, standing, share })
    }
  }

  found
}

fn standing_of(person: Person, event: Event, column: Column) -> Standing {
  if column.ghosts.has(person) { return :on_paper }
  if event.contested.has(person) { :contested } else { :held }
}

pub fn Stretch.is_in_sight(self, line: Timeline) -> Bool {
  line.bend_x(@first) <= line.width and line.rest_end_x(@last) >= 0.0
}

pub fn Stretch.stops_in_sight(self, line: Timeline) -> List<StopNumber> {
  var stops = List<StopNumber>()
  for stop in @first..=@last {
    if line.bend_x(stop) <= line.width and line.rest_end_x(stop) >= 0.0 { stops.push(stop) }
  }

  stops
}

// Where a strip crosses an upright line.
pub data Post { x: F64, span: Span }

// A stretch begins with whatever its owner carried across its first stop.
pub fn Stretch.outline(self, layout: Layout, line: Timeline) -> Text {
  var posts = List<Post>()
  for stop in @stops_in_sight(line) {
    column = layout.columns[stop]
    if column.kept.get(@person) is some(bend) { posts += bend_posts(bend, stop, line) }
    posts += rest_posts(column.lanes[@person], stop, line)
  }

  strip(posts)
}

// The parts of a stretch that are charged. What's carried to a stop is as it was before that stop,
// so a mark begins and ends right at a pin.
pub fn Stretch.charged_outline(self, history: History, layout: Layout, line: Timeline) -> Text {
  var path = "", posts = List<Post>()
  for stop in @stops_in_sight(line) {
    column = layout.columns[stop]
    if column.kept.get(@person) is some(bend) and history.stops[stop - 1].is_charged(@person) {
      posts += bend_posts(bend, stop, line)
    }

    if history.stops[stop].is_charged(@person) {
      posts += rest_posts(column.lanes[@person], stop, line)
    } else if not posts.is_empty() {
      path.add(strip(replace(edit posts, [])))
    }
  }

  if posts.is_empty() { path } else { "{path}{strip(posts)}" }
}

pub fn bend_posts(bend: Bend, stop: StopNumber, line: Timeline) -> List<Post> {
  [Post { x: line.bend_x(stop), span: bend.from }, Post { x: line.stop_x(stop), span: bend.to }]
}

pub fn rest_posts(span: Span, stop: StopNumber, line: Timeline) -> List<Post> {
  [Post { x: line.stop_x(stop), span }, Post { x: line.rest_end_x(stop), span }]
}

pub fn bend_outline(bend: Bend, stop: StopNumber, line: Timeline) -> Text {
  strip(bend_posts(bend, stop, line))
}

pub fn is_bend_in_sight(stop: StopNumber, line: Timeline) -> Bool {
  line.bend_x(stop) <= line.width and line.stop_x(stop) >= 0.0
}

// A strip runs along the tops of its posts, and back along their bottoms.
pub fn strip(posts: [Post]) -> Text {
  tops = posts.map(post => (post.x, post.span.top))
  bottoms = posts.reversed().map(post => (post.x, post.span.bottom()))
  "{curve(tops + bottoms)}Z"
}

// Joins points by curves that leave and arrive level.
pub fn curve(points: [(F64, F64)]) -> Text {
  var path = ""
  for at, (x, y) in points {
    if at == 0 {
      path.add("M{rounded(x)} {rounded(y)}")
      continue
    }

    (from_x, from_y) = points[at - 1]
    if y == from_y {
      if x != from_x { path.add("H{rounded(x)}") }
    } else if x == from_x {
      path.add("V{rounded(y)}")
    } else {
      middle = rounded((from_x + x) / 2.0)
      path.add("C{middle} {rounded(from_y)} {middle} {rounded(y)} {rounded(x)} {rounded(y)}")
    }
  }

  path
}

fn rounded(pixels: F64) -> F64 { (pixels * 10.0).round() / 10.0 }
