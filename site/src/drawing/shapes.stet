// The outlines of the ribbons that are in sight, as SVG paths.
import ../history { History }
import ../rules/deed { Person }
import ./lanes { Bend, Layout, Span }
import ./timeline { Timeline }

// One stretch of a ribbon, through which its owner's share stays the same. It runs from the event
// `first` until the one after `last`.
pub data Stretch { person: Person, first: Size, last: Size, is_contested: Bool }

pub fn stretches(history: History, layout: Layout) -> List<Stretch> {
  var found = List<Stretch>(), latest = Map<Person, Size>()
  for event in history.events {
    for person, _ in layout.columns[event.number].lanes {
      is_contested = event.contested.has(person)
      is_changed =
        event.verdict.is_applied and (event.giver == person or event.split.people().has(person))
      if not is_changed
          and latest.get(person) is some(at)
          and found[at].is_contested == is_contested {
        found[at].last = event.number
      } else {
        latest[person] = found.size
        found.push(Stretch { person, first: event.number, last: event.number, is_contested })
      }
    }
  }

  found
}

pub fn Stretch.is_in_sight(self, line: Timeline) -> Bool {
  line.bend_x(@first) <= line.width and line.rest_end_x(@last) >= 0.0
}

// Where a strip crosses an upright line.
pub data Post { x: F64, span: Span }

// A stretch begins with whatever its owner carried across its first event.
pub fn Stretch.outline(self, layout: Layout, line: Timeline) -> Text {
  var posts = List<Post>()
  for number in @first..=@last {
    column = layout.columns[number]
    if column.kept.get(@person) is some(bend) { posts += bend_posts(bend, number, line) }
    posts += rest_posts(column.lanes[@person], number, line)
  }

  strip(posts)
}

pub fn bend_posts(bend: Bend, number: Size, line: Timeline) -> List<Post> {
  [
    Post { x: line.bend_x(number), span: bend.from },
    Post { x: line.event_x(number), span: bend.to },
  ]
}

pub fn rest_posts(span: Span, number: Size, line: Timeline) -> List<Post> {
  [Post { x: line.event_x(number), span }, Post { x: line.rest_end_x(number), span }]
}

pub fn bend_outline(bend: Bend, number: Size, line: Timeline) -> Text {
  strip(bend_posts(bend, number, line))
}

pub fn is_bend_in_sight(number: Size, line: Timeline) -> Bool {
  line.bend_x(number) <= line.width and line.event_x(number) >= 0.0
}

// A strip runs along the tops of its posts, and back along their bottoms.
pub fn strip(posts: [Post]) -> Text {
  tops = posts.map(post => (post.x, post.span.top))
  bottoms = posts.reversed().map(post => (post.x, post.span.bottom()))
  "{curve(tops + bottoms)}Z"
}

// Joins points by curves that leave and arrive level.
pub fn curve(points: [(F64, F64)]) -> Text {
  var path = ""
  for at, (x, y) in points {
    if at == 0 {
      path.add("M{rounded(x)} {rounded(y)}")
      continue
    }

    (from_x, from_y) = points[at - 1]
    if y == from_y {
      if x != from_x { path.add("H{rounded(x)}") }
    } else if x == from_x {
      path.add("V{rounded(y)}")
    } else {
      middle = rounded((from_x + x) / 2.0)
      path.add("C{middle} {rounded(from_y)} {middle} {rounded(y)} {rounded(x)} {rounded(y)}")
    }
  }

  path
}

fn rounded(pixels: F64) -> Text { pixels.to_fixed(1) }
