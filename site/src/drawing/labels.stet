// Finds room on the ribbons for their owners' names and shares.
import ../history { History }
import ../lettering { Widths, line_height }
import ../rules/numbering { StopNumber }
import ./lanes { Layout, Span }
import ./shapes { Stretch }
import ./timeline { Timeline }

// A label has its share after the name, or under it, or stands upright in a narrow ribbon.
pub type Form = one_line | two_lines | upright

pub data Label { x: F64, y: F64, form: Form, name: Text, share: Text }

// The least room from one ribbon's label to the next's.
const least_pitch = 11.5
const margin = 5.0
const edge_margin = 3.0

// A part of a ribbon in which a level line can run anywhere from `top` to `bottom`.
data Room { left: F64, right: F64, top: F64, bottom: F64 }

// Labels the widest part of a stretch that's in sight. A present owner is also named at the end.
pub fn labels(
  stretch: Stretch,
  short: Str,
  history: History,
  layout: Layout,
  line: Timeline,
  widths: Widths,
) -> List<Label> {
  // A label may spill into the gaps beside a thin ribbon, but not onto its neighbor's.
  first_lane = layout.columns[stretch.first].place(stretch.person) else return []
  if first_lane.height + layout.gap < least_pitch { return [] }

  var rooms = List<Room>(), chosen = List<Room>()
  for stop in stretch.stops_in_sight(line) {
    lane = layout.columns[stop].place(stretch.person) else panic("a stretch has no gaps")
    room = room_on(lane, stop, line)
    if room.right <= room.left { continue }
    if stop == history.last_stop().number {
      chosen.push(Room { ..room, left: max(room.left, line.stop_x(stop) + 3.0) })
    } else {
      join(edit rooms, room)
    }
  }

  if rooms.max_by(room => room.width().to_int_clamped(0, 100_000)) is some(widest)
      and (chosen.is_empty() or widest.width() > 220.0) {
    chosen.push(widest)
  }

  name = history.names[stretch.person]
  chosen.filter_map(room => fullest_label(room, name, short, stretch.share, widths))
}

fn Room.width(self) -> F64 { @right - @left }

fn fullest_label(room: Room, name: Str, short: Str, share: Str, widths: Widths) -> Label? {
  choices: List<(Form, Text, Text)> = [
    (:one_line, name, share),
    (:two_lines, name, share),
    (:one_line, short, share),
    (:two_lines, short, share),
    (:upright, name, share),
    (:one_line, short, ""),
    (:upright, short, ""),
  ]

  choices
    .map(it => Label {
      x: room.left + margin,
      y: (room.top + room.bottom) / 2.0,
      form: it.0,
      name: it.1,
      share: it.2,
    })
    .first_where(label => label.fits(room, widths))
}

// A name isn't drawn until it has been measured, since a fraction that's cut short is another one.
fn Label.fits(self, room: Room, widths: Widths) -> Bool {
  (name, share) = widths.of_label(@name, @share) else return false
  (across, down) = (room.width() - margin, room.bottom - room.top)
  match @form {
    :one_line => name + share <= across
    :two_lines => max(name, share) <= across and 2.0 * line_height <= down
    :upright => line_height <= across and name + share <= down
  }
}

// Each person's first name, or their whole name if someone else has that first name too.
pub fn short_names(names: [Text]) -> List<Text> {
  var counts = Map<Text, Int>()
  for name in names { counts.get_or_insert(name.cut(' ').0, 0) += 1 }
  names.map(name => if counts[name.cut(' ').0] == 1 { Text(name.cut(' ').0) } else { name })
}

// A ribbon may shift at someone else's deed. One room lasts while a line of text still fits.
fn join(edit rooms: List<Room>, next: Room) {
  if rooms.last() is some(last) {
    both = Room {
      ..last,
      right: next.right,
      top: max(last.top, next.top),
      bottom: min(last.bottom, next.bottom),
    }

    if both.bottom - both.top >= min(line_height * 1.5, next.bottom - next.top) - 2.0 {
      rooms[rooms.size - 1] = both
      return
    }
  }

  rooms.push(next)
}

// A bend begins and ends gently, so a label can reach a little way into the next one.
fn room_on(lane: Span, stop: StopNumber, line: Timeline) -> Room {
  (left, right) = (line.stop_x(stop), line.rest_end_x(stop))
  reach = line.bend_width(stop + 1) * 0.4

  // A dashed line may begin with a cross.
  inset = if lane.height == 0.0 { 8.0 } else { -min(line.bend_width(stop) * 0.2, 2.0) }
  Room {
    left: max(left + inset, 0.0),
    right: min(right + reach, line.width - edge_margin),
    top: lane.top,
    bottom: lane.bottom(),
  }
}
