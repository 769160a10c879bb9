// The picture's size and zoom, and where they put everything.
import browser
import extra/gestures { Motion }
import ./desk
import ./drawing/dyeing
import ./drawing/labels
import ./drawing/lanes
import ./drawing/shapes
import ./drawing/timeline { Spot, Timeline, Viewport }
import ./lettering { Widths }
import ./pointing { Gesture, Hold }
import ./rules/numbering { StopNumber }

pub var width = 1000.0
pub var height = 480.0

pub live dyes = dyeing.dyes(desk.opened)
pub live short_names = labels.short_names(desk.opened.names)
pub live layout = lanes.lay_out(desk.opened, @height)
pub live stretches = shapes.stretches(desk.opened, @layout)

live days = desk.opened.stops.map(stop => stop.entry.day())
pub live line = Timeline(@days, @width, desk.viewport)
pub live ticks = @line.ticks()
pub live is_zoomed = @line.viewport.zoom > 1.0

// Follows the size of the element that the ribbons are drawn in, for as long as that's there.
pub fn measure(element: HTMLElement) {
  note_size(element)
  ResizeObserver(_ => note_size(element)).observe(element)
}

fn note_size(element: HTMLElement) {
  box = element.get_bounding_client_rect()
  if box.width > 0.0 and box.height > 0.0 { (@width, @height) = (box.width, box.height) }
}

pub var label_widths = Widths {}

task measure_labels {
  restart on desk.opened.names

  @label_widths = lettering.measure(desk.opened.names + @short_names)
}

// Moves the cursor, and the picture too if the cursor would be out of sight.
pub fn visit(spot: Spot) {
  desk.move_cursor(spot)
  glide(@line.showing(spot))
}

// Moves the cursor to a point of the picture.
pub fn point_at(x: F64) { desk.move_cursor(@line.spot_at(x.clamp(0.0, @width))) }

pub fn obey(gesture: Gesture) {
  match gesture {
    :tap(x) => point_at(x)
    :tap_on_ribbon(hold, x) => trace_at(hold, x)
    // While the whole history is in sight there's nothing to pan, so a drag moves the cursor.
    :drag(motion) if not @is_zoomed and motion.pointer_count <= 1 => point_at(motion.x)
    :drag(motion) => follow(motion)
  }
}

// Traces a ribbon from the day at `x`. A ribbon bends a little before its deed's day, so the cursor
// is kept to the time in which the share was really held.
fn trace_at(hold: Hold, x: F64) {
  point_at(x)
  stop = desk.current else 0
  if not hold.first <= stop <= hold.last {
    desk.move_cursor(:on_stop(stop.clamp(hold.first, hold.last)))
  }

  desk.start_trace(hold.person)
}

// Pans and zooms with a drag, a pinch or the wheel.
pub fn follow(motion: Motion) {
  glide.stop()
  desk.look_through(@line.panned(motion.dx))
  if motion.scale != 1.0 { desk.look_through(@line.zoomed(motion.scale, motion.x)) }
}

// The arrows pan, plus and minus zoom, and 0 shows everything.
pub fn follow_key(event: KeyEvent) {
  motion = gestures.key(event, @width, @height) else return
  event.prevent_default()
  if motion.scale == 1.0 { follow(motion) } else { zoom_by(motion.scale) }
}

// Zooms about the cursor if it's in sight, and otherwise about the middle.
pub fn zoom_by(factor: F64) {
  cursor_x = @line.x_of(desk.cursor)
  x = if 0.0 <= cursor_x <= @width { cursor_x } else { @width / 2.0 }
  glide.stop()
  desk.look_through(@line.zoomed(factor, x))
}

pub fn open_crowd(first: StopNumber, last: StopNumber) {
  desk.move_cursor(:on_stop(last))
  glide(@line.opened_at(first, last))
}

const glide_ms = 380.0

// Eases to another viewport, so that the eye can follow where the ribbons went.
action glide(to: Viewport) {
  restart if running

  from = @line.viewport
  if from != to and not Window.matches_media("(prefers-reduced-motion: reduce)") {
    start = await Window.next_frame()
    loop {
      progress = (await Window.next_frame() - start) / glide_ms
      if progress >= 1.0 { break }
      desk.look_through(@line.between(from, to, progress * progress * (3.0 - 2.0 * progress)))
    }
  }

  desk.look_through(to)
}

// A glide is for one history's picture.
task end_glide {
  restart on @days

  glide.stop()
}
