// The picture: a ruler of years, the ribbons, and a pin for each deed.
import browser
import extra/gestures { Motion }
import ../desk
import ../stage { Hold }
import ./pin_row { PinRow }
import ./ribbons { Ribbons }
import ./ruler { Ruler }

pub view Chart() {
  <div
    class="chart"
    on.wheel={
      event.prevent_default()
      stage.follow(wheel_motion(event))
    }
  >
    <Ruler/>
    <Surface/>
    <PinRow/>
  </div>
}

// The wheel zooms, and a sideways swipe on a trackpad pans.
fn wheel_motion(event: PointerEvent) -> Motion {
  gestures.wheel(event, always_zooms: event.dy.abs() > event.dx.abs() and not event.shift)
}

// A browser decides whether a finger is scrolling the page before it has gone this many pixels.
const scroll_slack = 20.0

fn is_sideways_drag(whole: Motion) -> Bool {
  whole.dx.abs() > whole.dy.abs() and whole.dx.hypot(whole.dy) > scroll_slack
}

view Surface() {
  var pointers = gestures.Pointers.new()
  var pressed: Hold? = none

  // All that a lone finger has moved, while the browser may yet take it for scrolling.
  var held_back: Motion? = none
  live cursor_x = stage.line.x_of(desk.cursor)
  live is_zoomed = stage.line.viewport.zoom > 1.0

  fn press(event: PointerEvent) {
    @pointers.press(event)
    may_scroll = (event.touch or event.pen) and @pointers.count() == 1
    @held_back = if may_scroll { Motion { x: event.x, y: event.y } } else { none }
  }

  fn move(event: PointerEvent) {
    motion = @pointers.move(event) else return
    earlier = @held_back else return drag(motion)
    whole = Motion { ..motion, dx: earlier.dx + motion.dx, dy: earlier.dy + motion.dy }
    if is_sideways_drag(whole) {
      @held_back = none
      drag(whole)
    } else {
      @held_back = whole
    }
  }

  fn drag(motion: Motion) {
    // While the whole history is in sight there's nothing to pan, so a drag moves the cursor.
    if @is_zoomed or motion.pointer_count > 1 {
      stage.follow(motion)
    } else {
      stage.point_at(motion.x)
    }
  }

  fn lift(event: PointerEvent) {
    if @pointers.lift(event) {
      if @pressed is some(hold) { stage.trace_at(hold, event.x) } else { stage.point_at(event.x) }
    } else if @held_back is some(whole) {
      // The browser would have canceled a finger that scrolled, so this was a short drag.
      drag(whole)
    }

    let_go()
  }

  fn let_go() { (@pressed, @held_back) = (none, none) }

  <div
    id="stage"
    class.is-zoomed={@is_zoomed}
    tabindex="0"
    role="group"
    aria-label="Ribbons. Plus and minus zoom, and the arrows pan."
    on.mount={stage.measure(element)}
    on.pointerdown={if event.button == 0 { press(event) }}
    on.pointermove={move(event)}
    on.pointerup={lift(event)}
    on.pointercancel={
      @pointers.cancel(event)
      let_go()
    }
    on.keydown={stage.follow_key(event)}
  >
    <svg role="img" aria-label="Ribbons of ownership, each as thick as its owner's share">
      for tick in stage.ticks {
        <line class="grid" x1={tick.x} x2={tick.x} y2={stage.height}/>
      }
      <Ribbons on.press={@pressed = value}/>
      <line class="cursor" x1={@cursor_x} x2={@cursor_x} y2={stage.height}/>
    </svg>
  </div>
}
