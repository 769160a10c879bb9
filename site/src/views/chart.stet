// The picture: a ruler of years, the ribbons, and a pin for each deed.
import browser
import extra/gestures { Motion }
import ../desk
import ../pointing { Hand }
import ../stage
import ./pin_row { PinRow }
import ./ribbons { Ribbons }
import ./ruler { Ruler }

pub view Chart() {
  <div
    class="chart"
    on.wheel={
      event.prevent_default()
      stage.follow(wheel_motion(event))
    }
  >
    <Ruler/>
    <Surface/>
    <PinRow/>
  </div>
}

// The wheel zooms, and a sideways swipe on a trackpad pans.
fn wheel_motion(event: PointerEvent) -> Motion {
  gestures.wheel(event, always_zooms: event.dy.abs() > event.dx.abs() and not event.shift)
}

view Surface() {
  var hand = Hand()
  live cursor_x = stage.line.x_of(desk.cursor)

  <div
    id="stage"
    class.is-zoomed={stage.is_zoomed}
    tabindex="0"
    role="group"
    aria-label="Ribbons. Plus and minus zoom, and the arrows pan."
    on.mount={stage.measure(element)}
    on.pointerdown={@hand.press(event)}
    on.pointermove={if @hand.move(event) is some(gesture) { stage.obey(gesture) }}
    on.pointerup={if @hand.lift(event) is some(gesture) { stage.obey(gesture) }}
    on.pointercancel={@hand.cancel(event)}
    on.keydown={stage.follow_key(event)}
  >
    <svg role="img" aria-label="Ribbons of ownership, each as thick as its owner's share">
      for tick in stage.ticks {
        <line class="grid" x1={tick.x} x2={tick.x} y2={stage.height}/>
      }
      <Ribbons on.press={@hand.take_hold(value)}/>
      <line class="cursor" x1={@cursor_x} x2={@cursor_x} y2={stage.height}/>
    </svg>
  </div>
}
