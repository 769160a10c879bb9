// Tells a tap on the picture from a drag, and both from a finger that's scrolling the page.
import extra/gestures { Motion, Pointers }
import ./rules/deed { Person }
import ./rules/numbering { StopNumber }

// A part of a person's ribbon, from the stop `first` until the one after `last`.
pub data Hold { person: Person, first: StopNumber, last: StopNumber }

// A scroll isn't one of these, since the browser sees to it and cancels the finger.
pub type Gesture = tap(x: F64) | tap_on_ribbon(hold: Hold, x: F64) | drag(Motion)

// The mouse or the fingers that are down on the picture.
pub type Hand {
  pointers: Pointers = Pointers.new(),
  pressed: Hold? = none,
  // All that a lone finger has moved, while the browser may yet take it for scrolling.
  held_back: Motion? = none,
}

pub fn Hand.new() -> Hand { Hand {} }

pub fn Hand.press(edit self, event: PointerEvent) {
  if event.button != 0 { return }
  @pointers.press(event)
  may_scroll = (event.touch or event.pen) and @pointers.count() == 1
  @held_back = if may_scroll { Motion { x: event.x, y: event.y } } else { none }
}

// Notes the ribbon that a press has landed on.
pub fn Hand.take_hold(edit self, hold: Hold) { @pressed = hold }

pub fn Hand.move(edit self, event: PointerEvent) -> Gesture? {
  motion = try @pointers.move(event)
  earlier = @held_back else return :drag(motion)
  whole = Motion { ..motion, dx: earlier.dx + motion.dx, dy: earlier.dy + motion.dy }
  if not is_sideways_drag(whole) {
    @held_back = whole
    return none
  }

  @held_back = none
  :drag(whole)
}

// A browser decides whether a finger is scrolling the page before it has gone this many pixels.
const scroll_slack = 20.0

fn is_sideways_drag(whole: Motion) -> Bool {
  whole.dx.abs() > whole.dy.abs() and whole.dx.hypot(whole.dy) > scroll_slack
}

pub fn Hand.lift(edit self, event: PointerEvent) -> Gesture? {
  (pressed, held_back) = (@pressed.take(), @held_back.take())

  // The browser would have canceled a finger that scrolled, so what's held back was a short drag.
  if not @pointers.lift(event) { return :drag(try held_back) }
  if pressed is some(hold) { :tap_on_ribbon(hold, event.x) } else { :tap(event.x) }
}

pub fn Hand.cancel(edit self, event: PointerEvent) {
  @pointers.cancel(event)
  (@pressed, @held_back) = (none, none)
}
