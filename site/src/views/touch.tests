// A finger on the picture, on a phone, where the page scrolls.
import test_tabs { BrowserTab, css }
import ../page_helpers { day, open_phone, stage_area }

with test_tabs

// Goes from the point (120, 250) of the picture through each of these, and says whether the page
// scrolled.
fn swipe(tab: BrowserTab, path: [(F64, F64)]) -> Bool {
  tab.finger_down(stage_area, 120.0, 250.0)
  top = tab.bounding_box(stage_area).y
  for (x, y) in path { tab.finger_move(stage_area, x, y) }
  tab.finger_up()
  tab.bounding_box(stage_area).y != top
}

test "a swipe up to the owners leaves them on their day" {
  tab = open_phone()
  expect swipe(tab, [(120.0, 20.0)])
  tab.tap("Copy the owners")
  expect (tab.copied() else "").lines()[..2] == [
    "Fazenda Santa Eulália: owners at the end of 18 Jun 2021",
    "Marta Siqueira: 211/576, ≈175.83 ha",
  ]
}

test "it leaves a trace open too" {
  tab = open_phone()
  tab.tap("Trace Pietro Bellini, 1/16")
  tab.hover(css("h1"))
  expect swipe(tab, [(120.0, 20.0)])
  expect day(tab) == "18 Jun 2021" and tab.texts(css(".trace h2")) == ["Pietro Bellini’s 1/16"]
}

test "a tap or a sideways drag moves the cursor to the day under the finger" {
  tab = open_phone()
  expect not swipe(tab, []) and day(tab) == "2 Feb 1965"

  tab.finger_down(stage_area, 250.0, 240.0)
  tab.finger_move(stage_area, 200.0, 245.0)
  expect day(tab) == "5 Apr 1993"
  tab.finger_move(stage_area, 120.0, 250.0)
  tab.finger_up()
  expect day(tab) == "2 Feb 1965"
}

// A thumb wobbles as it sets off, by up to the 15 pixels that Chromium allows before it decides.
const wobbles: List<(F64, F64)> = [(0.0, 0.0), (13.0, 0.0), (-12.0, -6.0), (0.0, -14.0)]

const strokes: List<(F64, F64)> = [
  (0.0, -200.0), (40.0, -150.0), (-90.0, -100.0), (100.0, -90.0), (-100.0, 0.0), (60.0, 20.0),
]

// The cursor, the zoom and the trace.
fn state(tab: BrowserTab) -> List<Text> {
  tab.texts(css(".owners h2, .tick, .trace h2")) + [tab.attribute(css(".cursor"), "x1") else ""]
}

fn cursor_x(tab: BrowserTab) -> F64 {
  tab.attribute(css(".cursor"), "x1")?.to_float() else panic("there's no cursor")
}

test "in any direction, a finger either scrolls and changes nothing, or drags the whole way" {
  set_time_limit(120s)
  is_zoomed = each(false, true)
  tab = open_phone()
  tab.tap("Trace Pietro Bellini, 1/16")
  var scrolls = 0
  for wobble in wobbles {
    for (dx, dy) in strokes {
      tab.press_in("Cursor", "0")
      tab.type("Day", "1975-01-01")
      tab.press("enter")
      if is_zoomed {
        for _ in 0..3 { tab.click("Zoom in") }
      }

      tab.hover(css("h1"))
      (before, x_before) = (state(tab), cursor_x(tab))
      if swipe(tab, [(120.0 + wobble.0, 250.0 + wobble.1), (120.0 + dx, 250.0 + dy)]) {
        scrolls += 1
        expect state(tab) == before
      } else if is_zoomed {
        expect (cursor_x(tab) - x_before - dx).abs() < 1.0
      } else {
        // The cursor goes to a deed if the finger is in its slot.
        expect (cursor_x(tab) - 120.0 - dx).abs() < 5.0
      }
    }
  }

  expect 0 < scrolls < wobbles.size * strokes.size
}

test "a finger that's lifted before it has gone far enough to scroll still moves the cursor" {
  tab = open_phone()
  (dx, dy) = each((13.0, 0.0), (0.0, -13.0))
  expect not swipe(tab, [(120.0 + dx, 250.0 + dy)])
  expect (cursor_x(tab) - 120.0 - dx).abs() < 5.0
}
