// A finger on the picture, on a phone, where the page scrolls.
import test_tabs { BrowserTab, css, wait }

with test_tabs

const stage_area = css("#stage")

fn open_phone() -> BrowserTab {
  tab = test_tabs.open_blank_tab()
  tab.add_touch_screen()
  tab.resize(390, 800)
  tab.visit("/")
  wait(100ms)
  tab
}

// Goes from the point (120, 250) of the picture through each of these, and says whether the page
// scrolled.
fn swipe(tab: BrowserTab, path: [(F64, F64)]) -> Bool {
  tab.finger_down(stage_area, 120.0, 250.0)
  top = tab.bounding_box(stage_area).y
  for (x, y) in path { tab.finger_move(stage_area, x, y) }
  tab.finger_up()
  tab.bounding_box(stage_area).y != top
}

fn day(tab: BrowserTab) -> Text { tab.texts(css(".owners h2"))[0] }

test "a swipe up to the owners leaves them on their day" {
  tab = open_phone()
  expect swipe(tab, [(120.0, 20.0)])
  tab.tap("Copy the owners")
  expect (tab.copied() else "").lines()[..2] == [
    "Fazenda Santa Eulália: owners at the end of 18 Jun 2021",
    "Marta Siqueira: 211/576, ≈175.83 ha",
  ]
}

test "it leaves a trace open too" {
  tab = open_phone()
  tab.tap("Trace Pietro Bellini, 1/16")
  tab.hover(css("h1"))
  expect swipe(tab, [(120.0, 20.0)])
  expect day(tab) == "18 Jun 2021" and tab.texts(css(".trace h2")) == ["Pietro Bellini’s 1/16"]
}

test "a tap or a sideways drag moves the cursor to the day under the finger" {
  tab = open_phone()
  expect not swipe(tab, []) and day(tab) == "2 Feb 1965"

  tab.finger_down(stage_area, 250.0, 240.0)
  tab.finger_move(stage_area, 200.0, 245.0)
  expect day(tab) == "5 Apr 1993"
  tab.finger_move(stage_area, 120.0, 250.0)
  tab.finger_up()
  expect day(tab) == "2 Feb 1965"
}
