import test_tabs { BrowserTab, css, wait }
import ../page_helpers { open_history, open_page, owners }

with test_tabs

const stage_area = css("#stage")
const crowd = "Open up 5 deeds of 1975"
const sale_of_1964 = css(`.pin[aria-label^="R-7 "]`)

// How far across the picture an element's middle is.
fn x_of(tab: BrowserTab, target: Str) -> F64 {
  box = tab.bounding_box(target)
  box.x + box.width / 2.0 - tab.bounding_box(stage_area).x
}

fn day(tab: BrowserTab) -> Text { tab.texts(css(".owners h2"))[0] }

test "a crowded year opens up when its pin is pressed" {
  tab = open_page()
  expect tab.count("R-9 · Sale · 22 Sep 1975") == 0
  tab.click(crowd)
  wait(1s)
  tab.click("R-9 · Sale · 22 Sep 1975")
  expect owners(tab).has("Kenji Nakamura 5/72") and tab.count(crowd) == 0
  expect tab.texts(css(".label")).has("Tereza Moraes 5/72")
  tab.click("All years")
  expect tab.count(crowd) == 1 and tab.is_disabled("Zoom out")
}

test "the wheel zooms about the pointer, and a drag then pans" {
  tab = open_page()
  before = x_of(tab, sale_of_1964)
  tab.scroll_by(sale_of_1964, 0.0, -200.0)
  expect tab.is_enabled("Zoom out") and (x_of(tab, sale_of_1964) - before).abs() < 2.0
  tab.point_at(stage_area, 500.0, 5.0)
  tab.pointer_down()
  tab.point_at(stage_area, 440.0, 5.0)
  tab.pointer_up()
  expect (x_of(tab, sale_of_1964) - (before - 60.0)).abs() < 2.0
  expect day(tab) == "18 Jun 2021"
}

test "two fingers zoom, and an interrupted touch leaves nothing held" {
  tab = open_page()
  tab.finger_down(stage_area, 400.0, 200.0)
  tab.finger_down(stage_area, 500.0, 200.0, finger: 2)
  tab.finger_move(stage_area, 800.0, 200.0, finger: 2)
  tab.cancel_touch()
  expect tab.is_enabled("Zoom out") and day(tab) == "18 Jun 2021"
  before = tab.texts(css(".tick"))
  tab.point_at(stage_area, 20.0, 5.0)
  tab.point_at(stage_area, 900.0, 5.0)
  expect tab.texts(css(".tick")) == before
}

test "the cursor is dragged along the ruler, and stays where it's let go" {
  tab = open_page()
  x = x_of(tab, css(".tick", text: "1960"))
  tab.point_at("Cursor", 900.0, 10.0)
  tab.pointer_down()
  tab.point_at("Cursor", x + 3.0, 200.0)
  tab.pointer_up()
  tab.point_at("Cursor", 100.0, 10.0)
  expect day(tab).ends_with("1960") and (x_of(tab, css(".handle")) - x - 3.0).abs() < 1.5
  expect owners(tab) == [
    "Clara Prado 1/3",
    "Antônio Prado 5/24",
    "Benedita Prado 5/24",
    "Rosa Bellini 1/8",
    "Marco Bellini 1/8",
  ]
}

test "the keys step the cursor and zoom, and the picture follows the cursor" {
  tab = open_page()
  tab.press_in("Cursor", "left")
  expect day(tab) == "3 Oct 2016"
  for _ in 0..4 { tab.press("+") }
  expect tab.count("T-1 · Title · 14 Mar 1921") == 0
  tab.press("home")
  wait(1s)
  expect tab.count("T-1 · Title · 14 Mar 1921") == 1 and day(tab) == "14 Mar 1921"
}

test "another history opens at its full length, even during a zoom" {
  tab = open_page()
  tab.click(crowd)
  open_history(tab, "Engenho Velho do Una")
  wait(1s)
  expect tab.is_disabled("All years") and day(tab) == "3 Mar 2010"
}
