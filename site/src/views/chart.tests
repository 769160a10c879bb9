import test_tabs { BrowserTab, css, wait }
import ../charge_cases { charged_and_broken, inherited_mortgage }
import ../page_helpers { day, open_history, open_page, owners, paste_halves_then, stage_area }

with test_tabs

const crowd = "Open up 5 deeds of 1975"
const sale_of_1964 = css(`.pin[aria-label^="R-7 "]`)

// How far across the picture an element's middle is.
fn x_of(tab: BrowserTab, target: Str) -> F64 {
  box = tab.bounding_box(target)
  box.x + box.width / 2.0 - tab.bounding_box(stage_area).x
}

test "a crowded year opens up when its pin is pressed" {
  tab = open_page()
  expect tab.count("R-9 · Sale · 22 Sep 1975") == 0
  tab.click(crowd)
  wait(1s)
  tab.click("R-9 · Sale · 22 Sep 1975")
  expect owners(tab).has("Kenji Nakamura 5/72") and tab.count(crowd) == 0
  expect tab.texts(css(".label")).has("Tereza Moraes 5/72")
  tab.click("All years")
  expect tab.count(crowd) == 1 and tab.is_disabled("Zoom out")
}

test "the wheel zooms about the pointer, and a drag then pans" {
  tab = open_page()
  before = x_of(tab, sale_of_1964)
  tab.scroll_by(sale_of_1964, 0.0, -200.0)
  expect tab.is_enabled("Zoom out") and (x_of(tab, sale_of_1964) - before).abs() < 2.0
  tab.point_at(stage_area, 500.0, 5.0)
  tab.pointer_down()
  tab.point_at(stage_area, 440.0, 5.0)
  tab.pointer_up()
  expect (x_of(tab, sale_of_1964) - (before - 60.0)).abs() < 2.0
  expect day(tab) == "18 Jun 2021"
}

test "two fingers zoom, and an interrupted touch leaves nothing held" {
  tab = open_page()
  tab.finger_down(stage_area, 400.0, 200.0)
  tab.finger_down(stage_area, 500.0, 200.0, finger: 2)
  tab.finger_move(stage_area, 800.0, 200.0, finger: 2)
  tab.cancel_touch()
  expect tab.is_enabled("Zoom out") and day(tab) == "18 Jun 2021"
  before = tab.texts(css(".tick"))
  tab.point_at(stage_area, 20.0, 5.0)
  tab.point_at(stage_area, 900.0, 5.0)
  expect tab.texts(css(".tick")) == before
}

test "the cursor is dragged along the ruler, and stays where it's let go" {
  tab = open_page()
  x = x_of(tab, css(".tick", text: "1960"))
  tab.point_at("Cursor", 900.0, 10.0)
  tab.pointer_down()
  tab.point_at("Cursor", x + 3.0, 200.0)
  tab.pointer_up()
  tab.point_at("Cursor", 100.0, 10.0)
  expect day(tab).ends_with("1960") and (x_of(tab, css(".handle")) - x - 3.0).abs() < 1.5
  expect owners(tab) == [
    "Clara Prado 1/3",
    "Antônio Prado 5/24",
    "Benedita Prado 5/24",
    "Rosa Bellini 1/8",
    "Marco Bellini 1/8",
  ]
}

test "the keys step the cursor and zoom, and the picture follows the cursor" {
  tab = open_page()
  tab.press_in("Cursor", "left")
  expect day(tab) == "3 Oct 2016"
  for _ in 0..4 { tab.press("+") }
  expect tab.count("T-1 · Title · 14 Mar 1921") == 0
  tab.press("home")
  wait(1s)
  expect tab.count("T-1 · Title · 14 Mar 1921") == 1 and day(tab) == "14 Mar 1921"
}

test "another history opens at its full length, even during a zoom" {
  tab = open_page()
  tab.click(crowd)
  open_history(tab, "Engenho Velho do Una")
  wait(1s)
  expect tab.is_disabled("All years") and day(tab) == "3 Mar 2010"
}

test "charges and releases have pins, and the cursor starts at the last and steps through them" {
  tab = open_page()
  paste_halves_then(tab, inherited_mortgage)
  expect day(tab) == "1 Jan 1970" and tab.is_disabled("Next deed")
  expect tab.texts(css(".facts, .standing")) == ["3 deeds, 1930–1960", "Unbroken"]
  expect tab.count(css(".pin")) == 5 and tab.count(css(`.ribbon[data-owner="Banco Sul"]`)) == 0
  for year in [1960, 1950, 1940] {
    tab.click("Previous deed")
    expect day(tab) == "1 Jan {year}"
  }

  expect owners(tab) == ["Ana 1/2", "Bia 1/2"]
  expect tab.attribute(css(".pin.is-charge.is-current"), "aria-label")
    == "R-2 · Mortgage · 1 Jan 1940"
  tab.click("Av-5 · Release · 1 Jan 1970")
  expect day(tab) == "1 Jan 1970"
  tab.press_in("Cursor", "home")
  tab.press_in("Cursor", "end")
  expect day(tab) == "1 Jan 1970" and owners(tab) == ["Bia 7/12", "Rui 1/4", "Eva 1/6"]
}

test "after a charge, each way to a break or a flagged deed still leads to it" {
  tab = open_page()
  paste_halves_then(tab, charged_and_broken)
  expect tab.texts(css(".pin.has-break .tag")) == ["R-3 · 1 Jan 1940"]
  expect tab.texts(css(".pin.has-flag .tag")) == ["R-5 · 1 Jan 1950"]
  expect (x_of(tab, css(".tear")) - x_of(tab, css(".pin.has-break"))).abs() < 1.0
  for to_break in [css("button.standing"), css(".breaks .link")] {
    tab.click(to_break)
    expect day(tab) == "1 Jan 1940"
    tab.click(css(".dependents button"))
    expect day(tab) == "1 Jan 1950"
  }

  tab.click("Trace Eva, 1/4, contested")
  tab.click(css(".trace .is-broken button"))
  expect day(tab) == "1 Jan 1940"
  expect tab.texts(css(`.trace [aria-current="true"] .deed`)) == ["R-3 · Sale · 1 Jan 1940"]
}

test "a crowd's pin doesn't count a charge or a release as a deed" {
  tab = open_page()
  paste_halves_then(
    tab,
    inherited_mortgage.replace("1940", "1950").replace("1960", "1950").replace("1970", "1950"),
  )
  expect tab.count("Open up 2 deeds, 1 charge and 1 release of 1950") == 1
  expect not tab.has_text(css(".crowd"), "deeds")
}

test "a crowd with a charge in it is counted in entries" {
  tab = open_page()
  paste_halves_then(tab, """
    R-2; 1/1/1950; sale; Ana; Rui; 1/16
    R-3; 1/1/1950; sale; Ana; Rui; 1/16
    R-4; 1/1/1950; mortgage; Ana; Rui; 1/16
    R-5; 1/1/1950; sale; Ana; Rui; 1/16
    R-6; 1/1/1950; sale; Ana; Rui; 1/16
    """)

  expect tab.count(css(".pin")) == 2 and tab.texts(css(".crowd")) == ["5 entries"]
}

test "a sideways turn of the wheel pans, and changes neither the zoom nor the day" {
  tab = open_page()
  tab.click("Zoom in")
  marks = [css(".cursor"), css(`.pin[aria-label^="R-20 "]`), css(`.pin[aria-label^="R-18 "]`)]
  before = marks.map(mark => x_of(tab, mark))
  shown = tab.bounding_box(css(".shown")).width
  tab.scroll_by(stage_area, -100.0, 0.0)
  for at, mark in marks { expect (x_of(tab, mark) - before[at] - 100.0).abs() < 0.1 }
  expect tab.bounding_box(css(".shown")).width == shown and day(tab) == "18 Jun 2021"
}
