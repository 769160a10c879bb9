import test_tabs { BrowserTab, css, wait }
import ../charge_cases { charged_and_broken, inherited_mortgage }
import ../page_helpers {
  open_history, open_page, owners, paste_halves_then, paste_record, ribbon, stage_area, thickness,
}
import ../samples { Sample }

with test_tabs

test "ribbons are drawn as thick as their shares" {
  tab = open_page()
  whole = thickness(tab, ribbon("Joaquim Prado", 0))
  expect whole > 300.0
  for (name, from, share) in [
    ("Marco Bellini", 5, 0.125),
    ("Jorge Prado", 13, 5.0 / 48.0),
    ("Hiro Nakamura", 20, 19.0 / 288.0),
  ] {
    expect (thickness(tab, ribbon(name, from)) - whole * share).abs() < 0.2
  }
}

test "the present owners are named at the end of their ribbons" {
  labels = open_page().texts(css(".label"))
  for label in [
    "Joaquim Prado 1",
    "Clara Prado 1/3",
    "Marta Siqueira 211/576",
    "Pietro Bellini 1/16",
  ] {
    expect labels.has(label)
  }
}

test "a break is crossed out above its pin, and only the share that its giver kept is striped" {
  tab = open_page()
  expect (tab.count(css(".tear")), tab.count(css(".tear.follows"))) == (3, 2)
  tear = tab.bounding_box(css(".tear:not(.follows)"))
  pin = tab.bounding_box(css(`.pin[aria-label^="R-7 "]`))
  expect (tear.x + tear.width / 2.0 - pin.x - pin.width / 2.0).abs() < 1.0

  stripes = tab.bounding_boxes(css(".ribbon + .stripes"))
  kept = [("Antônio Prado", 6), ("Helena Prado", 13), ("Jorge Prado", 13), ("Helena Prado", 17)]
  expect stripes == kept.map(((name, from)) => tab.bounding_box(ribbon(name, from)))
  expect tab.count(css(`.ribbon[data-owner="Osvaldo Teixeira"]`)) == 0
  expect tab.texts(css(".label.on-paper")).has("Osvaldo 1/4")
}

test "clicking a ribbon traces its owner's share on that day" {
  tab = open_page()
  tab.click(ribbon("Kenji Nakamura", 10))
  expect tab.texts(css(".trace h2")) == ["Kenji Nakamura’s 19/72"]
  expect owners(tab).has("Kenji Nakamura 19/72")
  expect tab.texts(css(".pin:not(.is-faded) .tag"))
    == ["T-1", "R-2", "R-3", "R-4", "R-5", "R-6", "1975"]
}

test "a share is drawn back through the ribbons that held it, at its own thickness" {
  tab = open_page()
  whole = thickness(tab, ribbon("Joaquim Prado", 0))
  tab.click("Trace Pietro Bellini, 1/16")
  wait(1s)
  threads = [
    ("Joaquim Prado", 0), ("Giuseppe Bellini", 1), ("Rosa Bellini", 5), ("Rosa Bellini", 11),
    ("Pietro Bellini", 19),
  ]
  expect tab.count(css(".thread .ribbon")) == threads.size
  for (name, from) in threads {
    expect (thickness(tab, ribbon(name, from, layer: "thread")) - whole / 16.0).abs() < 0.2
  }
}

test "a drag that starts on a ribbon traces nothing, and nor does the next click beside one" {
  tab = open_page()
  tab.hover(ribbon("Kenji Nakamura", 10))
  tab.pointer_down()
  tab.point_at(stage_area, 300.0, 5.0)
  tab.pointer_up()
  tab.point_at(stage_area, 600.0, 3.0)
  tab.pointer_down()
  tab.pointer_up()
  expect tab.count(css(".trace")) == 0
}

test "the pins mark the breaks and the flagged deeds" {
  tab = open_page()
  expect tab.texts(css(".pin.has-break .tag")) == ["R-7", "R-13", "R-16"]
  expect tab.texts(css(".pin.has-flag .tag")) == ["R-13", "R-14", "R-16", "R-18"]
}

test "clicking a share as it changes hands traces its receiver, from the deed's own day" {
  tab = open_page()
  paste_record(tab, "T; 1/1/1900; title; ; Ana\nR; 1/1/2000; sale; Ana; Rui; 1/4")
  tab.click(css(".all .passing"))
  expect tab.texts(css(".trace h2, .conclusion"))
    == ["Rui’s 1/4", "On 1 Jan 2000 it depends on 2 deeds, with no break."]
}

fn is_at_pin(tab: BrowserTab, x: F64, reference: Str) -> Bool {
  pin = tab.bounding_box(css(".pin[aria-label^=\"{reference} \"]"))
  (pin.x + pin.width / 2.0 - x).abs() < 1.0
}

// How many stretches of Ana's, Bia's, Rui's and Eva's have these marks after them.
fn count_by_owner(tab: BrowserTab, layer: Str, marks: Str) -> List<Int> {
  ["Ana", "Bia", "Rui", "Eva"].map(name => tab.count(css("{layer} [data-owner={name}] {marks}")))
}

test "only charged stretches are dotted, from the pin that brings the charge to its release" {
  tab = open_page()
  paste_halves_then(tab, inherited_mortgage)
  expect tab.texts(css(".legend li")).has("charged")
  expect tab.count(css(".passing + .dots")) == 3
  expect count_by_owner(tab, ".all", "+ .dots") == [1, 1, 2, 1]
  expect tab.count(css(`[data-owner="Bia"][data-from="0"] + .dots`)) == 0
  ana = tab.bounding_box(css(`[data-owner="Ana"] + .dots`))
  bia = tab.bounding_box(css(`[data-owner="Bia"] + .dots`))
  expect is_at_pin(tab, ana.x, "R-2")
  expect is_at_pin(tab, bia.x, "R-4") and is_at_pin(tab, bia.x + bia.width, "Av-5")
}

test "a share that's contested and charged has both marks, in a trace too" {
  tab = open_page()
  paste_halves_then(tab, charged_and_broken)
  tab.click("Trace Eva, 1/4, contested")
  wait(1s)
  expect count_by_owner(tab, ".all", "+ .stripes + .dots") == [2, 0, 0, 1]
  expect count_by_owner(tab, ".thread", "+ .stripes + .dots") == [1, 0, 0, 1]
  expect count_by_owner(tab, ".all", "+ .dots") == [1, 0, 0, 0]
}

// A test can't read a picture's pixels, so this checks the mask that holds the marks back.
fn expect_marks_clear_of_labels(tab: BrowserTab) {
  expect tab.count(css(`:is(.dots, .stripes):not([mask="url(#clear-of-labels)"])`)) == 0
  names = tab.texts(css(".label"))
  expect not names.is_empty() and tab.texts(css("#clear-of-labels .clearing")) == names
  for at in 1..=names.size {
    expect tab.attribute(css(".clearing:nth-of-type({at})"), "transform")
      == tab.attribute(css(".label:nth-of-type({at})"), "transform")
  }
}

test "dots and hatching keep clear of every label of each farm, on a desk and on a phone" {
  set_time_limit(120s)
  tab = open_page()
  for sample in Sample.all {
    open_history(tab, sample.label)
    for width in [1440, 360] {
      tab.resize(width, 860)
      wait(100ms)
      expect (tab.count(css(".dots, .stripes")) == 0) == (sample == :tres_irmas)
      expect_marks_clear_of_labels(tab)
    }
  }
}

test "they keep clear in a trace too, and as the labels move in a zoom" {
  tab = open_page()
  paste_halves_then(tab, charged_and_broken)
  tab.click("Trace Eva, 1/4, contested")
  tab.click("Zoom in")
  wait(1s)
  expect tab.count(css(".thread .dots")) > 0 and tab.count(css(".thread .stripes")) > 0
  expect_marks_clear_of_labels(tab)
}

test "a claim's dashes don't show between the words of its label" {
  tab = open_page()
  masked = tab.count(css(`[mask="url(#clear-of-labels)"] > .claim`))
  expect masked > 0 and masked == tab.count(css(".claim"))
}
