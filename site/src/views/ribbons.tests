import test_tabs { css }
import ../page_helpers { open_page, ribbon, thickness }

with test_tabs

test "ribbons are drawn as thick as their shares" {
  tab = open_page()
  whole = thickness(tab, ribbon("Joaquim Prado", 0))
  expect whole > 300.0
  for (name, from, share) in [
    ("Marco Bellini", 5, 0.125),
    ("Jorge Prado", 13, 5.0 / 48.0),
    ("Hiro Nakamura", 20, 19.0 / 288.0),
  ] {
    expect (thickness(tab, ribbon(name, from)) - whole * share).abs() < 0.2
  }
}

test "the present owners are named at the end of their ribbons" {
  labels = open_page().texts(css(".label"))
  for label in [
    "Joaquim Prado 1",
    "Clara Prado 1/3",
    "Marta Siqueira 211/576",
    "Pietro Bellini 1/16",
  ] {
    expect labels.has(label)
  }
}

test "a break is crossed out above its pin, and only the share that its giver kept is striped" {
  tab = open_page()
  expect (tab.count(css(".tear")), tab.count(css(".tear.follows"))) == (3, 2)
  tear = tab.bounding_box(css(".tear:not(.follows)"))
  pin = tab.bounding_box(css(`.pin[aria-label^="R-7 "]`))
  expect (tear.x + tear.width / 2.0 - pin.x - pin.width / 2.0).abs() < 1.0

  stripes = tab.bounding_boxes(css(".ribbon + .stripes"))
  kept = [("Antônio Prado", 6), ("Helena Prado", 13), ("Jorge Prado", 13), ("Helena Prado", 17)]
  expect stripes == kept.map(((name, from)) => tab.bounding_box(ribbon(name, from)))
  expect tab.count(css(`.ribbon[data-owner="Osvaldo Teixeira"]`)) == 0
  expect tab.texts(css(".label.on-paper")).has("Osvaldo 1/4")
}
