import test_tabs { BrowserTab, css }
import ../charge_cases { inherited_mortgage, on_whole_property, overcharged }
import ../page_helpers { open_page, paste_halves_then, pick_day }

with test_tabs

fn caption(tab: BrowserTab) -> List<Text> { tab.texts(css(".caption h3 span, .caption p")) }

test "a charge and its release each have a caption" {
  tab = open_page()
  paste_halves_then(tab, "{inherited_mortgage}; Paid off")
  expect caption(tab)
    == ["Av-5 · Release · 1 Jan 1970", "Paid off", "The mortgage R-2 to Banco Sul is released."]
  pick_day(tab, "1945-01-01")
  expect caption(tab) == [
    "R-2 · Mortgage · 1 Jan 1940",
    "Banco Sul takes a charge on Ana’s holding, for all their share, 1/2.",
  ]

  paste_halves_then(tab, on_whole_property)
  expect caption(tab)[1..] == ["Banco Sul takes a charge on the whole property."]
}

test "the caption of a charge for too much has its warning" {
  tab = open_page()
  paste_halves_then(tab, overcharged)
  tab.click(css(".pin.is-charge"))
  expect caption(tab)[1..] == [
    "Banco Sul takes a charge on Ana’s holding, for 3/4.",
    "Ana held only 1/2, which is 1/4 short.",
  ]
}
