import test_tabs { css }
import ../page_helpers { open_history, open_page, owners, pick_day }

with test_tabs

test "an owner's share is traced back to the title" {
  tab = open_page()
  tab.click("Trace Pietro Bellini, 1/16")
  expect tab.texts(css(".trace h2, .conclusion"))
    == ["Pietro Bellini’s 1/16", "On 18 Jun 2021 it depends on 5 deeds, with no break."]
  expect tab.texts(css(".parties")) == [
    "Rosa Bellini → Pietro Bellini",
    "Rosa Bellini → Clara Prado",
    "Giuseppe Bellini → Rosa Bellini",
    "Joaquim Prado → Giuseppe Bellini",
    "Joaquim Prado",
  ]
}

test "the trace stays put while the cursor visits its deeds, until Escape" {
  tab = open_page()
  tab.click("Trace Helena Prado, 5/24, contested")
  tab.click(css(".deed", text: "R-7 · Sale · 17 Aug 1964"))
  expect owners(tab).has("Antônio Prado contested 5/24")
  expect tab.texts(css(".conclusion"))
    == ["On 18 Jun 2021 it depends on 8 deeds, including the break at R-7."]
  tab.press("escape")
  expect tab.count(css(".trace")) == 0 and tab.count(css(".breaks")) == 1
}

test "a trace on an earlier day leaves out later deeds, and can be copied" {
  tab = open_page()
  pick_day(tab, "1930-01-01")
  tab.click("Trace Giuseppe Bellini, 1/4")
  tab.click("Copy the trace")
  expect tab.copied() == """
    Fazenda Santa Eulália: Giuseppe Bellini’s 1/4
    On 1 Jan 1930 it depends on 2 deeds, with no break.

    T-1 · Title · 14 Mar 1921. The whole property is recorded for Joaquim Prado.
    R-2 · Sale · 19 Nov 1929. Joaquim Prado conveys 1/4 to Giuseppe Bellini.
    """
}

test "opening another history ends the trace" {
  tab = open_page()
  tab.click("Trace Marta Siqueira, 211/576")
  open_history(tab, "Sítio das Três Irmãs")
  expect tab.count(css(".trace")) == 0
}
