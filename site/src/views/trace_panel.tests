import test_tabs { css }
import ../charge_cases { inherited_mortgage }
import ../helpers { sold_twice, twice_broken }
import ../page_helpers {
  open_history, open_page, owners, paste_halves_then, paste_record, pick_day,
}

with test_tabs

test "an owner's share is traced back to the title" {
  tab = open_page()
  tab.click("Trace Pietro Bellini, 1/16")
  expect tab.texts(css(".trace h2, .conclusion"))
    == ["Pietro Bellini’s 1/16", "On 18 Jun 2021 it depends on 5 deeds, with no break."]
  expect tab.texts(css(".parties")) == [
    "Rosa Bellini → Pietro Bellini",
    "Rosa Bellini → Clara Prado",
    "Giuseppe Bellini → Rosa Bellini",
    "Joaquim Prado → Giuseppe Bellini",
    "Joaquim Prado",
  ]
}

test "the trace stays put while the cursor visits its deeds, until Escape" {
  tab = open_page()
  tab.click("Trace Helena Prado, 5/24, contested")
  tab.click(css(".deed", text: "R-7 · Sale · 17 Aug 1964"))
  expect owners(tab).has("Antônio Prado contested 5/24")
  expect tab.texts(css(".conclusion"))
    == ["On 18 Jun 2021 it depends on 8 deeds, including the break at R-7."]
  tab.press("escape")
  expect tab.count(css(".trace")) == 0 and tab.count(css(".breaks")) == 1
}

test "a trace on an earlier day leaves out later deeds, and can be copied" {
  tab = open_page()
  pick_day(tab, "1930-01-01")
  tab.click("Trace Giuseppe Bellini, 1/4")
  tab.click("Copy the trace")
  expect tab.copied() == """
    Fazenda Santa Eulália: Giuseppe Bellini’s 1/4
    On 1 Jan 1930 it depends on 2 deeds, with no break.

    T-1 · Title · 14 Mar 1921. The whole property is recorded for Joaquim Prado.
    R-2 · Sale · 19 Nov 1929. Joaquim Prado conveys 1/4 to Giuseppe Bellini.
    """
}

test "opening another history ends the trace" {
  tab = open_page()
  tab.click("Trace Marta Siqueira, 211/576")
  open_history(tab, "Sítio das Três Irmãs")
  expect tab.count(css(".trace")) == 0
}

test "a trace that has breaks is marked, and so are its flagged deeds" {
  tab = open_page()
  tab.click("Trace Pietro Bellini, 1/16")
  expect tab.count(css(".conclusion.has-break")) == 0
  paste_halves_then(tab, twice_broken)
  tab.click("Trace Eva, 1/2, contested")
  expect tab.texts(css(".conclusion.has-break"))
    == ["On 1 Jan 1960 it depends on 4 deeds, including the breaks at R-2 and R-3."]
  expect tab.texts(css(".trace .role")) == [
    "Accounts for all of it · flagged",
    "Left unapplied",
    "Left unapplied",
    "Accounts for all of it",
  ]
}

test "between two deeds of one day, a trace is of the share that's listed" {
  tab = open_page()
  pick_day(tab, "1975-09-22")
  tab.click("Previous deed")
  tab.click("Trace Kenji Nakamura, 5/72")
  expect tab.texts(css(".trace h2")) == ["Kenji Nakamura’s 5/72"]
}

test "a trace from between two deeds of one day says so, since the later one may be a break" {
  tab = open_page()
  paste_record(tab, """
    T-1; 1/1/1900; title; ; Ana, Bia
    R-2; 1/1/1950; sale; Ana; Rui; 1/4
    R-3; 1/1/1950; sale; Rui; Eva; 1/2
    """)
  tab.click("Previous deed")
  expect tab.texts(css(".owners header .eyebrow")) == ["Owners after R-2, on"]
  tab.click("Trace Rui, 1/4")
  expect tab.texts(css(".conclusion"))
    == ["On 1 Jan 1950, just after R-2, it depends on 2 deeds, with no break."]
}

test "a share that's sold twice is contested from the deed that brings it" {
  tab = open_page()
  paste_halves_then(tab, sold_twice)
  expect tab.texts(css(".standing, .caption .badge"))
    == ["1 break, 1 later deed flagged", "Flagged"]
  expect owners(tab) == ["Bia 1/2", "Ivo contested 1/2"]
  tab.click("Trace Ivo, 1/2, contested")
  expect tab.texts(css(".conclusion"))
    == ["On 1 Jan 1960 it depends on 4 deeds, including the break at R-2."]
  pick_day(tab, "1955-01-01")
  expect owners(tab) == ["Bia 1/2", "Rui contested 1/2"]
}

test "a trace says that its owner awaits a share, on the page and when it's copied" {
  tab = open_page()
  paste_halves_then(tab, "R-2; 1/1/1940; sale; Ana; Bia; 3/4")
  tab.click("Trace Bia, 1/2")
  sentences: List<Text> = [
    "On 1 Jan 1940 it depends on 1 deed, with no break.",
    "Bia also awaits a share from the break at R-2.",
  ]
  expect tab.texts(css(".trace > p")) == sentences
  expect tab.texts(css(".trace .deed")) == ["T-1 · Title · 1 Jan 1930"]
  tab.click("Copy the trace")
  expect (tab.copied() else "").contains(sentences.join("\n"))

  tab.click("Trace Ana, 1/2, contested")
  expect not tab.has_text(css(".trace"), "awaits")
  pick_day(tab, "1935-01-01")
  tab.click("Trace Bia, 1/2")
  expect not tab.has_text(css(".trace"), "awaits")
}

test "a trace and its copied text say what the share carried on that day" {
  tab = open_page()
  paste_halves_then(tab, inherited_mortgage)
  pick_day(tab, "1969-12-31")
  tab.click("Trace Bia, 7/12")
  sentences: List<Text> = [
    "On 31 Dec 1969 it depends on 3 deeds, with no break.",
    "It carries the mortgage R-2 to Banco Sul, on 1/12.",
  ]

  expect tab.texts(css(".trace > p")) == sentences
  expect tab.texts(css(".trace .deed")).map(it => it.cut(' ').0) == ["R-4", "R-3", "T-1"]
  expect tab.texts(css(".trace .role"))
    == ["Accounts for 1/12", "Accounts for 1/12", "Accounts for all of it"]
  expect tab.texts(css(".pin.is-faded .tag")) == ["Av-5 · 1 Jan 1970"]
  tab.click("Copy the trace")
  expect (tab.copied() else "").contains(sentences.join("\n"))
  pick_day(tab, "1970-01-01")
  expect tab.texts(css(".trace > p")) == sentences
  tab.click("Trace Bia, 7/12")
  expect tab.texts(css(".trace > p")) == ["On 1 Jan 1970 it depends on 3 deeds, with no break."]
}

test "many charges don't crowd a trace's deeds out" {
  tab = open_page()
  paste_halves_then(tab, List.filled_by(15, at => "R-{at}; 1/1/1940; penhora; ; Caio").join("\n"))
  tab.click("Trace Ana, 1/2")
  expect tab.count(css(".carries")) == 15
  expect tab.bounding_box(css(".trace ol")).height >= tab.bounding_box(css(".trace li")).height
}
