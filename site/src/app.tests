import test_tabs { css, wait }
import ./page_helpers { open_history, open_page, owners, paste_record, pick_day, stage_area }

with test_tabs

test "the page opens on the latest owners of an invented farm" {
  tab = open_page()
  expect tab.texts(css("h1")) == ["Fazenda Santa Eulália"]
  expect tab.has_text(css("main > header"), "an invented history")
  expect tab.texts(css(".facts")) == ["Garça, São Paulo · 480 ha · 22 deeds, 1921–2021"]
  expect tab.texts(css(".owners hgroup > *")) == ["Owners at the end of", "18 Jun 2021"]
  expect owners(tab)[..2] == ["Marta Siqueira 211/576", "Helena Prado contested 5/24"]
  expect tab.texts(css(".owner small"))[5] == "6.25% · 30 ha"
  expect tab.texts(css(".total span")) == ["6 owners, together", "1 whole"]
}

test "the owners change on the very day of a deed" {
  tab = open_page()
  pick_day(tab, "1938-05-01")
  expect owners(tab) == ["Joaquim Prado 3/4", "Giuseppe Bellini 1/4"]
  pick_day(tab, "1938-05-02")
  expect owners(tab) == [
    "Eulália Prado 3/8",
    "Giuseppe Bellini 1/4",
    "Antônio Prado 1/8",
    "Benedita Prado 1/8",
    "Clara Prado 1/8",
  ]

  expect tab.texts(css(".summary")) == [
    "Joaquim Prado conveys all their share, 3/4, to Eulália Prado (3/8), Antônio Prado (1/8), Benedita Prado (1/8) and Clara Prado (1/8).",
  ]
}

test "a day before the title has no owners, and the next deed is the title" {
  tab = open_page()
  pick_day(tab, "1921-03-13")
  expect owners(tab).is_empty() and tab.is_visible("The record begins on 14 Mar 1921.")
  expect tab.is_disabled("Previous deed")
  tab.click("Next deed")
  expect owners(tab) == ["Joaquim Prado 1"]
  expect tab.is_disabled("Previous deed")
}

test "stepping visits each deed of a day" {
  tab = open_page()
  pick_day(tab, "1975-10-01")
  tab.click("Previous deed")
  expect tab.has_text(css(".caption h3"), "R-10 · Sale · 22 Sep 1975")
  expect owners(tab).has("Kenji Nakamura 5/36")
  tab.click("Previous deed")
  expect tab.has_text(css(".caption h3"), "R-9 · Sale · 22 Sep 1975")
  expect tab.has_text(css(".owners header"), "after R-9")
  expect owners(tab).has("Kenji Nakamura 5/72")
}

test "a break, and each kind of deed that depends on it, is explained" {
  tab = open_page()
  pick_day(tab, "1964-08-17")
  expect tab.texts(css(".summary, .trouble")) == [
    "Antônio Prado would convey 1/4 to Osvaldo Teixeira.",
    "Antônio Prado held only 5/24, which is 1/24 short, so the deed is left unapplied.",
  ]

  pick_day(tab, "1982-03-09")
  expect tab.texts(css(".trouble")) == [
    "Osvaldo Teixeira held nothing, so the deed is left unapplied. It depends on the break at R-7.",
  ]
  tab.click("Next deed")
  expect tab.texts(css(".trouble")) == [
    "It's applied, but it depends on the break at R-7, and mending the record there could change it.",
  ]
}

test "a shorter history can be opened while the cursor is on a late deed" {
  tab = open_page()
  tab.click("Previous deed")
  open_history(tab, "Sítio das Três Irmãs")
  expect owners(tab) == ["Cecília Leal 1"]
  expect tab.is_disabled("Next deed")
}

test "the page fits a phone" {
  tab = open_page()
  tab.resize(360, 740)
  wait(1s)
  expect not tab.overflows_horizontally(css("html"))
  tab.click("Trace Marta Siqueira, 211/576")
  tab.click("Deeds")
  expect not tab.overflows_horizontally(css("html"))
}

test "a title with no deeds can be drawn, zoomed and traced" {
  tab = open_page()
  paste_record(tab, "T-1; 1/1/2000; title; ; Ana")
  expect tab.texts(css(".facts")) == ["1 deed, 2000"] and owners(tab) == ["Ana 1"]
  tab.scroll_by(stage_area, 0.0, -900.0)
  tab.click(css(".ribbon"))
  expect tab.texts(css(".trace h2, .conclusion"))
    == ["Ana’s whole property", "On 1 Jan 2000 it depends on 1 deed, with no break."]
}

test "the furthest dates and the largest shares can be drawn" {
  tab = open_page()
  huge = "9".repeat(99)
  paste_record(tab, """
    T-1; 1/1/0001; title; ; Ana
    R-2; 1/1/0001; gift; Ana; Rui; 1/{huge}
    R-3; 1/1/5000; sale; Rui; Eva; {huge}/1
    R-4; 31/12/9999; sale; Eva; Ana; {huge}/1 of share
    """)

  expect owners(tab)[1] == "Rui contested 1/{huge}"
  tab.click("Trace Rui, 1/{huge}, contested")
  for _ in 0..4 { tab.click("Zoom in") }
  pick_day(tab, "0001-01-01")
  wait(1s)
  expect not tab.overflows_horizontally(css("html"))
}

test "nothing that's pressed at random breaks the page" {
  set_time_limit(120s)
  open_page().run_random_steps(80)
}

test "each owner's bar is as long as their share" {
  tab = open_page()
  track = tab.bounding_boxes(css(".bar"))[0].width
  bars = tab.bounding_boxes(css(".bar span"))
  for at, parts in [211.0, 120.0, 114.0, 57.0, 38.0, 36.0] {
    expect (bars[at].width - track * parts / 576.0).abs() < 0.5
  }
}

test "nothing that's pressed at random breaks a page with charges" {
  set_time_limit(120s)
  tab = open_page()
  open_history(tab, "Fazenda Água Limpa")
  tab.run_random_steps(60)
}

test "a shorter history can be opened while the cursor is on a charge that's being traced" {
  tab = open_page()
  open_history(tab, "Fazenda Água Limpa")
  tab.click("Previous deed")
  tab.click("Trace Tiago Queiroz, 5/48")
  paste_record(tab, "T-1; 1/1/2000; title; ; Ana\nR-2; 1/1/2000; penhora; Rui; Caio; all")
  expect owners(tab) == ["Ana 1"] and tab.count(css(".charge-line, .carries, .dots")) == 0
  expect tab.texts(css(".trouble, .in-force .warning"))
    == ["Rui held nothing.", "Rui held nothing."]
}

test "the later headings name the property, and its sole owner has nothing before the title" {
  tab = open_page()
  paste_record(tab, """
    Property: Sítio Velho
    Place: Garça
    T-1; 1/1/1930; title; ; Ana
    Imóvel: Sítio Novo
    Local: Marília
    """)

  expect tab.texts(css("h1, .facts")) == ["Sítio Novo", "Marília · 1 deed, 1930"]
  expect tab.texts(css(".total span")) == ["Sole owner", "1 whole"]
  pick_day(tab, "1929-12-31")
  expect tab.texts(css(".caption .words")) == ["Nothing has been recorded yet on this day."]
}
