import test_tabs { css, wait }
import ../helpers { twice_broken }
import ../page_helpers { open_history, open_page, paste_halves_then, paste_record, pick_day }

with test_tabs

test "a break is listed with the deeds that depend on it, and each leads to its deed" {
  tab = open_page()
  expect tab.texts(css(".breaks h2")) == ["The chain breaks in 1 place"]
  expect tab.texts(css(".dependents button")) == ["R-13", "R-14", "R-16", "R-18"]
  expect tab.texts(css(".dependents .is-break")) == ["R-13", "R-16"]
  tab.click("R-16")
  expect tab.texts(css(".summary")) == ["Wilson Teixeira would convey 1/8 to Agro Vale Verde."]
}

test "each break has its own dependents" {
  tab = open_page()
  open_history(tab, "Engenho Velho do Una")
  expect tab.texts(css(".breaks .link, .dependents button")) == [
    "R-4 · Sale · 4 Dec 1928",
    "R-8",
    "R-7 · Inheritance · 21 May 1953",
    "R-11",
    "R-13",
    "R-16 · Sale · 9 Sep 2003",
  ]

  tab.click("3 breaks, 3 later deeds flagged")
  expect tab.texts(css(".trouble")) == [
    "Inácio Wanderley held nothing, so the deed is left unapplied. Their share had already gone by R-3.",
  ]

  open_history(tab, "Sítio das Três Irmãs")
  expect tab.texts(css(".standing, .breaks h2")) == ["Unbroken", "The chain is unbroken"]
}

test "claims on paper are listed apart from the owners, for the cursor's day" {
  tab = open_page()
  expect tab.texts(css(".claims li")) == ["Nair Teixeira 1/8", "Agro Vale Verde 1/8"]
  pick_day(tab, "1964-08-17")
  expect tab.texts(css(".claims li")) == ["Osvaldo Teixeira 1/4"]
  pick_day(tab, "1964-08-16")
  expect tab.count(css(".claims li")) == 0
}

test "a deed that depends on two breaks is listed under both, and is shown as flagged" {
  tab = open_page()
  paste_halves_then(tab, twice_broken)
  expect tab.texts(css(".breaks .link, .dependents button"))
    == ["R-2 · Sale · 1 Jan 1940", "R-4", "R-3 · Sale · 1 Jan 1950", "R-4"]
  expect tab.texts(css(".standing, .caption .badge"))
    == ["2 breaks, 1 later deed flagged", "Flagged"]
}

test "a claim to a stranger's estate has no size" {
  tab = open_page()
  paste_record(tab, "T; 1/1/1900; title; ; Ana\nR; 1/1/1950; inheritance; Ivo; Rui")
  expect tab.texts(css(".claims li")) == ["Rui size unknown"]
}

// Bia holds 1/10 and awaits 1/50.
fn bia_sells(share: Str) -> Text {
  """
    T-1; 1/1/1930; title; ; Ana (1/100), Bia (1/10), Caio
    R-2; 1/1/1940; sale; Ana; Bia; 1/50
    R-3; 1/1/1950; sale; Bia; Rui; {share}
    """
}

test "a break says when the share that never came wouldn't have been enough" {
  tab = open_page()
  paste_record(tab, bia_sells("9/10"))
  sentence = "Even with all that Bia had on paper, it would be 39/50 short."
  expect tab.texts(css(".standing")) == ["1 break, 1 later deed flagged"]
  expect tab.texts(css(".trouble"))[0].ends_with("It depends on the break at R-2. {sentence}")
  expect tab.texts(css(".breaks .not-enough")) == ["Mending it won't be enough for R-3."]
  tab.click("Trace Bia, 1/10, contested")
  tab.click("Copy the trace")
  expect (tab.copied() else "").ends_with(sentence)
}

test "it doesn't, if that share would have been just enough" {
  tab = open_page()
  paste_record(tab, bia_sells("3/25"))
  expect tab.texts(css(".trouble"))[0].ends_with("unapplied. It depends on the break at R-2.")
  expect not tab.has_text(css(".breaks"), "Mending")
}

test "a deed that would still fall short is named under each of its breaks, and no other" {
  tab = open_page()
  paste_halves_then(tab, """
    R-2; 1/1/1940; sale; Ivo; Rui; 1/8
    R-3; 1/1/1941; sale; Lia; Rui; 1/8
    R-4; 1/1/1942; sale; Lia; Eva; 1/8
    R-5; 1/1/1950; sale; Rui; Eva; 1/2
    """)

  warning = "Mending it won't be enough for R-5."
  expect tab.texts(css(".breaks article")).map(it => it.contains(warning)) == [true, true, false]
}

test "the caption has room for the whole of such a reason" {
  tab = open_page()
  paste_record(tab, bia_sells("9/10").replace("Bia", "Beatriz Nakamura"))
  for width in [1440, 1100, 390] {
    tab.resize(width, 800)
    wait(1s)
    (reason, room) = (tab.bounding_box(css(".trouble")), tab.bounding_box(css(".caption .words")))
    expect reason.y + reason.height <= room.y + room.height
  }
}
