import test_tabs { BrowserTab, css }
import ../charge_cases { inherited_mortgage, on_whole_property, overlapping }
import ../helpers { twice_broken }
import ../page_helpers { open_page, owners, owners_and_charges, paste_halves_then, pick_day }

with test_tabs

fn outcome(tab: BrowserTab) -> List<Text> { tab.texts(css(".outcome p")) }

test "a sound deed is added to the record, and another can follow it" {
  tab = open_page()
  tab.click("Trace Pietro Bellini, 1/16")
  tab.click("New deed")
  expect tab.is_disabled("Add to the record")
  tab.type("Receivers", `hiro nakamura, Ana "Nina"; Paz`)
  expect outcome(tab) == [
    "This deed would be sound.",
    `Afterward, Pietro Bellini holds nothing, Hiro Nakamura holds 7/72 and Ana "Nina"; Paz holds 1/32.`,
    `“Ana "Nina"; Paz” is read as one person. If it's two, put a comma between them.`,
  ]

  tab.click("Add to the record")
  expect owners(tab).has("Hiro Nakamura 7/72")
    and tab.has_text(css(".caption h3"), "Draft 1 · Sale")
  tab.click("New deed")
  tab.type("Receivers", "Rui")
  tab.press("enter")
  expect owners(tab)[0] == "Rui 211/576" and tab.has_text(css(".caption h3"), "Draft 2")
  tab.click("Histories")
  expect tab.count(css(".choice")) == 5
}

test "a deed for too much can't be added, and a contested one is flagged" {
  tab = open_page()
  tab.click("New deed")
  tab.type("Giver", "Helena Prado, who holds 5/24")
  tab.type("Receivers", "Rui")
  tab.type("Share", "101 ha")
  expect outcome(tab) == [
    "This deed would be a break. Helena Prado held only 5/24, which is 1/480 short, so the deed is left unapplied.",
  ]

  tab.press("enter")
  expect tab.is_disabled("Add to the record")
  tab.type("Share", "100 ha")
  expect outcome(tab)[0] == "This deed would be flagged, since it depends on the break at R-7."
}

test "a backdated or unreadable deed says what's wrong, and Cancel changes nothing" {
  tab = open_page()
  tab.click("New deed")
  tab.type("Receivers", "Marta Siqueira")
  expect outcome(tab)[0].starts_with("Marta Siqueira is both the giver and a receiver.")
  tab.type("Receivers", "Rui")
  tab.type("Date", "2021-06-17")
  expect outcome(tab) == ["A new deed can't be dated before the last one, of 18 Jun 2021."]
  tab.click("Cancel")
  expect owners(tab)[0] == "Marta Siqueira 211/576"
}

test "a new deed is from today's owners wherever the cursor is, and names all its breaks" {
  tab = open_page()
  paste_halves_then(tab, twice_broken)
  pick_day(tab, "1935-01-01")
  tab.click("New deed")
  tab.type("Giver", "Eva, who holds 1/2")
  tab.type("Receivers", "Ivo")
  expect outcome(tab)[0]
    == "This deed would be flagged, since it depends on the breaks at R-2 and R-3."
  tab.type("Share", "1/2")
  expect outcome(tab)[0] == "This deed would be flagged, since it depends on the break at R-2."
}

test "a new deed says when even the share that its giver awaits wouldn't cover it" {
  tab = open_page()
  paste_halves_then(tab, "R-2; 1/1/1940; sale; Ivo; Ana; 1/8")
  tab.click("New deed")
  tab.type("Receivers", "Rui")
  tab.type("Share", "2/3")
  expect outcome(tab)[0].ends_with("Even with all that Ana had on paper, it would be 1/24 short.")
}

test "two receivers who would be read as one are pointed out" {
  tab = open_page()
  tab.click("New deed")
  tab.type("Receivers", "Rui e Eva, Ivo")
  expect tab.texts(css(".caution"))
    == ["“Rui e Eva” is read as one person. If it's two, put a comma between them."]
}

test "New deed has the same cautions as the editor has for the record with that deed" {
  tab = open_page()
  tab.click("New deed")
  tab.type("Receivers", each("Rui", "RUI E EVA", "Rui and Eva (1/2), Ivo; Lia"))
  cautions = tab.texts(css(".caution"))
  tab.click("Add to the record")
  tab.click("Edit")
  expect tab.texts(css(".caution")) == cautions
}

test "a new deed names each charge that it would pass on, and a break or a clear share has none" {
  tab = open_page()
  paste_halves_then(tab, overlapping)
  tab.click("New deed")
  tab.type("Receivers", "Ivo")
  tab.type("Share", "1/8")
  expect outcome(tab) == [
    "This deed would be sound.",
    "It would pass on the mortgage R-2 to Banco Sul, S.A., on 1/24.",
    "It would pass on the attachment R-4 to Fazenda Nacional, on 1/8.",
    "Afterward, Ana holds 3/8 and Ivo holds 1/8.",
  ]

  tab.type("Share", "3/4")
  expect outcome(tab) == [
    "This deed would be a break. Ana held only 1/2, which is 1/4 short, so the deed is left unapplied.",
  ]

  tab.type("Giver", "Bia, who holds 1/4")
  tab.type("Share", "1/8")
  expect outcome(tab)
    == ["This deed would be sound.", "Afterward, Bia holds 1/8 and Ivo holds 1/8."]
}

test "a deed for a charged share can be added, though not before the charge" {
  tab = open_page()
  paste_halves_then(tab, on_whole_property)
  tab.click("New deed")
  tab.type("Receivers", "Rui")
  tab.type("Share", "1/8")
  expect outcome(tab)[..2]
    == ["This deed would be sound.", "It would pass on the mortgage R-2 to Banco Sul, on 1/8."]
  today = tab.value("Date")
  tab.type("Date", "1935-01-01")
  expect outcome(tab) == ["A new deed can't be dated before the last charge, of 1 Jan 1940."]
  expect tab.is_disabled("Add to the record")
  tab.type("Date", today)
  tab.click("Add to the record")
  mortgage = "Mortgage R-2 to Banco Sul, on"
  listed: List<Text> = [
    "Bia",
    "1/2",
    "{mortgage} 1/2",
    "Ana",
    "3/8",
    "{mortgage} 3/8",
    "Rui",
    "1/8",
    "{mortgage} 1/8",
  ]

  expect owners_and_charges(tab) == listed
  tab.reload()
  expect owners_and_charges(tab) == listed
}

test "a new deed comes after the last release, and doesn't take its reference" {
  tab = open_page()
  paste_halves_then(tab, inherited_mortgage.replace("Av-5; 1/1/1970", "Draft 1; 1/1/2970"))
  tab.click("New deed")
  tab.type("Receivers", "Ivo")
  expect tab.value("Date") == "2970-01-01"
  tab.type("Date", "2969-12-31")
  expect outcome(tab) == ["A new deed can't be dated before the last release, of 1 Jan 2970."]
  tab.type("Date", "2970-01-01")
  expect tab.count(css(".passes-on")) == 0
  tab.click("Add to the record")
  expect tab.has_text(css(".caption h3"), "Draft 2 · Sale")
}

test "a deed that would be flagged still names the charge that it would pass on" {
  tab = open_page()
  paste_halves_then(tab, """
    R-2; 1/1/1935; mortgage; Ana; Banco Sul; 1/4
    R-3; 1/1/1940; sale; Ana; Rui; 3/4
    """)

  tab.click("New deed")
  tab.type("Giver", "Ana, who holds 1/2")
  tab.type("Receivers", "Eva")
  tab.type("Share", "1/8")
  expect outcome(tab) == [
    "This deed would be flagged, since it depends on the break at R-3.",
    "It would pass on the mortgage R-2 to Banco Sul, on 1/16.",
    "Afterward, Ana holds 3/8 and Eva holds 1/8.",
  ]
}

test "a deed is added with the kind and the date that were chosen" {
  tab = open_page()
  paste_halves_then(tab, "")
  tab.click("New deed")
  tab.type("Giver", "Ana, who holds 1/2")
  tab.type("Receivers", "Eva")
  tab.type("Kind", "Gift")
  tab.type("Share", "all")
  tab.type("Date", "1950-01-01")
  tab.click("Add to the record")
  expect tab.texts(css(".caption h3, .caption p"))
    == ["Draft 1 · Gift · 1 Jan 1950", "Ana conveys all their share, 1/2, to Eva."]
}
