import test_tabs { BrowserTab, css, wait }
import ../charge_cases {
  charged_and_broken, inherited_mortgage, on_whole_property, overcharged, overlapping,
  reserved_usufruct, widows_gift,
}
import ../page_helpers {
  open_history, open_page, owners, owners_and_charges, paste_halves_then, pick_day,
}

with test_tabs

fn opened_on(lines: Str) -> BrowserTab {
  tab = open_page()
  paste_halves_then(tab, lines)
  tab
}

fn standing(tab: BrowserTab) -> List<Text> { tab.texts(css(".standing")) }

fn in_force(tab: BrowserTab) -> List<Text> { tab.texts(css(".in-force li > *")) }

test "a mortgage follows an estate to the heirs and a buyer, until it's released" {
  tab = opened_on(inherited_mortgage)
  mortgage = "Mortgage R-2 to Banco Sul, on"
  expect standing(tab) == ["Unbroken"]
  pick_day(tab, "1935-01-01")
  expect owners_and_charges(tab) == ["Ana", "1/2", "Bia", "1/2"] and in_force(tab).is_empty()
  pick_day(tab, "1945-01-01")
  expect owners_and_charges(tab) == ["Ana", "1/2", "{mortgage} 1/2", "Bia", "1/2"]
  pick_day(tab, "1955-01-01")
  expect owners_and_charges(tab)
    == ["Bia", "1/2", "Rui", "1/3", "{mortgage} 1/3", "Eva", "1/6", "{mortgage} 1/6"]
  pick_day(tab, "1969-12-31")
  expect owners_and_charges(tab) == [
    "Bia",
    "7/12",
    "{mortgage} 1/12",
    "Rui",
    "1/4",
    "{mortgage} 1/4",
    "Eva",
    "1/6",
    "{mortgage} 1/6",
  ]

  expect in_force(tab) == ["R-2 · Mortgage · 1 Jan 1940", "To Banco Sul, on 1/2 in all."]
  expect standing(tab) == ["Unbroken"]
  pick_day(tab, "1970-01-01")
  expect owners_and_charges(tab) == ["Bia", "7/12", "Rui", "1/4", "Eva", "1/6"]
  expect in_force(tab).is_empty()
}

test "charges overlap, outlast an auction, and are listed in the order taken" {
  tab = opened_on(overlapping)
  (mortgage, attachment) =
    ("Mortgage R-2 to Banco Sul, S.A., on", "Attachment R-4 to Fazenda Nacional, on")
  expect standing(tab) == ["Unbroken", "2 charges in force"]
  expect owners_and_charges(tab) == [
    "Ana", "1/2", "{mortgage} 1/6", "{attachment} 1/2", "Bia", "1/4", "Rui", "1/4",
    "{mortgage} 1/12", "{attachment} 1/4",
  ]

  tab.click(css(".in-force .link", text: "R-4 · Attachment · 1 Jan 1950"))
  expect owners(tab) == ["Ana 3/4", "Bia 1/4"]
}

test "a charge with no giver lies on every share" {
  tab = opened_on(on_whole_property)
  mortgage = "Mortgage R-2 to Banco Sul, on 1/2"
  expect tab.texts(css(".owners h2")) == ["1 Jan 1940"]
  expect standing(tab) == ["Unbroken", "1 charge in force"]
  expect owners_and_charges(tab) == ["Ana", "1/2", mortgage, "Bia", "1/2", mortgage]
  expect in_force(tab)[1..] == ["To Banco Sul, on the whole property."]
}

test "a usufruct goes with a gift below it, and lies on nothing after one above it" {
  tab = opened_on("{reserved_usufruct}\n{widows_gift}")
  usufruct = "Usufruct R-2 to Ana, on 1/4"
  expect owners_and_charges(tab) == ["Bia", "1/2", "Rui", "1/4", usufruct, "Eva", "1/4", usufruct]
  paste_halves_then(tab, "{widows_gift}\n{reserved_usufruct}")
  expect owners_and_charges(tab) == ["Bia", "1/2", "Rui", "1/4", "Eva", "1/4"]
  expect in_force(tab)
    == ["R-2 · Usufruct · 1 Jan 1950", "To Ana, on no share.", "Ana held nothing."]
  expect standing(tab) == ["Unbroken", "1 charge in force"]
  tab.click("Previous deed")
  expect tab.has_text(css(".owners header"), "after R-3") and in_force(tab).is_empty()
}

test "a charge for too much never grows, and outlasts a sale to its holder" {
  tab = opened_on(overcharged)
  mortgage = "Mortgage R-2 to Banco Sul, on"
  expect standing(tab) == ["Unbroken", "1 charge in force"]
  expect owners_and_charges(tab)
    == ["Ana", "1/2", "{mortgage} 1/4", "Banco Sul", "1/2", "{mortgage} 1/4"]
  expect in_force(tab)[2] == "Ana held only 1/2, which is 1/4 short."
  pick_day(tab, "1955-01-01")
  expect owners_and_charges(tab) == ["Ana", "1", "{mortgage} 1/2"]
}

test "a break passes on no charge, and a flagged deed does" {
  tab = opened_on(charged_and_broken)
  mortgage = "Mortgage R-2 to Banco Sul, on"
  expect standing(tab) == ["1 break, 1 later deed flagged", "2 charges in force"]
  expect owners_and_charges(tab) == [
    "Bia",
    "1/2",
    "Ana contested",
    "1/4",
    "{mortgage} 1/8",
    "Eva contested",
    "1/4",
    "{mortgage} 1/8",
  ]

  expect in_force(tab)[2..] == [
    "R-4 · Attachment · 1 Jan 1945",
    "To Caio, on no share.",
    "Rui held nothing. It depends on the break at R-3.",
  ]

  expect tab.texts(css(".claims li")) == ["Rui 3/4"]
  expect tab.texts(css(".dependents button")) == ["R-5"]
  pick_day(tab, "1947-01-01")
  expect owners_and_charges(tab) == ["Ana contested", "1/2", "{mortgage} 1/4", "Bia", "1/2"]
}

test "the first three farms say nothing of charges, outside the editor's guide" {
  tab = open_page()
  open_history(tab, each("Fazenda Santa Eulália", "Sítio das Três Irmãs", "Engenho Velho do Una"))
  var seen = tab.screen()
  expect tab.count(css(".dots")) == 0
  for step in [css(".owners li:first-child .owner"), "Deeds", "New deed"] {
    tab.click(step)
    seen.add(tab.screen())
  }

  for word in ["charge", "mortgage", "attachment", "usufruct", "release", "in force"] {
    expect not seen.lower_ascii().contains(word)
  }
}

test "the editor's guide has a charge and its release that can be read" {
  tab = open_page()
  tab.click("Edit")
  lines = tab.texts(css(".guide dd code")).filter(example => example.has(';'))
  tab.click("Cancel")
  paste_halves_then(tab, lines.join("\n"))
  expect tab.texts(css(".summary")) == ["The mortgage R-2 to Banco Sul is released."]
}

// Nelson's 90 ha are 1/4, which his heirs take as 1/8, 1/16 and 1/16. Tiago then sells half of his.
test "the fourth farm's heirs still carry a mortgage, which can be read on a desk and on a phone" {
  tab = open_page()
  open_history(tab, "Fazenda Água Limpa")
  tab.resize(each(1440, 360), 860)
  wait(1s)
  (mortgage, attachment) =
    ("Mortgage R-9 to Banco do Cerrado, S.A., on", "Attachment R-12 to Fazenda Nacional, on")
  expect standing(tab) == ["Unbroken", "2 charges in force"]
  expect tab.texts(css(".owner .name, .charge-line")) == [
    "Iracema Queiroz",
    "Célia Fontes",
    "{mortgage} 1/32",
    "{attachment} 5/96",
    "Sônia Queiroz",
    "{mortgage} 1/8",
    "Vera Queiroz",
    "{mortgage} 1/16",
    "Mauro Fontes",
    "Tiago Queiroz",
    "{mortgage} 1/32",
    "{attachment} 5/96",
  ]

  tab.click("Trace Célia Fontes, 7/32")
  expect not tab.overflows_horizontally(css("html, .charge-line, .in-force li, .carries"))
  pick_day(tab, "1975-01-01")
  expect tab.texts(css(".charge-line")) == List.filled(2, "Usufruct R-5 to Odete Queiroz, on 1/6")
}
