import test_tabs { BrowserTab, css, wait }
import unicode
import ../charge_cases { inherited_mortgage, overlapping }
import ../helpers { after_halves, divided_gift, divided_gift_owners, halves }
import ../page_helpers { open_page, owners, paste_record }

with test_tabs

test "a record can be pasted straight onto the page" {
  tab = open_page()
  tab.paste(css("h1"), divided_gift)
  expect tab.texts(css(".verdict p")) == ["Read 2 deeds, naming 3 people.", "Ana · Eva · Rui"]
}

test "two names that are joined by a word are pointed out" {
  tab = open_page()
  tab.paste(css("h1"), divided_gift.replace("Rui (2/3), Eva", "Rui e Eva"))
  expect tab.texts(css(".caution"))
    == ["“Rui e Eva” is read as one person. If it's two, put a comma between them."]
}

test "a record with a bad line isn't drawn until that's corrected" {
  tab = open_page()
  tab.click("Paste deeds")
  expect tab.is_disabled("Draw the ribbons") and tab.count(css(".problem")) == 0
  tab.paste("Record", divided_gift.replace("01/01/1980", "1980"))
  expect tab.texts(css(".problem"))
    == ["Line 3: “1980” isn't a date. Write the day first, as in 31/12/1950."]
  expect tab.is_disabled("Draw the ribbons")
  tab.type("Record", "")
  tab.click("Start from the example")
  tab.click("Draw the ribbons")
  expect owners(tab) == ["Eva Prado 1/2", "Rui Prado 1/4", "Davi Lima 1/4"]
}

test "closing the editor asks before it throws away what was pasted" {
  tab = open_page()
  tab.click("Edit")
  tab.click("Cancel")
  expect tab.count(css("dialog")) == 0
  tab.click("Paste deeds")
  tab.paste("Record", divided_gift)
  tab.press_in("Draw the ribbons", "escape")
  tab.click("Keep editing")
  expect tab.value("Record") == divided_gift
  tab.click("Cancel")
  tab.click("Throw away")
  expect tab.count(css("dialog")) == 0 and tab.texts(css("h1")) == ["Fazenda Santa Eulália"]
}

fn choose_file(tab: BrowserTab, bytes: [u8]) {
  tab.add_file("record.csv", "text/csv", bytes)
  tab.type(css("input[type=file]"), "record.csv")
  wait(1s)
}

test "a file takes the place of a kept record only if the clerk agrees" {
  tab = open_page()
  paste_record(tab, divided_gift)
  other = divided_gift.replace("Chácara", "Quinta")
  tab.click("Edit")
  choose_file(tab, other)
  tab.click("Keep editing")
  expect tab.value("Record") == divided_gift
  choose_file(tab, other)
  tab.click("Replace")
  expect tab.value("Record") == other
}

test "a file that isn't text is refused, and leaves what was typed" {
  tab = open_page()
  tab.click("Paste deeds")
  tab.type("Record", "T-1")
  choose_file(tab, [84, 0, 45, 0])
  expect tab.is_visible("That isn't a text file. Save it as CSV, or copy its rows.")
  expect tab.value("Record") == "T-1"
}

test "the browser asks before a reload loses what was typed, and at no other time" {
  tab = open_page()
  paste_record(tab, divided_gift)
  tab.reload()
  tab.click("Edit")
  tab.reload()
  expect tab.browser_messages().is_empty()
  tab.click("Edit")
  tab.type("Record", divided_gift.replace("1/2", "1/4"))
  tab.reload()
  expect tab.browser_messages() == ["Leave site?"]
}

type Accident = cancel | escape | paste_beside | file | reload

test "whatever happens in the editor, what was typed is still there or the clerk is asked" {
  set_time_limit(120s)
  tab = open_page()
  tab.click(each("Paste deeds", "Edit"))
  tab.type("Record", "T-1")
  match each(Accident.all) {
    :cancel => tab.click("Cancel")
    :escape => tab.press_in("Cancel", "escape")
    :paste_beside => tab.paste(css(".editor h2"), "Something else")
    :file => choose_file(tab, "Something else")
    :reload => tab.reload()
  }

  if tab.is_visible("Keep editing") { tab.click("Keep editing") }
  expect tab.browser_messages() == ["Leave site?"] or tab.value("Record") == "T-1"
}

test "a file in Latin-1 is opened" {
  tab = open_page()
  tab.click("Paste deeds")
  choose_file(tab, divided_gift.chars.map(letter => u8(Int(letter))))
  expect tab.value("Record") == divided_gift
}

test "a file from Excel keeps its dashes and apostrophes" {
  tab = open_page()
  tab.click("Paste deeds")
  choose_file(tab, concat(["T-1;1/1/1950;title;", [u8(0x96)], ";Ana D", [u8(0x92), 0xc1], "vila"]))
  expect tab.value("Record") == "T-1;1/1/1950;title;–;Ana D’Ávila"
}

test "every line of a file from an old Mac is read" {
  tab = open_page()
  tab.click("Paste deeds")
  choose_file(tab, "T-1;1/1/1950;title;;Ana;1;Forest\rR-2;1/1/1980;gift;Ana;Rui (2/3), Eva;1/2\r")
  tab.click("Draw the ribbons")
  expect owners(tab) == divided_gift_owners
}

test "a spreadsheet's row that's pasted at the very end of the example is refused" {
  tab = open_page()
  row = "R-4\t01/03/1990\tsale\tEva Prado\tCaio Reis\t1/8"
  tab.click("Paste deeds")
  tab.click("Start from the example")
  example = tab.value("Record")
  tab.press_in("Record", "ctrl+end")
  tab.paste("Record", row)
  expect tab.value("Record") == "{example}{row}"
  expect tab.texts(css(".problem b")) == ["Line 6:"] and tab.is_disabled("Draw the ribbons")

  tab.press_in("Record", "ctrl+a")
  tab.paste("Record", "{example}\n{row}")
  tab.click("Draw the ribbons")
  expect owners(tab) == ["Eva Prado 3/8", "Rui Prado 1/4", "Davi Lima 1/4", "Caio Reis 1/8"]
}

test "the end of a name that's read as a receiver is pointed out, and can still be drawn" {
  tab = open_page()
  text = after_halves("R-2; 1/1/1940; sale; Ana; Agro Vale, Ltda.; 1/2")
  caution = "“Ltda.” is read as a receiver by itself. If it's the end of a name, take away the comma before it."
  tab.paste(css("h1"), text)
  expect tab.texts(css(".caution")) == [caution]
  tab.click("Draw the ribbons")
  expect owners(tab) == ["Bia 1/2", "Agro Vale 1/4", "Ltda. 1/4"]
  tab.click("New deed")
  tab.type("Receivers", "Agro Vale, Ltda.")
  expect tab.texts(css(".caution")) == [caution]
  tab.type("Receivers", "Agro Vale Ltda.")
  expect tab.count(css(".caution")) == 0
}

test "it isn't if it's part of a name, or is only a giver's" {
  tab = open_page()
  tab.paste(css("h1"), """
    {halves}
    R-2; 1/1/1940; sale; Ana; Agro Vale Ltda.; 1/2
    R-3; 1/1/1950; sale; Neto; Rui; 1/2
    """)
  expect tab.count(css(".caution")) == 0
  tab.click("Draw the ribbons")
  expect owners(tab) == ["Bia 1/2", "Agro Vale Ltda. 1/2"]
}

test "every ending is pointed out, whatever its capitals, accents and dots" {
  endings = "Ltda SA S/A ME EPP Eireli Filho Neto Júnior Sobrinho".words().list()
  names = endings.flat_map(ending => {
    dotted = ending.chars.map(letter => "{letter}.")
    spellings: List<Text> = [ending, "{unicode.upper(ending)}.", dotted.join(""), dotted.join(" ")]
    spellings
  })

  tab = open_page()
  tab.paste(css("h1"), "T-1; 1/1/1930; title; ; Ana Neto, Mesa, {names.join(", ")}")
  expect tab.texts(css(".caution")).map(it => Text(it.cut_text(" is read").0))
    == names.map(name => "“{name}”")
}

test "charges and releases are counted apart from deeds, and a holder's name gets no caution" {
  tab = open_page()
  tab.click("Paste deeds")
  tab.paste("Record", after_halves(overlapping))
  expect tab.texts(css(".verdict p"))
    == ["Read 3 deeds and 2 charges, naming 3 people.", "Ana · Bia · Rui"]
  tab.press_in("Record", "ctrl+a")
  tab.paste("Record", after_halves(inherited_mortgage))
  expect tab.texts(css(".ready")) == ["Read 3 deeds, 1 charge and 1 release, naming 4 people."]
}
