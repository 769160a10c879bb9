// Saving, opening, removing and downloading the clerk's own records, in one tab and in two.
import test_tabs { BrowserTab, css, wait }
import ./helpers { divided_gift, divided_gift_owners }
import ./page_helpers { open_history, open_page, owners, paste_halves_then, paste_record }

with test_tabs

test "a pasted record is drawn, and is still there after a reload" {
  tab = open_page()
  tab.click("Trace Marta Siqueira, 211/576")
  paste_record(tab, divided_gift)
  expect owners(tab) == divided_gift_owners and tab.count(css(".trace")) == 0
  tab.reload()
  expect tab.texts(css("main > header .eyebrow")) == ["Chain of Ownership Ribbon"]
  expect tab.texts(css("h1")) == ["Chácara"] and owners(tab) == divided_gift_owners
}

test "mending the break clears its flags, and leaves the invented history as it was" {
  tab = open_page()
  tab.click("Edit")
  tab.press_in("Record", "ctrl+a")
  tab.paste(
    "Record",
    Sample.santa_eulalia.text
      .replace("Osvaldo Teixeira; 1/4", "Osvaldo Teixeira; 1/6")
      .replace("Verde; 1/8", "Verde; all"),
  )
  tab.click("Draw the ribbons")
  expect tab.texts(css(".breaks h2")) == ["The chain is unbroken"]
  expect owners(tab).has("Helena Prado 1/24") and owners(tab).has("Agro Vale Verde 1/12")
  tab.click("Histories")
  tab.click(css(".choice small", text: Sample.santa_eulalia.summary))
  expect tab.texts(css(".breaks h2")) == ["The chain breaks in 1 place"]
}

test "editing a kept record replaces it, and removing it can be undone" {
  tab = open_page()
  paste_record(tab, divided_gift)
  tab.click("Edit")
  tab.type("Record", divided_gift.replace("Chácara", "Quinta"))
  tab.click("Draw the ribbons")
  tab.click("Histories")
  expect tab.texts(css(".choice span"))[4..] == ["Quinta"]
  tab.click("Remove this record")
  expect tab.texts(css("h1")) == ["Fazenda Santa Eulália"]
  tab.click("Undo")
  tab.reload()
  expect tab.texts(css("h1")) == ["Quinta"]
}

test "editing or removing one record leaves the others as they were" {
  set_time_limit(120s)
  tab = open_page()
  paste_record(tab, divided_gift)
  paste_record(tab, divided_gift.replace("Chácara", "Quinta"))
  tab.click("Edit")
  tab.type("Record", divided_gift.replace("Chácara", "Roça"))
  tab.click("Draw the ribbons")
  tab.click("Histories")
  expect tab.texts(css(".choice span"))[4..] == ["Chácara", "Roça"]
  tab.click("Remove this record")
  open_history(tab, "Chácara")
  tab.click("Undo")
  tab.reload()
  tab.click("Histories")
  expect tab.texts(css(".choice span"))[4..] == ["Chácara", "Roça"]
}

test "a record is downloaded as it was written, under its property's name" {
  tab = open_page()
  paste_record(tab, divided_gift)
  tab.click("Histories")
  tab.click("Download this record")
  expect tab.downloads().map(file => (file.name, file.text())) == [("Chácara.txt", divided_gift)]
}

// Starts the page as if an earlier version had kept a record called Odd, and had it open.
fn open_page_with_kept(written: Str) -> BrowserTab {
  tab = open_page()
  kept = `{"records":[{"id":"a","property":"Odd","text":"ROWS","saved":"2027-01-01T00:00:00Z"}],"last_opened":"a"}`
  tab.store(:local, "records", kept.replace("ROWS", written.replace("\n", `\n`)))
  tab.reload()
  tab
}

test "a kept record that can't be read is opened for correcting" {
  tab = open_page_with_kept("nonsense")
  expect tab.texts(css("h1")) == ["Fazenda Santa Eulália"]
  open_history(tab, "Odd")
  expect tab.value("Record") == "nonsense"
}

test "a kept record that used to be misread has each such line marked, and can be corrected" {
  sale = "; 1/1/1940; sale; Ana; Eva; 1/4"
  rows: List<Text> = [
    "record; date; kind; to; from; share",
    "Area: 60 ha",
    "T-1,1/1/1930,title,,Ana",
    "R-2,1/1/1950,sale,Ana,Rui,1,5 ha",
    sale,
    sale,
  ]

  tab = open_page_with_kept(rows.join("\n"))
  open_history(tab, "Odd")
  expect tab.texts(css(".problem b")) == ["Line 1:", "Line 4:", "Line 6:"]
  tab.press_in("Record", "ctrl+a")
  tab.paste("Record", rows[1..5].join("\n").replace("1,5 ha", `"1,5 ha"`))
  tab.click("Draw the ribbons")
  expect owners(tab) == ["Ana 29/40", "Eva 1/4", "Rui 1/40"]
}

test "a kept record with a charge behind a # opens with that line marked, and can be corrected" {
  written = "T-1; 1/1/1930; title; ; Ana\n# R-2; 1/1/1940; hipoteca; Ana; Banco Sul; 1/4"
  tab = open_page_with_kept(written)
  open_history(tab, "Odd")
  expect tab.texts(css(".problem b")) == ["Line 2:"]
  tab.press_in("Record", "ctrl+a")
  tab.paste("Record", written.replace("\n# ", "\n"))
  tab.click("Draw the ribbons")
  expect tab.texts(css(".charge-line")) == ["Mortgage R-2 to Banco Sul, on 1/4"]
}

test "a kept record with a release by a line's number opens with that line marked" {
  written = "T-1; 1/1/1930; title; ; Ana\n; 1/1/1940; mortgage; Ana; Caio; all\n; 1/1/1950; release; ; ; Line 2"
  tab = open_page_with_kept(written)
  expect tab.texts(css("h1")) == ["Fazenda Santa Eulália"]
  open_history(tab, "Odd")
  expect tab.texts(css(".problem b")) == ["Line 3:"]
  expect tab.has_text(css(".problem"), "The charge needs a reference")
}

test "two tabs each keep their own record, and neither is changed under its cursor" {
  (first, second) = (open_page(), open_page())
  paste_record(first, divided_gift)
  paste_record(second, divided_gift.replace("Chácara", "Quinta").replace("1/2", "1/4"))
  expect owners(first) == divided_gift_owners
  open_history(first, "Quinta")
  expect owners(first)[0] == "Ana 3/4"
  open_history(second, "Chácara")
  expect owners(second) == divided_gift_owners
}

const single_gift = """
  Property: Chácara
  T-1; 01/01/1950; title; ; Ana
  R-2; 01/01/1980; gift; Ana; Rui; 1/4
  """

fn two_tabs_on_one_record() -> (BrowserTab, BrowserTab) {
  first = open_page()
  paste_record(first, single_gift)
  (first, open_page())
}

// The new deed is from the largest owner, for all that they hold.
fn begin_deed(tab: BrowserTab, receiver: Str) {
  tab.click("New deed")
  tab.type("Receivers", receiver)
}

fn add_deed(tab: BrowserTab, receiver: Str) {
  begin_deed(tab, receiver)
  tab.click("Add to the record")
}

// The largest owner in each of the clerk's own records, which come after the four invented ones.
fn largest_owners_kept(tab: BrowserTab) -> List<Text> {
  tab.reload()
  tab.click("Histories")
  count = tab.count(css(".choice"))
  tab.press("escape")
  List.filled_by(count - 4, at => {
    tab.click("Histories")
    tab.click(css("hr ~ [role=menuitemradio]:nth-of-type({at + 5})"))
    owners(tab)[0]
  })
}

test "a new deed follows one that was added in another tab" {
  (first, second) = two_tabs_on_one_record()
  add_deed(first, "Eva")
  begin_deed(second, "Ivo")
  expect second.texts(css(".outcome p"))[1] == "Afterward, Eva holds nothing and Ivo holds 3/4."
  second.click("Add to the record")
  expect second.has_text(css(".caption h3"), "Draft 2")
  expect largest_owners_kept(second) == ["Ivo 3/4"]
}

test "Edit begins with what another tab saved" {
  (first, second) = two_tabs_on_one_record()
  add_deed(first, "Eva")
  second.click("Edit")
  expect second.value("Record").contains("Ana;Eva;all")
}

test "the page says so when it takes up what another tab saved" {
  first = open_page()
  paste_halves_then(first, "")
  add_deed(open_page(), "Rui")
  first.click("Edit")
  expect first.is_visible("This is the record as another tab has since saved it.")
  [_, added] = first.value("Record").lines() else panic("there's the title and one deed")
  expect added.starts_with("Draft 1;") and added.ends_with(";sale;Ana;Rui;all")
}

test "when two tabs change a record at the same time, both versions are kept" {
  (first, second) = two_tabs_on_one_record()
  second.click("Edit")
  second.type("Record", single_gift.replace("1/4", "2/3"))
  add_deed(first, "Eva")
  second.click("Draw the ribbons")
  expect second.is_visible("Another tab changed this record meanwhile, so both versions are kept.")
  expect owners(second)[0] == "Rui 2/3"
  expect largest_owners_kept(second) == ["Eva 3/4", "Rui 2/3"]
}

test "Undo brings back what was removed, with what another tab had added" {
  (first, second) = two_tabs_on_one_record()
  add_deed(first, "Eva")
  second.click("Histories")
  second.click("Remove this record")
  second.click("Undo")
  expect largest_owners_kept(second) == ["Eva 3/4"]
}

test "a deed that couldn't be saved isn't given up for the older text that was" {
  tab = open_page()
  paste_record(tab, single_gift)
  tab.set_storage_full(true)
  wait(1m)
  add_deed(tab, "Eva")
  tab.set_storage_full(false)
  add_deed(tab, "Ivo")
  expect tab.has_text(css(".caption h3"), "Draft 2")
  expect largest_owners_kept(tab) == ["Ivo 3/4"]
}

test "if two tabs both undo a removal, each copy can be opened and removed by itself" {
  (first, second) = two_tabs_on_one_record()
  for tab in [first, second] {
    tab.click("Histories")
    tab.click("Remove this record")
  }

  for tab in [first, second] { tab.click("Undo") }
  second.click("Histories")
  second.click("Remove this record")
  expect largest_owners_kept(first) == ["Ana 3/4"]
}
