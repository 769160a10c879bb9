import test_tabs { BrowserTab, css, wait }
import ./page_helpers { open_page, owners, paste_halves_then, paste_record }

with test_tabs

const plot = """
  Property: Chácara
  T-1; 01/01/1950; title; ; Ana
  R-2; 01/01/1980; gift; Ana; Rui; 1/4
  """

fn two_tabs_on_one_record() -> (BrowserTab, BrowserTab) {
  first = open_page()
  paste_record(first, plot)
  (first, open_page())
}

// The new deed is from the largest owner, for all that they hold.
fn begin_deed(tab: BrowserTab, receiver: Str) {
  tab.click("New deed")
  tab.type("Receivers", receiver)
}

fn add_deed(tab: BrowserTab, receiver: Str) {
  begin_deed(tab, receiver)
  tab.click("Add to the record")
}

// The largest owner in each of the clerk's own records, which come after the four invented ones.
fn largest_owners_kept(tab: BrowserTab) -> List<Text> {
  tab.reload()
  tab.click("Histories")
  count = tab.count(css(".choice"))
  tab.press("escape")
  List.filled_by(count - 4, at => {
    tab.click("Histories")
    tab.click(css("hr ~ [role=menuitemradio]:nth-of-type({at + 5})"))
    owners(tab)[0]
  })
}

test "a new deed follows one that was added in another tab" {
  (first, second) = two_tabs_on_one_record()
  add_deed(first, "Eva")
  begin_deed(second, "Ivo")
  expect second.texts(css(".outcome p"))[1] == "Afterward, Eva holds nothing and Ivo holds 3/4."
  second.click("Add to the record")
  expect second.has_text(css(".caption h3"), "Draft 2")
  expect largest_owners_kept(second) == ["Ivo 3/4"]
}

test "Edit begins with what another tab saved" {
  (first, second) = two_tabs_on_one_record()
  add_deed(first, "Eva")
  second.click("Edit")
  expect second.value("Record").contains("Ana;Eva;all")
}

test "the page says so when it takes up what another tab saved" {
  first = open_page()
  paste_halves_then(first, "")
  add_deed(open_page(), "Rui")
  first.click("Edit")
  expect first.is_visible("This is the record as another tab has since saved it.")
  [_, added] = first.value("Record").lines() else panic("there's the title and one deed")
  expect added.starts_with("Draft 1;") and added.ends_with(";sale;Ana;Rui;all")
}

test "when two tabs change a record at the same time, both versions are kept" {
  (first, second) = two_tabs_on_one_record()
  second.click("Edit")
  second.type("Record", plot.replace("1/4", "2/3"))
  add_deed(first, "Eva")
  second.click("Draw the ribbons")
  expect second.is_visible("Another tab changed this record meanwhile, so both versions are kept.")
  expect owners(second)[0] == "Rui 2/3"
  expect largest_owners_kept(second) == ["Eva 3/4", "Rui 2/3"]
}

test "Undo brings back what was removed, with what another tab had added" {
  (first, second) = two_tabs_on_one_record()
  add_deed(first, "Eva")
  second.click("Histories")
  second.click("Remove this record")
  second.click("Undo")
  expect largest_owners_kept(second) == ["Eva 3/4"]
}

test "a deed that couldn't be saved isn't given up for the older text that was" {
  tab = open_page()
  paste_record(tab, plot)
  tab.set_storage_full(true)
  wait(1m)
  add_deed(tab, "Eva")
  tab.set_storage_full(false)
  add_deed(tab, "Ivo")
  expect tab.has_text(css(".caption h3"), "Draft 2")
  expect largest_owners_kept(tab) == ["Ivo 3/4"]
}

test "if two tabs both undo a removal, each copy can be opened and removed by itself" {
  (first, second) = two_tabs_on_one_record()
  for tab in [first, second] {
    tab.click("Histories")
    tab.click("Remove this record")
  }

  for tab in [first, second] { tab.click("Undo") }
  second.click("Histories")
  second.click("Remove this record")
  expect largest_owners_kept(first) == ["Ana 3/4"]
}
