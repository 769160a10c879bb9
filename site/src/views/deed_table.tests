import test_tabs { BrowserTab, css, wait }
import ../charge_cases { charged_and_broken, inherited_mortgage }
import ../helpers
import ../page_helpers {
  open_history, open_page, owners, paste_halves_then, paste_record, ribbon, stage_area,
}

with test_tabs

test "the table lists each deed with its finding, and a row moves the cursor" {
  tab = open_page()
  tab.click("Deeds")
  rows = tab.texts(css("tbody tr:has(.date)"))
  expect rows[1] == "R-2 19 Nov 1929 Sale Joaquim Prado Giuseppe Bellini 1/4 Sound"
  expect rows[5]
    == "R-6 11 Feb 1958 Inheritance Giuseppe Bellini Rosa Bellini, Marco Bellini all = 1/4 Sound"
  expect rows[6] == "R-7 17 Aug 1964 Sale Antônio Prado Osvaldo Teixeira 1/4 Break"
  tab.click("R-2")
  expect owners(tab) == ["Joaquim Prado 3/4", "Giuseppe Bellini 1/4"]
}

test "each deed's row has its finding, for the table to filter and sort by" {
  history = helpers.farm()
  expect [1, 6, 12, 13].map(stop => row_of(history, history.stops[stop]).finding)
    == ["Sound", "Break", "Break, flagged", "Flagged"]
}

test "a search finds a family's deeds, and is forgotten with its history" {
  tab = open_page()
  tab.click("Deeds")
  tab.type(css(".deeds input[type=search]"), "teixeira")
  wait(1s)
  expect tab.texts(css("tbody .badge")) == ["Break", "Break, flagged", "Break, flagged"]
  open_history(tab, "Sítio das Três Irmãs")
  expect tab.texts(css("tbody .row-link"))[0] == "T-1"
}

test "the ribbons fit a window that was resized while the table was showing" {
  tab = open_page()
  tab.click("Deeds")
  tab.resize(1100, 700)
  tab.click("Ribbons")
  wait(1s)
  (frame, last) = (tab.bounding_box(stage_area), tab.bounding_box(ribbon("Marta Siqueira", 21)))
  expect (last.x + last.width - frame.x - frame.width).abs() < 1.0
}

test "a share or a reference isn't cut short" {
  tab = open_page()
  paste_record(tab, """
    Area: 121,5432 ha
    R-1/12.345; 1/1/1900; title; ; Ana
    R-2/12.345; 1/1/1940; sale; Ana; Eva; 12,3457 ha
    R-10/12.345; 1/1/1950; sale; Ana; Rui; 1/2 of share
    """)
  tab.click("Deeds")
  expect not tab.overflows_horizontally(css("tbody tr:has(.date) > *"))
}

fn found(tab: BrowserTab, search: Str) -> List<Text> {
  tab.type(css(".deeds input[type=search]"), search)
  wait(1s)
  tab.texts(css("tbody .row-link"))
}

test "a search finds a date as the table shows it, and as the record has it" {
  tab = open_page()
  tab.click("Deeds")
  expect found(tab, "Aug 1964") == ["R-7"]
  expect found(tab, "22/09/1975") == ["R-9", "R-10"]
  expect found(tab, "17/08/1964") == ["R-7"]
}

test "however a date is written, it's found by those words and by its usual forms" {
  set_time_limit(120s)
  written = "3/4/1950 03.04.1950 3.4.1950 3-04-1950 1950/04/03 1950.4.3".words().list()
  var text = "T; 04/03/1950; title; ; Ana"
  for at, date in written { text.add("\nR-{at}; {date}; sale; Ana; Rui; 1/8") }

  tab = open_page()
  paste_record(tab, text)
  tab.click("Deeds")
  for at, date in written { expect found(tab, date) == ["R-{at}"] }
  for usual in ["03/04/1950", "1950-04-03", "3 Apr 1950"] {
    expect found(tab, usual) == List.filled_by(written.size, at => "R-{at}")
  }
}

test "charges and releases have rows, which move the cursor and can be searched" {
  tab = open_page()
  paste_halves_then(tab, inherited_mortgage)
  tab.click("Deeds")
  expect tab.texts(css("tbody tr:has(.date)")) == [
    "T-1 1 Jan 1930 Title Ana, Bia 1 Sound",
    "R-2 1 Jan 1940 Mortgage Ana Banco Sul all = 1/2 Released",
    "R-3 1 Jan 1950 Inheritance Ana Rui, Eva all = 1/2 Sound",
    "R-4 1 Jan 1960 Sale Rui Bia 1/12 Sound",
    "Av-5 1 Jan 1970 Release R-2 Release",
  ]

  tab.click("R-3")
  expect owners(tab) == ["Bia 1/2", "Rui 1/3", "Eva 1/6"]
  expect found(tab, "R-2") == ["R-2", "Av-5"]
}

test "a charge is never a break or flagged, whatever its giver holds or awaits" {
  history = helpers.halves_then("{charged_and_broken}\nR-6; 1/1/1960; usufruct; ; Ana")
  rows = history.stops[1..].map(stop => row_of(history, stop))
  expect rows.map(row => "{row.from}: {row.share}, {row.finding}") == [
    "Ana: 1/4, In force",
    "Ana: 3/4, Break",
    "Rui: all, In force",
    "Ana: 1/2 of share = 1/4, Flagged",
    ": 1, In force",
  ]
}
