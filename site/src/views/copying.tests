import test_tabs { BrowserTab, css }
import ../page_helpers { open_page, open_phone, owners, paste_halves_then, paste_record, pick_day }

with test_tabs

const boa_vista = """
  Property: Sítio Boa Vista
  Area: 60 ha
  T-1; 14/03/1930; title; ; Ana Prado
  R-2; 02/05/1961; inheritance; Ana Prado; Rui Prado (2/3), Eva Prado; all
  R-3; 19/11/1984; sale; Rui Prado; Davi Lima; 1/4
  """

const santa_eulalia_owners = """
  Fazenda Santa Eulália: owners at the end of 18 Jun 2021
  Marta Siqueira: 211/576, ≈175.83 ha
  Helena Prado: 120/576, 100 ha (contested)
  Yumi Nakamura: 114/576, 95 ha
  Inês Siqueira: 57/576, 47.5 ha
  Hiro Nakamura: 38/576, ≈31.67 ha
  Pietro Bellini: 36/576, 30 ha
  Total: 576/576, 480 ha
  """

fn copy_owners(tab: BrowserTab) -> Text? {
  tab.click("Copy the owners")
  tab.copied()
}

test "the owners are copied over one denominator, and still listed in lowest terms" {
  tab = open_page()
  paste_record(tab, boa_vista)
  expect copy_owners(tab) == """
    Sítio Boa Vista: owners at the end of 19 Nov 1984
    Rui Prado: 5/12, 25 ha
    Eva Prado: 4/12, 20 ha
    Davi Lima: 3/12, 15 ha
    Total: 12/12, 60 ha
    """

  expect tab.is_visible("The owners are copied.")
  expect owners(tab) == ["Rui Prado 5/12", "Eva Prado 1/3", "Davi Lima 1/4"]
}

test "README.md's example gives its answer" {
  tab = open_page()
  paste_record(tab, """
    Property: Sítio Boa Vista
    Area: 60 ha
    record; date;       kind;        from;      to;                         share; note
    T-1;    14/03/1930; title;       ;          Ana Prado
    R-2;    02/05/1961; inheritance; Ana Prado; Rui Prado (2/3), Eva Prado; all
    R-3;    19/11/1984; sale;        Rui Prado; Davi Lima;                  1/4;   Paid in cattle
    R-4;    01/03/1990; mortgage;    Eva Prado; Banco Sul;                  1/4
    Av-5;   09/06/2001; release;     ;          ;                           R-4
    """)

  pick_day(tab, "1995-01-01")
  expect copy_owners(tab) == """
    Sítio Boa Vista: owners at the end of 1 Jan 1995
    Rui Prado: 5/12, 25 ha
    Eva Prado: 4/12, 20 ha
      Mortgage R-4 to Banco Sul, on 1/4 of the property
    Davi Lima: 3/12, 15 ha
    Total: 12/12, 60 ha
    """
}

test "the text is for the cursor's day, and before the title there's no button" {
  tab = open_page()
  paste_record(tab, boa_vista)
  pick_day(tab, "1970-01-01")
  expect copy_owners(tab) == """
    Sítio Boa Vista: owners at the end of 1 Jan 1970
    Rui Prado: 2/3, 40 ha
    Eva Prado: 1/3, 20 ha
    Total: 3/3, 60 ha
    """

  pick_day(tab, "1950-01-01")
  expect copy_owners(tab) == """
    Sítio Boa Vista: owners at the end of 1 Jan 1950
    Ana Prado: 1/1, 60 ha
    Total: 1/1, 60 ha
    """

  pick_day(tab, "1930-03-14")
  expect tab.is_visible("Copy the owners")
  field = tab.bounding_box("Day")
  pick_day(tab, "1930-03-13")
  expect not tab.is_visible("Copy the owners") and tab.bounding_box("Day") == field
}

test "a mortgage is copied under its owner, from its own day until its release" {
  tab = open_page()
  mortgaged = "{boa_vista}\nR-4; 01/03/1990; mortgage; Eva Prado; Banco Sul; 1/4"
  paste_record(tab, mortgaged)
  expect copy_owners(tab) == """
    Sítio Boa Vista: owners at the end of 1 Mar 1990
    Rui Prado: 5/12, 25 ha
    Eva Prado: 4/12, 20 ha
      Mortgage R-4 to Banco Sul, on 1/4 of the property
    Davi Lima: 3/12, 15 ha
    Total: 12/12, 60 ha
    """

  paste_record(tab, "{mortgaged}\nAv-5; 09/06/2001; release; ; ; R-4")
  for (day, is_charged) in [("1990-02-28", false), ("2001-06-08", true), ("2001-06-09", false)] {
    pick_day(tab, day)
    expect copy_owners(tab)?.contains("Mortgage R-4") == is_charged
  }
}

test "copying follows the cursor and not an open trace, and changes neither, nor the record" {
  tab = open_page()
  paste_halves_then(tab, "R-2; 1/1/1950; sale; Ana; Rui; 1/8\nR-3; 1/1/1950; sale; Bia; Rui; all")
  tab.click("Trace Rui, 5/8")
  tab.click("Previous deed")
  shown = tab.texts(css(".facts, .caption, .owners, .trace"))
  kept = tab.stored_keys(:local).map(key => tab.stored(:local, key))
  expect copy_owners(tab) == """
    Unnamed property: owners after R-2, on 1 Jan 1950
    Bia: 4/8
    Ana: 3/8
    Rui: 1/8
    Total: 8/8
    """

  expect tab.texts(css(".caption h3, .trace h2")) == ["R-2 · Sale · 1 Jan 1950", "Rui’s 5/8"]
  expect tab.texts(css(".facts, .caption, .owners, .trace")) == shown
  expect tab.stored_keys(:local).map(key => tab.stored(:local, key)) == kept

  tab.click("Next deed")
  expect copy_owners(tab) == """
    Unnamed property: owners at the end of 1 Jan 1950
    Rui: 5/8
    Ana: 3/8
    Total: 8/8
    """

  tab.click("Copy the trace")
  expect tab.is_visible("The trace is copied.")
}

test "the keyboard reaches the button" {
  tab = open_page()
  tab.focus("Trace Marta Siqueira, 211/576")
  tab.press("shift+tab")
  expect tab.is_focused("Copy the owners")
  tab.press("enter")
  expect tab.copied() == santa_eulalia_owners
}

test "a finger reaches it on a phone" {
  tab = open_phone(width: 360, height: 740)
  tab.tap("Copy the owners")
  expect tab.copied() == santa_eulalia_owners
  expect not tab.overflows_horizontally(css("html"))

  field = tab.bounding_box("Day").y - tab.bounding_box(css(".owners")).y
  pick_day(tab, "1900-01-01")
  expect tab.bounding_box("Day").y - tab.bounding_box(css(".owners")).y == field
}
