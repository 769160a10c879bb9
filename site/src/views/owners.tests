import test_tabs { css }
import ../page_helpers { open_page, paste_record }

with test_tabs

test "a long name doesn't split its owner's share across two lines" {
  tab = open_page()
  paste_record(
    tab,
    "T-1; 1/1/1900; title; ; Maria Aparecida da Conceição Albuquerque de Vasconcelos (5/24), Bia",
  )
  [beside_short, beside_long] = tab.bounding_boxes(css(".owner .fraction")) else panic("two own it")
  expect beside_long.height == beside_short.height
}

test "on any screen, and beside a name of any length, each share that could fit on a line does" {
  set_time_limit(120s)
  tab = open_page()
  names = List.filled_by(8, at => "Maria{" da Conceição".repeat(at)}").join(", ")
  paste_record(tab, """
    T-1; 1/1/1900; title; ; Ana (5/576), {names}
    R-2; 1/1/1950; sale; Ana; {names.replace("Maria", "Marta")}; 211/576
    """)

  for width in [1440, 960, 360] {
    tab.resize(width, 860)
    heights = tab.bounding_boxes(css(".owners .fraction")).map(box => box.height)
    expect heights.size == 18 and heights.all(height => height < 25.0)
  }
}
