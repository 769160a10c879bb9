import test_tabs { css }
import ../page_helpers { open_page, paste_record }

with test_tabs

test "a long name doesn't split its owner's share across two lines" {
  tab = open_page()
  paste_record(
    tab,
    "T-1; 1/1/1900; title; ; Maria Aparecida da Conceição Albuquerque de Vasconcelos (5/24), Bia",
  )
  [beside_short, beside_long] = tab.bounding_boxes(css(".owner .fraction")) else panic("two own it")
  expect beside_long.height == beside_short.height
}
