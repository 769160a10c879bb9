// The names and fractions on the ribbons, as the browser really draws them.
import test_tabs { BrowserTab, css, wait }
import unicode
import ../page_helpers { open_page, paste_record, stage_area }
import ../samples { Sample }

with test_tabs

// The labels that reach past an edge of the picture.
fn cut_labels(tab: BrowserTab) -> List<Text> {
  frame = tab.bounding_box(stage_area)
  texts = tab.texts(css(".label"))
  var cut = List<Text>()
  for at, box in tab.bounding_boxes(css(".label")) {
    is_inside = frame.x <= box.x
      and box.x + box.width <= frame.x + frame.width
      and frame.y <= box.y
      and box.y + box.height <= frame.y + frame.height
    if not is_inside { cut.push(texts[at]) }
  }

  cut
}

fn shares_beside(tab: BrowserTab, name: Str) -> List<Text> {
  tab.texts(css(".label")).filter(it => it.starts_with(name)).map(it => it.cut_last(' ').1 else "")
}

const ana = "T-1; 1/1/1930; title; ; ANA PRADO"

test "a buyer's name in capitals leaves room for the whole fraction" {
  tab = open_page()
  paste_record(tab, "{ana}\nR-2; 1/1/1980; sale; ANA PRADO; JOÃO GOMES MORAES; 1/24")
  expect cut_labels(tab) == [] and shares_beside(tab, "JOÃO") == ["1/24"]
}

test "so do the names of heirs" {
  tab = open_page()
  heirs = "RAIMUNDO MORAES (5/12), MANOEL CAMARGO (7/24), EDMUNDO WANDERLEY"
  paste_record(tab, "{ana}\nR-2; 1/1/1990; inheritance; ANA PRADO; {heirs}; all")
  expect cut_labels(tab) == []
  expect ["RAIMUNDO", "MANOEL", "EDMUNDO"].flat_map(name => shares_beside(tab, name))
    == ["5/12", "7/24", "7/24"]
}

// Looks at the whole picture, and then zooms in and pans back through the years.
fn expect_none_cut(tab: BrowserTab, width: Int) {
  tab.resize(width, 860)
  wait(100ms)
  for key in ["0", "+", "+", "left", "left", "+", "+", "left", "left", "left"] {
    tab.press_in(stage_area, key)
    expect cut_labels(tab) == []
  }
}

test "no label of any farm is cut, in capitals or not, at any width, zoomed or panned" {
  set_time_limit(120s)
  (sample, is_in_capitals) = (each(Sample.all), each(false, true))
  tab = open_page()
  paste_record(tab, if is_in_capitals { unicode.upper(sample.text) } else { sample.text })
  for width in [360, 768, 1280, 1440] { expect_none_cut(tab, width) }
}

test "nor is one of any length, however wide its letters and its fraction are" {
  set_time_limit(120s)
  letter = each("W", "m", "Ç", "i", "Ж", "田")
  var text: Text = ana
  for size in 1..=12 {
    // Every third sale is a break, whose buyer is named in italics.
    share = if size % 3 == 0 { "9/8" } else { "{size}/{size * 16 + 1}" }
    text.add(
      "\n; 1/1/{1930 + size}; sale; ANA PRADO; {letter.repeat(size)} {letter.repeat(size)}; {share}"
    )
  }

  tab = open_page()
  paste_record(tab, text)
  for width in [360, 1440] { expect_none_cut(tab, width) }
}

test "a long name is cut to its first, unless that could be someone else's" {
  tab = open_page()
  family = "Albuquerque de Vasconcelos Prado"
  estate = """
    T-1; 1/1/1930; title; ; Ana Prado
    R-2; 1/1/1980; inheritance; Ana Prado; Rui {family}, Eva {family}; all
    """

  paste_record(tab, estate)
  expect tab.texts(css(".label")) == ["Ana Prado 1", "Rui 1/2", "Eva 1/2"]
  paste_record(tab, estate.replace("Eva {family}", "Rui Lima"))
  labels = tab.texts(css(".label"))
  expect labels.has("Rui Lima 1/2") and not labels.has("Rui 1/2")
}
