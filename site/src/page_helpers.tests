import test_tabs { BrowserTab, css }
import ./helpers { after_halves }
import ./rules/numbering { StopNumber }

pub fn open_page() -> BrowserTab {
  tab = test_tabs.open_blank_tab()
  tab.resize(1440, 860)
  tab.visit("/")
  test_tabs.wait(100ms)
  tab
}

pub fn open_phone(width: Int = 390, height: Int = 800) -> BrowserTab {
  tab = test_tabs.open_blank_tab()
  tab.add_touch_screen()
  tab.resize(width, height)
  tab.visit("/")
  test_tabs.wait(100ms)
  tab
}

pub const stage_area = css("#stage")

// The day that the owners are listed for.
pub fn day(tab: BrowserTab) -> Text { tab.texts(css(".owners h2"))[0] }

pub fn owners(tab: BrowserTab) -> List<Text> {
  shares = tab.texts(css(".owner .fraction"))
  var rows = List<Text>()
  for at, name in tab.texts(css(".owner .name")) { rows.push("{name} {shares[at]}") }
  rows
}

// Each owner's name and share, and then the charges that are listed under them.
pub fn owners_and_charges(tab: BrowserTab) -> List<Text> {
  tab.texts(css(".owner .name, .owner .fraction, .owners li .charge-line"))
}

pub fn pick_day(tab: BrowserTab, date: Str) {
  tab.type("Day", date)
  tab.press("enter")
}

// The stretch of a ribbon that begins at a stop.
pub fn ribbon(name: Str, from: StopNumber, layer: Str = "all") -> Text {
  css(".{layer} .ribbon[data-owner=\"{name}\"][data-from=\"{from}\"]")
}

// How thick a strip is at its left end, where its outline begins at the top and ends at the bottom.
pub fn thickness(tab: BrowserTab, target: Str) -> F64 {
  var path = tab.attribute(target, "d") else panic("it has no outline")
  for command in ["M", "C", "H", "V", "Z"] { path = path.replace(command, ";{command}") }
  heights = path.split(';')
    .filter(piece => piece.size > 1 and piece[0] != 'H')
    .filter_map(piece => piece[1..].words().list().last()?.to_float())
  heights[heights.size - 1] - heights[0]
}

pub fn open_history(tab: BrowserTab, name: Str) {
  tab.click("Histories")
  tab.click(css(".choice span", text: name))
}

pub fn paste_record(tab: BrowserTab, text: Str) {
  tab.click("Paste deeds")
  tab.paste("Record", text)
  tab.click("Draw the ribbons")
}

pub fn paste_halves_then(tab: BrowserTab, lines: Str) { paste_record(tab, after_halves(lines)) }
