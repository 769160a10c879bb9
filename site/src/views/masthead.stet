// The top of the page: which property is open, and what can be opened in its place.
import icons { Icon }
import widgets/menus
import ../desk
import ../history { History }
import ../samples { Sample }
import ../wording

pub view Masthead() {
  <header>
    <hgroup>
      <p class="eyebrow">"Chain of Ownership Ribbon"</p>
      <h1>{desk.opened.property}</h1>
      <p class="facts">{facts(desk.opened)}</p>
    </hgroup>
    <div class="actions">
      <HistoryMenu/>
    </div>
  </header>
}

fn facts(history: History) -> Text {
  facts: List<Text> = [
    history.place,
    history.hectares.map(area => "{area.decimal()} ha") else "",
    "{history.events.size.with_noun("deed", "deeds")}, {wording.years(history.events)}",
  ]

  facts.filter(fact => not fact.is_empty()).join(" · ")
}

view HistoryMenu() {
  <menus.Menu>
    view label() { <Icon name={icons.book_open}/>"Histories" }
    for sample in Sample.all {
      <menus.RadioItem checked={desk.sample == sample} on.click={desk.open_sample(sample)}>
        <span class="choice"><span>{sample.label}</span><small>{sample.summary}</small></span>
      </menus.RadioItem>
    }
  </menus.Menu>
}
