// The top of the page: which property is open, and what can be opened in its place.
import icons { Icon }
import ../desk
import ../history { History }
import ../rules/fraction
import ../stage
import ../wording
import ./editor
import ./history_menu { HistoryMenu }
import ./new_deed { NewDeed }

pub view Masthead() {
  var is_drafting = false

  fn begin_deed() {
    desk.catch_up()
    @is_drafting = true
  }

  <header>
    <hgroup>
      <p class="eyebrow">
        "Chain of Ownership Ribbon" if desk.source is :sample(_) { " · an invented history" }
      </p>
      <h1>{desk.opened.property}</h1>
      <p class="facts">{facts(desk.opened)}</p>
      <Standing/>
    </hgroup>
    <div class="actions">
      <HistoryMenu/>
      <button on.click={editor.edit_open_record()}><Icon name={icons.pencil}/>"Edit"</button>
      <button on.click={begin_deed()}><Icon name={icons.feather}/>"New deed"</button>
      <button class="primary" on.click={editor.begin_record("")}>
        <Icon name={icons.clipboard_paste}/>"Paste deeds"
      </button>
    </div>
  </header>
  if @is_drafting { <NewDeed on.close={@is_drafting = false}/> }
}

// With many owners the list of breaks is out of sight, so this says at once whether there are any.
view Standing() {
  live breaks = desk.opened.first_breaks()
  live flagged = desk.opened.events.count(event => event.verdict.is_flagged)
  live charges = desk.opened.last_stop().burdens.size

  if @breaks.first() is some(first) {
    <button
      class="badge danger standing"
      data-tip="Go to the first break"
      on.click={stage.visit(:on_stop(first.stop))}
    >
      "{@breaks.size.with_noun("break", "breaks")}"
      if @flagged > 0 {
        ", {@flagged.with_noun("later deed", "later deeds")} flagged"
      }
    </button>
  } else {
    <span class="badge success standing">"Unbroken"</span>
  }
  if @charges > 0 {
    <span class="badge charge standing">"{@charges.with_noun("charge", "charges")} in force"</span>
  }
}

fn facts(history: History) -> Text {
  facts: List<Text> = [
    history.place,
    wording.hectares(history, fraction.one()) else "",
    "{history.events.size.with_noun("deed", "deeds")}, {wording.years(history.chain.title.entry, history.last_event().entry)}",
  ]

  facts.filter(fact => not fact.is_empty()).join(" · ")
}
