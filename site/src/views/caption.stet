// The deed at the cursor, in words.
import icons { Icon }
import ../desk
import ../history { Event, Verdict }
import ../stage
import ../wording

pub view Caption() {
  <section class="caption" aria-label="Deed at the cursor">
    <div class="words" aria-live="polite">
      if desk.current is some(number) {
        <Description event={desk.opened.events[desk.opened.stops[number].event]}/>
      } else {
        <p class="note">"Nothing has been recorded yet on this day."</p>
      }
    </div>
    <Stepper label="Previous deed" to={desk.previous_stop}>
      <Icon name={icons.chevron_left}/>
    </Stepper>
    <Stepper label="Next deed" to={desk.next_stop}><Icon name={icons.chevron_right}/></Stepper>
  </section>
}

view Stepper(label: Str, to: Size?, children: view()) {
  <button
    class="icon"
    aria-label={label}
    disabled={to is none}
    on.click={if to is some(number) { stage.visit(:on_stop(number)) }}
  >
    children()
  </button>
}

view Description(event: Event) {
  <h3>
    <span>{wording.heading(event)}</span>
    if event.verdict != :sound { <VerdictBadge verdict={event.verdict}/> }
    if not event.entry.note.is_empty() { <span class="note">{event.entry.note}</span> }
  </h3>
  <p class="summary">{wording.summary(desk.opened, event)}</p>
  if event.verdict != :sound {
    <p class="trouble" class.is-break={not event.verdict.is_applied}>
      {wording.trouble(desk.opened, event)}
    </p>
  }
}

pub view VerdictBadge(verdict: Verdict) {
  <span class="badge" class.danger={not verdict.is_applied} class.warning={verdict == :doubtful}>
    {verdict.label}
  </span>
}
