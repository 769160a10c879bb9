// The deed, charge or release at the cursor, in words.
import icons { Icon }
import ../desk
import ../history { Event, Verdict }
import ../rules/numbering { StopNumber }
import ../rules/stops { Stop }
import ../stage
import ../wording

pub view Caption() {
  <section class="caption" aria-label="Deed at the cursor">
    <div class="words" aria-live="polite">
      if desk.current is some(stop) {
        <Description stop={desk.opened.stops[stop]}/>
      } else {
        <p class="note">"Nothing has been recorded yet on this day."</p>
      }
    </div>
    <Stepper label="Previous deed" to={desk.previous_stop}>
      <Icon name={icons.chevron_left}/>
    </Stepper>
    <Stepper label="Next deed" to={desk.next_stop}><Icon name={icons.chevron_right}/></Stepper>
  </section>
}

view Stepper(label: Str, to: StopNumber?, children: view()) {
  <button
    class="icon"
    aria-label={label}
    disabled={to is none}
    on.click={if to is some(stop) { stage.visit(:on_stop(stop)) }}
  >
    children()
  </button>
}

view Description(stop: Stop) {
  <h3>
    <span>{wording.stop_heading(desk.opened, stop)}</span>
    if desk.opened.deed_at(stop) is some(event) and event.verdict != :sound {
      <VerdictBadge verdict={event.verdict}/>
    }
    if not stop.entry.note.is_empty() { <span class="note">{stop.entry.note}</span> }
  </h3>
  match stop.act {
    :deed => <DeedSummary event={desk.opened.event_at(stop)}/>
    :charge(burden) => {
      <p class="summary">{wording.charge_summary(desk.opened, burden)}</p>
      if wording.charge_warning(desk.opened, burden) is some(warning) {
        <p class="trouble">{warning}</p>
      }
    }
    :release(charge) => <p class="summary">{wording.release_summary(charge)}</p>
  }
}

view DeedSummary(event: Event) {
  <p class="summary">{wording.deed_summary(desk.opened, event)}</p>
  if event.verdict != :sound {
    <p class="trouble" class.is-break={not event.verdict.is_applied}>
      {wording.deed_trouble(desk.opened, event)}
    </p>
  }
}

pub view VerdictBadge(verdict: Verdict) {
  <span class="badge" class.danger={not verdict.is_applied} class.warning={verdict == :doubtful}>
    {verdict.label}
  </span>
}
