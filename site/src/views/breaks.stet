// Where the chain breaks, and which later deeds depend on each break.
import icons { Icon }
import ../desk
import ../history { Event }
import ../stage
import ../wording

pub view Breaks() {
  live first_breaks = desk.opened.first_breaks()

  <section class="breaks" aria-label="Breaks">
    if @first_breaks.is_empty() {
      <h2 class="whole"><Icon name={icons.link}/>"The chain is unbroken"</h2>
      <p class="muted">"No deed conveys more than its giver held."</p>
    } else {
      <h2>
        <Icon name={icons.unlink}/>
        "The chain breaks in {@first_breaks.size.with_noun("place", "places")}"
      </h2>
      for event in @first_breaks { <Break event={event}/> }
    }
  </section>
}

view Break(event: Event) {
  live dependents = desk.opened.dependents(event.number)

  <article>
    <button class="link" on.click={stage.visit(:on_stop(event.stop))}>
      {wording.deed_heading(event)}
    </button>
    <p class="reason">{wording.deed_trouble(desk.opened, event)}</p>
    if not @dependents.is_empty() {
      <p class="dependents">
        <span>"Flagged after it:"</span>
        for later in @dependents {
          <button
            class="plain"
            class.is-break={not later.verdict.is_applied}
            data-tip="{wording.deed_heading(later)}. {if later.verdict.is_applied { "Applied." } else { "Left unapplied." }}"
            on.click={stage.visit(:on_stop(later.stop))}
          >
            {later.entry.reference}
          </button>
        }
      </p>
    }
    for later in @dependents {
      if desk.opened.short_on_paper(later) is none { continue }
      <p class="not-enough">"Mending it won't be enough for {later.entry.reference}."</p>
    }
  </article>
}
