// The deeds that a traced share depends on, from the latest back to the title.
import icons { Icon }
import ../desk
import ../history { Event }
import ../stage
import ../tracing { Trace }
import ../wording
import ./copying

pub view TracePanel(traced: Trace) {
  <section class="trace" aria-label="Trace">
    <header>
      <h2>{traced.heading(desk.opened)}</h2>
      <button
        class="ghost icon small"
        aria-label="Copy the trace"
        data-tip="Copy as text"
        on.click={copying.copy_text(traced.report(desk.opened), "The trace is copied.")}
      >
        <Icon name={icons.clipboard_copy}/>
      </button>
      <button
        class="ghost icon small"
        aria-label="Close the trace"
        data-tip="Close"
        on.click={desk.end_trace()}
      >
        <Icon name={icons.x}/>
      </button>
    </header>
    <p class="conclusion" class.has-break={not traced.breaks().is_empty()} role="status">
      {traced.conclusion(desk.opened)}
    </p>
    if traced.awaiting(desk.opened) is some(sentence) {
      <p class="awaiting" role="status">{sentence}</p>
    }
    for part in traced.charges {
      <p class="carries" role="status">{wording.carries(part)}</p>
    }
    <ol key={(traced.person, traced.day)}>
      for event in traced.links { <Link traced={traced} event={event}/> }
    </ol>
  </section>
}

view Link(traced: Trace, event: Event) {
  live brings = not traced.passages[event.stop].brought.is_empty()

  <li class="is-{event.verdict.name}" class.brings={@brings}>
    <button
      class="plain"
      aria-current={desk.current == event.stop}
      on.click={stage.visit(:on_stop(event.stop))}
    >
      <span class="deed">{wording.deed_heading(event)}</span>
      <span class="parties">{traced.parties(desk.opened, event)}</span>
      <span class="role">
        {traced.role(event)}
        if event.verdict.is_flagged { " · flagged" }
      </span>
    </button>
  </li>
}
