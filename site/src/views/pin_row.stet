// A pin for each deed, or for each crowd of them, which opens up when it's pressed.
import ../dates
import ../desk
import ../drawing/pins { Pin }
import ../history { Event }
import ../stage
import ../wording

pub view PinRow() {
  <div class="pins" role="group" aria-label="Deeds">
    for pin in pins.pins(desk.opened.events.size, stage.line) { <PinButton pin={pin}/> }
    if stage.line.viewport.zoom > 1.0 {
      <span
        class="shown"
        style.left="{stage.line.viewport.left * 100.0}%"
        style.width="{stage.line.shown_part() * 100.0}%"
      ></span>
    }
  </div>
}

view PinButton(pin: Pin) {
  live events: List<Event> = desk.opened.events[pin.first..=pin.last]
  live has_break = @events.any(event => not event.verdict.is_applied)
  live name = if pin.count() == 1 { wording.heading(@events[0]) } else { crowd_name(@events) }

  <button
    class="plain pin"
    class.has-break={@has_break}
    class.has-flag={@events.any(event => event.verdict.is_flagged)}
    class.is-current={desk.current is some(number) and pin.first <= number <= pin.last}
    class.is-faded={
      desk.traced is some(traced) and not @events.any(event => traced.includes(event.number))
    }
    style.left="{pin.x}px"
    style.width="{pin.width}px"
    aria-label={@name}
    data-tip={@name}
    on.click={
      if pin.count() == 1 {
        stage.visit(:on_event(pin.first))
      } else {
        stage.open_crowd(pin.first, pin.last)
      }
    }
  >
    <span class="head" class.crowd={pin.count() > 1}>
      if pin.count() > 1 {
        "{pin.count()}{if pin.width > 62.0 { " deeds" } else { "" }}"
      } else if @has_break {
        "✕"
      } else if @events[0].verdict.is_flagged {
        "!"
      }
    </span>
    <span class="tag">{tag(@events, pin.room)}</span>
  </button>
}

fn crowd_name(events: [Event]) -> Text { "Open up {events.size} deeds of {wording.years(events)}" }

// As much about a pin as there's room for under it.
fn tag(events: [Event], room: F64) -> Text {
  entry = events[0].entry
  choices: List<Text> = if events.size > 1 {
    [wording.years(events)]
  } else {
    ["{entry.reference} · {dates.written(entry.date)}", entry.reference]
  }

  choices.first_where(text => F64(text.char_count()) * 6.0 + 3.0 <= room) else ""
}
