// A pin for each deed, charge and release, or for each crowd of them, which opens up when it's
// pressed.
import ../dates
import ../desk
import ../drawing/pins { Pin }
import ../rules/stops { Stop }
import ../stage
import ../wording

// These widths are guessed in pixels, for the sizes in pin_row.css. A ribbon's label is measured,
// since a fraction that's cut short is another one, but a pin has no fraction to be misread.

// A crowd's pin that's wider than this has room for words such as "5 entries".
const room_for_noun = 62.0

// About what a figure or a small letter takes. Capitals are wider, so their tags can overlap.
const tag_letter_width = 6.0

// What's kept clear between one tag and the next.
const tag_gap = 3.0

pub view PinRow() {
  <div class="pins" role="group" aria-label="Deeds">
    for pin in pins.pins(desk.opened.stops.size, stage.line) { <PinButton pin={pin}/> }
    if stage.is_zoomed {
      <span
        class="shown"
        style.left="{stage.line.viewport.left * 100.0}%"
        style.width="{stage.line.shown_part() * 100.0}%"
      ></span>
    }
  </div>
}

view PinButton(pin: Pin) {
  live stops: List<Stop> = desk.opened.stops[pin.first..=pin.last]
  live verdicts = @stops.filter_map(stop => desk.opened.deed_at(stop)?.verdict)
  live has_break = @verdicts.any(verdict => not verdict.is_applied)
  live has_flag = @verdicts.any(verdict => verdict.is_flagged)
  live name = if pin.count() == 1 {
    wording.stop_heading(desk.opened, @stops[0])
  } else {
    crowd_name(@stops)
  }

  live noun = if @verdicts.size == pin.count() { " deeds" } else { " entries" }

  <button
    class="plain pin"
    class.has-break={@has_break}
    class.has-flag={@has_flag}
    class.is-charge={pin.count() == 1 and @stops[0].act is :charge(_)}
    class.is-release={pin.count() == 1 and @stops[0].act is :release(_)}
    class.is-current={desk.current is some(current) and pin.first <= current <= pin.last}
    class.is-faded={desk.traced is some(traced) and not @stops.any(stop => traced.mentions(stop))}
    style.left="{pin.x}px"
    style.width="{pin.width}px"
    aria-label={@name}
    data-tip={@name}
    on.click={
      if pin.count() == 1 {
        stage.visit(:on_stop(pin.first))
      } else {
        stage.open_crowd(pin.first, pin.last)
      }
    }
  >
    <span class="head" class.crowd={pin.count() > 1}>
      if pin.count() > 1 {
        "{pin.count()}{if pin.width > room_for_noun { @noun } else { "" }}"
      } else if @has_break {
        "✕"
      } else if @has_flag {
        "!"
      }
    </span>
    <span class="tag">{tag(@stops, pin.room)}</span>
  </button>
}

fn crowd_name(crowd: [Stop]) -> Text {
  "Open up {wording.tally(crowd.map(stop => stop.act.kind()))} of {years(crowd)}"
}

fn years(crowd: [Stop]) -> Text { wording.years(crowd[0].entry, crowd[crowd.size - 1].entry) }

// As much about a pin as there's room for under it.
fn tag(crowd: [Stop], room: F64) -> Text {
  entry = crowd[0].entry
  choices: List<Text> = if crowd.size > 1 {
    [years(crowd)]
  } else {
    ["{entry.reference} · {dates.written(entry.date)}", entry.reference]
  }

  choices.first_where(text => F64(text.char_count()) * tag_letter_width + tag_gap <= room) else ""
}
