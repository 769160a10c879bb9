// The years along the top, on which the cursor is dragged.
import ../dates
import ../desk
import ../rules/numbering { StopNumber }
import ../stage

// Half of the handle's width, by which it's kept inside the ruler.
const handle_reach = 48.0

pub view Ruler() {
  var is_held = false
  live cursor_x = stage.line.x_of(desk.cursor)
  live handle_x = min(max(@cursor_x, handle_reach), stage.width - handle_reach)
  live date = dates.written(dates.date_of(desk.day))

  <div
    class="ruler"
    role="slider"
    tabindex="0"
    aria-label="Cursor"
    aria-valuemin="0"
    aria-valuemax={desk.opened.last_stop().number}
    aria-valuenow={desk.current else 0}
    aria-valuetext={@date}
    on.pointerdown={
      @is_held = event.button == 0
      if @is_held { stage.point_at(event.x) }
    }
    on.pointermove={if @is_held { stage.point_at(event.x) }}
    on.pointerup={@is_held = false}
    on.pointercancel={@is_held = false}
    on.keydown={step(event)}
  >
    for tick in stage.ticks {
      <span
        class="tick"
        class.is-covered={(tick.x - @handle_x).abs() < handle_reach + 14.0}
        style.left="{tick.x}px"
      >
        {tick.label}
      </span>
    }
    <span
      class="handle"
      class.is-away={not 0.0 <= @cursor_x <= stage.width}
      style.left="{@handle_x}px"
    >
      if @cursor_x < 0.0 { "‹ " }
      {@date}
      if @cursor_x > stage.width { " ›" }
    </span>
  </div>
}

fn step(event: KeyEvent) {
  to: StopNumber? = match event.key {
    "ArrowLeft" | "ArrowDown" => desk.previous_stop
    "ArrowRight" | "ArrowUp" => desk.next_stop
    "Home" => 0
    "End" => desk.opened.last_stop().number
    else => return stage.follow_key(event)
  }

  event.prevent_default()
  if to is some(stop) { stage.visit(:on_stop(stop)) }
}
