// The picture: a ruler of years, and the ribbons under it.
import ../dates
import ../desk
import ../stage
import ./ribbons { Ribbons }

pub view Chart() {
  live ticks = stage.line.ticks()
  live cursor_x = stage.line.x_of(desk.cursor)

  <div class="chart">
    <div class="ruler">
      for tick in @ticks {
        <span class="tick" style.left="{tick.x}px">{tick.label}</span>
      }
      <span class="handle" style.left="{@cursor_x}px">
        {dates.written(dates.date_of(desk.day))}
      </span>
    </div>
    <div id="stage">
      <svg role="img" aria-label="Ribbons of ownership, each as thick as its owner's share">
        for tick in @ticks {
          <line class="grid" x1={tick.x} x2={tick.x} y2={stage.height}/>
        }
        <Ribbons/>
        <line class="cursor" x1={@cursor_x} x2={@cursor_x} y2={stage.height}/>
      </svg>
    </div>
  </div>
}
