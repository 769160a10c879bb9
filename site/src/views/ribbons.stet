// The ribbons themselves.
import ../desk
import ../drawing/labels { Label }
import ../drawing/shapes { Stretch }
import ../drawing/threads
import ../lettering
import ../pointing { Hold }
import ../stage
import ../tracing { Trace }
import ./bands { Bands }
import ./paper_trail { PaperTrail }

pub view Ribbons(on.press: Hold) {
  live in_sight = stage.stretches.filter(stretch => stretch.is_in_sight(stage.line))
  live labeled = @in_sight.map(stretch => {
    short = stage.short_names[stretch.person]
    widths = stage.label_widths
    (stretch, labels.labels(stretch, short, desk.opened, stage.layout, stage.line, widths))
  })

  <defs>
    <pattern
      id="contested"
      width="7"
      height="7"
      patternUnits="userSpaceOnUse"
      patternTransform="rotate(45)"
    >
      <rect class="stripe" width="2.2" height="7"/>
    </pattern>
    // The dots fall between the stripes, and in no level rows that a thin ribbon could slip
    // between.
    <pattern
      id="charged"
      width="14"
      height="17"
      patternUnits="userSpaceOnUse"
      patternTransform="rotate(45)"
    >
      <circle class="dot" cx="4.6" cy="8.5" r="2.2"/>
    </pattern>
    // Each label is drawn here again with a thick pen, so the marks keep clear of it in any font.
    <mask id="clear-of-labels">
      <rect width="100%" height="100%" fill="white"/>
      for (stretch, found) in @labeled key (stretch.person, stretch.first) {
        for at, label in found key at {
          <Lettering class="clearing" label={label} stretch={stretch}/>
        }
      }
    </mask>
  </defs>
  <g class="all" class.is-faded={desk.traced is not none}>
    <Bands name="all" layout={stage.layout} stretches={@in_sight} on.press={on.press(value)}/>
  </g>
  if desk.traced is some(traced) {
    <Thread traced={traced} key={(traced.person, traced.day)}/>
  }
  <g class="trail" class.is-faded={desk.traced is some(traced) and traced.breaks().is_empty()}>
    <PaperTrail in_sight={@in_sight}/>
  </g>
  <g class="labels" class.over-trace={desk.traced is not none}>
    for (stretch, found) in @labeled key (stretch.person, stretch.first) {
      for at, label in found key at { <Name label={label} stretch={stretch}/> }
    }
  </g>
}

// The traced share, in full color inside the faded ribbons that it passed through.
view Thread(traced: Trace) {
  live layout = threads.lay_out(traced, desk.opened, stage.layout)
  live stretches = shapes.stretches(desk.opened, @layout)

  <g class="thread">
    <Bands
      name="thread"
      layout={@layout}
      stretches={@stretches.filter(it => it.is_in_sight(stage.line))}
      on.press={}
    />
  </g>
}

view Name(label: Label, stretch: Stretch) {
  <Lettering
    class="label dye-{stage.dyes[stretch.person]}"
    class.is-faded={
      desk.traced is some(traced)
        and not traced.passes_through(stretch.person, stretch.first, stretch.last)
    }
    label={label}
    stretch={stretch}
  />
}

const half_line = lettering.line_height / 2.0

view Lettering(label: Label, stretch: Stretch, ...text) {
  <text
    class={label.form.name}
    class.on-paper={stretch.standing == :on_paper}
    style.font-size={lettering.size}
    transform={placement(label)}
    ...
  >
    if label.form == :two_lines {
      <tspan y={-half_line}>"{label.name} "</tspan>
      <tspan style.font-weight={lettering.share_weight} x="0" y={half_line}>{label.share}</tspan>
    } else {
      "{label.name} "
      <tspan style.font-weight={lettering.share_weight}>{label.share}</tspan>
    }
  </text>
}

fn placement(label: Label) -> Text {
  if label.form == :upright {
    return "translate({label.x + half_line} {label.y}) rotate(-90)"
  }

  "translate({label.x} {label.y})"
}
