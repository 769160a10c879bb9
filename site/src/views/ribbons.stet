// The ribbons themselves.
import markup
import ../desk
import ../drawing/labels { Label }
import ../drawing/lanes { Flow }
import ../drawing/shapes { Stretch }
import ../stage
import ./paper_trail { PaperTrail }

pub view Ribbons() {
  live in_sight = stage.stretches.filter(stretch => stretch.is_in_sight(stage.line))

  <defs>
    <pattern
      id="contested"
      width="7"
      height="7"
      patternUnits="userSpaceOnUse"
      patternTransform="rotate(45)"
    >
      <rect class="stripe" width="2.2" height="7"/>
    </pattern>
  </defs>
  <g>
    for stretch in @in_sight key (stretch.person, stretch.first) {
      if stretch.standing != :on_paper { <Ribbon stretch={stretch}/> }
    }
  </g>
  <g>
    for number, column in stage.layout.columns key number {
      if not shapes.is_bend_in_sight(number, stage.line) { continue }
      for flow in column.flows key flow.receiver { <Conveyance flow={flow} number={number}/> }
    }
  </g>
  <PaperTrail in_sight={@in_sight}/>
  <g class="labels">
    for stretch in @in_sight key (stretch.person, stretch.first) {
      for at, label in labels.labels(stretch, desk.opened, stage.layout, stage.line) key at {
        <Name label={label} stretch={stretch}/>
      }
    }
  </g>
}

view Name(label: Label, stretch: Stretch) {
  <text
    class="label {label.form.name} dye-{stage.dyes[stretch.person]}"
    class.on-paper={stretch.standing == :on_paper}
    transform={placement(label)}
  >
    if label.form == :two_lines {
      <tspan y="-7">"{label.name} "</tspan>
      <tspan class="share" x="0" y="7">{label.share}</tspan>
    } else {
      "{label.name} "
      <tspan class="share">{label.share}</tspan>
    }
  </text>
}

fn placement(label: Label) -> Text {
  if label.form == :upright { return "translate({label.x + 7.0} {label.y}) rotate(-90)" }
  "translate({label.x} {label.y})"
}

view Ribbon(stretch: Stretch) {
  live outline = stretch.outline(stage.layout, stage.line)

  <path
    class="ribbon dye-{stage.dyes[stretch.person]}"
    d={@outline}
    data-owner={markup.attribute_text(desk.opened.names[stretch.person])}
    data-from="{stretch.first}"
  />
  if stretch.standing == :contested {
    <path class="stripes" d={@outline} fill="url(#contested)"/>
  }
}

// A share fades from its giver's dye to its receiver's as it changes hands.
view Conveyance(flow: Flow, number: Size) {
  live outline = shapes.bend_outline(flow.bend, number, stage.line)

  <linearGradient id="flow-{number}-{flow.receiver}">
    <stop class="dye-{stage.dyes[flow.giver]}" offset="0.1"/>
    <stop class="dye-{stage.dyes[flow.receiver]}" offset="0.9"/>
  </linearGradient>
  <path
    class="flow-strip"
    d={@outline}
    fill="url(#flow-{number}-{flow.receiver})"
    stroke="url(#flow-{number}-{flow.receiver})"
  />
  if desk.opened.events[number].verdict == :doubtful
      and desk.opened.events[number].contested.has(flow.receiver) {
    <path class="stripes" d={@outline} fill="url(#contested)"/>
  }
}
