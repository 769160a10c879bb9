// The colored shapes of a layout: its ribbons, and the shares that pass between them.
import markup
import ../desk
import ../drawing/lanes { Flow, Layout }
import ../drawing/shapes { Stretch }
import ../pointing { Hold }
import ../rules/numbering { StopNumber }
import ../stage

// `name` keeps one layout's gradients apart from another's.
pub view Bands(name: Literal, layout: Layout, stretches: [Stretch], on.press: Hold) {
  for stretch in stretches key (stretch.person, stretch.first) {
    if stretch.standing == :on_paper { continue }
    <Ribbon
      stretch={stretch}
      outline={stretch.outline(layout, stage.line)}
      on.press={on.press(Hold { person: stretch.person, first: stretch.first, last: stretch.last })}
    />
    if desk.opened.has_charges() {
      <Dots outline={stretch.charged_outline(desk.opened, layout, stage.line)}/>
    }
  }
  for stop, column in layout.columns key stop {
    if not shapes.is_bend_in_sight(stop, stage.line) { continue }
    for flow in column.flows key flow.receiver {
      <Passing
        name={name}
        flow={flow}
        stop={stop}
        on.press={on.press(Hold { person: flow.receiver, first: stop, last: stop })}
      />
    }
  }
}

view Ribbon(stretch: Stretch, outline: Str, on.press) {
  live owner = desk.opened.names[stretch.person]

  <path
    class="ribbon dye-{stage.dyes[stretch.person]}"
    d={outline}
    data-owner={markup.attribute_text(@owner)}
    data-from="{stretch.first}"
    on.pointerdown={on.press()}
  >
    <title>{@owner}</title>
  </path>
  if stretch.standing == :contested { <Stripes outline={outline}/> }
}

// A share fades from its giver's dye to its receiver's as it changes hands.
view Passing(name: Literal, flow: Flow, stop: StopNumber, on.press) {
  live reference = desk.opened.stops[stop].entry.reference
  live before = desk.opened.stops[stop - 1]
  live outline = shapes.bend_outline(flow.bend, stop, stage.line)

  <linearGradient id="{name}-{stop}-{flow.receiver}">
    <stop class="dye-{stage.dyes[flow.giver]}" offset="0.1"/>
    <stop class="dye-{stage.dyes[flow.receiver]}" offset="0.9"/>
  </linearGradient>
  <path
    class="passing"
    d={@outline}
    fill="url(#{name}-{stop}-{flow.receiver})"
    stroke="url(#{name}-{stop}-{flow.receiver})"
    on.pointerdown={on.press()}
  >
    <title>
      "{@reference}: {desk.opened.names[flow.giver]} → {desk.opened.names[flow.receiver]}"
    </title>
  </path>
  if desk.opened.event_at(@before).contested.has(flow.giver) {
    <Stripes outline={@outline}/>
  }
  if @before.is_charged(flow.giver) { <Dots outline={@outline}/> }
}

// The mark of a contested share.
view Stripes(outline: Str) {
  <path class="stripes" d={outline} fill="url(#contested)" mask="url(#clear-of-labels)"/>
}

// The mark of a charge, which shows through a contested share's stripes.
view Dots(outline: Str) {
  if not outline.is_empty() {
    <path class="dots" d={outline} fill="url(#charged)" mask="url(#clear-of-labels)"/>
  }
}
