// The main sheet, which shows the history as ribbons or as a table.
import widgets/tabs
import ../desk
import ./caption { Caption }
import ./chart { Chart }
import ./deed_table { DeedTable }
import ./zoom_buttons { ZoomButtons }

table Leaf | label: Str {
  ribbons  | "Ribbons"
  deeds    | "Deeds"
}

pub view Book() {
  var leaf = Leaf.ribbons

  <div class="sheet book">
    <div class="toolbar">
      <tabs.Tabs
        id="leaves"
        class="leaves"
        aria-label="Views"
        items={Leaf.all}
        selected={@leaf}
        on.select={@leaf = value}
      >
        view label(item) { {item.label} }
      </tabs.Tabs>
      if @leaf == :ribbons {
        <Legend/>
        <ZoomButtons/>
      }
    </div>
    <tabs.Panel id="leaves" class="leaf">
      match @leaf {
        :ribbons => <Chart/>
        :deeds => <DeedTable key={desk.text}/>
      }
    </tabs.Panel>
    <Caption/>
  </div>
}

view Legend() {
  <ul class="legend" aria-label="Legend">
    <li><span class="sign break">"✕"</span>"break"</li>
    <li><span class="sign flag">"!"</span>"depends on one"</li>
    <li><span class="swatch"></span>"contested"</li>
    if desk.opened.has_charges() { <li><span class="swatch dotted"></span>"charged"</li> }
    <li><span class="dashes"></span>"on paper only"</li>
  </ul>
}
