// A property's deeds, drawn as ribbons of ownership.
import widgets/tooltips
import ./views/breaks { Breaks }
import ./views/caption { Caption }
import ./views/chart { Chart }
import ./views/masthead { Masthead }
import ./views/owners { Owners }
import ./views/zoom_buttons { ZoomButtons }

view Page() {
  <main>
    <Masthead/>
    <div class="sheet book">
      <div class="toolbar">
        <p class="hint">"Scroll to zoom, and drag the date."</p>
        <ZoomButtons/>
      </div>
      <Chart/>
      <Caption/>
    </div>
    <aside class="sheet">
      <Owners/>
      <Breaks/>
    </aside>
    <tooltips.Tooltips/>
  </main>
}
