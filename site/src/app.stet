// A property's deeds, drawn as ribbons of ownership.
import ./views/caption { Caption }
import ./views/chart { Chart }
import ./views/masthead { Masthead }
import ./views/owners { Owners }

view Page() {
  <main>
    <Masthead/>
    <div class="sheet book">
      <Chart/>
      <Caption/>
    </div>
    <aside class="sheet">
      <Owners/>
    </aside>
  </main>
}
