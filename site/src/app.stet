// A property's deeds, drawn as ribbons of ownership.
import ./views/caption { Caption }
import ./views/masthead { Masthead }
import ./views/owners { Owners }

view Page() {
  <main>
    <Masthead/>
    <div class="sheet book">
      <Caption/>
    </div>
    <aside class="sheet">
      <Owners/>
    </aside>
  </main>
}
