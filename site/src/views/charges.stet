// Every charge that's in force at the cursor, even one that lies on no share.
import ../desk
import ../rules/burden { Burden }
import ../rules/numbering { StopNumber }
import ../stage
import ../wording

pub view Charges(burdens: [Burden]) {
  if burdens.is_empty() { return }
  <section class="in-force" aria-label="Charges in force">
    <h3 class="eyebrow">"Charges in force"</h3>
    <ul>
      for burden in burdens key burden.stop { <ChargeRow stop={burden.stop}/> }
    </ul>
  </section>
}

// This goes by the stop that laid the charge, since nothing that it says changes afterward.
view ChargeRow(stop: StopNumber) {
  laying = desk.opened.stops.get(stop) else return
  :charge(burden) = laying.act else return

  <li>
    <button class="link" on.click={stage.visit(:on_stop(stop))}>
      {wording.stop_heading(desk.opened, laying)}
    </button>
    <p>{wording.charge_extent(burden)}</p>
    if wording.charge_warning(desk.opened, burden) is some(warning) {
      <p class="warning">{warning}</p>
    }
  </li>
}
