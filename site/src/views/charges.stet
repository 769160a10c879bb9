// Every charge that's in force at the cursor, even one that lies on no share.
import ../desk
import ../rules/burden { Burden }
import ../stage
import ../wording

pub view Charges(burdens: [Burden]) {
  if burdens.is_empty() { return }
  <section class="in-force" aria-label="Charges in force">
    <h3 class="eyebrow">"Charges in force"</h3>
    <ul>
      for burden in burdens key burden.stop { <ChargeRow number={burden.stop}/> }
    </ul>
  </section>
}

// This goes by the stop that laid the charge, since nothing that it says changes afterward.
view ChargeRow(number: Size) {
  stop = desk.opened.stops.get(number) else return
  :charge(burden) = stop.act else return

  <li>
    <button class="link" on.click={stage.visit(:on_stop(number))}>
      {wording.stop_heading(desk.opened, stop)}
    </button>
    <p>{wording.extent(burden)}</p>
    if wording.warning(desk.opened, burden) is some(warning) { <p class="warning">{warning}</p> }
  </li>
}
