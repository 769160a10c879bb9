// The list of who owns the property on the cursor's day.
import icons { Icon }
import ../dates
import ../desk
import ../history { Owner }
import ../recital
import ../rules/fraction { Fraction }
import ../rules/paper { Claims }
import ../stage
import ../wording
import ./charges { Charges }
import ./copying

pub view Owners() {
  <section class="owners" class.is-brief={desk.traced is not none} aria-label="Owners">
    <DayPicker/>
    if desk.current is some(current) {
      stop = desk.opened.stops[current]
      owners = desk.opened.owners_at(current)
      <ul>
        for owner in owners { <OwnerRow owner={owner}/> }
      </ul>
      <p class="total">
        <span>
          if owners.size == 1 { "Sole owner" } else { "{owners.size} owners, together" }
        </span>
        <span class="fraction">
          {fraction.total(owners.map(owner => owner.share)).text()}" whole"
        </span>
      </p>
      <PaperClaims claims={desk.opened.event_at(stop).claims}/>
      <Charges burdens={stop.burdens}/>
    } else {
      <p class="nothing">
        "The record begins on {dates.written(desk.opened.chain.title.entry.date)}."
      </p>
    }
  </section>
}

view DayPicker() {
  live date = dates.date_of(desk.day)

  <header>
    <hgroup>
      <p class="eyebrow">"Owners {wording.moment_of_day(desk.opened, desk.day, desk.current)}"</p>
      <h2>{dates.written(@date)}</h2>
    </hgroup>
    <div class="controls">
      <input
        type="date"
        aria-label="Day"
        value={@date}
        on.change={stage.visit(:on_day(value.day_number()))}
      />
      <CopyButton/>
    </div>
  </header>
}

view CopyButton() {
  stop = desk.current else return

  <button
    class="ghost small"
    on.click={copying.copy_text(
      recital.report(desk.opened, stop, desk.day),
      "The owners are copied.",
    )}
  >
    <Icon name={icons.clipboard_copy}/>"Copy the owners"
  </button>
}

view OwnerRow(owner: Owner) {
  <li class="dye-{stage.dyes[owner.person]}">
    <button
      class="plain owner"
      aria-label="Trace {owner.name}, {owner.share.text()}{if owner.is_contested { ", contested" } else { "" }}"
      aria-pressed={desk.traced?.person == owner.person}
      on.click={desk.start_trace(owner.person)}
    >
      <span class="line">
        <span class="name">
          {owner.name}
          if owner.is_contested {
            " "
            <span
              class="badge warning"
              data-tip="A break would have taken some or all of this share."
            >
              "contested"
            </span>
          }
        </span>
        <span class="fraction">{owner.share.text()}</span>
      </span>
      <span class="line">
        <span class="bar"><span style.width="{owner.share.to_float() * 100.0}%"></span></span>
        <small>{measures(owner.share)}</small>
      </span>
    </button>
    for part in owner.charges { <p class="charge-line">{wording.charge_line(part)}</p> }
  </li>
}

view PaperClaims(claims: Claims) {
  if claims.is_empty() { return }
  <p class="eyebrow paper">"On paper only, and not counted"</p>
  <ul class="claims">
    for person, owed in claims key person {
      <li>
        <span>"{desk.opened.names[person]} "</span>
        <span class="fraction">
          if owed == :unsized { "size unknown" } else { {owed.text()} }
        </span>
      </li>
    }
  </ul>
}

fn measures(share: Fraction) -> Text {
  area = wording.hectares(desk.opened, share) else return share.percent()
  "{share.percent()} · {area}"
}
