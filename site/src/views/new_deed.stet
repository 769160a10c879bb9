// The dialog that checks a new deed against the chain.
import locale
import time
import widgets/dialog
import ../desk
import ../drafting { Draft, Trial }
import ../history { History }
import ../rules/deed { Kind }
import ../wording
import ./name_cautions { NameCautions }

pub view NewDeed(on.close) {
  live owners = desk.opened.owners_at(desk.opened.last_stop().number)
  var giver = first_giver()
  var kind = Kind.sale
  var receivers = ""
  var share = "all"
  var date: time.Date? = first_date()

  live trial: Trial? = if @date is some(day)
      and not @receivers.is_blank()
      and not @share.is_blank() {
    drafting.try_out(
      Draft { date: day, kind: @kind, giver: @giver, receivers: @receivers, share: @share },
      desk.text,
      desk.opened,
    )
  } else {
    none
  }

  live accepted: Text? = if @trial is some(:tried(text, after))
      and after.last_event().verdict.is_applied {
    text
  } else {
    none
  }

  fn add() {
    desk.save(@accepted else return, desk.own)
    on.close()
  }

  <dialog.Dialog class="new-deed" aria-label="Try a new deed" on.close={on.close()}>
    <h2>"Try a new deed"</h2>
    <form on.submit={add()}>
      <label class="across">
        "Giver"
        <select value={edit @giver}>
          for owner in @owners {
            <option value={owner.name}>"{owner.name}, who holds {owner.share.text()}"</option>
          }
        </select>
      </label>
      <label class="across">
        "Receivers" <input value={edit @receivers} placeholder="Ana (1/2), Rui, Eva" autofocus/>
      </label>
      <label>
        "Kind"
        <select value={edit @kind}>
          for choice in Kind.all { <option value={choice.name}>{choice.label}</option> }
        </select>
      </label>
      <label>"Share" <input value={edit @share} placeholder="1/8, or all"/></label>
      <label>"Date" <input type="date" value={edit @date}/></label>
      <div class="outcome across" role="status">
        match @trial {
          none => <p class="muted">
            "Fill in the deed, and it's checked against the chain as you type."
          </p>
          some(:unreadable(reason)) => <p class="refused">{reason}</p>
          some(:tried(_, after)) => <Outcome after={after}/>
        }
      </div>
      <footer class="across">
        <button type="button" class="ghost" on.click={on.close()}>"Cancel"</button>
        <button class="primary" disabled={@accepted is none}>"Add to the record"</button>
      </footer>
    </form>
  </dialog.Dialog>
}

view Outcome(after: History) {
  live event = after.last_event()
  live receivers = @event.split.people().map(person => after.names[person])

  match @event.verdict {
    :sound => <p class="sound">"This deed would be sound."</p>
    :doubtful => <p class="doubtful">
      "This deed would be flagged, since it depends on the {wording.breaks_at(after, @event.causes)}."
    </p>
    :broken | :stranded => <p class="refused">
      "This deed would be a break. {wording.deed_trouble(after, @event)}"
    </p>
  }
  for part in after.passed_on_at(after.last_stop().number) {
    <p class="passes-on">{wording.would_pass_on(part)}</p>
  }
  if @event.verdict.is_applied {
    <p>
      "Afterward, {wording.listed(@event.people().map(person => wording.holding(after, @event.number, person)))}."
    </p>
  }
  <NameCautions names={@receivers} receivers={@receivers}/>
}

// Whoever is being traced is most likely the one who wants to convey.
fn first_giver() -> Text {
  owners = desk.opened.owners_at(desk.opened.last_stop().number)
  (owners.first_where(owner => owner.person == desk.traced?.person) else owners[0]).name
}

fn first_date() -> time.Date {
  last = desk.opened.last_stop().entry.date
  today = locale.local_date(Clock.now()) else last
  if today < last { last } else { today }
}
