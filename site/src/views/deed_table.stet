// Every deed, charge and release in a table, to search and to filter by what was found.
import fields
import time
import extra/data_table
import ../dates
import ../desk
import ../history { Event, History }
import ../rules/burden { Burden }
import ../rules/deed { Amount }
import ../rules/fraction { Fraction }
import ../rules/numbering { StopNumber }
import ../rules/stops { Stop }
import ../stage
import ../wording
import ./caption { VerdictBadge }

pub data Row {
  stop: StopNumber,
  reference: Text,
  date: time.Date,
  date_spellings: Text,  // Only for the search.
  kind: Text,
  from: Text = "",
  to: Text = "",
  share: Text = "",
  finding: Text = "",
}

pub Row is fields.Fields

fn row_of(history: History, stop: Stop) -> Row {
  row = Row {
    stop: stop.number,
    reference: stop.entry.reference,
    date: stop.entry.date,
    date_spellings: "{stop.entry.date_as_written} {dates.in_figures(stop.entry.date)}",
    kind: wording.stop_kind(history, stop),
  }

  match stop.act {
    :deed => row.with_deed(history, history.event_at(stop))
    :charge(burden) => row.with_charge(history, burden)
    :release(charge) => Row { ..row, share: charge.reference, finding: "Release" }
  }
}

fn Row.with_deed(self, history: History, event: Event) -> Row {
  Row {
    ..self,
    from: event.giver.map(giver => history.names[giver]) else "",
    to: event.split.people().map(person => history.names[person]).join(", "),
    share: share_of(event.stated, if event.verdict.is_applied { event.amount } else { none }),
    finding: event.verdict.label,
  }
}

// Like a deed's, its finding is about the whole record, wherever the cursor is.
fn Row.with_charge(self, history: History, burden: Burden) -> Row {
  remains = history.last_stop().burdens.any(it => it.stop == burden.stop)
  row = Row {
    ..self,
    to: burden.charge.holder,
    finding: if remains { "In force" } else { "Released" },
  }

  :holding(giver, amount) = burden.charge.reach else return Row { ..row, share: burden.size.text() }
  share = share_of(amount, if burden.is_short() { none } else { burden.size })
  Row { ..row, from: history.names[giver], share }
}

// A part of the giver's holding is shown with what it came to.
fn share_of(stated: Amount, worth: read Fraction?) -> Text {
  match stated {
    :of_property(part) => part.text()
    :of_holding(part) => {
      written = if part.is_one() { "all" } else { "{part.text()} of share" }
      if worth is some(amount) { "{written} = {amount.text()}" } else { written }
    }
  }
}

pub view DeedTable() {
  live rows = desk.opened.stops.map(stop => row_of(desk.opened, stop))
  live columns = [
    data_table.column("reference", "Record", width: 110),
    data_table.column("date", "Date", width: 115, also_shows: ["date_spellings"]),
    data_table.column("kind", "Kind", filter: true, width: 110),
    data_table.column("from", "From", width: 160),
    data_table.column("to", "To"),
    data_table.column("share", "Share", sortable: false, width: 150, numeric: true),
    data_table.column("finding", "Finding", filter: true, width: 150),
  ]
  live table = data_table.table(@rows, row => "{row.stop}", @columns, is_paged: false)

  <div class="deeds">
    <data_table.Toolbar table={@table}/>
    <data_table.Table table={@table} label="Deeds" class="rows">
      view cell(row, field) {
        stop = desk.opened.stops.get(row.stop) else return
        match field {
          "reference" => <button
            class="link row-link"
            aria-current={desk.current == row.stop}
            on.click={stage.visit(:on_stop(row.stop))}
          >
            {row.reference}
          </button>
          "date" => <span class="date">{dates.written(row.date)}</span>
          "from" | "to" | "share" => <span class="words">"{@table.cell_text(row, field)}"</span>
          "finding" => if desk.opened.deed_at(stop) is some(event) {
            <VerdictBadge verdict={event.verdict}/>
          } else {
            <span class="badge charge">{row.finding}</span>
          }
          else => "{@table.cell_text(row, field)}"
        }
      }
    </data_table.Table>
  </div>
}
