// Every deed in a table, to search and to filter by what was found.
import fields
import time
import extra/data_table
import ../dates
import ../desk
import ../history { Event, History }
import ../stage
import ./caption { VerdictBadge }

pub data Row {
  number: Size,
  reference: Text,
  date: time.Date,
  date_spellings: Text,  // Only for the search.
  kind: Text,
  from: Text,
  to: Text,
  share: Text,
  finding: Text,
}

pub Row is fields.Fields

fn row_of(history: History, event: Event) -> Row {
  Row {
    number: event.number,
    reference: event.entry.reference,
    date: event.entry.date,
    date_spellings: "{event.entry.date_as_written} {dates.in_figures(event.entry.date)}",
    kind: event.kind,
    from: event.giver.map(giver => history.names[giver]) else "",
    to: event.split.people().map(person => history.names[person]).join(", "),
    share: share_of(event),
    finding: event.verdict.label,
  }
}

// A part of the giver's holding is shown with what it came to.
fn share_of(event: Event) -> Text {
  :of_holding(part) = event.stated else return event.amount.text()
  written = if part.is_one() { "all" } else { "{part.text()} of share" }
  if event.verdict.is_applied { "{written} = {event.amount.text()}" } else { written }
}

pub view DeedTable() {
  live rows = desk.opened.events.map(event => row_of(desk.opened, event))
  live columns = [
    data_table.column("reference", "Record", width: 110),
    data_table.column("date", "Date", width: 115, also_shows: ["date_spellings"]),
    data_table.column("kind", "Kind", filter: true, width: 110),
    data_table.column("from", "From", width: 160),
    data_table.column("to", "To"),
    data_table.column("share", "Share", sortable: false, width: 150, numeric: true),
    data_table.column("finding", "Finding", filter: true, width: 150),
  ]
  live table = data_table.table(@rows, row => "{row.number}", @columns, is_paged: false)

  <div class="deeds">
    <data_table.Toolbar table={@table}/>
    <data_table.Table table={@table} label="Deeds" class="rows">
      view cell(row, field) {
        event = desk.opened.events.get(row.number) else return
        match field {
          "reference" => <button
            class="link row-link"
            aria-current={desk.current == event.stop}
            on.click={stage.visit(:on_stop(event.stop))}
          >
            {row.reference}
          </button>
          "date" => <span class="date">{dates.written(row.date)}</span>
          "from" | "to" | "share" => <span class="words">"{@table.cell_text(row, field)}"</span>
          "finding" => <VerdictBadge verdict={event.verdict}/>
          else => "{@table.cell_text(row, field)}"
        }
      }
    </data_table.Table>
  </div>
}
