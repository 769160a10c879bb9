// Tries a new deed at the end of a record, before it's prepared.
import csv
import time
import ./dates
import ./history { History }
import ./reading/cells
import ./reading/record
import ./rules/deed { Kind }

pub data Draft { date: time.Date, kind: Kind, giver: Text, receivers: Text, share: Text }

// `text` is the record with the deed added, and the deed is the last stop of `history`.
pub type Trial = unreadable(Text) | tried(text: Text, history: History)

pub fn try_out(draft: Draft, text: Str, before: History) -> Trial {
  // A backdated deed could take a share that a recorded one goes on to convey, or to charge.
  last = before.last_stop()
  if draft.date < last.entry.date {
    noun = match last.act {
      :deed => "one"
      :charge(_) => "charge"
      :release(_) => "release"
    }

    return :unreadable(
      "A new deed can't be dated before the last {noun}, of {dates.written(last.entry.date)}."
    )
  }

  var longer = if text.ends_with("\n") { Text(text) } else { "{text}\n" }
  row: List<Text> = [
    unused_reference(before),
    "{draft.date}",
    draft.kind.name,
    draft.giver,
    cells.tidy(draft.receivers),
    cells.tidy(draft.share),
  ]

  csv.add_exact_row(edit longer, row, ';', line_ending: :lf)
  match record.read_record(longer) {
    :refused(problems) => :unreadable(problems[0].reason)
    :read(found) => :tried(longer, History(found))
  }
}

fn unused_reference(history: History) -> Text {
  var number = 1
  while history.stops.any(stop => cells.plain(stop.entry.reference) == "draft {number}") {
    number += 1
  }

  "Draft {number}"
}
