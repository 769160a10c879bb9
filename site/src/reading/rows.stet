// Parts the line of a title, a deed, a charge or a release into its cells.
import ../rules/deed { Entry }
import ./cells { Unreadable }
import ./columns
import ./cutting
import ./references { References }

// How the last four cells are read depends on the kind.
pub data Row { line: Size, entry: Entry, kind: Text, from: Text, to: Text, share: Text }

pub fn Row.new(line: Size, written: Str, edit used: References) -> Row {
  separator = cutting.separator_of(written)
  row = cutting.as_csv(written, separator)
  if separator == ',' { refuse_unclear_share(written, row) }
  [_, date, kind, from, to, ..] = row
    else fail Unreadable { reason: "This line needs more cells, in the order {columns.order}." }

  reference = used.add(line, row)
  note = row[min(columns.note, row.size)..].filter(cell => not cell.is_empty()).join("; ")
  entry = Entry { reference, date: cells.date(date), date_as_written: date, note }
  Row { line, entry, kind, from, to, share: row.get(columns.share) else "" }
}

// Between commas, 1,5 ha could as well be a share of 1 and a note.
fn refuse_unclear_share(written: Str, row: [Text]) {
  if row.size <= columns.note { return }

  // The cells have lost their quotes, so the share is found in the line by counting commas.
  tidied = cells.tidy(written)
  pieces = tidied.split(',').list()
  at = row[..columns.share].sum(cell => cell.bytes.count(byte => byte == ',') + 1)
  (share, rest) = (pieces[at].trim(), pieces[at + 1])
  if cells.is_whole_number(share) and rest.size > 0 and rest[0].is_digit() {
    fail Unreadable {
      reason: "“{share},{rest}” could be one share, or a share and a note. Put the share in quotes, as in \"1,5 ha\" or \"1\".",
    }
  }
}
