// Cuts one line of a record at its separators. That's done loosely to size a line up, since it may
// be prose, and as CSV to read it.
import csv
import ./cells { Unreadable }
import ./columns

// Commas are the last resort, since they also come between receivers.
pub const separators: List<csv.Separator> = ['\t', ';', '|', ',']

// A name or a note may have any of them in it, so a line's own is the one that sets off its date.
pub fn separator_of(line: Str) -> csv.Separator {
  separators.first_where(it => cells.is_date(ignoring_quotes(line, it).get(columns.date) else ""))
    else separators.first_where(it => ignoring_quotes(line, it).size >= columns.least_cells)
    else separators.first_where(it => line.has(it))
    else ','
}

// Cuts at every separator, even between quotes, so it never fails.
pub fn ignoring_quotes(line: Str, separator: csv.Separator) -> List<Text> {
  line.split(separator).map(piece => cells.tidy(piece.replace("\"", "")))
}

// A line that was typed by hand may have spaces around its quotes, and quotes that aren't CSV's.
const as_typed = csv.Leniency { quotes: :allow_stray, trim_around_quotes: true }

// Cuts a line as a spreadsheet would have joined it.
pub fn as_csv(line: Str, separator: csv.Separator) -> List<Text> {
  rows = csv.rows(csv.repair(line.replace("\r", " "), separator, as_typed), separator) catch _ {
    fail Unreadable {
      reason: "A cell's quotes aren't closed. If it goes on to the next line, join the two.",
    }
  }

  (rows.first() else []).map(cell => cells.tidy(cell))
}
