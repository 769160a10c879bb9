// Cuts one line of a record into cells, and tells what kind of line it is.
import csv
import ./cells { Unreadable }

// Commas are the last resort, since they also come between receivers.
fn separator_of(line: Str) -> csv.Separator {
  if line.has('\t') { return '\t' }
  if line.has(';') { return ';' }
  if line.has('|') { '|' } else { ',' }
}

// Cuts a line as a spreadsheet would have joined it.
pub fn cells_of(line: Str) -> List<Text> {
  separator = separator_of(line)
  row = (csv.rows(line, separator).first() else []) catch e {
    if e.kind == :unclosed_quote {
      fail Unreadable {
        reason: "A cell's quotes aren't closed. If it goes on to the next line, join the two.",
      }
    }

    // A line that was typed by hand may have quotes that aren't CSV's.
    line.split(separator).map(cell => Text(cell))
  }

  row.map(cell => cells.tidy(cell))
}

// Cuts at every separator, even between quotes. This is for sizing up a line, which may be prose.
fn pieces_of(line: Str) -> List<Text> {
  line.split(separator_of(line)).map(piece => cells.tidy(piece.replace("\"", "")))
}

// A reference such as #12 doesn't make its line a remark.
pub fn is_remark(line: Str) -> Bool {
  words = line.trim()
  words.starts_with("#") and not (words.size > 1 and words[1].is_digit())
}

pub fn is_empty_or_column_names(line: Str) -> Bool {
  pieces = pieces_of(line)
  pieces.all(piece => piece.is_empty())
    or (pieces.size > 1 and cells.plain(pieces[1]) is "date" | "data")
}

// A deed is known by its date and then its kind, which have a reference before them and at least
// a giver and a receiver after.
pub fn count_deeds(line: Str) -> Int {
  pieces = pieces_of(line)
  var count = 0
  for at in 1..pieces.size - 3 {
    if cells.is_date(pieces[at]) and cells.is_kind(pieces[at + 1]) { count += 1 }
  }

  count
}
