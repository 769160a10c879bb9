// Cuts one line of a record into cells, and tells what kind of line it is.
import csv
import ./cells { Unreadable }

// Commas are the last resort, since they also come between receivers.
const separators: List<csv.Separator> = ['\t', ';', '|', ',']

// A name or a note may have any of them in it, so a line's own is the one that sets off its date.
fn separator_of(line: Str) -> csv.Separator {
  separators.first_where(it => cells.is_date(pieces_at(line, it).get(1) else ""))
    else separators.first_where(it => pieces_at(line, it).size >= 5)
    else separators.first_where(it => line.has(it))
    else ','
}

// Cuts at every separator, even between quotes. This is for sizing up a line, which may be prose.
fn pieces_at(line: Str, separator: csv.Separator) -> List<Text> {
  line.split(separator).map(piece => cells.tidy(piece.replace("\"", "")))
}

fn pieces_of(line: Str) -> List<Text> { pieces_at(line, separator_of(line)) }

// A line that was typed by hand may have spaces around its quotes, and quotes that aren't CSV's.
const as_typed = csv.Leniency { quotes: :allow_stray, trim_around_quotes: true }

// Cuts a line as a spreadsheet would have joined it.
pub fn cells_of(line: Str) -> List<Text> {
  separator = separator_of(line)
  rows = csv.rows(csv.repair(line.replace("\r", " "), separator, as_typed), separator) catch _ {
    fail Unreadable {
      reason: "A cell's quotes aren't closed. If it goes on to the next line, join the two.",
    }
  }

  (rows.first() else []).map(cell => cells.tidy(cell))
}

// The cells of a deed's line. Between commas, 1,5 ha could as well be a share of 1 and a note.
pub fn deed_cells(line: Str) -> List<Text> {
  row = cells_of(line)
  if separator_of(line) != ',' or row.size <= note_column { return row }

  // The cells have lost their quotes, so the share is found in the line by counting commas.
  written = cells.tidy(line)
  pieces = written.split(',').list()
  at = row[..5].sum(cell => cell.bytes.count(byte => byte == ',') + 1)
  (share, rest) = (pieces[at].trim(), pieces[at + 1])
  if cells.is_whole_number(share) and rest.size > 0 and rest[0].is_digit() {
    fail Unreadable {
      reason: "“{share},{rest}” could be one share, or a share and a note. Put the share in quotes, as in \"1,5 ha\" or \"1\".",
    }
  }

  row
}

// A spreadsheet puts even a heading in quotes, if it has a separator in it.
pub fn unquoted(line: Str) -> Text {
  if line.starts_with("\"") { cells_of(line).join(" ") } else { line }
}

// A reference such as #12 doesn't make its line a remark.
pub fn is_remark(line: Str) -> Bool {
  words = line.trim()
  words.starts_with("#") and not (words.size > 1 and words[1].is_digit())
}

// The note takes this cell and all that follow it.
pub const note_column = 6

table column_named(name: Str) -> Int? {
  "record" or "registro"           => 0
  "date" or "data"                 => 1
  "kind" or "ato"                  => 2
  "from" or "de" or "transmitente" => 3
  "to" or "para" or "adquirente"   => 4
  "share" or "parte"               => 5
  "note" or "nota"                 => note_column
  else                             => none
}

fn are_column_names(pieces: [Text]) -> Bool {
  pieces.size > 1 and column_named(cells.plain(pieces[1])) == 1
}

pub fn is_empty_or_column_names(line: Str) -> Bool {
  pieces = pieces_of(line)
  pieces.all(piece => piece.is_empty()) or are_column_names(pieces)
}

// In a row of column names, finds a known one that's in another's place.
pub fn misplaced_name(line: Str) -> Text? {
  // The date's name may be the one that has moved, and then the row just has nothing of a deed's.
  pieces = pieces_of(line)
  has_only_words = pieces.size >= 5 and not pieces.any(it => cells.is_date(it) or cells.is_kind(it))
  if not are_column_names(pieces) and not has_only_words { return none }

  // A quote that isn't closed does no harm in this row.
  names = cells_of(line) catch _ { pieces }
  for at, name in names {
    if column_named(cells.plain(name)) is some(own) and own != min(at, note_column) { return name }
  }

  none
}

// Deeds that have run together needn't have the same separator, so the line is cut by each.
fn cuttings(line: Str) -> List<List<Text>> {
  separators.filter(it => line.has(it)).map(it => pieces_at(line, it))
}

// A deed is known by its date and then its kind, which have a reference before them and at least
// a giver and a receiver after. A charge or a release counts as one here.
pub fn has_deed(line: Str) -> Bool {
  for pieces in cuttings(line) {
    for at in 1..pieces.size - 3 {
      if cells.is_date(pieces[at]) and cells.is_kind(pieces[at + 1]) { return true }
    }
  }

  false
}

// Counts those with a slip in them too, so any two of a date, a kind and a share will do. A date
// alone won't, since a note may well have one.
pub fn count_likely_deeds(line: Str) -> Int {
  var count = 0
  for pieces in cuttings(line) {
    for at in 1..pieces.size - 3 {
      (has_date, has_kind) = (cells.looks_like_date(pieces[at]), cells.is_kind(pieces[at + 1]))
      if (has_date and has_kind) or ((has_date or has_kind) and has_share(pieces[at + 4..])) {
        count += 1
      }
    }
  }

  count
}

// Quotes keep nothing together here, so "Rui, Eva" moves a share on, and "12,0%" is two pieces.
fn has_share(pieces: [Text]) -> Bool {
  for at, piece in pieces {
    if cells.is_share(piece) { return true }
    if at > 0 and cells.is_share("{pieces[at - 1]},{piece}") { return true }
  }

  false
}
