// Looks for deeds anywhere in a line, since one that has strayed onto another's line would be left
// out unnoticed. A charge or a release counts as a deed here.
import ./cells
import ./columns
import ./cutting

pub fn has_readable_deed(line: Str) -> Bool {
  count_deeds(line, row => cells.is_date(row[columns.date]) and cells.is_kind(row[columns.kind]))
    > 0
}

// Counts those with a slip in them too, so any two of a date, a kind and a share will do. A date
// alone won't, since a note may well have one.
pub fn count_likely_deeds(line: Str) -> Int {
  count_deeds(line, row => {
    has_date = cells.looks_like_date(row[columns.date])
    has_kind = cells.is_kind(row[columns.kind])
    (has_date and has_kind) or ((has_date or has_kind) and has_share(row[columns.share..]))
  })
}

// Tries each piece of a line as the start of a row. Deeds that have run together needn't have the
// same separator, so the line is cut by each.
fn count_deeds(line: Str, is_deed: fn([Text]) -> Bool) -> Int {
  var count = 0
  for separator in cutting.separators.filter(it => line.has(it)) {
    pieces = cutting.ignoring_quotes(line, separator)
    for start in 0..=pieces.size - columns.least_cells {
      if is_deed(pieces[start..]) { count += 1 }
    }
  }

  count
}

// Quotes keep nothing together here, so "Rui, Eva" moves a share on, and "12,0%" is two pieces.
fn has_share(pieces: [Text]) -> Bool {
  for at, piece in pieces {
    if cells.is_share(piece) { return true }
    if at > 0 and cells.is_share("{pieces[at - 1]},{piece}") { return true }
  }

  false
}
