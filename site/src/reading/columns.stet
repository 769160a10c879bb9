// The order of a row's cells, and what each may be called in a line of column names.
import ./cells

pub const order = "record; date; kind; from; to; share; note"

pub const date = 1
pub const kind = 2
pub const share = 5

// The note takes this cell and all that follow it.
pub const note = 6

// A row has every cell before its share, though some may be empty.
pub const least_cells = share

table named(name: Str) -> Int? {
  "record" or "registro"           => 0
  "date" or "data"                 => date
  "kind" or "ato"                  => kind
  "from" or "de" or "transmitente" => 3
  "to" or "para" or "adquirente"   => 4
  "share" or "parte"               => share
  "note" or "nota"                 => note
  else                             => none
}

pub fn are_names(pieces: [Text]) -> Bool {
  pieces.size > date and named(cells.plain(pieces[date])) == date
}

// Finds a known name that's in another's place.
pub fn misplaced(names: [Text]) -> Text? {
  for at, name in names {
    if named(cells.plain(name)) is some(own) and own != min(at, note) { return name }
  }

  none
}
