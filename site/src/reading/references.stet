// What each row of a record is called, which is never the same for two of them.
import ./cells { Unreadable }

// The first two are by each name's plain spelling, and have the first line that's called that.
pub type References {
  written: Map<Text, Size> = Map(),
  invented: Map<Text, Size> = Map(),
  unnamed_by_cells: Map<List<Text>, Size> = Map(),
}

pub fn References.new() -> References { References {} }

// Returns what a row is called. A name that comes twice most likely means a line pasted twice.
pub fn References.add(edit self, line: Size, row: [Text]) -> Text {
  if row[0].is_empty() { @add_unnamed(line, row) } else { @add_written(line, row[0]) }
}

fn References.add_written(edit self, line: Size, reference: Str) -> Text {
  key = cells.plain(reference)
  first = @written.get_or_insert(key, @invented.get(key) else line)
  if first != line { fail already_used(reference, first) }
  reference
}

// Without a reference, only a row's cells can show that it was pasted twice.
fn References.add_unnamed(edit self, line: Size, row: [Text]) -> Text {
  var unpadded: List<Text> = row
  while unpadded.last() == "" { _ = unpadded.pop() }
  twin = @unnamed_by_cells.get_or_insert(unpadded, line)
  if twin != line {
    fail Unreadable {
      reason: "This is the same as line {twin}. If both deeds are real, give each a reference.",
    }
  }

  name = invented_name(line)
  key = cells.plain(name)
  if @written.get(key) is some(first) { fail already_used(name, first) }
  @invented[key] = line
  name
}

fn already_used(name: Str, first: Size) -> Unreadable {
  Unreadable {
    reason: "{name} is already on line {first}. If it has two givers, write {name}a and {name}b.",
  }
}

// Only a written reference finds a line, since a new heading would give an invented one to another.
pub fn References.line_of(self, reference: Str) -> Size? { @written.get(cells.plain(reference)) }

fn invented_name(line: Size) -> Text { "Line {line}" }

pub fn looks_invented(name: Str) -> Bool {
  cells.plain(name).strip_prefix("line ")?.to_int() is not none
}
