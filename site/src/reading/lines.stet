// Tells what kind of line one is, and refuses one that could be misread.
import ../rules/fraction { Fraction }
import ./cells { Unreadable }
import ./columns
import ./cutting
import ./strays

pub type Heading = property(Text) | place(Text) | area(Fraction)

// A row is for the title, a deed, a charge or a release.
pub type LineKind = remark | heading(Heading) | empty | column_names | row

pub fn checked_kind(line: Str) -> LineKind {
  kind = kind_of(line)
  refuse_stray_deed(line, kind)
  may_be_names = kind is :column_names or (kind is :row and has_only_words(line))
  if may_be_names { refuse_misplaced_name(line) }
  kind
}

fn kind_of(line: Str) -> LineKind {
  if is_remark(line) { return :remark }
  if heading_in(line) is some(heading) { return :heading(heading) }
  pieces = cutting.ignoring_quotes(line, cutting.separator_of(line))
  if pieces.all(piece => piece.is_empty()) { return :empty }
  if columns.are_names(pieces) { :column_names } else { :row }
}

// A reference such as #12 doesn't make its line a remark.
fn is_remark(line: Str) -> Bool {
  words = line.trim()
  words.starts_with("#") and not (words.size > 1 and words[1].is_digit())
}

const padding = ascii_set(" \t;,|")

fn heading_in(line: Str) -> Heading? {
  (label, some(value)) = unquoted(line).cut(':') else return none

  // A spreadsheet pads a short row with separators.
  words = cells.tidy(value.trim_chars(padding))
  match cells.plain(label) {
    "property" | "imovel" => :property(words)
    "place" | "local" => :place(words)
    "area" => :area(cells.hectares(words))
    else => none
  }
}

// A spreadsheet puts even a heading in quotes, if it has a separator in it.
fn unquoted(line: Str) -> Text {
  if not line.starts_with("\"") { return line }
  cutting.as_csv(line, cutting.separator_of(line)).join(" ")
}

// A row may hold one deed, and no other line may hold any.
fn refuse_stray_deed(line: Str, kind: LineKind) {
  if kind is :remark {
    if not strays.has_readable_deed(line) { return }
    fail Unreadable {
      reason: "This is a deed, but its # makes it a remark. Take away the #, or the whole line.",
    }
  }

  if strays.count_likely_deeds(line) > if kind is :row { 1 } else { 0 } {
    fail Unreadable {
      reason: "A deed has run onto the end of this line. Give it a line of its own.",
    }
  }
}

// Column names pass for a row if the date's has moved, but they have nothing of a deed's.
fn has_only_words(line: Str) -> Bool {
  pieces = cutting.ignoring_quotes(line, cutting.separator_of(line))
  pieces.size >= columns.least_cells
    and not pieces.any(it => cells.is_date(it) or cells.is_kind(it))
}

fn refuse_misplaced_name(line: Str) {
  // A quote that isn't closed does no harm among column names.
  separator = cutting.separator_of(line)
  names = cutting.as_csv(line, separator) catch _ { cutting.ignoring_quotes(line, separator) }
  name = columns.misplaced(names) else return
  fail Unreadable {
    reason: "“{name}” is in another column's place. Put the columns in the order {columns.order}.",
  }
}
