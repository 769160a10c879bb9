// Reads a pasted record, which has a line for each deed, charge and release.
import big { Nat }
import ../rules/charge { ActKind, Annotation, Charge, ChargeKind, Reach }
import ../rules/deed { Deed, Person, Receiver, Split, Title }
import ../rules/fraction { Fraction }
import ./cells { Unreadable }
import ./lines
import ./references { References }
import ./rows { Row }

part annotations

pub data Record {
  property: Text,
  place: Text,
  hectares: Fraction?,
  names: List<Text>,  // Each person's name, as it was first spelled.
  title: Title,
  deeds: List<Deed>,
  annotations: List<Annotation> = [],
}

// The names of those who receive by the title or by a deed.
pub fn Record.receivers(self) -> List<Text> {
  people = Set.of(@title.owners.people() + @deeds.flat_map(deed => deed.split.people()))
  people.map(person => @names[person])
}

// What each of its rows does, with the title's and the deeds' first.
pub fn Record.acts(self) -> List<ActKind> {
  List.filled(@deeds.size + 1, ActKind.deed) + @annotations.map(annotation => annotation.act)
}

pub data Problem { line: Size, reason: Text }

// A skipped line would show up later as a false break, so a record is read whole or not at all.
pub type Reading = read(Record) | refused(List<Problem>)

pub fn read_record(text: Str) -> Reading {
  var reader = Reader {}
  for at, written in text.lines() {
    reader.read_line(at + 1, written) catch e { reader.refuse(at + 1, e) }
  }

  reader.read_rows()
  reader.read_annotations()
  reader.finish()
}

type Reader {
  property: Text = "Unnamed property",
  place: Text = "",
  hectares: Fraction? = none,
  unread_rows: List<(Size, Text)> = [],
  names: List<Text> = [],
  people: Map<Text, Person> = Map(),
  references: References = References(),
  title: Title? = none,
  deeds: List<(Size, Deed)> = [],
  unread_annotations: List<Row> = [],
  annotations: List<(Size, Annotation)> = [],
  latest_by_charge: Map<Text, Annotation> = Map(),  // Each charge's own line, and then its release.
  problems: List<Problem> = [],
}

fn Reader.refuse(edit self, line: Size, fault: Unreadable) {
  @problems.push(Problem { line, reason: fault.reason })
}

// A row waits for the headings, since a deed in hectares needs the area wherever that's written.
fn Reader.read_line(edit self, line: Size, written: Str) {
  match lines.checked_kind(written) {
    :heading(:property(name)) => if not name.is_empty() { @property = name }
    :heading(:place(name)) => @place = name
    :heading(:area(area)) => @read_area(area)
    :row => @unread_rows.push((line, written))
    :remark | :empty | :column_names => {}
  }
}

// A farm may have been surveyed again, and nothing says which area a share in hectares is of.
fn Reader.read_area(edit self, area: Fraction) {
  if @hectares is some(first) and first != area {
    fail Unreadable {
      reason: "The area is already given as {first.decimal()} ha. Keep one, and write the shares that were measured against the other as fractions.",
    }
  }

  @hectares = area
}

fn Reader.read_rows(edit self) {
  for (line, written) in replace(edit @unread_rows, []) {
    @read_row(Row(line, written, edit @references)) catch e { @refuse(line, e) }
  }
}

fn Reader.read_row(edit self, take row: Row) {
  if cells.is_title(row.kind) {
    @title = @read_title(row)
  } else if cells.is_annotation(row.kind) {
    @unread_annotations.push(row)
  } else {
    deed = @read_deed(row)
    @deeds.push((row.line, deed))
  }
}

fn Reader.read_deed(edit self, row: Row) -> Deed {
  kind = cells.kind(row.kind)
  giver = @person(cells.giver(row.from))
  split = @split(row.to)
  if split.people().has(giver) {
    fail Unreadable {
      reason: "{@names[giver]} is both the giver and a receiver. Convey only the part that changes hands.",
    }
  }

  is_estate = row.share.is_empty() and kind == :inheritance
  amount = cells.amount(if is_estate { "all" } else { row.share }, @hectares)
  Deed { entry: row.entry, kind, giver, split, amount }
}

fn Reader.read_title(edit self, row: Row) -> Title {
  if @title is some(first) {
    fail Unreadable { reason: "There can be only one title, and that's {first.entry.reference}." }
  }

  if not cells.is_nobody(row.from) {
    fail Unreadable {
      reason: "A title has no giver. Leave that cell empty, and name any earlier owner in the note.",
    }
  }

  if not cells.is_whole_property(row.share, @hectares) {
    fail Unreadable { reason: "A title has to be for the whole property." }
  }

  Title { entry: row.entry, owners: @split(row.to) }
}

fn Reader.person(edit self, name: Str) -> Person {
  person = @people.get_or_insert(cells.plain(name), @names.size)
  if person == @names.size { @names.push(name) }
  person
}

fn Reader.split(edit self, cell: Str) -> Split {
  portions = cells.receivers(cell)
  common = common_denominator(portions.map(it => it.1))
  var receivers = List<Receiver>()
  for (name, portion) in portions {
    person = @person(name)
    if receivers.any(it => it.person == person) {
      fail Unreadable {
        reason: "{name} is listed twice. Write the name once, with its portion in brackets.",
      }
    }

    receivers.push(Receiver { person, weight: portion.times(common).numerator })
  }

  Split(receivers)
}

// The least whole number that gives a whole number when it's multiplied by any of these.
fn common_denominator(portions: [Fraction]) -> Fraction {
  var common = fraction.one()
  for portion in portions {
    common = common.times(Fraction(portion.times(common).denominator, Nat.from_u64(1)))
  }

  common
}

fn Reader.finish(self) -> Reading {
  if not @problems.is_empty() {
    return :refused(@problems.sorted_by(problem => problem.line))
  }

  title = @title else return :refused([
    Problem {
      line: @deeds.first()?.0 else 1,
      reason: "Begin with who first held the whole property, as in “T-1; 14/03/1921; title; ; Ana Prado”.",
    },
  ])

  dated = @deeds.map(it => (it.0, it.1.entry.date, "deed"))
    + @annotations.map(it => (it.0, it.1.entry.date, "line"))
  too_early = dated.filter(it => it.1 < title.entry.date).map(((line, _, noun)) => Problem {
    line,
    reason: "This {noun} is dated before the title, {title.entry.reference}.",
  })

  if not too_early.is_empty() {
    return :refused(too_early.sorted_by(problem => problem.line))
  }

  :read(Record {
    property: @property,
    place: @place,
    hectares: @hectares,
    names: @names,
    title,
    deeds: @deeds.map(it => it.1),
    annotations: @annotations.map(it => it.1),
  })
}
