// Writes generated deeds in each of the ways that a clerk might, and expects to read them back.
import time
import ../helpers { accepted, refused_lines }
import ../rules/deed { Amount, Kind }
import ../rules/fraction { Fraction, ratio }
import ./record

// Each row is one person. The last two differ by a letter, so they're two people.
const spellings: List<List<Text>> = [
  ["José Conceição", "JOSE CONCEICAO", "jose\u{301}  conceição"],
  ["Ana Prado", " ana\u{a0}prado ", "Ana \u{2009}Prado"],
  ["Ana Prado Filha", "ANA PRADO FILHA", "Ana\u{202f} Prado\u{200b} Filha"],
  ["Luiz Sá", "luiz sa", "LUIZ   SÁ"],
  ["Luis Sá", "luis sa", "LUIS   SÁ"],
]

const separators: List<Text> = ["; ", "\t", " | ", ",", ";", ", ", ";\t"]

// Notes are made of the very marks that come between cells.
const note_parts: List<Text> = ["fl. 20", ";", ",", "|", "\"", ":", "#", " "]

type Choice = u8
type Note = List<Choice> where it.size <= 8
type Day = Int where -25_000 <= it <= 25_000
type Percent = Int where 1 <= it <= 150
type Weight = u64 where 1 <= it <= 12

// How a deed is put into words. Each number chooses among the ways to write that cell.
data Style {
  names: Choice,
  date: Choice,
  share: Choice,
  separator: Choice,
  is_portuguese: Bool,
  quotes_all: Bool,
}

data WrittenDeed {
  day: Day,
  kind: Kind,
  giver: Choice,
  first_weight: Weight,
  other_weights: (Weight?, Weight?),
  percent: Percent,
  is_of_holding: Bool,
  note: Note,
  style: Style,
}

fn pick(ways: [Text], choice: Int) -> Text { ways[choice % ways.size] }

fn WrittenDeed.amount(self) -> Amount {
  part = ratio(u64(@percent), 100)
  if @is_of_holding { :of_holding(part) } else { :of_property(part) }
}

// The receivers are the people who come after the giver.
fn WrittenDeed.portions(self) -> List<(Int, Fraction)> {
  weights: List<u64> = [u64(@first_weight)]
    + [@other_weights.0, @other_weights.1].filter_map(it => it.map(weight => u64(weight)))
  List.filled_by(
    weights.size,
    at => ((Int(@giver) + at + 1) % spellings.size, ratio(weights[at], weights.sum())),
  )
}

table in_portuguese(kind: Kind) -> Str {
  :sale        => "Compra e venda"
  :gift        => "Doação"
  :inheritance => "Formal de partilha"
  :exchange    => "permuta"
  :auction     => "ARREMATAÇÃO"
  :transfer    => "Cessão"
}

fn WrittenDeed.date_cell(self) -> Text {
  date = time.Date.from_day_number(@day)
  pick(
    [
      "{date}",
      "{date.day}/{date.month}/{date.year}",
      "{date.day.zero_pad(2)}.{date.month.zero_pad(2)}.{date.year}",
    ],
    @style.date,
  )
}

// The last receiver's portion is left for the reader to work out.
fn WrittenDeed.receivers_cell(self) -> Text {
  portions = @portions()
  List
    .filled_by(portions.size, at => {
      name = pick(spellings[portions[at].0], Int(@style.names) + at)
      if at == portions.size - 1 { name } else { "{name} ({portions[at].1.text()})" }
    })
    .join(", ")
}

// The property has 250 hectares.
fn WrittenDeed.share_cell(self) -> Text {
  point = if @style.is_portuguese { "," } else { "." }
  var ways: List<Text> = ["{@percent}%", "{@percent * 3}/300", "{@percent}{point}00 %"]
  if @percent <= 100 {
    ways.push("{@percent / 100}{point}{(@percent % 100).zero_pad(2)}")
  }

  if not @is_of_holding {
    ways.push("{@percent * 25 / 10}{point}{@percent * 25 % 10} ha")
  }

  ending = if not @is_of_holding {
    ""
  } else if @style.is_portuguese {
    " do quinhão"
  } else {
    " of share"
  }

  "{pick(ways, @style.share)}{ending}"
}

fn WrittenDeed.note_cell(self) -> Text { "Livro{@note.map(it => pick(note_parts, it)).join("")}3" }

fn WrittenDeed.cells(self, reference: Str) -> List<Text> {
  [
    reference,
    @date_cell(),
    if @style.is_portuguese { in_portuguese(@kind) } else { @kind.label },
    pick(spellings[@giver % spellings.size], @style.names),
    @receivers_cell(),
    @share_cell(),
    @note_cell(),
  ]
}

fn WrittenDeed.text(self, reference: Str) -> Text { @style.joined(@cells(reference)) }

// A cell needs quotes only if it has the line's own separator in it.
fn Style.joined(self, cells: [Text]) -> Text {
  separator = pick(separators, @separator)
  mark = if separator.is_blank() { separator } else { separator.trim() }
  cells
    .map(cell => if @quotes_all or cell.contains(mark) { quoted(cell) } else { cell })
    .join(separator)
}

fn quoted(cell: Str) -> Text { "\"{cell.replace("\"", "\"\"")}\"" }

test "deeds are read as they were meant, however they're written" (lines: List<WrittenDeed>) {
  everyone = spellings.map(ways => ways[0])
  var text = "Area: 250 ha\nT; 1/1/1900; title; ; {everyone.join(", ")}\n"
  for at, line in lines { text.add("{line.text("R-{at}")}\n") }

  found = accepted(text)
  expect found.names == everyone and found.deeds.size == lines.size
  for at, line in lines {
    deed = found.deeds[at]
    expect (deed.entry.reference, deed.entry.date.day_number()) == ("R-{at}", line.day)
    expect deed.entry.note == line.note_cell().words().list().join(" ")
    expect (deed.kind, deed.giver, deed.amount)
      == (line.kind, line.giver % spellings.size, line.amount())
    expect deed.split.portions(fraction.one()).map(it => (Int(it.0), it.1)) == line.portions()
  }
}

test "a share that has lost its quotes is read as it was meant, or the clerk is asked for them" (
  line: WrittenDeed,
) {
  row = line.text("R-2").replace(quoted(line.share_cell()), line.share_cell())
  match record.read_record("Area: 250 ha\nT; 1/1/1900; title; ; Ana\n{row}") {
    :read(found) => expect found.deeds[0].amount == line.amount()
      and found.deeds[0].entry.note.starts_with("Livro")
    :refused(problems) => {
      expect line.share_cell().has(',') and pick(separators, line.style.separator).has(',')
      expect problems[0].reason.contains("in quotes")
    }
  }
}

test "a line that's pasted again is refused, with or without a reference" (
  line: WrittenDeed,
  between: WrittenDeed,
  separator: Choice,
  quotes_all: Bool,
) {
  reference = each("R-2", "")
  again = WrittenDeed { ..line, style: Style { ..line.style, separator, quotes_all } }
  rows = "{line.text(reference)}\n{between.text("R-3")}\n{again.text(reference)}"
  :refused([problem]) = record.read_record("Area: 250 ha\nT; 1/1/1900; title; ; Ana\n{rows}")
    else panic("just one line should be refused: {rows}")
  expect problem.line == 5 and problem.reason.contains("line 3.")
}

// What a spreadsheet, a PDF or an old file may put before a deed and after it.
data Mishap { before: Choice, after: Choice }

const beginnings: List<Text> = ["", "", "", "#", "# ", "#REF!", "Place: Garça ", "Property: "]
const endings: List<Text> = ["\n", "\n", "\r\n", "\r", "\u{b}", "\u{2028}", " ", ""]

type FewMishaps = List<(WrittenDeed, Mishap)> where it.size <= 4

test "a record is refused, or else every deed in it is read" (lines: FewMishaps) {
  var text = "Area: 250 ha\nT; 1/1/1900; title; ; Ana\n"
  for at, (line, mishap) in lines {
    row = line.text("R-{at}")
    text.add("{pick(beginnings, mishap.before)}{row}{pick(endings, mishap.after)}")
  }

  match record.read_record(text) {
    :read(found) => expect found.deeds.size == lines.size
    :refused(_) => expect lines.any(
      it => pick(beginnings, it.1.before) != "" or not pick(endings, it.1.after).has('\n')
    )
  }
}

// An estate's line is the shortest that can be read, since it needs no share.
type Form = deed | estate | charge | release
data WrittenRow { line: WrittenDeed, form: Form, has_note: Bool, has_reference: Bool }

// A release is of the charge with its number in `charged`.
fn WrittenRow.cells(self, number: Int) -> List<Text> {
  var cells = @line.cells(if @has_reference { "R-{number}" } else { "" })
  if not @has_note { cells.truncate(6) }
  match @form {
    :deed => cells
    :estate => cells[..2] + ["herança"] + cells[3..5]
    :charge => cells[..2] + ["mortgage"] + cells[3..]
    :release => cells[..2] + ["baixa", "", "", "M-{number}"] + cells[6..]
  }
}

fn WrittenRow.text(self, number: Int) -> Text { @line.style.joined(@cells(number)) }

const charged = """
  Area: 250 ha
  T; 1/1/1900; title; ; Ana
  M-1; 1/1/1900; mortgage; ; Banco A
  M-2; 1/1/1900; mortgage; ; Banco B
  """

fn after_charges(rows: Str) -> Text { "{charged}\n{rows}" }

const joints: List<Text> = ["", " ", "\t", ";", ",", "|", "\r", "\u{2028}"]

test "two rows that are each read on a line of their own are refused on one" (
  first: WrittenRow,
  second: WrittenRow,
  joint: Choice,
) {
  expect refused_lines(after_charges(first.text(1))).is_empty()
    and refused_lines(after_charges(second.text(2))).is_empty()
  expect refused_lines(after_charges("{first.text(1)}{pick(joints, joint)}{second.text(2)}")) == [5]
}

type Slip = short_year | no_such_day | date_in_words | unknown_kind | short_year_and_kind

fn WrittenRow.with_slip(self, number: Int, slip: Slip) -> Text {
  var cells = @cells(number)
  match slip {
    :short_year | :short_year_and_kind => cells[1] = "1/1/50"
    :no_such_day => cells[1] = "1950-02-30"
    :date_in_words => cells[1] = "May 1950"
    :unknown_kind => {}
  }

  if slip is :unknown_kind | :short_year_and_kind { cells[2] = "escritura" }
  @line.style.joined(cells)
}

test "a row with a slip is refused beside another too, if it has two of a date, a kind and a share" (
  sound: WrittenRow,
  other: WrittenRow,
  slip: Slip,
  joint: Choice,
) {
  slipped = other.with_slip(2, slip)
  expect refused_lines(after_charges(slipped)) == [5]
  has_share = other.form is :deed | :charge
  if has_share or slip is :short_year | :no_such_day {
    expect refused_lines(after_charges("{sound.text(1)}{pick(joints, joint)}{slipped}")) == [5]
  }

  // Here the share would be run into the next row's reference, unless a note comes between.
  if (has_share and other.has_note) or slip is :short_year | :no_such_day {
    expect refused_lines(after_charges("{slipped}{pick(joints, joint)}{sound.text(1)}")) == [5]
  }
}

test "a row is never taken for part of a remark, a heading or the column names" (row: WrittenRow) {
  before = each(
    "# Books 1, 2; 3; 4; 5; 6 | 7\t8 ",
    "Place: Garça, SP; 1; 2; 3; 4 ",
    "record; date; kind; from; to; share; note, if any ",
  )

  match record.read_record(after_charges("{before}{row.text(1)}")) {
    :read(found) => expect found.deeds.size + found.annotations.size == 3
    :refused(problems) => expect problems.map(problem => problem.line) == [5]
  }
}

test "a heading never changes the deeds of a record that could be read without it" (
  line: WrittenDeed,
  number: Percent,
  is_above: Bool,
) {
  text = "Area: 250 ha\nT; 1/1/1900; title; ; Ana\n{line.text("R-2")}"
  heading = "{each("Area", "Property", "Place")}: {number * 10} ha"
  before = accepted(text)
  longer = if is_above { "{heading}\n{text}" } else { "{text}\n{heading}" }
  match record.read_record(longer) {
    :read(after) => expect after.deeds == before.deeds
    :refused(_) => expect heading.starts_with("Area") and number != 25
  }
}
