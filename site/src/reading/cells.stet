// Reads the cells of one line of a record, in English or in Portuguese.
import big { Nat }
import text_search
import time
import unicode
import ../rules/charge { ChargeKind }
import ../rules/deed { Amount, Kind }
import ../rules/fraction { Fraction, ratio }

// Why something couldn't be read, in words for the person who wrote it.
pub data Unreadable { reason: Text }

// This keeps a runaway number from freezing the page, and is far more than any deed needs.
const max_digits = 100

// Puts single spaces between words. A paste from a PDF or a web page may have runs of them, spaces
// of other widths, and marks that can't be seen at all.
pub fn tidy(text: Str) -> Text {
  var spaced = ""
  for letter in text.chars {
    if unicode.is_default_ignorable(letter) { continue }
    if letter.is_space() { spaced.push(' ') } else { spaced.push_char(letter) }
  }

  spaced.words().list().join(" ")
}

// Old books are loose about capitals and accents, so words and names are compared without them.
pub fn plain(text: Str) -> Text { text_search.fold(tidy(text)) }

pub fn date(cell: Str) -> time.Date {
  date_in(cell)
    else fail Unreadable { reason: "“{cell}” isn't a date. Write the day first, as in 31/12/1950." }
}

pub fn is_date(cell: Str) -> Bool { date_in(cell) is not none }

// This takes in 1/1/50 and 30/02/1950 too.
pub fn looks_like_date(cell: Str) -> Bool {
  parts = date_parts(cell)
  parts.size == 3 and parts.all(part => part.parse_digits(10) is not none)
}

fn date_parts(cell: Str) -> List<Text> {
  cell.replace("/", "-").replace(".", "-").split('-').map(part => Text(part))
}

fn date_in(cell: Str) -> time.Date? {
  [first, month, last] = date_parts(cell) else return none
  (year, day) = if first.size == 4 { (first, last) } else { (last, first) }
  if year.size != 4 { return none }
  time.Date.of(try year.parse_digits(10), try month.parse_digits(10), try day.parse_digits(10))
}

pub fn is_title(cell: Str) -> Bool { plain(cell) is "title" | "titulo" | "abertura" }

table kind_named(word: Str) -> Kind? {
  "sale" or "venda" or "compra" or "compra e venda" => :sale
  "gift" or "donation" or "doacao" => :gift
  "inheritance" or "heranca" or "partilha" or "formal de partilha" or "inventario" => :inheritance
  "exchange" or "permuta"          => :exchange
  "auction" or "arrematacao"       => :auction
  "transfer" or "cessao" or "adjudicacao" or "dacao em pagamento" => :transfer
  else                             => none
}

table charge_named(word: Str) -> ChargeKind? {
  "mortgage" or "hipoteca"  => :mortgage
  "attachment" or "penhora" => :attachment
  "usufruct" or "usufruto"  => :usufruct
  else                      => none
}

pub fn charge_kind(cell: Str) -> ChargeKind? { charge_named(plain(cell)) }

pub fn is_release(cell: Str) -> Bool { plain(cell) is "release" | "cancelamento" | "baixa" }

pub fn is_annotation(cell: Str) -> Bool { charge_kind(cell) is not none or is_release(cell) }

pub fn is_kind(cell: Str) -> Bool {
  kind_named(plain(cell)) is not none or is_title(cell) or is_annotation(cell)
}

pub fn kind(cell: Str) -> Kind {
  kind_named(plain(cell)) else fail Unreadable {
    reason: "“{cell}” isn't a kind of deed. Write sale, gift, inheritance, exchange, auction or transfer. For a charge, write mortgage, attachment, usufruct or release.",
  }
}

fn whole_number(digits: Str) -> Nat? { Nat.parse_decimal(digits, max_digits: max_digits) }

// Brazil sets off thousands with dots, so 1.000 is one of these, though 0.125 isn't.
pub fn is_whole_number(cell: Str) -> Bool {
  not cell.starts_with("0.")
    and cell.split('.').all(group => whole_number(group) is not none)
    and cell.split('.').list()[1..].all(group => group.size == 3)
}

// Reads 12, 12.5 or 12,5 exactly.
fn decimal(text: Str) -> Fraction? {
  written = text.trim().replace(",", ".")
  (units, after_point) = written.cut('.')
  decimals = after_point else ""
  Fraction(try whole_number("{units}{decimals}"), Nat.from_u64(10).pow(decimals.size))
}

// Reads 1/8, 12.5% or 0.125. A bare 25 could mean percent or hectares, so it isn't read.
fn proportion(text: Str) -> Fraction? {
  if text.strip_suffix("%") is some(percent) { return (try decimal(percent)).times(ratio(1, 100)) }
  (top, some(bottom)) = text.cut('/') else {
    bare = try decimal(text)
    return if bare.exceeds(fraction.one()) { none } else { bare }
  }

  denominator = try whole_number(bottom.trim())
  if denominator.is_zero() { return none }
  Fraction(try whole_number(top.trim()), denominator)
}

// Reads an area such as "121,5 ha".
pub fn hectares(cell: Str) -> Fraction {
  words = plain(cell)
  number = (words.strip_suffix("hectares") else words.strip_suffix("ha") else words).trim()
  if number.size > 4 and number[number.size - 4] is '.' | ',' and decimal(number) is not none {
    fail Unreadable {
      reason: "“{cell}” could be thousands or decimals. Write 1200 ha, or four decimals as in 1,2000 ha.",
    }
  }

  if decimal(number) is some(area) and not area.is_zero() { return area }
  fail Unreadable { reason: "“{cell}” isn't an area. Write it in hectares, as in 480 ha." }
}

const of_holding: List<Text> = [
  "of share", "of their share", "of his share", "of her share", "da parte", "da sua parte",
  "do quinhao",
]

// Reads how much a deed conveys. `area` is the whole property's, if the record gives it.
pub fn amount(cell: Str, area: Fraction?) -> Amount {
  words = plain(cell)
  if words is "all" | "tudo" { return :of_holding(fraction.one()) }
  if words.ends_with("ha") or words.ends_with("hectares") {
    whole = area else fail Unreadable {
      reason: "A share in hectares needs the property's area, on a line such as “Area: 480 ha”.",
    }

    return :of_property(hectares(cell).divided_by(whole))
  }

  relative = of_holding.filter_map(ending => words.strip_suffix(ending)).first()
  part = proportion((relative else words).trim()) else fail Unreadable {
    reason: "“{cell}” isn't a share. Write 1/4 or 25% of the property, “all” that the giver holds, or “1/2 of share”.",
  }

  if part.is_zero() {
    fail Unreadable { reason: "A deed has to convey more than nothing." }
  }

  if relative is none { :of_property(part) } else { :of_holding(part) }
}

// A share in hectares is one, whatever the property's area.
pub fn is_share(cell: Str) -> Bool {
  _ = amount(cell, fraction.one()) catch _ { return false }
  true
}

// A title's share may be left out, and otherwise has to come to everything.
pub fn is_whole_property(cell: Str, area: Fraction?) -> Bool {
  cell.is_empty() or amount(cell, area).given(fraction.one()).is_one()
}

pub fn is_nobody(cell: Str) -> Bool { cell is "" | "-" | "–" | "—" }

// Cuts at commas, apart from one in brackets such as that of "(12,5%)".
fn listed(cell: Str) -> List<Text> {
  var items = List<Text>(), item = "", is_in_brackets = false
  for letter in cell.chars {
    if letter is '(' | ')' { is_in_brackets = letter == '(' }
    if letter == ',' and not is_in_brackets {
      items.push(replace(edit item, ""))
    } else {
      item.push_char(letter)
    }
  }

  items.push(item)
  items.map(it => tidy(it)).filter(it => not it.is_empty())
}

// "Rui e Eva" is two people, but "Costa e Silva" is one, so only the clerk can tell.
pub fn may_be_two_people(name: Str) -> Bool {
  words = plain(name)
  words.contains(" e ") or words.contains(" and ") or words.has(';')
}

const name_endings: List<Text> = [
  "ltda", "sa", "s/a", "me", "epp", "eireli", "filho", "neto", "junior", "sobrinho",
]

// "Agro Vale, Ltda." is read as two receivers, though the second is most likely part of the first.
pub fn may_be_end_of_name(name: Str) -> Bool {
  name_endings.has(plain(name).split('.').map(piece => piece.trim()).join(""))
}

const one_giver_of_deed =
  "A deed needs exactly one giver. If several convey together, give each a line."

pub fn giver(cell: Str, if_not_one: Str = one_giver_of_deed) -> Text {
  [name] = listed(cell) else fail Unreadable { reason: if_not_one }
  if name.has('(') {
    fail Unreadable { reason: "Put only the giver's name in “{name}”, and any remark in the note." }
  }

  name
}

fn named_portion(item: Str) -> (Text, Fraction?) {
  (name, some(bracketed)) = item.cut('(') else return (item, none)
  if bracketed.strip_suffix(")") is some(inside)
      and proportion(inside.trim()) is some(portion)
      and not portion.is_zero()
      and not name.is_blank() {
    return (name.trim(), portion)
  }

  fail Unreadable { reason: "“{item}” should be a name and its portion, as in “Ana (1/2)”." }
}

// Reads a list such as "Ana (1/2), Bento, Clara". Those with no portion share the rest equally.
pub fn receivers(cell: Str) -> List<(Text, Fraction)> {
  named = listed(cell).map(item => named_portion(item))
  if named.is_empty() {
    fail Unreadable { reason: "A deed needs someone to receive it." }
  }

  stated = fraction.total(named.filter_map(it => it.1))
  sharers = named.count(it => it.1 is none)
  mismatch = Unreadable {
    reason: "The receivers' portions add up to {stated.text()}, and have to make 1.",
  }

  rest = fraction.one().minus(stated) else fail mismatch
  if sharers == 0 and not rest.is_zero() { fail mismatch }
  if sharers > 0 and rest.is_zero() {
    fail Unreadable { reason: "The portions in brackets leave nothing for the other receivers." }
  }

  named.map(((name, portion)) => (name, portion else rest.times(ratio(1, u64(sharers)))))
}
