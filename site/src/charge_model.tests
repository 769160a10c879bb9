// Generated records with charges, and a plain model of the rules for them.
// Each goes after a title that gives Ana and Bia a half each.
import ./rules/fraction { Fraction, ratio }
import ./rules/helpers { Offer, Someone, cast_size }

pub const cast: List<Text> = ["Ana", "Bia", "Rui", "Eva", "Ivo"]

type Doing = sale | divided_sale | charge | whole_charge | release
type Year = Int where 1930 <= it <= 1933
pub data PlannedLine { year: Year, doing: Doing, giver: Someone, offer: Offer, other: Someone }
pub type FewPlannedLines = List<PlannedLine> where it.size <= 14

pub data PlainCharge { reference: Text, size: Fraction, parts: List<Fraction> }

// How things stand after one line. Shares and parts are in the order of the cast.
pub data PlainStop { reference: Text, shares: List<Fraction>, charges: List<PlainCharge> }

pub data Modeled { text: Text, deeds_only: Text, stops: List<PlainStop> }

table written(offer: Offer) -> Str {
  :all            => "all"
  :half_of_theirs => "1/2 of share"
  :twelfth        => "1/12"
  :sixth          => "1/6"
  :quarter        => "1/4"
  :half           => "1/2"
}

fn worth(offer: Offer, held: Fraction) -> Fraction {
  match offer {
    :all => held
    :half_of_theirs => held.times(ratio(1, 2))
    :twelfth => ratio(1, 12)
    :sixth => ratio(1, 6)
    :quarter => ratio(1, 4)
    :half => ratio(1, 2)
  }
}

// Writes the lines as they come, and works through them by year. A release with nothing to end is
// left blank.
pub fn modeled(lines: [PlannedLine]) -> Modeled {
  halves = List.filled_by(cast_size, person => ratio(if person < 2 { 1 } else { 0 }, 2))
  var now = PlainStop { reference: "T-1", shares: halves, charges: [] }
  var stops: List<PlainStop> = [now], rows = List.filled(lines.size, Text(""))
  for at in List.filled_by(lines.size, it => it).sorted_by(it => lines[it].year) {
    if lines[at].doing == :release and now.charges.is_empty() { continue }
    now.reference = "R-{at + 2}"
    cells = now.follow(lines[at])
    rows[at] = "{now.reference}; 1/1/{lines[at].year}; {cells}"
    stops.push(now)
  }

  deeds_only = rows.filter(row => row.contains("; sale;")).join("\n")
  Modeled { text: rows.join("\n"), deeds_only, stops }
}

// Returns the line's cells, from its kind on.
fn PlainStop.follow(edit self, line: PlannedLine) -> Text {
  held = copy @shares[line.giver]
  amount = worth(line.offer, held)
  match line.doing {
    :sale | :divided_sale => {
      to = receivers(line)
      if not amount.is_zero() and not amount.exceeds(held) {
        hand_on(edit @shares, line.giver, amount.divided_by(held), to)
        for edit charge in @charges {
          hand_on(edit charge.parts, line.giver, amount.divided_by(held), to)
        }
      }

      named = to.map(it => "{cast[it.0]} ({it.1.text()})").join(", ")
      "sale; {cast[line.giver]}; {named}; {written(line.offer)}"
    }
    :charge => {
      size = if amount.exceeds(held) { held } else { amount }
      parts = List.filled_by(cast_size, it => if it == line.giver { size } else { ratio(0, 1) })
      @charges.push(PlainCharge { reference: @reference, size, parts })
      "mortgage; {cast[line.giver]}; Banco Sul; {written(line.offer)}"
    }
    :whole_charge => {
      @charges.push(PlainCharge { reference: @reference, size: ratio(1, 1), parts: @shares })
      "mortgage; ; Banco Sul"
    }
    :release => "release; ; ; {@charges.remove(line.other % @charges.size).reference}"
  }
}

fn receivers(line: PlannedLine) -> List<(Int, Fraction)> {
  first = (line.giver + 1 + line.other % 3) % cast_size
  if line.doing == :sale { return [(first, ratio(1, 1))] }
  [(first, ratio(2, 3)), ((first + 1) % cast_size, ratio(1, 3))]
}

fn hand_on(edit parts: List<Fraction>, giver: Int, sold: Fraction, to: [(Int, Fraction)]) {
  moved = parts[giver].times(sold)
  parts[giver] = parts[giver].minus(moved) else panic("no more than all is sold")
  for (person, portion) in to { parts[person] = parts[person].plus(moved.times(portion)) }
}
