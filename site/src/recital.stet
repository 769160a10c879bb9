// The owners as a new deed recites them, over one denominator so that those who sign can add up.
import big { Nat }
import ./dates
import ./history { History, Owner }
import ./rules/burden
import ./rules/deed { Person }
import ./rules/dependence { holds_kept_share }
import ./rules/fraction { Fraction }
import ./rules/holdings
import ./rules/numbering { StopNumber }
import ./wording

data Line { owner: Owner, numerator: Nat }

type Recital { lines: List<Line>, denominator: Nat }
  // Those who sign find one whole property, with nothing missing and nothing over.
  claim @lines.sum(line => line.numerator.value()) == @denominator.value()
  claim @denominator.value() > 0

// The owners just after a stop.
fn Recital.new(history: History, stop: StopNumber) -> Recital {
  spec taken = history.stops[stop].deeds_taken
  spec truth = history.chain.holdings_after(taken)

  // Everyone who holds something has one line, and nobody else has, whatever they own on paper.
  claim every person: Person {
    (any line in result.lines { line.owner.person == person }) == (truth.parts_of(person) > 0)
  }

  claim every later, line in result.lines {
    every earlier in 0..later { result.lines[earlier].owner.person != line.owner.person }
  }

  // Each name stands beside exactly that person's share.
  claim every line in result.lines {
    history.names.get(line.owner.person) == line.owner.name
      and line.numerator.value() * truth.all_parts()
        == truth.parts_of(line.owner.person) * result.denominator.value()
      and line.owner.is_contested == holds_kept_share(history.chain.steps, taken, line.owner.person)
  }

  // A charged share is never recited without each of its charges.
  claim every line in result.lines {
    burden.are_parts_on(line.owner.charges, history.stops[stop].burdens, line.owner.person)
  }

  held = history.holdings_at(stop).in_lowest_terms()
  owners = history.owners_at(stop)
  lines = owners.map(owner => Line { owner, numerator: held.numerator(owner.person) })
  proof holdings.all_are_counted(held, owners.map(owner => owner.person))
  Recital { lines, denominator: held.whole }
}

// The text to copy, for a stop that's on `day` or is the last before it.
pub fn report(history: History, stop: StopNumber, day: Int) -> Text {
  recital = Recital(history, stop)
  whole = recital.denominator.decimal()
  moment = "{wording.moment_of_day(history, day, stop)} {dates.written(dates.date_of(day))}"
  var lines: List<Text> = ["{history.property}: owners {moment}"]
  for Line { owner, numerator } in recital.lines {
    mark = if owner.is_contested { " (contested)" } else { "" }
    lines.push("{owner.name}: {numerator}/{whole}{area_of(history, owner.share)}{mark}")
    lines += owner.charges.map(part => "  {wording.recited_charge(part)}")
  }

  lines.push("Total: {whole}/{whole}{area_of(history, fraction.one())}")
  lines.join("\n")
}

fn area_of(history: History, share: Fraction) -> Text {
  wording.hectares(history, share).map(area => ", {area}") else ""
}
