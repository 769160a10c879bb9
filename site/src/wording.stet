// The sentences in which the page explains a deed, a charge or a release.
import ./clues
import ./dates
import ./history { Event, History }
import ./rules/burden { Burden, Part }
import ./rules/charge { ActKind, Charge }
import ./rules/deed { Amount, Entry, Person }
import ./rules/fraction { Fraction }
import ./rules/numbering { EventNumber, StopNumber }
import ./rules/stops { Stop }

// "A", "A and B" or "A, B and C".
pub fn listed(items: [Text]) -> Text {
  if items.size < 2 { return items.join("") }
  "{items[..items.size - 1].join(", ")} and {items[items.size - 1]}"
}

// "break at R-7" or "breaks at R-4 and R-7".
pub fn breaks_at(history: History, breaks: [EventNumber]) -> Text {
  references = listed(breaks.map(event => history.event(event).entry.reference))
  "{if breaks.size == 1 { "break" } else { "breaks" }} at {references}"
}

pub fn deed_heading(event: Event) -> Text { heading_of(event.entry, event.kind) }

pub fn stop_heading(history: History, stop: Stop) -> Text {
  heading_of(stop.entry, stop_kind(history, stop))
}

fn heading_of(entry: Entry, label: Str) -> Text {
  "{entry.reference} · {label} · {dates.written(entry.date)}"
}

pub fn stop_kind(history: History, stop: Stop) -> Text {
  match stop.act {
    :deed => history.event_at(stop).kind
    :charge(burden) => burden.charge.kind.label
    :release(_) => "Release"
  }
}

// "3 deeds", or "3 deeds, 1 charge and 1 release".
pub fn tally(acts: [ActKind]) -> Text {
  listed(ActKind.all.filter(kind => acts.has(kind)).map(kind => {
    acts.count(act => act == kind).with_noun(kind.name, "{kind.name}s")
  }))
}

// "1975" or "1921–2021", from the first entry to the last.
pub fn years(from: Entry, to: Entry) -> Text {
  (first, last) = (from.date.year, to.date.year)
  if first == last { "{first}" } else { "{first}–{last}" }
}

// Which of a day's owners are meant, as in "at the end of" or "after R-2, on". The date follows.
pub fn moment_of_day(history: History, day: Int, stop: StopNumber?) -> Text {
  if stop is some(current) and history.partway_through(day, current) is some(reference) {
    "after {reference}, on"
  } else {
    "at the end of"
  }
}

// "20 ha" or "≈66.67 ha", if the record has an area.
pub fn hectares(history: History, share: Fraction) -> Text? {
  "{share.times(try history.hectares).decimal()} ha"
}

// What a deed says that it conveys, or a charge that it's for.
fn stated(amount: Amount) -> Text {
  match amount {
    :of_property(part) => if part.is_one() { "the whole" } else { part.text() }
    :of_holding(part) => if part.is_one() {
      "all their share"
    } else {
      "{part.text()} of their share"
    }
  }
}

pub fn deed_summary(history: History, event: Event) -> Text {
  shows_gains = event.verdict.is_applied and event.split.receivers.size > 1
  receivers = listed(event.gains().map(((person, gain)) => {
    if shows_gains { "{history.names[person]} ({gain.text()})" } else { history.names[person] }
  }))

  giver = event.giver else return "The whole property is recorded for {receivers}."
  verb = if event.verdict.is_applied { "conveys" } else { "would convey" }
  worth = if event.verdict.is_applied and event.stated.is_relative() {
    ", {event.amount.text()},"
  } else {
    ""
  }

  "{history.names[giver]} {verb} {stated(event.stated)}{worth} to {receivers}."
}

pub fn holding(history: History, event: EventNumber, person: Person) -> Text {
  share = history.holdings_after(event).share(person)
  "{history.names[person]} holds {if share.is_zero() { "nothing" } else { share.text() }}"
}

// Why a deed is a break, or is flagged. It's empty for one that's sound.
pub fn deed_trouble(history: History, event: Event) -> Text {
  causes = breaks_at(history, event.causes)
  match event.verdict {
    :sound => ""
    :broken => "{shortfall(history, event)} {clues.clue(history, event) else ""}".trim()
    :stranded => "{shortfall(history, event)} It depends on the {causes}. {second_fault(history, event) else ""}".trim()
    :doubtful =>
      "It's applied, but it depends on the {causes}, and mending the record there could change it."
  }
}

fn shortfall(history: History, event: Event) -> Text {
  giver = history.names[event.giver else panic("the title is never a break")]
  excess = event.amount.minus(event.held) else panic("a break conveys more than was held")
  "{held_too_little(giver, event.held, excess)}, so the deed is left unapplied."
}

fn held_too_little(giver: Str, held: Fraction, short: Fraction) -> Text {
  if held.is_zero() { return "{giver} held nothing" }
  "{giver} held only {held.text()}, which is {short.text()} short"
}

fn second_fault(history: History, event: Event) -> Text? {
  short = try history.short_on_paper(event)
  giver = history.names[try event.giver]
  "Even with all that {giver} had on paper, it would be {short.text()} short."
}

// "mortgage R-2 to Banco Sul".
fn charge_name(charge: Charge) -> Text {
  "{charge.kind.name} {charge.reference} to {charge.holder}"
}

pub fn charge_summary(history: History, burden: Burden) -> Text {
  taking = "{burden.charge.holder} takes a charge on"
  :holding(giver, amount) = burden.charge.reach else return "{taking} the whole property."
  worth = if amount.is_relative() and not burden.is_short() { ", {burden.size.text()}" } else { "" }
  "{taking} {history.names[giver]}’s holding, for {stated(amount)}{worth}."
}

pub fn release_summary(charge: Charge) -> Text { "The {charge_name(charge)} is released." }

// Under an owner, as in "Mortgage R-2 to Banco Sul, on 1/12".
pub fn charge_line(part: Part) -> Text { charge_on(part.charge, part.size.text()) }

// In a deed, "on 1/4" alone could be taken for a quarter of the owner's share.
pub fn recited_charge(part: Part) -> Text {
  size = if part.size.is_one() { "the whole" } else { "{part.size.text()} of the" }
  charge_on(part.charge, "{size} property")
}

fn charge_on(charge: Charge, size: Str) -> Text {
  "{charge.kind.label} {charge.reference} to {charge.holder}, on {size}"
}

pub fn carries(part: Part) -> Text {
  "It carries the {charge_name(part.charge)}, on {part.size.text()}."
}

pub fn would_pass_on(part: Part) -> Text {
  "It would pass on the {charge_name(part.charge)}, on {part.size.text()}."
}

// Who holds a charge, and how much it lies on across all the owners.
pub fn charge_extent(burden: Burden) -> Text {
  to = "To {burden.charge.holder}"
  if burden.size.is_zero() { return "{to}, on no share." }
  if burden.size.is_one() { return "{to}, on the whole property." }
  "{to}, on {burden.size.text()} in all."
}

// Says so if a charge lies on less than it was for.
pub fn charge_warning(history: History, burden: Burden) -> Text? {
  :holding(giver, _) = burden.charge.reach else return none
  if not burden.is_short() { return none }
  held = "{held_too_little(history.names[giver], burden.size, burden.short)}."
  awaited = history.awaited_at(burden.stop, giver)
  if awaited.is_empty() { held } else { "{held} It depends on the {breaks_at(history, awaited)}." }
}
