// The sentences in which the page explains a deed.
import ./clues
import ./dates
import ./history { Event, History }
import ./rules/deed { Person }

// "A", "A and B" or "A, B and C".
pub fn listed(items: [Text]) -> Text {
  if items.size < 2 { return items.join("") }
  "{items[..items.size - 1].join(", ")} and {items[items.size - 1]}"
}

// "break at R-7" or "breaks at R-4 and R-7".
pub fn breaks_at(history: History, numbers: [Size]) -> Text {
  references = listed(numbers.map(number => history.events[number].entry.reference))
  "{if numbers.size == 1 { "break" } else { "breaks" }} at {references}"
}

pub fn heading(event: Event) -> Text {
  "{event.entry.reference} · {event.kind} · {dates.written(event.entry.date)}"
}

// "1975" or "1921–2021", for events that are in order.
pub fn years(events: [Event]) -> Text {
  (first, last) = (events[0].entry.date.year, events[events.size - 1].entry.date.year)
  if first == last { "{first}" } else { "{first}–{last}" }
}

// What the deed says that it conveys.
pub fn stated(event: Event) -> Text {
  match event.stated {
    :of_property(part) => if part.is_one() { "the whole" } else { part.text() }
    :of_holding(part) => if part.is_one() {
      "all their share"
    } else {
      "{part.text()} of their share"
    }
  }
}

pub fn summary(history: History, event: Event) -> Text {
  shows_gains = event.verdict.is_applied and event.split.receivers.size > 1
  receivers = listed(event.gains().map(((person, gain)) => {
    if shows_gains { "{history.names[person]} ({gain.text()})" } else { history.names[person] }
  }))

  giver = event.giver else return "The whole property is recorded for {receivers}."
  verb = if event.verdict.is_applied { "conveys" } else { "would convey" }
  worth = if event.verdict.is_applied and event.stated.is_relative() {
    ", {event.amount.text()},"
  } else {
    ""
  }

  "{history.names[giver]} {verb} {stated(event)}{worth} to {receivers}."
}

pub fn holding(history: History, number: Size, person: Person) -> Text {
  share = history.after(number).share(person)
  "{history.names[person]} holds {if share.is_zero() { "nothing" } else { share.text() }}"
}

// Why a deed is a break, or is flagged. It's empty for one that's sound.
pub fn trouble(history: History, event: Event) -> Text {
  causes = breaks_at(history, event.causes)
  match event.verdict {
    :sound => ""
    :broken => "{shortfall(history, event)} {clues.clue(history, event) else ""}".trim()
    :stranded => "{shortfall(history, event)} It depends on the {causes}. {second_fault(history, event) else ""}".trim()
    :doubtful =>
      "It's applied, but it depends on the {causes}, and mending the record there could change it."
  }
}

fn shortfall(history: History, event: Event) -> Text {
  giver = history.names[event.giver else panic("the title is never a break")]
  if event.held.is_zero() {
    return "{giver} held nothing, so the deed is left unapplied."
  }

  excess = event.amount.minus(event.held) else panic("a break conveys more than was held")
  "{giver} held only {event.held.text()}, which is {excess.text()} short, so the deed is left unapplied."
}

fn second_fault(history: History, event: Event) -> Text? {
  short = try history.short_on_paper(event)
  giver = history.names[try event.giver]
  "Even with all that {giver} had on paper, it would be {short.text()} short."
}
