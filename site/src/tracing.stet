// One owner's share on one day, with every deed that it depends on.
import ./dates
import ./history { Event, History }
import ./rules/deed { Person }
import ./rules/fraction { Fraction }
import ./rules/sources { Passage, brings_in, is_traced }
import ./wording

pub type Trace {
  pub readonly person: Person,
  pub readonly day: Int,
  pub readonly share: Fraction,
  pub readonly passages: List<Passage>,  // One for each event, from the title to the day.
  pub readonly links: List<Event>,       // From the latest back to the title.
}

// Traces what a person holds after an event, which has to be something.
pub fn Trace.new(history: History, person: Person, number: Size, day: Int) -> Trace {
  spec steps = history.chain.steps
  spec truth = history.chain.holdings_after(number)
  claim result.person == person and result.day == day
  claim result.share.equals(truth.parts_of(person), truth.all_parts())
  claim identical(
    result.links,
    history.events
      .filter(event => event.number == 0 or is_traced(steps, number, person, event.number - 1))
      .reversed(),
  )

  numbers = numbers_behind(history, person, number)
  Trace {
    person,
    day,
    share: history.after(number).share(person),
    passages: sources.passages(history.chain, number, person),
    links: history.events.filter(event => numbers.has(event.number)).reversed(),
  }
}

fn numbers_behind(history: History, person: Person, count: Size) -> Set<Size> {
  claim every number: Size {
    result.has(number) == (number == 0 or is_traced(history.chain.steps, count, person, number - 1))
  }

  behind = sources.deeds_behind(history.chain.steps, count, person)
  var numbers = Set<Size>.of([0])
  for at, position in behind {
    invariant every number: Size {
      numbers.has(number)
        == (number == 0
          or any done in behind[..at] { brings_in(history.chain.steps, done, number - 1) })
    }

    add_with_causes(edit numbers, history.events[position + 1])
  }

  numbers
}

fn add_with_causes(edit numbers: Set<Size>, event: Event) {
  claim every number: Size {
    numbers.has(number)
      == ((old numbers).has(number) or number == event.number or event.causes.has(number))
  }

  numbers.add(event.number)
  for cause in event.causes { numbers.add(cause) }
}

pub fn Trace.includes(self, number: Size) -> Bool { @links.any(event => event.number == number) }

// Whether a person held any of the share from the event `first` to the event `last`.
pub fn Trace.passes_through(self, person: Person, first: Size, last: Size) -> Bool {
  first < @passages.size
    and @passages[first..min(last + 1, @passages.size)].any(it => it.carried.has(person))
}

pub fn Trace.breaks(self) -> List<Size> {
  @links.filter(event => not event.verdict.is_applied).map(event => event.number).reversed()
}

pub fn Trace.heading(self, history: History) -> Text {
  "{history.names[@person]}’s {if @share.is_one() { "whole property" } else { @share.text() }}"
}

pub fn Trace.conclusion(self, history: History) -> Text {
  start =
    "On {dates.written(dates.date_of(@day))} it depends on {@links.size.with_noun("deed", "deeds")}"
  if @breaks().is_empty() { return "{start}, with no break." }
  "{start}, including the {wording.breaks_at(history, @breaks())}."
}

// Who passed the share to whom in one of the links.
pub fn Trace.parties(self, history: History, event: Event) -> Text {
  brought = @passages[event.number].brought.keys()
  receivers = wording.listed(
    (if brought.is_empty() { event.split.people() } else { brought }).map(it => history.names[it])
  )
  giver = event.giver else return receivers
  "{history.names[giver]} → {receivers}"
}

// What one of the links has to do with the share.
pub fn Trace.role(self, event: Event) -> Text {
  if not event.verdict.is_applied { return "Left unapplied" }
  brought = fraction.total(@passages[event.number].brought.values())
  if brought.is_zero() { return "Took {event.amount.text()} from the holding" }
  if brought == @share { "Accounts for all of it" } else { "Accounts for {brought.text()}" }
}

// The trace as plain text, from the title on, to paste into a new deed or a letter.
pub fn Trace.report(self, history: History) -> Text {
  var lines: List<Text> = ["{history.property}: {@heading(history)}", @conclusion(history), ""]
  for event in reverse @links {
    lines.push(
      "{wording.heading(event)}. {wording.summary(history, event)} {wording.trouble(history, event)}".trim()
    )
  }

  lines.join("\n")
}
