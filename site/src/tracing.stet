// One owner's share on one day, with every deed that it depends on.
import ./dates
import ./history { Event, History }
import ./rules/burden { Part }
import ./rules/deed { Person }
import ./rules/dependence { awaits_from, awaits_share, owes_for }
import ./rules/fraction { Fraction }
import ./rules/numbering { EventNumber, StopNumber }
import ./rules/safety
import ./rules/sources { Passage, brings_in, is_traced }
import ./rules/stops { Stop }
import ./wording

part tracing_lemmas

pub type Trace {
  pub readonly person: Person,
  pub readonly day: Int,
  stop: StopNumber,  // The stop that it's just after, which may not be the last of its day.
  pub readonly share: Fraction,
  pub readonly charges: List<Part>,
  pub readonly passages: List<Passage>,  // One for each stop, from the title to the day.
  pub readonly links: List<Event>,       // From the latest back to the title.
  awaited: List<EventNumber>,            // The breaks from which its owner awaits a share.
}

// Traces what a person holds after a stop, which has to be something.
pub fn Trace.new(history: History, person: Person, stop: StopNumber, day: Int) -> Trace {
  require stop < history.stops.size
  spec steps = history.chain.steps
  spec taken = history.stops[stop].deeds_taken
  spec truth = history.chain.holdings_after(taken)
  claim result.person == person and result.day == day
  claim result.share.equals(truth.parts_of(person), truth.all_parts())
  claim identical(
    result.links,
    history.events
      .filter(
        event => event.number == 0 or is_traced(steps, taken, person, event.number.position())
      )
      .reversed(),
  )

  // A contested share, or one that came by a flagged deed, is never said to have no break.
  claim if history.events[taken].contested.has(person) { not result.is_unbroken() }
  claim if any link in result.links { link.verdict != :sound } { not result.is_unbroken() }

  // After a break, its giver's holding, or their next if they held nothing, is contested and is
  // traced to it.
  claim every at in 0..taken {
    if truth.parts_of(person) > 0 and safety.has_signed_away(history.chain, taken, person, at) {
      history.events[taken].contested.has(person)
        and any link in result.links { link.number.position() == at }
    }
  }

  // Each break that a new deed for a stated part of this share would be flagged for is listed.
  claim every cause: Size {
    if owes_for(steps, taken, person, cause) {
      any link in result.links { link.number.position() == cause }
    }
  }

  // A charged share is never traced without each of its charges.
  claim burden.are_parts_on(result.charges, history.stops[stop].burdens, person)

  // It knows each break from which the owner awaits a share, and no other.
  claim result.awaited.is_empty() != awaits_share(steps, taken, person)
  claim every cause: EventNumber {
    result.awaited.has(cause) == awaits_from(steps, taken, person, cause.position())
  }

  traced = events_behind(history, person, stop)
  links = history.events.filter(event => traced.has(event.number)).reversed()
  proof links_are_events(history, traced, links)
  prove every at in 0..steps.size {
    if is_traced(steps, taken, person, at) { traced.has(EventNumber(at + 1)) }
  }

  proof no_doubt_is_hidden(history, person, taken, links)
  Trace {
    person,
    day,
    stop,
    share: history.holdings_at(stop).share(person),
    charges: burden.parts_on(history.stops[stop].burdens, person),
    passages: passages_to(history, stop, person),
    links,
    awaited: history.awaited_at(stop, person),
  }
}

// A share runs straight through a charge or a release, which brings none of it.
fn passages_to(history: History, last: StopNumber, person: Person) -> List<Passage> {
  by_event = sources.passages(history.chain, history.stops[last].deeds_taken, person)
  history.stops[..=last].map(stop => {
    passage = by_event[stop.deeds_taken]
    if stop.act is :deed { passage } else { Passage { carried: passage.carried } }
  })
}

// The events that a person's share depends on, just after a stop.
fn events_behind(history: History, person: Person, stop: StopNumber) -> Set<EventNumber> {
  spec steps = history.chain.steps
  claim every event: EventNumber {
    result.has(event)
      == (event == 0 or is_traced(steps, history.stops[stop].deeds_taken, person, event.position()))
  }

  behind = sources.deeds_behind(history.chain.steps, history.stops[stop].deeds_taken, person)
  var traced = Set<EventNumber>.of([0])
  for at, position in behind {
    invariant every event: EventNumber {
      traced.has(event)
        == (event == 0 or any done in behind[..at] { brings_in(steps, done, event.position()) })
    }

    add_with_causes(edit traced, history.events[position + 1])
  }

  traced
}

fn add_with_causes(edit traced: Set<EventNumber>, event: Event) {
  claim every other: EventNumber {
    traced.has(other)
      == ((old traced).has(other) or other == event.number or event.causes.has(other))
  }

  traced.add(event.number)
  for cause in event.causes { traced.add(cause) }
}

// Whether a stop is for one of its deeds, or laid one of its charges.
pub fn Trace.mentions(self, stop: Stop) -> Bool {
  if stop.act is :deed { return @links.any(link => link.stop == stop.number) }
  @charges.any(part => part.stop == stop.number)
}

// Whether a person held any of the share from the stop `first` to the stop `last`.
pub fn Trace.passes_through(self, person: Person, first: StopNumber, last: StopNumber) -> Bool {
  first < @passages.size
    and @passages[first..min(last + 1, @passages.size)].any(it => it.carried.has(person))
}

pub spec fn Trace.is_unbroken(self) -> Bool {
  every link in @links { link.verdict.is_applied }
}

pub fn Trace.breaks(self) -> List<EventNumber> {
  claim result.is_empty() == @is_unbroken()
  claim every event: EventNumber {
    result.has(event) == any link in @links { link.number == event and not link.verdict.is_applied }
  }

  @links.filter(event => not event.verdict.is_applied).map(event => event.number).reversed()
}

pub fn Trace.heading(self, history: History) -> Text {
  "{history.names[@person]}’s {if @share.is_one() { "whole property" } else { @share.text() }}"
}

pub fn Trace.conclusion(self, history: History) -> Text {
  claim result.ends_with("{@standing(history)}.")

  deeds = @links.size.with_noun("deed", "deeds")
  "On {@moment(history)} it depends on {deeds}, {@standing(history)}."
}

// A date alone means the end of that day.
fn Trace.moment(self, history: History) -> Text {
  date = dates.written(dates.date_of(@day))
  reference = history.partway_through(@day, @stop) else return date
  "{date}, just after {reference},"
}

// The words that the clerk relies on before a new deed.
fn Trace.standing(self, history: History) -> Text {
  claim if @is_unbroken() {
    result == "with no break"
  } else {
    result.starts_with("including the ")
  }

  if @breaks().is_empty() { return "with no break" }
  "including the {wording.breaks_at(history, @breaks())}"
}

// The conclusion is only about what the owner holds, so this follows it.
pub fn Trace.awaiting(self, history: History) -> Text? {
  claim (result is none) == @awaited.is_empty()

  if @awaited.is_empty() { return none }
  "{history.names[@person]} also awaits a share from the {wording.breaks_at(history, @awaited)}."
}

// Who passed the share to whom in one of the links.
pub fn Trace.parties(self, history: History, event: Event) -> Text {
  brought = @passages[event.stop].brought.keys()
  receivers = wording.listed(
    (if brought.is_empty() { event.split.people() } else { brought }).map(it => history.names[it])
  )
  giver = event.giver else return receivers
  "{history.names[giver]} → {receivers}"
}

// What one of the links has to do with the share.
pub fn Trace.role(self, event: Event) -> Text {
  if not event.verdict.is_applied { return "Left unapplied" }
  brought = fraction.total(@passages[event.stop].brought.values())
  if brought.is_zero() { return "Took {event.amount.text()} from the holding" }
  if brought == @share { "Accounts for all of it" } else { "Accounts for {brought.text()}" }
}

// The trace as plain text, from the title on, to paste into a new deed or a letter.
pub fn Trace.report(self, history: History) -> Text {
  var lines: List<Text> = ["{history.property}: {@heading(history)}", @conclusion(history)]
  if @awaiting(history) is some(sentence) { lines.push(sentence) }
  lines += @charges.map(part => wording.carries(part))
  lines.push("")
  for event in reverse @links {
    lines.push(
      "{wording.deed_heading(event)}. {wording.deed_summary(history, event)} {wording.deed_trouble(history, event)}".trim()
    )
  }

  lines.join("\n")
}
