// A record once it has been examined, in the form that the page draws from.
import ./reading/record { Record }
import ./rules/burden { Part }
import ./rules/chain { Chain, Step }
import ./rules/deed { Amount, Entry, Person, Split, Title }
import ./rules/dependence {
  awaits_from, awaits_share, depends_on, holds_kept_share, is_first_break, is_in_doubt,
}
import ./rules/doubts { Finding }
import ./rules/fraction { Fraction }
import ./rules/holdings { Holdings }
import ./rules/numbering { EventNumber, StopNumber }
import ./rules/paper { Claims }
import ./rules/stops { Stop }

pub table Verdict | label: Str       | is_applied: Bool | is_flagged: Bool {
  sound           | "Sound"          | true             | false
  broken          | "Break"          | false            | false
  stranded        | "Break, flagged" | false            | true
  doubtful        | "Flagged"        | true             | true
}

// The title or a deed.
pub data Event {
  key number: EventNumber,
  stop: StopNumber,
  entry: Entry,
  kind: Text,
  giver: Person?,
  split: Split,
  stated: Amount,
  held: Fraction,  // What the giver held just before.
  amount: Fraction,
  verdict: Verdict,
  causes: List<EventNumber>,  // The breaks that it depends on.
  contested: Set<Person>,     // Those whose share is contested after it.
  claims: Claims,             // What's owned on paper only after it.
}

// What each receiver gets, if the event is applied.
pub fn Event.gains(self) -> List<(Person, Fraction)> { @split.portions(@amount) }

// Everyone that the event names, with the giver first.
pub fn Event.people(self) -> List<Person> {
  giver = @giver else return @split.people()
  [giver] + @split.people()
}

pub type History {
  pub readonly property: Text,
  pub readonly place: Text,
  pub readonly hectares: Fraction?,
  pub readonly names: List<Text>,
  pub readonly chain: Chain,
  pub readonly events: List<Event>,
  pub readonly stops: List<Stop>,
}
  claim stops.are_right(@stops, @chain)
  claim @events.size == @chain.steps.size + 1
  claim every at, event in @events {
    Int(event.number) == at
      and if at == 0 { event.is_title(@chain.title) } else { event.is_step(@chain.steps, at - 1) }
  }

pub spec fn Event.is_title(self, title: Title) -> Bool {
  identical(@entry, title.entry)
    and identical(@split, title.owners)
    and @giver is none
    and @amount.top() == @amount.bottom()
    and @verdict == :sound
    and @causes.is_empty()
    and @contested.is_empty()
}

// The event tells just what the chain and rule 3 say of the step at `at`.
pub spec fn Event.is_step(self, steps: [Step], at: Int) -> Bool {
  if not 0 <= at < steps.size { return false }
  step = steps[at]
  identical(@entry, step.deed.entry)
    and @giver == some(step.deed.giver)
    and identical(@split, step.deed.split)
    and identical(@stated, step.deed.amount)
    and identical(@held, step.held)
    and identical(@amount, step.amount)
    and @verdict.says(step.is_applied, is_in_doubt(steps, at))
    and (@causes.size > 0) == is_in_doubt(steps, at)
    and (every cause: EventNumber {
      @causes.has(cause) == depends_on(steps, at, cause.position())
    })
    and every person: Person {
      @contested.has(person) == holds_kept_share(steps, at + 1, person)
    }
}

// The page goes by a verdict's name in some places and by its columns in others.
pub spec fn Verdict.says(self, is_applied: Bool, is_flagged: Bool) -> Bool {
  @is_applied == is_applied
    and @is_flagged == is_flagged
    and (self is :sound | :doubtful) == is_applied
    and (self is :stranded | :doubtful) == is_flagged
}

pub fn History.new(record: Record) -> History {
  claim result.chain.is_of(record.title, record.deeds)
  claim stops.take_each(result.stops, result.chain, record.annotations)
  claim result.names == record.names and identical(result.hectares, record.hectares)

  chain = Chain(record.title, record.deeds)
  merged = stops.merge(chain, record.annotations)
  deed_stops = merged.filter(stop => stop.act is :deed).map(stop => stop.number)
  var events: List<Event> = [opening_event(record.title)]
  for at, finding in doubts.examine(chain.steps) {
    claims = paper.after(events[at].claims, chain.steps[at])
    events.push(deed_event(chain.steps, at, deed_stops[at + 1], finding, claims))
  }

  History {
    property: record.property,
    place: record.place,
    hectares: record.hectares,
    names: record.names,
    chain,
    events,
    stops: merged,
  }
}

pub fn read_history(text: Str) -> History? {
  :read(found) = record.read_record(text) else return none
  History(found)
}

fn opening_event(title: Title) -> Event {
  whole = fraction.one()
  Event {
    number: 0,
    stop: 0,
    entry: title.entry,
    kind: "Title",
    giver: none,
    split: title.owners,
    stated: :of_property(whole),
    held: whole,
    amount: whole,
    verdict: :sound,
    causes: [],
    contested: Set(),
    claims: Map(),
  }
}

fn deed_event(
  steps: [Step],
  at: Size,
  stop: StopNumber,
  finding: Finding,
  claims: Claims,
) -> Event {
  require at < steps.size
  proved require finding.is_right(steps, at)
  claim result.number.position() == at and result.is_step(steps, at)

  step = steps[at]
  Event {
    number: EventNumber(at + 1),
    stop,
    entry: step.deed.entry,
    kind: step.deed.kind.label,
    giver: step.deed.giver,
    split: step.deed.split,
    stated: step.deed.amount,
    held: step.held,
    amount: step.amount,
    verdict: verdict(step.is_applied, finding.is_flagged()),
    causes: events_of(finding.causes),
    contested: finding.contested,
    claims,
  }
}

// The events whose deeds are at these positions in the chain, in order.
fn events_of(positions: [Size]) -> List<EventNumber> {
  claim result.size == positions.size
  claim every event: EventNumber {
    result.has(event) == (event > 0 and positions.has(event.position()))
  }

  positions.map(at => EventNumber(at + 1)).sorted()
}

table verdict(is_applied: Bool, is_flagged: Bool) -> Verdict {
  true  | false => :sound
  true  | true  => :doubtful
  false | false => :broken
  false | true  => :stranded
}

pub fn History.event(self, number: EventNumber) -> read Event { @events[Size(number)] }

// The latest event at a stop, which is the stop's own unless that's a charge or a release.
pub fn History.event_at(self, stop: Stop) -> read Event { @events[stop.deeds_taken] }

// The holdings just after an event.
pub fn History.holdings_after(self, event: EventNumber) -> read Holdings {
  claim identical(result, @chain.holdings_after(Int(event)))

  @chain.after(Size(event))
}

// The holdings just after a stop.
pub fn History.holdings_at(self, stop: StopNumber) -> read Holdings {
  claim identical(result, @chain.holdings_after(@stops[stop].deeds_taken))

  @chain.after(@stops[stop].deeds_taken)
}

// The number of the last stop on or before a day, or none if that's before the title.
pub fn History.latest_on(self, day: Int) -> StopNumber? {
  claim (result is none) == (day < @events[0].entry.date.day_number())
  claim if result is some(latest) {
    latest < @stops.size and every at, stop in @stops { (at <= latest) == (stop.day() <= day) }
  }

  claim if result is some(latest) {
    every taken, event in @events {
      (taken <= @stops[latest].deeds_taken) == (event.entry.date.day_number() <= day)
    }
  }

  stops.latest_on(@stops, @chain, day)
}

// The reference that places a stop within a day, or none if that day's last stop is this one.
pub fn History.partway_through(self, day: Int, stop: StopNumber) -> Text? {
  if @latest_on(day) == stop { none } else { @stops[stop].entry.reference }
}

pub fn History.last_stop(self) -> read Stop { @stops[@stops.size - 1] }

pub fn History.has_charges(self) -> Bool { @stops.size > @events.size }

// The title or the deed that a stop is for, unless it's for a charge or a release.
pub fn History.deed_at(self, stop: Stop) -> read Event? {
  if stop.act is :deed { @event_at(stop) } else { none }
}

pub fn History.last_event(self) -> read Event {
  claim Int(result.number) == @events.size - 1

  @events[@chain.steps.size]
}

// The breaks that don't come of an earlier one.
pub fn History.first_breaks(self) -> List<Event> {
  claim identical(
    result,
    @events.filter(event => is_first_break(@chain.steps, event.number.position())),
  )

  // The page calls the chain unbroken if there are none, so that has to mean no break of any kind.
  claim result.is_empty() == every step in @chain.steps { step.is_applied }

  found = @events.filter(event => event.verdict == :broken)
  prove if found.is_empty() {
    every step in @chain.steps { step.is_applied }
  } by {
    dependence.unbroken_without_first_break(@chain.steps, @chain.steps.size)
  }

  found
}

// The later deeds that depend on a break.
pub fn History.dependents(self, cause: EventNumber) -> List<Event> {
  claim identical(
    result,
    @events.filter(event => depends_on(@chain.steps, event.number.position(), cause.position())),
  )

  @events.filter(event => event.causes.has(cause))
}

// For a break that comes of earlier ones, how much of its stated share would still be missing if
// its giver's claim on paper were made good. It's none if nothing would, or if that can't be known.
pub fn History.short_on_paper(self, event: Event) -> Fraction? {
  if event.verdict != :stranded or event.stated.is_relative() { return none }
  before = @event(event.number - 1)
  :sized(on_paper) = paper.claim_of(before.claims, try event.giver) else return none
  short = try event.amount.minus(event.held.plus(on_paper))
  if short.is_zero() { none } else { short }
}

// The breaks from which a person awaits a share, just after a stop.
pub fn History.awaited_at(self, stop: StopNumber, person: Person) -> List<EventNumber> {
  spec taken = @stops[stop].deeds_taken
  claim result.is_empty() != awaits_share(@chain.steps, taken, person)
  claim every cause: EventNumber {
    result.has(cause) == awaits_from(@chain.steps, taken, person, cause.position())
  }

  events_of(doubts.awaited(@chain.steps, @stops[stop].deeds_taken, person))
}

// The charges that go to the receivers of the deed at a stop.
pub fn History.passed_on_at(self, stop: StopNumber) -> List<Part> {
  require 0 < stop < @stops.size and @stops[stop].act is :deed
  claim burden.are_parts_passed(
    result,
    @stops[stop - 1].burdens,
    @chain.steps[@stops[stop].deeds_taken - 1],
  )

  before = @stops[stop - 1]
  burden.parts_passed(before.burdens, @chain.steps[before.deeds_taken])
}

pub data Owner {
  key person: Person,
  name: Text,
  share: Fraction,
  is_contested: Bool,
  charges: List<Part>,
}

// The owners just after a stop, from the largest share to the smallest.
pub fn History.owners_at(self, stop: StopNumber) -> List<Owner> {
  spec truth = @chain.holdings_after(@stops[stop].deeds_taken)

  // Everyone who holds something is listed once, and nobody else is.
  claim every person: Person {
    (any owner in result { owner.person == person }) == (truth.parts_of(person) > 0)
  }

  claim every later, owner in result {
    every earlier in 0..later { result[earlier].person != owner.person }
  }

  claim every owner in result {
    @names.get(owner.person) == owner.name
      and owner.share.equals(truth.parts_of(owner.person), truth.all_parts())
      and owner.is_contested
        == holds_kept_share(@chain.steps, @stops[stop].deeds_taken, owner.person)
  }

  // A charged share is never listed without each of its charges.
  claim every owner in result {
    burden.are_parts_on(owner.charges, @stops[stop].burdens, owner.person)
  }

  // Between them they carry the whole of each charge, and none has more of it than their share.
  claim every carried in @stops[stop].burdens {
    carried.fits(truth)
      and (carried.size.top() == 0
        or result.map(owner => owner.person).sum(person => carried.weight_of(person))
          == carried.total_weight())
  }

  // No share is lost between the chain and the list.
  claim result.sum(owner => truth.parts_of(owner.person)) == truth.all_parts()

  claim every at in 1..result.size {
    truth.parts_of(result[at - 1].person) >= truth.parts_of(result[at].person)
  }

  held = @holdings_at(stop)
  people = held.owners_by_share()
  var owners = List<Owner>()
  for at, person in people {
    invariant owners.size == at and every i, owner in owners { owner.person == people[i] }
    invariant owners.sum(owner => truth.parts_of(owner.person))
      == people[..at].sum(it => truth.parts_of(it))

    owners.push(Owner {
      person,
      name: @names[person],
      share: held.share(person),
      is_contested: @event_at(@stops[stop]).contested.has(person),
      charges: burden.parts_on(@stops[stop].burdens, person),
    })
  }

  prove owners.map(owner => owner.person) == people
  prove every carried in @stops[stop].burdens {
    carried.size.top() == 0
      or people.sum(person => carried.weight_of(person)) == carried.total_weight()
  } by {
    burden.owners_carry_all(carried, held, people)
  }

  owners
}
