// A record once it has been examined, in the form that the page draws from.
import ./reading/record { Record }
import ./rules/chain { Chain, Step }
import ./rules/deed { Amount, Entry, Person, Split }
import ./rules/doubts { Finding }
import ./rules/fraction { Fraction }
import ./rules/holdings { Holdings }
import ./rules/paper { Claims }

pub table Verdict | label: Str       | is_applied: Bool | is_flagged: Bool {
  sound           | "Sound"          | true             | false
  broken          | "Break"          | false            | false
  stranded        | "Break, flagged" | false            | true
  doubtful        | "Flagged"        | true             | true
}

// The title or a deed. Events are numbered in order of date, and the title is number 0.
pub data Event {
  key number: Size,
  entry: Entry,
  kind: Text,
  giver: Person?,
  split: Split,
  stated: Amount,
  held: Fraction,  // What the giver held just before.
  amount: Fraction,
  verdict: Verdict,
  causes: List<Size>,      // The numbers of the breaks that it depends on.
  contested: Set<Person>,  // Those whose share is contested after it.
  claims: Claims,          // What's owned on paper only after it.
}

// What each receiver gets, if the event is applied.
pub fn Event.gains(self) -> List<(Person, Fraction)> { @split.portions(@amount) }

// Everyone that the event names, with the giver first.
pub fn Event.people(self) -> List<Person> {
  giver = @giver else return @split.people()
  [giver] + @split.people()
}

pub type History {
  pub readonly property: Text,
  pub readonly place: Text,
  pub readonly hectares: Fraction?,
  pub readonly names: List<Text>,
  pub readonly chain: Chain,
  pub readonly events: List<Event>,
}

pub fn History.new(record: Record) -> History {
  chain = Chain(record.title, record.deeds)
  var events: List<Event> = [opening_event(record.title)]
  for at, finding in doubts.examine(chain.steps) {
    claims = paper.after(events[at].claims, chain.steps[at])
    events.push(deed_event(at + 1, chain.steps[at], finding, claims))
  }

  History {
    property: record.property,
    place: record.place,
    hectares: record.hectares,
    names: record.names,
    chain,
    events,
  }
}

pub fn read_history(text: Str) -> History? {
  :read(found) = record.read_record(text) else return none
  History(found)
}

fn opening_event(title: deed.Title) -> Event {
  whole = fraction.one()
  Event {
    number: 0,
    entry: title.entry,
    kind: "Title",
    giver: none,
    split: title.owners,
    stated: :of_property(whole),
    held: whole,
    amount: whole,
    verdict: :sound,
    causes: [],
    contested: Set(),
    claims: Map(),
  }
}

fn deed_event(number: Size, step: Step, finding: Finding, claims: Claims) -> Event {
  claim result.verdict.is_applied == step.is_applied
  claim result.verdict.is_flagged == (finding.causes.size > 0)

  Event {
    number,
    entry: step.deed.entry,
    kind: step.deed.kind.label,
    giver: step.deed.giver,
    split: step.deed.split,
    stated: step.deed.amount,
    held: step.held,
    amount: step.amount,
    verdict: verdict(step.is_applied, finding.is_flagged()),
    causes: finding.causes.map(cause => Size(cause + 1)).sorted(),
    contested: finding.contested,
    claims,
  }
}

table verdict(is_applied: Bool, is_flagged: Bool) -> Verdict {
  true  | false => :sound
  true  | true  => :doubtful
  false | false => :broken
  false | true  => :stranded
}

// The holdings just after an event.
pub fn History.after(self, number: Size) -> read Holdings { @chain.after(number) }

// The number of the last event on or before a day, or none if that's before the title.
pub fn History.latest_on(self, day: Int) -> Size? { @chain.count_on(day) }

pub fn History.last_number(self) -> Size { @chain.steps.size }

pub fn History.last_event(self) -> read Event { @events[@last_number()] }

// The breaks that don't come of an earlier one.
pub fn History.first_breaks(self) -> List<Event> {
  @events.filter(event => event.verdict == :broken)
}

// The later deeds that depend on a break.
pub fn History.dependents(self, number: Size) -> List<Event> {
  @events.filter(event => event.causes.has(number))
}

pub data Owner { key person: Person, name: Text, share: Fraction, is_contested: Bool }

// The owners just after an event, from the largest share to the smallest.
pub fn History.owners_after(self, number: Size) -> List<Owner> {
  held = @after(number)
  var owners = held.owners().map(person => Owner {
    person,
    name: @names[person],
    share: held.share(person),
    is_contested: @events[number].contested.has(person),
  })

  owners.sort_with((a, b) => a.share.exceeds(b.share))
  owners
}
