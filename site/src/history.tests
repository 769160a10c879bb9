import ./charge_model { FewPlannedLines, cast, modeled }
import ./helpers { farm, halves_then, history_of, sold_twice, sold_while_awaited, twice_broken }
import ./samples { Sample }

fn last_owners(history: History) -> List<Text> {
  history.owners_at(history.last_stop().number).map(owner => {
    "{owner.name} {owner.share.text()}{if owner.is_contested { " contested" } else { "" }}"
  })
}

fn troubles(history: History) -> List<Text> {
  history.events.filter(event => event.verdict != :sound).map(event => {
    causes = event.causes.map(cause => " {history.event(cause).entry.reference}").join("")
    "{event.entry.reference} {event.verdict.name}{causes}"
  })
}

// The answers in these tests were worked out by hand from the records.
test "Santa Eulália has one break, and four deeds that depend on it" {
  expect last_owners(farm()) == [
    "Marta Siqueira 211/576",
    "Helena Prado 5/24 contested",
    "Yumi Nakamura 19/96",
    "Inês Siqueira 19/192",
    "Hiro Nakamura 19/288",
    "Pietro Bellini 1/16",
  ]

  expect troubles(farm()) == [
    "R-7 broken", "R-13 stranded R-7", "R-14 doubtful R-7", "R-16 stranded R-7",
    "R-18 doubtful R-7",
  ]
}

test "Três Irmãs is unbroken, and ends with one owner" {
  history = history_of(Sample.tres_irmas.text)
  expect last_owners(history) == ["Cecília Leal 1"]
  expect troubles(history).is_empty()
}

test "Engenho Velho has three separate breaks" {
  history = history_of(Sample.engenho_velho.text)
  expect last_owners(history) == [
    "Graça Wanderley 7/24",
    "Cooperativa do Una 5/18",
    "Luiz Cavalcanti 1/6",
    "Beatriz Lins 1/6",
    "Heitor Wanderley 7/72 contested",
  ]

  expect troubles(history) == [
    "R-4 broken", "R-7 broken", "R-8 stranded R-4", "R-11 stranded R-7", "R-13 doubtful R-7",
    "R-16 broken",
  ]
}

test "someone who awaits a share is still flagged after giving half of theirs away" {
  history = halves_then("""
    R-2; 1/1/1940; sale; Ana; Bia; 3/4
    R-3; 1/1/1950; gift; Bia; Rui; 1/2 of share
    R-4; 1/1/1960; sale; Bia; Eva; all
    """)

  expect troubles(history) == ["R-2 broken", "R-3 doubtful R-2", "R-4 doubtful R-2"]

  // Equal shares are listed as their owners were first named.
  expect last_owners(history) == ["Ana 1/2 contested", "Rui 1/4", "Eva 1/4"]
}

test "a deed that depends on two breaks names both, in order, and is listed under each" {
  history = halves_then(twice_broken)
  expect troubles(history) == ["R-2 broken", "R-3 broken", "R-4 doubtful R-2 R-3"]
  expect history.dependents(each(1, 2)).map(event => event.entry.reference) == ["R-4"]
}

test "a break by someone who holds nothing contests their next holding, and no later one" {
  history = halves_then("{sold_twice}\nR-5; 1/1/1970; sale; Bia; Rui; 1/4")
  expect troubles(history) == ["R-2 broken", "R-4 doubtful R-2"]
  expect history.events.map(event => event.contested.size) == [0, 0, 1, 1, 1]
  expect last_owners(history) == ["Ivo 1/2 contested", "Bia 1/4", "Rui 1/4"]
}

test "such a break passes the blame back, if it comes of an earlier one" {
  history = halves_then(sold_while_awaited)
  expect troubles(history) == ["R-2 broken", "R-3 stranded R-2", "R-5 doubtful R-2"]
  expect last_owners(history) == ["Ana 1/2 contested", "Rui 1/4 contested", "Ivo 1/4 contested"]
}

test "charges and releases are taken among the deeds, by date and then from the top down" {
  history = halves_then("""
    Av-7; 1/1/1960; release; ; ; R-4
    R-3; 1/1/1950; sale; Ana; Rui; 1/8
    R-4; 1/1/1950; mortgage; Ana; Banco Sul; all
    R-5; 1/1/1950; sale; Ana; Eva; 1/8
    R-6; 1/1/1950; usufruct; Eva; Ana; all
    R-2; 1/1/1930; attachment; Bia; Caio; all
    """)

  expect history.stops.map(stop => "{stop.entry.reference} {stop.deeds_taken} {stop.burdens.size}")
    == ["T-1 0 0", "R-2 0 1", "R-3 1 1", "R-4 1 2", "R-5 2 2", "R-6 2 3", "Av-7 2 2"]
  expect history.events.map(event => event.stop) == [0, 2, 4]
}

test "the charges agree with a plain list of fractions for each" (lines: FewPlannedLines) {
  model = modeled(lines)
  history = halves_then(model.text)
  expect history.stops.map(stop => stop.entry.reference) == model.stops.map(it => it.reference)
  for stop in history.stops {
    plain = model.stops[stop.number].charges
    expect stop.burdens.map(it => (it.charge.reference, it.size))
      == plain.map(it => (it.reference, it.size))
    for at, burden in stop.burdens {
      parts = List.filled_by(history.names.size, person => burden.part(person))
      expect fraction.total(parts) == burden.size
      for person, part in parts {
        expect part == plain[at].parts[cast.find(history.names[person]) else panic("who's that?")]
        expect not part.exceeds(history.holdings_at(stop.number).share(person))
      }
    }
  }
}

test "taking out the charges and releases changes no share, break, flag or claim on paper" (
  lines: FewPlannedLines,
) {
  model = modeled(lines)
  (charged, bare) = (halves_then(model.text), halves_then(model.deeds_only))
  expect charged.chain == bare.chain and charged.names[..bare.names.size] == bare.names
  expect charged.events.map(event => Event { ..event, stop: StopNumber(event.number) })
    == bare.events
}
