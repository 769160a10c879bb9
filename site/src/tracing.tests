import ./charge_cases { overlapping }
import ./charge_model { FewPlannedLines, cast, modeled }
import ./helpers {
  farm, generated_history, halves_then, history_of, history_with, person_named, sold_twice,
  sold_while_awaited,
}
import ./rules/helpers as sketching { FewSketches, cast_size, conveys, part, sketched }
import ./samples { Sample }

fn latest(history: History, name: Str) -> Trace {
  Trace(
    history,
    person_named(history, name),
    history.last_stop().number,
    history.last_stop().entry.day(),
  )
}

fn roles(trace: Trace) -> List<Text> {
  trace.links.map(event => "{event.entry.reference} {trace.role(event)}")
}

fn references(trace: Trace) -> List<Text> { trace.links.map(event => event.entry.reference) }

test "a short line of descent" {
  expect roles(latest(farm(), "Pietro Bellini")) == [
    "R-20 Accounts for all of it",
    "R-12 Took 1/16 from the holding",
    "R-6 Accounts for all of it",
    "R-2 Accounts for all of it",
    "T-1 Accounts for all of it",
  ]
}

// Helena has all of Antônio's 5/24, of which 1/12 came by way of his mother.
test "a contested share includes the break that contests it" {
  expect roles(latest(farm(), "Helena Prado")) == [
    "R-18 Accounts for 5/48",
    "R-14 Accounts for all of it",
    "R-7 Left unapplied",
    "R-5 Accounts for 1/12",
    "R-4 Took 1/8 from the holding",
    "R-3 Accounts for all of it",
    "R-2 Took 1/4 from the holding",
    "T-1 Accounts for all of it",
  ]
}

test "a share from an estate that was owed more includes the break that kept it short" {
  history = history_of(Sample.engenho_velho.text)
  expect latest(history, "Beatriz Lins").conclusion(history)
    == "On 3 Mar 2010 it depends on 5 deeds, including the break at R-7."
  expect latest(history, "Graça Wanderley").breaks().is_empty()
}

test "a break that comes of an earlier one brings that one into the trace" {
  history = halves_then("""
    R-2; 1/1/1940; sale; Bia; Ana; 3/4
    R-3; 1/1/1950; sale; Ana; Rui; 3/4
    """)

  expect latest(history, "Ana").conclusion(history)
    == "On 1 Jan 1950 it depends on 3 deeds, including the breaks at R-2 and R-3."
}

test "a share that's contested is never traced as having no break" {
  history = history_of(each(Sample.all).text)
  for event in history.events {
    for person in event.contested {
      expect not Trace(history, person, event.stop, event.entry.day()).breaks().is_empty()
    }
  }
}

test "in any history, a trace lists each break that it speaks of, and no contested share is clear" (
  sketches: FewSketches,
) {
  history = generated_history(sketches)
  for event in history.events {
    for owner in history.owners_at(event.stop) {
      trace = Trace(history, owner.person, event.stop, event.entry.day())
      is_clear = trace.conclusion(history).contains("no break")
      expect is_clear == trace.links.all(link => link.verdict == :sound)
      expect not (is_clear and owner.is_contested)
      expect trace.links.all(
        link => link.causes.all(cause => trace.links.any(it => it.number == cause))
      )
    }
  }
}

test "a copied trace says what's wrong with each deed, and names every break" {
  history = halves_then("""
    R-2; 1/1/1940; sale; Bia; Rui; 3/4
    R-3; 1/1/1950; sale; Ana; Bia; 2/3
    R-4; 1/1/1960; sale; Bia; Eva; 1/3 of share
    """)

  expect latest(history, "Eva").report(history) == """
    Unnamed property: Eva’s 1/6
    On 1 Jan 1960 it depends on 4 deeds, including the breaks at R-2 and R-3.
    Eva also awaits a share from the break at R-3.

    T-1 · Title · 1 Jan 1930. The whole property is recorded for Ana (1/2) and Bia (1/2).
    R-2 · Sale · 1 Jan 1940. Bia would convey 3/4 to Rui. Bia held only 1/2, which is 1/4 short, so the deed is left unapplied.
    R-3 · Sale · 1 Jan 1950. Ana would convey 2/3 to Bia. Ana held only 1/2, which is 1/6 short, so the deed is left unapplied.
    R-4 · Sale · 1 Jan 1960. Bia conveys 1/3 of their share, 1/6, to Eva. It's applied, but it depends on the breaks at R-2 and R-3, and mending the record there could change it.
    """
}

// All of a generated history's deeds are on one day.
test "a conclusion that gives only a date is true at the end of that day" (sketches: FewSketches) {
  history = generated_history(sketches)
  for event in history.events {
    day = event.entry.day()
    last = history.latest_on(day) else panic("no event is before the title")
    for owner in history.owners_at(event.stop) {
      trace = Trace(history, owner.person, event.stop, day)
      if trace.conclusion(history).contains("just after") {
        expect event.stop < last
      } else {
        expect trace == Trace(history, owner.person, last, day)
      }
    }
  }
}

test "a share that was sold before it came is traced to that break, but the one after it isn't" {
  history = halves_then("{sold_twice}\nR-5; 1/1/1970; sale; Bia; Rui; 1/4")
  (ivo, rui) = (latest(history, "Ivo"), latest(history, "Rui"))
  expect references(ivo) == ["R-4", "R-3", "R-2", "T-1"]
  expect ivo.conclusion(history).ends_with("including the break at R-2.")
  expect references(rui) == ["R-5", "T-1"]
  expect rui.conclusion(history).ends_with("with no break.")
}

test "a share that was sold while it was awaited is traced to both breaks" {
  history = halves_then(sold_while_awaited)
  expect references(latest(history, "Ivo")) == ["R-5", "R-4", "R-3", "R-2", "T-1"]
  expect not latest(history, "Ivo").report(history).contains("Even with")
}

// A deed for twice the property is always a break, and depends on just what its giver awaits.
test "a trace names the awaited breaks that its owner's next deed could be flagged for" (
  sketches: FewSketches,
) {
  history = generated_history(sketches)
  for event in history.events {
    for owner in history.owners_at(event.stop) {
      next = conveys(owner.person, part(2, 1), [(owner.person + 1) % cast_size])
      causes = history_with(sketched(sketches[..Size(event.number)]) + [next]).last_event().causes
      lines = Trace(history, owner.person, event.stop, event.entry.day()).report(history).lines()
      warning = "{owner.name} also awaits a share from the {wording.breaks_at(history, causes)}."
      expect lines[2] == if causes.is_empty() { "" } else { warning }
    }
  }
}

test "a share is awaited by the break's receiver, and not by one who buys a stated share of theirs" {
  history = halves_then(sold_while_awaited)
  expect latest(history, "Rui").awaiting(history)
    == "Rui also awaits a share from the break at R-2."
  expect latest(history, "Ivo").awaiting(history) is none
}

test "an heir awaits the estate's share as well as their own, and the breaks are named in order" {
  history = halves_then("""
    R-2; 1/1/1940; sale; Ana; Bia; 3/4
    R-3; 1/1/1950; sale; Ana; Rui; 3/4
    R-4; 1/1/1960; inheritance; Bia; Rui
    """)

  expect latest(history, "Rui").awaiting(history)
    == "Rui also awaits a share from the breaks at R-2 and R-3."
}

test "a copied trace names each charge, after its conclusion and any awaited share" {
  history = halves_then("{overlapping}\nR-6; 1/1/1970; sale; Bia; Rui; 1/2")
  expect latest(history, "Rui").report(history).lines()[1..6] == [
    "On 1 Jan 1970 it depends on 3 deeds, with no break.",
    "Rui also awaits a share from the break at R-6.",
    "It carries the mortgage R-2 to Banco Sul, S.A., on 1/12.",
    "It carries the attachment R-4 to Fazenda Nacional, on 1/4.",
    "",
  ]
}

test "a trace from before a charge of the same day doesn't speak for the end of that day" {
  history = halves_then("""
    R-2; 1/1/1940; sale; Ana; Rui; 1/4
    R-3; 1/1/1940; mortgage; Rui; Caio; all
    R-4; 1/1/1940; attachment; Rui; Caio; all
    """)

  day = history.last_stop().entry.day()
  traces = [1, 2, 3].map(stop => Trace(history, person_named(history, "Rui"), stop, day))
  expect traces.map(trace => (trace.moment(history), trace.charges.size))
    == [("1 Jan 1940, just after R-2,", 0), ("1 Jan 1940, just after R-3,", 1), ("1 Jan 1940", 2)]
}

test "each share is listed and traced with all its charges, and with the deeds that it has without" (
  lines: FewPlannedLines,
) {
  model = modeled(lines)
  (history, bare) = (halves_then(model.text), halves_then(model.deeds_only))
  for stop in history.stops {
    for owner in history.owners_at(stop.number) {
      at = cast.find(owner.name) else panic("who's that?")
      expected = model.stops[stop.number].charges
        .filter(charge => not charge.parts[at].is_zero())
        .map(it => "It carries the mortgage {it.reference} to Banco Sul, on {it.parts[at].text()}.")
      trace = Trace(history, owner.person, stop.number, stop.entry.day())
      report = trace.report(history)
      expect report.lines().filter(it => it.starts_with("It carries")).map(it => copy it)
        == expected
      expect owner.charges == trace.charges
      expect references(trace) == references(Trace(bare, owner.person, bare.event_at(stop).stop, 0))
    }
  }
}
