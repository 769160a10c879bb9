// Carries what rules/safety.stet proves of steps over to a trace's links. None of this runs.
part of tracing

proof fn links_are_events(history: History, traced: Set<EventNumber>, links: [Event]) {
  require identical(links, history.events.filter(event => traced.has(event.number)).reversed())
  claim every link in links {
    Int(link.number) < history.events.size
      and link.verdict == history.events[Int(link.number)].verdict
      and traced.has(link.number)
  }

  claim every at in 0..history.events.size {
    if traced.has(EventNumber(at)) {
      any link in links { Int(link.number) == at }
    }
  }
}

proof fn no_doubt_is_hidden(history: History, person: Person, taken: Size, links: [Event]) {
  spec steps = history.chain.steps

  require taken < history.events.size
  require every link in links {
    Int(link.number) < history.events.size
      and link.verdict == history.events[Int(link.number)].verdict
      and (link.number == 0 or is_traced(steps, taken, person, link.number.position()))
  }

  require every at in 0..steps.size {
    if is_traced(steps, taken, person, at) {
      any link in links { link.number.position() == at }
    }
  }

  claim if history.events[taken].contested.has(person) {
    any link in links { not link.verdict.is_applied }
  }

  claim if any link in links { link.verdict != :sound } {
    any link in links { not link.verdict.is_applied }
  }

  claim every cause: Size {
    if owes_for(steps, taken, person, cause) {
      any link in links { link.number.position() == cause }
    }
  }

  claim every at in 0..taken {
    if safety.has_signed_away(history.chain, taken, person, at) {
      dependence.owes_share(steps, taken, person)
        and any link in links { link.number.position() == at }
    }
  }

  prove every at in 0..taken {
    if safety.has_signed_away(history.chain, taken, person, at) {
      dependence.owes_share(steps, taken, person) and is_traced(steps, taken, person, at)
    }
  } by {
    safety.signing_away_is_remembered(history.chain, taken, person, at)
  }

  prove every at in 0..steps.size {
    if is_traced(steps, taken, person, at) and not steps[at].is_applied {
      any link in links { not link.verdict.is_applied }
    }
  }

  if history.events[taken].contested.has(person) {
    safety.contested_rests_on_break(history.chain, taken, person)
  }

  prove every cause: Size {
    if owes_for(steps, taken, person, cause) { is_traced(steps, taken, person, cause) }
  } by {
    safety.contesting_break_is_traced(history.chain, taken, person, cause)
  }

  if links.first_where(link => link.verdict == :doubtful) is some(flagged) {
    (event, at) = (history.event(flagged.number), flagged.number.position())
    prove event.is_step(steps, at) and event.causes.has(event.causes[0])
    prove sources.rests_on(steps, taken, person, at)

    // A flagged deed that's applied is only traced if the share rests on it, so its break is too.
    prove is_traced(steps, taken, person, event.causes[0].position())
  }
}
