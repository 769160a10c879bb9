// Carries what rules/safety.stet proves of steps over to a trace's links. None of this runs.
part of tracing

proof fn links_are_events(history: History, numbers: Set<Size>, links: [Event]) {
  require identical(links, history.events.filter(event => numbers.has(event.number)).reversed())
  claim every link in links {
    link.number < history.events.size
      and link.verdict == history.events[link.number].verdict
      and numbers.has(link.number)
  }

  claim every at in 0..history.events.size {
    if numbers.has(at) {
      any link in links { link.number == at }
    }
  }
}

proof fn no_doubt_is_hidden(history: History, person: Person, count: Size, links: [Event]) {
  spec steps = history.chain.steps

  require count < history.events.size
  require every link in links {
    link.number < history.events.size
      and link.verdict == history.events[link.number].verdict
      and (link.number == 0 or is_traced(steps, count, person, link.number - 1))
  }

  require every at in 0..steps.size {
    if is_traced(steps, count, person, at) {
      any link in links { link.number == at + 1 }
    }
  }

  claim if history.events[count].contested.has(person) {
    any link in links { not link.verdict.is_applied }
  }

  claim if any link in links { link.verdict != :sound } {
    any link in links { not link.verdict.is_applied }
  }

  claim every cause: Size {
    if owes_for(steps, count, person, cause) {
      any link in links { link.number == cause + 1 }
    }
  }

  claim every at in 0..count {
    if safety.has_signed_away(history.chain, count, person, at) {
      dependence.owes_share(steps, count, person) and any link in links { link.number == at + 1 }
    }
  }

  prove every at in 0..count {
    if safety.has_signed_away(history.chain, count, person, at) {
      dependence.owes_share(steps, count, person) and is_traced(steps, count, person, at)
    }
  } by {
    safety.signing_away_is_remembered(history.chain, count, person, at)
  }

  prove every at in 0..steps.size {
    if is_traced(steps, count, person, at) and not steps[at].is_applied {
      any link in links { not link.verdict.is_applied }
    }
  }

  if history.events[count].contested.has(person) {
    safety.contested_rests_on_break(history.chain, count, person)
  }

  prove every cause: Size {
    if owes_for(steps, count, person, cause) { is_traced(steps, count, person, cause) }
  } by {
    safety.contesting_break_is_traced(history.chain, count, person, cause)
  }

  if links.first_where(link => link.verdict == :doubtful) is some(flagged) {
    (event, at) = (history.events[flagged.number], flagged.number - 1)
    prove event.is_step(steps, at) and event.causes.has(event.causes[0])
    prove sources.rests_on(steps, count, person, at)

    // A flagged deed that's applied is only traced if the share rests on it, so its break is too.
    prove is_traced(steps, count, person, event.causes[0] - 1)
  }
}
