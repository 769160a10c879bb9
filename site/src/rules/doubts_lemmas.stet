// What the proof of `examine` carries from one deed to the next. None of this runs.
part of doubts

spec fn Doubts.agrees_with(self, steps: [Step], count: Int) -> Bool {
  every person: Person {
    @promised.on(person).is_empty() != awaits_share(steps, count, person)
      and @contested.on(person).is_empty() != holds_kept_share(steps, count, person)
  }
}

spec fn Doubts.blames_rightly(self, steps: [Step], count: Int) -> Bool {
  every person: Person {
    every cause: Size {
      @promised.on(person).has(cause) == awaits_from(steps, count, person, cause)
        and @contested.on(person).has(cause) == kept_from(steps, count, person, cause)
    }
  }
}
