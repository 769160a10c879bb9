// What the proof of `examine` carries from one deed to the next. None of this runs.
part of doubts

spec fn Doubts.agrees_with(self, steps: [Step], count: Int) -> Bool {
  every person: Person {
    @promised.on(person).is_empty() != awaits_share(steps, count, person)
      and @owing.on(person).is_empty() != owes_share(steps, count, person)
  }
}

spec fn Doubts.blames_rightly(self, steps: [Step], count: Int) -> Bool {
  every person: Person {
    every cause: Size {
      @promised.on(person).has(cause) == awaits_from(steps, count, person, cause)
        and @owing.on(person).has(cause) == owes_for(steps, count, person, cause)
    }
  }
}
