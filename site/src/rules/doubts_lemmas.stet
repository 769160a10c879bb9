// What the proof of `examine` carries from one deed to the next. None of this runs.
part of doubts

spec fn Doubts.agrees_with(self, steps: [Step], count: Int) -> Bool {
  every person: Person {
    @promised.on(person).is_empty() != awaits_share(steps, count, person)
      and @contested.on(person).is_empty() != holds_kept_share(steps, count, person)
      and are_breaks_before(@promised.on(person), steps, count)
      and are_breaks_before(@contested.on(person), steps, count)
  }
}

spec fn causes_agree(causes: [Size], steps: [Step], at: Int) -> Bool {
  0 <= at < steps.size
    and are_breaks_before(causes, steps, at)
    and causes.is_empty()
      != ((leans_on_promise(steps[at]) and awaits_share(steps, at, steps[at].deed.giver))
        or (steps[at].is_applied and holds_kept_share(steps, at, steps[at].deed.giver)))
}
