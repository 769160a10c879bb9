// Which deeds depend on a break.
//
// A break leaves two kinds of doubt behind it. Its receivers were *promised* a share that never
// came, so they may be owed more than they hold. Its giver kept a share that they had signed away,
// so what they hold is *contested*. Each doubt travels on with the later deeds that it could
// change.
import ./chain { Step }
import ./deed { Person }
import ./marks { Marks }

part doubts_lemmas

pub data Finding {
  causes: List<Size>,      // The breaks that the deed depends on. It's flagged if there are any.
  contested: Set<Person>,  // Those whose share is contested after it.
}

pub fn Finding.is_flagged(self) -> Bool {
  claim result == (@causes.size > 0)

  not @causes.is_empty()
}

// Returns a finding for each step.
pub fn examine(steps: [Step]) -> List<Finding> {
  claim result.size == steps.size

  // No deed is flagged without an earlier break to blame.
  claim every at, finding in result { are_breaks_before(finding.causes, steps, at) }

  // Whoever was to receive from a break can't rely on that share without being flagged.
  claim every later, finding in result {
    if leans_on_promise(steps[later]) and awaits_share(steps, later, steps[later].deed.giver) {
      finding.causes.size > 0
    }
  }

  // Nor can a break's giver, or anyone after them, pass on the share that was kept.
  claim every later, finding in result {
    if steps[later].is_applied and holds_kept_share(steps, later, steps[later].deed.giver) {
      finding.causes.size > 0
    }
  }

  // And no other deed is flagged.
  claim every later, finding in result {
    if finding.causes.size > 0 {
      (leans_on_promise(steps[later]) and awaits_share(steps, later, steps[later].deed.giver))
        or (steps[later].is_applied and holds_kept_share(steps, later, steps[later].deed.giver))
    }
  }

  var doubts = Doubts { promised: Marks(), contested: Marks() }, findings = List<Finding>()
  for at in 0..steps.size {
    invariant findings.size == at and doubts.agrees_with(steps, at)

    // Each finding so far is flagged exactly as the claims above say.
    invariant every earlier, finding in findings { causes_agree(finding.causes, steps, earlier) }

    causes = doubts.note(steps, at)
    findings.push(Finding { causes, contested: doubts.contested.people() })
  }

  findings
}

// A stated share that the giver holds anyway doesn't need what they were promised.
spec fn leans_on_promise(step: Step) -> Bool {
  not (step.is_applied and step.deed.amount.is_stated())
}

spec fn are_breaks_before(causes: [Size], steps: [Step], count: Int) -> Bool {
  every cause in causes {
    cause < count and cause < steps.size and not steps[cause].is_applied
  }
}

// After `count` deeds, a person awaits a share if they were to receive from a break, or have come
// into the estate of someone who awaited one. That lasts until they convey all that they hold.
spec fn awaits_share(steps: [Step], count: Int, person: Person) -> Bool {
  if not 0 < count <= steps.size { return false }
  step = steps[count - 1]
  (giver, is_receiver) = (step.deed.giver, step.deed.split.gives_to(person))
  if not step.is_applied { return is_receiver or awaits_share(steps, count - 1, person) }
  (is_receiver and not step.deed.amount.is_stated() and awaits_share(steps, count - 1, giver))
    or (awaits_share(steps, count - 1, person)
      and not (person == giver and step.deed.amount.is_all()))
}

// After `count` deeds, a person holds a kept share if they held something when their own deed
// broke, or have received from someone who held one. That lasts until they hold nothing.
spec fn holds_kept_share(steps: [Step], count: Int, person: Person) -> Bool {
  if not 0 < count <= steps.size { return false }
  step = steps[count - 1]
  (giver, is_receiver) = (step.deed.giver, step.deed.split.gives_to(person))
  if not step.is_applied {
    return (person == giver and step.held.top() > 0) or holds_kept_share(steps, count - 1, person)
  }

  (is_receiver and holds_kept_share(steps, count - 1, giver))
    or (holds_kept_share(steps, count - 1, person)
      and (person != giver or step.after.parts_of(giver) > 0))
}

type Doubts { promised: Marks, contested: Marks }

// Takes in the step at `at`, and returns the breaks that it depends on.
fn Doubts.note(edit self, steps: [Step], at: Size) -> List<Size> {
  require at < steps.size
  proved require @agrees_with(steps, at)
  claim @agrees_with(steps, at + 1) and causes_agree(result, steps, at)

  step = steps[at]
  (giver, receivers) = (step.deed.giver, step.deed.split.people())
  needs_promise = not step.is_applied or step.deed.amount.is_relative()
  promised = if needs_promise { @promised.of(giver) } else { [] }
  if not step.is_applied {
    // A break that comes of earlier ones passes the blame back to them.
    blamed: List<Size> = if promised.is_empty() { [at] } else { promised }
    @promised.add(receivers, blamed)
    if not step.held.is_zero() { @contested.add([giver], blamed) }
    return promised
  }

  contested = @contested.of(giver)
  if step.deed.amount.is_everything() { @promised.clear(giver) }
  if not step.after.has_share(giver) { @contested.clear(giver) }
  @promised.add(receivers, promised)
  @contested.add(receivers, contested)
  marks.union(promised, contested)
}
