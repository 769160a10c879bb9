// Which deeds depend on a break.
//
// A break leaves two kinds of doubt behind it. Its receivers were *promised* a share that never
// came, so they may be owed more than they hold. Its giver is left *owing* what they signed away,
// so their holding is *contested*, or their next one if they have none. Each doubt travels on with
// the later deeds that it could change.
import ./chain { Step }
import ./deed { Person }
import ./dependence {
  awaits_from, awaits_share, depends_on, holds_kept_share, is_in_doubt, owes_for, owes_share,
}
import ./holdings { Holdings }
import ./marks { Marks }

part doubts_lemmas

pub data Finding {
  causes: List<Size>,      // The breaks that the deed depends on. It's flagged if there are any.
  contested: Set<Person>,  // Those whose share is contested after it.
}

pub fn Finding.is_flagged(self) -> Bool {
  claim result == (@causes.size > 0)

  not @causes.is_empty()
}

pub spec fn Finding.is_right(self, steps: [Step], at: Int) -> Bool {
  // A deed is flagged exactly when it depends on a break,
  (@causes.size > 0) == is_in_doubt(steps, at)
    // and names every break that it depends on, and no other.
    and (every cause: Size { @causes.has(cause) == depends_on(steps, at, cause) })
    // Those who hold a share that a break's giver kept are contested, and nobody else is.
    and every person: Person {
      @contested.has(person) == holds_kept_share(steps, at + 1, person)
    }
}

// Returns a finding for each step.
pub fn examine(steps: [Step]) -> List<Finding> {
  claim result.size == steps.size
  claim every at, finding in result { finding.is_right(steps, at) }

  // No deed is flagged without an earlier break to blame.
  claim every at, finding in result {
    every cause in finding.causes { cause < at and not steps[cause].is_applied }
  }

  var doubts = Doubts { promised: Marks(), owing: Marks() }, findings = List<Finding>()
  for at in 0..steps.size {
    invariant findings.size == at
      and doubts.agrees_with(steps, at)
      and doubts.blames_rightly(steps, at)

    // Doubts that agree with the rule before a deed give the right finding for it.
    invariant every earlier, finding in findings { finding.is_right(steps, earlier) }

    causes = doubts.note(steps, at)
    findings.push(Finding { causes, contested: doubts.contested(steps[at].after) })
  }

  findings
}

// Returns the breaks from which a person awaits a share, after `count` deeds.
pub fn awaited(steps: [Step], count: Size, person: Person) -> List<Size> {
  require count <= steps.size
  claim result.is_empty() != awaits_share(steps, count, person)
  claim every cause: Size {
    result.has(cause) == awaits_from(steps, count, person, cause)
  }

  var doubts = Doubts { promised: Marks(), owing: Marks() }
  for at in 0..count {
    // These are the same doubts that `examine` has at this deed.
    invariant doubts.agrees_with(steps, at) and doubts.blames_rightly(steps, at)

    _ = doubts.note(steps, at)
  }

  doubts.promised.of(person)
}

type Doubts { promised: Marks, owing: Marks }

fn Doubts.contested(self, held: Holdings) -> Set<Person> {
  claim every person: Person {
    result.has(person) == (held.parts_of(person) > 0 and @owing.on(person).size > 0)
  }

  Set.of(@owing.people().filter(person => held.has_share(person)))
}

// Takes in the step at `at`, and returns the breaks that it depends on.
fn Doubts.note(edit self, steps: [Step], at: Size) -> List<Size> {
  require at < steps.size
  proved require @agrees_with(steps, at) and @blames_rightly(steps, at)
  claim @agrees_with(steps, at + 1)
  claim @blames_rightly(steps, at + 1)
  claim (result.size > 0) == is_in_doubt(steps, at)
  claim every cause: Size { result.has(cause) == depends_on(steps, at, cause) }

  step = steps[at]
  (giver, receivers) = (step.deed.giver, step.deed.split.people())
  needs_promise = not step.is_applied or step.deed.amount.is_relative()
  promised = if needs_promise { @promised.of(giver) } else { [] }
  if not step.is_applied {
    // A break that comes of earlier ones passes the blame back to them.
    blamed: List<Size> = if promised.is_empty() { [at] } else { promised }
    @promised.add(receivers, blamed)
    @owing.add([giver], blamed)
    return promised
  }

  owed = @owing.of(giver)
  if step.deed.amount.is_everything() { @promised.clear(giver) }
  if not step.after.has_share(giver) { @owing.clear(giver) }
  @promised.add(receivers, promised)
  @owing.add(receivers, owed)
  marks.union(promised, owed)
}
