// Every line of a record in the order taken: the chain's deeds, with the charges and the releases
// among them. The chain is finished before this begins, so no charge can change it.
import ./burden { Burden }
import ./chain { Chain }
import ./charge { Annotation, Charge }
import ./deed { Entry, Person }

// The title counts as a deed.
pub type Act = deed | charge(Burden) | release(Charge)

// A place at which the cursor stops. Stops are numbered in order, and the title is number 0.
pub data Stop {
  key number: Size,
  entry: Entry,
  act: Act,
  event: Size,            // How many deeds have been taken, which is the latest event's number.
  burdens: List<Burden>,  // The charges in force after it, in the order taken.
}

pub fn Stop.is_charged(self, person: Person) -> Bool { @burdens.any(it => it.lies_on(person)) }

pub fn merge(chain: Chain, annotations: [Annotation]) -> List<Stop> {
  in_order = annotations.sorted_by(annotation => annotation.entry.day())
  var stops: List<Stop> = [
    Stop { number: 0, entry: chain.title.entry, act: :deed, event: 0, burdens: [] },
  ]

  for taken in 0..chain.steps.size + in_order.size {
    last = stops[taken]
    stop = if in_order.get(taken - last.event) is some(next) and is_due(next, chain, last.event) {
      after_annotation(last, next, chain)
    } else {
      after_deed(last, chain)
    }

    stops.push(stop)
  }

  stops
}

// Whether an annotation comes before the deeds that are left, once `count` have been taken.
fn is_due(annotation: Annotation, chain: Chain, count: Size) -> Bool {
  step = chain.steps.get(count) else return true
  (annotation.entry.day(), annotation.deeds_before) <= (step.deed.entry.day(), count)
}

fn after_deed(last: Stop, chain: Chain) -> Stop {
  step = chain.steps[last.event]
  Stop {
    number: last.number + 1,
    entry: step.deed.entry,
    act: :deed,
    event: last.event + 1,
    burdens: last.burdens.map(burden => burden.after(step)),
  }
}

fn after_annotation(last: Stop, annotation: Annotation, chain: Chain) -> Stop {
  (number, entry, charge) = (Size(last.number + 1), annotation.entry, annotation.charge)
  if annotation.is_release {
    burdens = last.burdens.filter(burden => burden.charge.reference != charge.reference)
    return Stop { number, entry, act: :release(charge), event: last.event, burdens }
  }

  laid = Burden(charge, chain.after(last.event), number)
  Stop { number, entry, act: :charge(laid), event: last.event, burdens: last.burdens + [laid] }
}
