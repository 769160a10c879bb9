// Every line of a record in the order taken: the chain's deeds, with the charges and the releases
// among them. The chain is finished before this begins, so no charge can change it.
import ./burden { Burden }
import ./chain { Chain, day_of }
import ./charge { ActKind, Annotation, Charge }
import ./deed { Entry, Person }
import ./numbering { StopNumber }

// What a stop did, with the charge that it laid or released.
pub type Act = deed | charge(Burden) | release(Charge)

pub fn Act.kind(self) -> ActKind {
  match self {
    :deed => :deed
    :charge(_) => :charge
    :release(_) => :release
  }
}

// A place at which the cursor stops.
pub data Stop {
  key number: StopNumber,
  entry: Entry,
  act: Act,
  deeds_taken: Size,      // How many of the chain's steps have been taken by then.
  burdens: List<Burden>,  // The charges in force after it, in the order taken.
}

// The stops begin with the title and take every deed, and no charge ever exceeds a share.
pub spec fn are_right(stops: [Stop], chain: Chain) -> Bool {
  are_right_so_far(stops, chain) and stops[stops.size - 1].deeds_taken == chain.steps.size
}

spec fn are_right_so_far(stops: [Stop], chain: Chain) -> Bool {
  stops.size > 0
    and stops[0].is_title(chain)
    and (every at in 1..stops.size { stops[at].follows(stops[at - 1], chain) })
    and (every at in 2..stops.size { stops[at - 1].day() <= stops[at].day() })
    and every at, stop in stops {
      stop.number == at and stop.deeds_taken <= min(at, chain.steps.size) and stop.fits(chain)
    }
}

pub spec fn Stop.day(self) -> Int { @entry.date.day_number() }

spec fn Stop.is_title(self, chain: Chain) -> Bool {
  identical(@entry, chain.title.entry)
    and @act is :deed
    and @deeds_taken == 0
    and @burdens.is_empty()
}

pub spec fn Stop.fits(self, chain: Chain) -> Bool {
  every burden in @burdens { burden.fits(chain.holdings_after(@deeds_taken)) }
}

// A deed moves the charges, a charge is added after them, and only a release takes one away.
pub spec fn Stop.follows(self, last: Stop, chain: Chain) -> Bool {
  @is_between_deeds(chain) and match @act {
    :deed => @deeds_taken == last.deeds_taken + 1
      and @deeds_taken <= chain.steps.size
      and identical(@entry, chain.steps[last.deeds_taken].deed.entry)
      and @burdens.size == last.burdens.size
      and every at, burden in @burdens {
        burden.follows(last.burdens[at], chain.steps[last.deeds_taken])
      }
    :charge(laid) => @deeds_taken == last.deeds_taken
      and laid.stop == @number
      and laid.is_laid_on(chain.holdings_after(@deeds_taken))
      and identical(@burdens, last.burdens + [laid])
    :release(charge) => @deeds_taken == last.deeds_taken
      and identical(@burdens, last.burdens.filter(it => it.charge.reference != charge.reference))
  }
}

// It's dated no earlier than the deed before it, and no later than the next.
spec fn Stop.is_between_deeds(self, chain: Chain) -> Bool {
  (if 0 < @deeds_taken <= chain.steps.size { day_of(chain.steps[@deeds_taken - 1].deed) <= @day() })
    and if @deeds_taken < chain.steps.size { @day() <= day_of(chain.steps[@deeds_taken].deed) }
}

// The stops that aren't deeds are just these annotations, each taken once, in order of date.
pub spec fn take_each(stops: [Stop], chain: Chain, annotations: [Annotation]) -> Bool {
  stops.size == 1 + chain.steps.size + annotations.size and are_for(stops, by_date(annotations))
}

spec fn are_for(stops: [Stop], in_order: [Annotation]) -> Bool {
  every stop in stops {
    at = stop.number - stop.deeds_taken - 1
    stop.act is :deed or (0 <= at < in_order.size and stop.is_for(in_order[at]))
  }
}

spec fn Stop.is_for(self, annotation: Annotation) -> Bool {
  identical(@entry, annotation.entry) and match @act {
    :deed => false
    :charge(laid) => annotation.act == :charge and identical(laid.charge, annotation.charge)
    :release(charge) => annotation.act == :release and identical(charge, annotation.charge)
  }
}

pub fn Stop.is_charged(self, person: Person) -> Bool { @burdens.any(it => it.lies_on(person)) }

pub fn merge(chain: Chain, annotations: [Annotation]) -> List<Stop> {
  claim are_right(result, chain) and take_each(result, chain, annotations)

  in_order = by_date(annotations)
  var stops: List<Stop> = [
    Stop { number: 0, entry: chain.title.entry, act: :deed, deeds_taken: 0, burdens: [] },
  ]

  for taken in 0..chain.steps.size + in_order.size {
    invariant stops.size == taken + 1
      and are_right_so_far(stops, chain)
      and are_for(stops, in_order)
    invariant taken - stops[taken].deeds_taken <= in_order.size
    invariant if taken > 0 and in_order.get(taken - stops[taken].deeds_taken) is some(next) {
      stops[taken].day() <= next.entry.day()
    }

    last = stops[taken]
    stop = if in_order.get(taken - last.deeds_taken) is some(next)
        and is_due(next, chain, last.deeds_taken) {
      after_annotation(last, next, chain)
    } else {
      after_deed(last, chain)
    }

    stops.push(stop)
  }

  stops
}

fn by_date(annotations: [Annotation]) -> List<Annotation> {
  claim is_permutation(result, annotations)
  claim every at in 1..result.size { result[at - 1].entry.day() <= result[at].entry.day() }

  annotations.sorted_by(annotation => annotation.entry.day())
}

// Whether an annotation comes before the deeds that are left, once `count` have been taken.
fn is_due(annotation: Annotation, chain: Chain, count: Size) -> Bool {
  step = chain.steps.get(count) else return true
  (annotation.entry.day(), annotation.deeds_before) <= (step.deed.entry.day(), count)
}

fn after_deed(last: Stop, chain: Chain) -> Stop {
  proved require last.deeds_taken < chain.steps.size and last.fits(chain)
  claim result.number == last.number + 1 and result.act is :deed
  claim result.follows(last, chain) and result.fits(chain)

  step = chain.steps[last.deeds_taken]
  burdens = last.burdens.map(it => it.after(step))
  prove every at in 0..burdens.size { burdens[at].fits(step.after) } by {
    burden.still_fits(last.burdens[at], burdens[at], chain.holdings_after(last.deeds_taken), step)
  }

  Stop {
    number: last.number + 1,
    entry: step.deed.entry,
    act: :deed,
    deeds_taken: last.deeds_taken + 1,
    burdens,
  }
}

fn after_annotation(last: Stop, annotation: Annotation, chain: Chain) -> Stop {
  (number, entry, charge) = (StopNumber(last.number + 1), annotation.entry, annotation.charge)
  if annotation.act == :release {
    burdens = last.burdens.filter(burden => burden.charge.reference != charge.reference)
    return Stop { number, entry, act: :release(charge), deeds_taken: last.deeds_taken, burdens }
  }

  laid = Burden(charge, chain.after(last.deeds_taken), number)
  Stop {
    number,
    entry,
    act: :charge(laid),
    deeds_taken: last.deeds_taken,
    burdens: last.burdens + [laid],
  }
}

// The number of the last stop on or before a day, or none if that's before the title.
pub fn latest_on(stops: [Stop], chain: Chain, day: Int) -> StopNumber? {
  proved require are_right(stops, chain)
  claim (result is none) == (day < chain.title.entry.date.day_number())
  claim if result is some(latest) {
    latest < stops.size and every at, stop in stops { (at <= latest) == (stop.day() <= day) }
  }

  claim if result is some(latest) {
    every at, step in chain.steps {
      (at < stops[latest].deeds_taken) == (day_of(step.deed) <= day)
    }
  }

  if day < chain.title.entry.day() { return none }
  later = stops[1..]
  prove every at in 1..later.size { later[at - 1].day() <= later[at].day() }
  latest = later.partition_point(stop => stop.entry.day() <= day)
  prove every at, stop in later { (at < latest) == (stop.day() <= day) }
  spec count = stops[latest].deeds_taken
  prove count == 0 or day_of(chain.steps[count - 1].deed) <= day
  prove if latest + 1 < stops.size {
    stops[latest + 1].follows(stops[latest], chain) and later[latest].day() > day
  }

  prove count == chain.steps.size or day_of(chain.steps[count].deed) > day
  latest
}
