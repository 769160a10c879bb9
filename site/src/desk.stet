// What's on the clerk's desk: the history that's open, and the day that she's looking at.
import ./drawing/timeline { Spot, Viewport }
import ./history { History }
import ./rules/deed { Person }
import ./samples { Sample }
import ./tracing { Trace }

pub var sample = Sample.santa_eulalia
pub live opened = history.read_history(@sample.text) else panic("every sample can be read")

// Until it's moved, the cursor is on the last event.
var moved_to: Spot? = none
pub live cursor = @moved_to else Spot.on_event(@opened.last_number())

pub live day = match @cursor {
  :on_day(chosen) => chosen
  :on_event(number) => @opened.events[number].entry.day()
}

// The last event by the end of the cursor's day, which is none before the title.
pub live latest = @opened.latest_on(@day)

// The event that the page is describing.
pub live current: Size? = if @cursor is :on_event(number) { number } else { @latest }

pub var viewport = Viewport {}

pub fn look_through(next: Viewport) { @viewport = next }

// A trace stays with the day that it was asked for, so that the cursor can visit its deeds.
pub var traced: Trace? = none

// Traces what a person holds at the cursor.
pub fn start_trace(person: Person) {
  number = @current else return
  if @opened.after(number).has_share(person) { @traced = Trace(@opened, person, number, @day) }
}

pub fn end_trace() { @traced = none }

pub fn open_sample(chosen: Sample) {
  @traced = none
  @moved_to = none
  @viewport = Viewport {}
  @sample = chosen
}

pub fn move_cursor(spot: Spot) { @moved_to = spot }

pub live next_event: Size? = match @current {
  none => 0
  some(number) => if number < @opened.last_number() { number + 1 } else { none }
}

// From a day between two events, going back stops at the earlier of them.
pub live previous_event: Size? = match @current {
  none => none
  some(number) if @opened.events[number].entry.day() < @day => number
  some(number) => if number > 0 { number - 1 } else { none }
}
