// What's on the clerk's desk: the history that's open, and the day that she's looking at.
import ./history { History }
import ./samples { Sample }

pub var sample = Sample.santa_eulalia
pub live opened = history.read_history(@sample.text) else panic("every sample can be read")

// Where the cursor has been put. Several events can share a day, so it may name one of them.
type Cursor = at_end | on_day(Int) | on_event(Size)

var cursor = Cursor.at_end

pub live day = match @cursor {
  :at_end => @opened.chain.last_day()
  :on_day(chosen) => chosen
  :on_event(number) => @opened.events[number].entry.day()
}

// The last event by the end of the cursor's day, which is none before the title.
pub live latest = @opened.latest_on(@day)

// The event that the page is describing.
pub live current: Size? = if @cursor is :on_event(number) { number } else { @latest }

pub fn open_sample(chosen: Sample) {
  @cursor = :at_end
  @sample = chosen
}

pub fn go_to_day(chosen: Int) { @cursor = :on_day(chosen) }
pub fn go_to_event(number: Size) { @cursor = :on_event(number) }

pub live next_event: Size? = match @current {
  none => 0
  some(number) => if number < @opened.last_number() { number + 1 } else { none }
}

// From a day between two events, going back stops at the earlier of them.
pub live previous_event: Size? = match @current {
  none => none
  some(number) if @opened.events[number].entry.day() < @day => number
  some(number) => if number > 0 { number - 1 } else { none }
}
