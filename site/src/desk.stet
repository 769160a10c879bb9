// What's on the clerk's desk: the history that's open, and the day that she's looking at.
import page
import widgets/toasts
import ./drawing/timeline { Spot, Viewport }
import ./history { History }
import ./keeping { Kept }
import ./reading/record
import ./rules/deed { Person }
import ./rules/numbering { StopNumber }
import ./samples { Sample }
import ./shelf
import ./tracing { Trace }

// The desk has its own copy of a kept record, so another tab can't change it under the cursor.
pub type Source = sample(Sample) | own(Kept)

pub var source = first_source()

pub live text: Text = match @source {
  :sample(sample) => sample.text
  :own(kept) => kept.text
}

pub live opened = history.read_history(@text) else panic("only a readable record is opened")

fn first_source() -> Source {
  if shelf.last_opened() is some(kept) and is_readable(kept.text) {
    :own(kept)
  } else {
    :sample(:santa_eulalia)
  }
}

pub fn is_readable(record_text: Str) -> Bool { record.read_record(record_text) is :read(_) }

// Until it's moved, the cursor is on the last stop.
var moved_to: Spot? = none
pub live cursor = @moved_to else Spot.on_stop(@opened.last_stop().number)

pub live day = match @cursor {
  :on_day(chosen) => chosen
  :on_stop(stop) => @opened.stops[stop].entry.day()
}

// The stop that the page is describing. For a day, that's the last by its end, and there's none
// before the title.
pub live current: StopNumber? = match @cursor {
  :on_day(chosen) => @opened.latest_on(chosen)
  :on_stop(stop) => stop
}

pub var viewport = Viewport {}

pub fn look_through(next: Viewport) { @viewport = next }

// A trace stays with the day that it was asked for, so that the cursor can visit its deeds.
pub var traced: Trace? = none

// Traces what a person holds at the cursor.
pub fn start_trace(person: Person) {
  stop = @current else return
  if @opened.holdings_at(stop).has_share(person) { @traced = Trace(@opened, person, stop, @day) }
}

pub fn end_trace() { @traced = none }

pub fn open(chosen: Source) {
  require if chosen is :own(kept) { is_readable(kept.text) }

  @traced = none
  @moved_to = none
  @viewport = Viewport {}
  @source = chosen
  shelf.note_opened(@own?.id)
}

// An invented history isn't the clerk's own, so a change to one is kept as a new record.
pub live own: Kept? = if @source is :own(kept) { kept } else { none }

// Keeps a record and opens it, if it can be read.
pub fn save(record_text: Str, replacing: Kept?) {
  :read(found) = record.read_record(record_text) else return
  fresh = Kept { id: page.uuid(), property: found.property, text: record_text, saved: Clock.now() }

  kept = shelf.keep(fresh, replacing)
  open(:own(kept))
  if replacing is some(seen) and seen.id != kept.id and shelf.find(seen.id) is not none {
    toasts.show(
      "Another tab changed this record meanwhile, so both versions are kept.",
      kind: :warning,
      duration: 0s,
    )
  }
}

// Opens what another tab has since saved of this record, so that a change begins from that.
pub fn catch_up() {
  mine = @own else return
  theirs = shelf.find(mine.id) else return
  if theirs.text != mine.text and is_readable(theirs.text) {
    open(:own(theirs))
    toasts.show("This is the record as another tab has since saved it.")
  }
}

pub fn move_cursor(spot: Spot) { @moved_to = spot }

pub live next_stop: StopNumber? = match @current {
  none => 0
  some(stop) => if stop < @opened.last_stop().number { stop + 1 } else { none }
}

// From a day between two stops, going back stops at the earlier of them.
pub live previous_stop: StopNumber? = match @current {
  none => none
  some(stop) if @opened.stops[stop].entry.day() < @day => stop
  some(stop) => if stop > 0 { stop - 1 } else { none }
}
