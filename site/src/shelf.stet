// The records that the clerk has pasted or corrected, which are kept in her browser.
import json { Json }
import storage

pub data Kept { key id: Text, property: Text, text: Text, saved: Moment }
Kept is Json

data Shelf { records: List<Kept> = [], last_opened: Text? = none }
Shelf is Json

live slot = storage.slot("records", Shelf {})

pub live records = @slot.value.records

pub fn last_opened() -> Kept? {
  @records.first_where(kept => kept.id == @slot.value.last_opened)
}

pub fn note_opened(id: Text?) {
  if id != @slot.value.last_opened { @slot.change(it => it.last_opened = id) }
}

// Keeps a record in place of any that has its id.
pub fn keep(kept: Kept) {
  @slot.change(it => {
    if it.records.find_where(other => other.id == kept.id) is some(at) {
      it.records[at] = kept
    } else {
      it.records.push(kept)
    }
  })
}

pub fn remove(id: Text) { @slot.change(it => it.records.retain(kept => kept.id != id)) }
