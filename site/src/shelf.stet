// The records that the clerk has pasted or corrected, which are kept in her browser.
import storage
import ./keeping { Kept, Shelf }

live slot = storage.slot("records", Shelf {})

pub live records = @slot.value.records

pub fn find(id: Text) -> Kept? { @records.first_where(kept => kept.id == id) }

pub fn last_opened() -> Kept? { find(try @slot.value.last_opened) }

pub fn note_opened(id: Text?) {
  if id != @slot.value.last_opened { @slot.change(it => it.last_opened = id) }
}

pub fn keep(fresh: Kept, seen: Kept?) -> Kept { @slot.change(it => it.keep(fresh, seen)) }

pub fn remove(id: Text) { @slot.change(it => it.records.retain(kept => kept.id != id)) }
