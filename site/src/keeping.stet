// What a save may do to the clerk's records. Several tabs share them, and each may be out of date.
import json { Json }

pub data Kept { key id: Text, property: Text, text: Text, saved: Moment }
Kept is Json

pub data Shelf { records: List<Kept> = [], last_opened: Text? = none }
Shelf is Json

// Keeps a record, and returns it as it's kept. `seen` is the one that the clerk changed to make it.
// If another tab has changed that one since, the two are kept side by side.
pub fn Shelf.keep(edit self, fresh: Kept, seen: Kept?) -> Kept {
  require not @records.any(it => it.id == fresh.id)
  claim result.text == fresh.text and any kept in @records { identical(kept, result) }

  // A save never erases anything but the very text that the clerk was changing.
  claim every earlier in old @records {
    (earlier.id == seen?.id and earlier.text == seen?.text)
      or any kept in @records { identical(kept, earlier) }
  }

  // Nor does it leave a second copy, unless that text is no longer there.
  spec is_there = any earlier in old @records {
    earlier.id == seen?.id and earlier.text == seen?.text
  }

  claim @records.size == (old @records).size + if is_there { 0 } else { 1 }

  if @records.find_where(it => it.id == seen?.id and it.text == seen?.text) is some(at) {
    @records[at] = Kept { ..fresh, id: @records[at].id }
    return @records[at]
  }

  @records.push(fresh)
  fresh
}
