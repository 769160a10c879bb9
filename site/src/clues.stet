// Likely reasons for a break, which tell the clerk where to look first.
import ./history { Event, History }
import ./reading/cells

// Returns a sentence about a break whose giver held nothing, if the record suggests one.
pub fn clue(history: History, event: Event) -> Text? {
  if event.verdict != :broken or not event.held.is_zero() { return none }
  giver = try event.giver
  if history.events[..Size(event.number)].last_where(
    it => it.giver == giver and it.verdict.is_applied
  ) is some(earlier) {
    return "Their share had already gone by {earlier.entry.reference}."
  }

  name = cells.plain(history.names[giver])
  owners = history.holdings_after(event.number).owners().map(person => history.names[person])
  if owners.first_where(owner => is_one_letter_off(name, cells.plain(owner))) is some(owner) {
    return "Could this be {owner}, who was an owner then?"
  }

  later = try history.events[Size(event.number)..].first_where(
    it => it.verdict.is_applied and it.split.people().has(giver)
  )
  "They first receive a share afterward, by {later.entry.reference}."
}

// Says that one letter has been changed, added or dropped.
fn is_one_letter_off(a: Str, b: Str) -> Bool {
  shorter = min(a.size, b.size)
  var front = 0, back = 0
  while front < shorter and a[front] == b[front] { front += 1 }
  while front + back < shorter and a[a.size - 1 - back] == b[b.size - 1 - back] { back += 1 }
  max(a.size, b.size) - front - back == 1
}
