import ./helpers { generated_history }
import ./reading/cells
import ./rules/fraction
import ./rules/helpers as sketching { Sketch }
import ./rules/paper { Claim }

// This adds up the figures that the page lists just before the deed.
test "a stated share that's blamed on an earlier break is all accounted for" (
  sketches: List<Sketch>,
) {
  history = generated_history(sketches)
  for event in history.events {
    giver = event.giver else continue
    reason = trouble(history, event)
    (_, ending) =
      reason.cut_text(" Even with all that {history.names[giver]} had on paper, it would be ")
    on_paper = history.events[event.number - 1].claims.get(giver) else Claim.sized(fraction.zero())
    if event.verdict == :stranded
        and event.stated is :of_property(share)
        and on_paper is :sized(size) {
      had = history.after(event.number - 1).share(giver).plus(size)
      expect (ending is not none) == share.exceeds(had)
      if ending is some(words) {
        expect had.plus(cells.amount(words.replace(" short.", ""), none).given(had)) == share
      }
    } else {
      expect ending is none
    }
  }
}
