import ./charge_cases { charged_and_broken }
import ./helpers { generated_history, halves_then }
import ./reading/cells
import ./rules/fraction
import ./rules/helpers as sketching { Sketch }
import ./rules/paper { Claim }

// This adds up the figures that the page lists just before the deed.
test "a stated share that's blamed on an earlier break is all accounted for" (
  sketches: List<Sketch>,
) {
  history = generated_history(sketches)
  for event in history.events {
    giver = event.giver else continue
    reason = deed_trouble(history, event)
    (_, ending) =
      reason.cut_text(" Even with all that {history.names[giver]} had on paper, it would be ")
    on_paper = history.event(event.number - 1).claims.get(giver) else Claim.sized(fraction.zero())
    if event.verdict == :stranded
        and event.stated is :of_property(share)
        and on_paper is :sized(size) {
      had = history.holdings_after(event.number - 1).share(giver).plus(size)
      expect (ending is not none) == share.exceeds(had)
      if ending is some(words) {
        expect had.plus(cells.amount(words.replace(" short.", ""), none).given(had)) == share
      }
    } else {
      expect ending is none
    }
  }
}

fn warnings(lines: Str) -> List<Text> {
  history = halves_then(lines)
  history.last_stop().burdens.map(burden => charge_warning(history, burden) else "")
}

expect warnings(charged_and_broken) == ["", "Rui held nothing. It depends on the break at R-3."]

test "a warning names every break that its giver awaited a share from at that time" {
  expect warnings("""
    R-2; 1/1/1940; mortgage; Bia; Caio; 2/3
    R-3; 1/1/1940; sale; Ana; Bia; 3/4
    R-4; 1/1/1940; mortgage; Bia; Caio; 3/2 of share
    R-5; 1/1/1950; sale; Ivo; Bia; 1/4
    R-6; 1/1/1960; mortgage; Bia; Caio; 1
    R-7; 1/1/1960; mortgage; Bia; Caio; all
    R-8; 1/1/1960; mortgage; Bia; Caio; 1/2
    R-9; 1/1/1960; mortgage; Ivo; Caio; 1/2
    """)
    == [
      "Bia held only 1/2, which is 1/6 short.",
      "Bia held only 1/2, which is 1/4 short. It depends on the break at R-3.",
      "Bia held only 1/2, which is 1/2 short. It depends on the breaks at R-3 and R-5.",
      "",
      "",
      "Ivo held nothing.",
    ]
}
