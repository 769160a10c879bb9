import ./helpers { generated_history, history_of }
import ./rules/helpers as sketching { FewSketches }

// The history as the clerk would have pasted it, with its last deeds on the day of the draft.
fn written(history: History) -> Text {
  history.events
    .map(event => {
      to = event.split.people().map(person => history.names[person]).join(", ")
      giver = event.giver else return "T; 1/1/1900; title; ; {to}"
      share = match event.stated {
        :of_property(part) => part.text()
        :of_holding(part) => "{part.text()} of share"
      }

      "R-{event.number}; 2/1/1970; sale; {history.names[giver]}; {to}; {share}"
    })
    .join("\n")
}

test "a new deed for an owner's share is sound unless it's contested, and changes nothing before it" (
  sketches: FewSketches,
) {
  text = written(generated_history(sketches))
  before = history_of(text)
  for owner in before.owners_at(before.last_number()) {
    draft = Draft {
      date: before.last_event().entry.date,
      kind: :gift,
      giver: owner.name,
      receivers: "Newcomer",
      share: owner.share.text(),
    }

    :tried(longer, after) = try_out(draft, text, before) else panic("the draft was refused")
    expect longer.starts_with(text) and after.events[..after.last_number()] == before.events
    added = after.last_event()
    expect (added.giver, added.amount, added.kind) == (owner.person, owner.share, "Gift")
    expect added.verdict == if owner.is_contested { :doubtful } else { :sound }
  }
}
