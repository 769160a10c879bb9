import ./charge_model { FewPlannedLines, modeled }
import ./helpers { after_halves, generated_history, history_of }
import ./rules/burden { Part }
import ./rules/fraction { Fraction, ratio }
import ./rules/helpers as sketching { FewSketches }
import ./rules/numbering { StopNumber }

// The history as the clerk would have pasted it, with its last deeds on the day of the draft.
fn written(history: History) -> Text {
  history.events
    .map(event => {
      to = event.split.people().map(person => history.names[person]).join(", ")
      giver = event.giver else return "T; 1/1/1900; title; ; {to}"
      share = match event.stated {
        :of_property(part) => part.text()
        :of_holding(part) => "{part.text()} of share"
      }

      "R-{event.number}; 2/1/1970; sale; {history.names[giver]}; {to}; {share}"
    })
    .join("\n")
}

test "a new deed for an owner's share is sound unless it's contested, and changes nothing before it" (
  sketches: FewSketches,
) {
  text = written(generated_history(sketches))
  before = history_of(text)
  for owner in before.owners_at(before.last_stop().number) {
    draft = Draft {
      date: before.last_event().entry.date,
      kind: :gift,
      giver: owner.name,
      receivers: "Newcomer",
      share: owner.share.text(),
    }

    :tried(longer, after) = try_out(draft, text, before) else panic("the draft was refused")
    expect longer.starts_with(text) and after.events[..after.events.size - 1] == before.events
    added = after.last_event()
    expect (added.giver, added.amount, added.kind) == (owner.person, owner.share, "Gift")
    expect added.verdict == if owner.is_contested { :doubtful } else { :sound }
  }
}

test "a new deed for a third of a share names a third of each of its charges, and passes that on" (
  lines: FewPlannedLines,
) {
  text = after_halves(modeled(lines).text)
  before = history_of(text)
  last = before.last_stop()
  for owner in before.owners_at(last.number) {
    draft = Draft {
      date: last.entry.date,
      kind: :sale,
      giver: owner.name,
      receivers: "Newcomer",
      share: "1/3 of share",
    }

    :tried(_, after) = try_out(draft, text, before) else panic("the draft was refused")
    added = after.last_stop()
    thirds = owner.charges.map(part => (part.stop, part.size.times(ratio(1, 3))))
    expect sizes(after.passed_on_at(added.number)) == thirds
    expect sizes(burden.parts_on(added.burdens, after.last_event().people()[1])) == thirds
  }
}

fn sizes(parts: [Part]) -> List<(StopNumber, Fraction)> { parts.map(it => (it.stop, it.size)) }
