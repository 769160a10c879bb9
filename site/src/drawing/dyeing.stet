// Chooses each person's color.
import ../history { History }

// style.css has this many.
const dye_count = 11

// Each newcomer gets the dye that has been free for longest, so that co-owners seldom match.
pub fn dyes(history: History) -> List<Int> {
  var last_seen = List.filled(history.names.size, 0)
  for event in history.events {
    for person in history.holdings_after(event.number).owners() {
      last_seen[person] = Int(event.number)
    }
  }

  var busy_until = List.filled(dye_count, -1)
  var uses = List.filled(dye_count, 0)
  var chosen = List.filled(history.names.size, -1)
  for event in history.events {
    for person in event.people() {
      if chosen[person] >= 0 { continue }
      dye = List
          .filled_by(dye_count, it => it)
          .min_by(it => (min(busy_until[it], Int(event.number)), uses[it]))
        else panic("there are dyes")
      chosen[person] = dye
      uses[dye] += 1
      busy_until[dye] = max(busy_until[dye], last_seen[person])
    }
  }

  chosen
}
