import ../helpers { history_of }
import ../samples { Sample }

test "no two owners of one day have the same dye" {
  history = history_of(each(Sample.all).text)
  chosen = dyes(history)
  for event in history.events {
    owners = history.holdings_after(event.number).owners()
    expect Set.of(owners.map(person => chosen[person])).size == owners.size
  }
}
