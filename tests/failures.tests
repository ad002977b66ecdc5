// No claim says that a comparison's failure reaches the caller. For the calls that edit a list,
// that's tested along with what they leave in it.
import nearsort
import ./helpers { Card, Refused, Shape, by_key, refusing, shaped }

type Call = sorted | count_runs | measure

// Makes the call with a comparison that fails once, after `limit` answers. Returns how many times
// it was asked.
fn Call.make(self, cards: [Card], limit: Int) -> Int {
  var calls = 0
  match self {
    :sorted => _ = nearsort.sorted(copy cards, (a, b) => refusing(limit, by_key(a, b), edit calls))
    :count_runs =>
      _ = nearsort.count_runs(cards, (a, b) => refusing(limit, by_key(a, b), edit calls))
    :measure => _ = nearsort.measure(cards, (a, b) => refusing(limit, by_key(a, b), edit calls))
  }

  calls
}

test "a comparison's failure is passed on, whenever it comes" {
  call = each(Call.all)
  cards = shaped(each(Shape.shuffled, Shape.jittered, Shape.long_runs), 100, 1)
  for limit in 0..call.make(cards, -1) {
    expect call.make(cards, limit) fails Refused(e) and e.after == limit
  }
}
