// Lists the combinations: so many outcomes of races that one legal schedule has together.
import ./order { Order, Outcome }
import ./races
import ./session { Session }

// Its outcomes are in rank order.
pub type Combination = List<Outcome>

// Returns every combination, in rank order. With fewer races than the strength, each has an outcome
// of every race.
pub fn all(session: Session, strength: Int) -> List<Combination> {
  (order, outcomes) = (Order(session), races.outcomes(session))
  size = min(strength, outcomes.count(races.is_forward))
  var found: List<Combination> = [[]]
  for done in 0..size {
    var longer = List<Combination>()
    for start in take found {
      for next in ways_on(order, outcomes, start, size - done) { longer.push(start + [next]) }
    }

    found = longer
  }

  found
}

// Returns the outcomes that may come next in a combination which lacks so many. It leaves out those
// with too few races after them, or else a strength near the number of races would try every
// subset of them.
fn ways_on(base: Order, outcomes: [Outcome], start: [Outcome], lacking: Int) -> List<Outcome> {
  var order = copy base
  order.add_if_allowed(start)
  var allowed = outcomes.filter(outcome => follows(start, outcome) and order.allows(outcome))
  var races_after = 0
  for at, outcome in reverse allowed {
    if is_last_chance(order, outcome) { races_after += 1 }
    if races_after >= lacking { return copy allowed[..at + 1] }
  }

  []
}

fn follows(start: [Outcome], outcome: Outcome) -> Bool {
  last = start.last() else return true
  last.ranks_before(outcome)
}

// Returns true unless this outcome's race has another that ranks later, and is still allowed.
fn is_last_chance(order: Order, outcome: Outcome) -> Bool {
  not (races.is_forward(outcome) and order.allows(outcome.reversed()))
}
