// Picks a few classes that between them have every combination.
//
// It never counts or numbers the classes, so it works on sessions that are too wide for that. All
// of a class's schedules have the same outcomes, and classes are numbered by their first schedules.
// So the first schedule that has some outcomes stands for the lowest-numbered class that has them.
import ./combinations { Combination }
import ./order { Order }
import ./session { Session, Step }

// Returns the representatives of the classes, in the order picked. The done runs are legal
// schedules that count as earlier picks.
pub fn picks(session: Session, strength: Int, done: [List<Step>]) -> List<List<Step>> {
  proved require session.has_schedule(), session.senders_exist(), strength >= 0

  var left = combinations.all(session, strength)
  for run in done { cross_off(edit left, session, run) }

  base = Order(session)
  var picked = List<List<Step>>()
  while not left.is_empty() {
    var kept = copy base
    for combination in left { kept.add_if_allowed(proof_only(session), combination) }
    pick = kept.first_schedule(proof_only(session))
    cross_off(edit left, session, pick)
    picked.push(pick)
  }

  picked
}

// Removes the combinations that a legal schedule has.
fn cross_off(edit left: List<Combination>, session: Session, schedule: [Step]) {
  var places = session.lanes.map(lane => List.filled(lane.size, 0))
  for at, step in schedule { places[step.lane][step.position] = at }
  left.retain(combination => combination.any(outcome => {
    (first, second) = (outcome.first, outcome.second)
    places[first.lane][first.position] >= places[second.lane][second.position]
  }))
}
