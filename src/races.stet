// Finds the races: two steps that aren't independent, and that legal schedules have in both orders.
import ./order { Order, Outcome }
import ./session { Session, Step }

// Returns both outcomes of each race, in rank order.
pub fn outcomes(session: Session) -> List<Outcome> {
  order = Order(session)
  var found = List<Outcome>()
  for lane, infos in session.lanes {
    for position in 0..infos.size {
      add_rivals(edit found, session, order, Step { lane, position })
    }
  }

  found
}

// Adds each outcome in which this step happens first.
fn add_rivals(edit found: List<Outcome>, session: Session, order: Order, first: Step) {
  for lane, infos in session.lanes {
    // A lane has steps that have to come earlier, then those that may go either way, then the rest.
    for position in order.needed(first, lane)..infos.size {
      outcome = Outcome { first, second: Step { lane, position } }
      if not order.allows(outcome.reversed()) { break }
      if not session.can_swap(first, outcome.second) { found.push(outcome) }
    }
  }
}

// Returns true for the outcome of a race in which the step that ranks first happens first.
pub fn is_forward(outcome: Outcome) -> Bool { outcome.first.lane < outcome.second.lane }

// Returns each race once, in rank order, as its forward outcome.
pub fn find(session: Session) -> List<Outcome> { outcomes(session).filter(is_forward) }
