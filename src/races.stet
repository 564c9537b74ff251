// Finds the races: two steps that aren't independent, and that legal schedules have in both orders.
import ./order {
  Order, Outcome, allowed_outcome_can_happen, are_ranked, has_outcome, is_dependent,
  later_steps_need_more,
}
import ./session { Schedule, Session, Step }

spec fn can_happen(session: Session, outcome: Outcome) -> Bool {
  any schedule: Schedule {
    session.is_legal(schedule.steps) and has_outcome(schedule.steps, outcome)
  }
}

// It's one of the two orders of a race.
pub spec fn is_outcome(session: Session, outcome: Outcome) -> Bool {
  opaque

  claim if result { is_dependent(session, outcome) }

  is_dependent(session, outcome)
    and can_happen(session, outcome)
    and can_happen(session, outcome.reversed())
}

// The list has each outcome once, in rank order, and nothing else.
pub spec fn is_every_outcome(session: Session, listed: [Outcome]) -> Bool {
  are_ranked(listed)
    and every outcome: Outcome { listed.has(outcome) == is_outcome(session, outcome) }
}

// The list has each race once, in rank order, with the step that ranks first going first.
pub spec fn is_every_race(session: Session, listed: [Outcome]) -> Bool {
  are_ranked(listed) and every race: Outcome {
    listed.has(race) == (is_outcome(session, race) and race.ranks_before(race.reversed()))
  }
}

// Returns both outcomes of each race, in rank order.
pub fn outcomes(session: Session) -> List<Outcome> {
  proved require session.has_schedule(), session.senders_exist()
  claim is_every_outcome(session, result)
  claim never panics
  claim terminates

  order = Order(session)
  var found = List<Outcome>()
  for lane, infos in session.lanes {
    invariant are_ranked(found) and every outcome: Outcome {
      found.has(outcome) == (is_outcome(session, outcome) and outcome.first.lane < lane)
    }

    for position in 0..infos.size {
      invariant has_all_before(session, found, earliest(Step { lane, position }))

      add_rivals(edit found, session, order, Step { lane, position })
    }
  }

  found
}

spec fn earliest(first: Step) -> Outcome {
  Outcome { first, second: Step { lane: 0, position: 0 } }
}

spec fn has_all_before(session: Session, found: [Outcome], next: Outcome) -> Bool {
  are_ranked(found) and every outcome: Outcome {
    found.has(outcome) == (is_outcome(session, outcome) and outcome.ranks_before(next))
  }
}

// Adds each outcome in which this step happens first.
fn add_rivals(edit found: List<Outcome>, session: Session, order: Order, first: Step) {
  proved require order.is_for(session), order.admits_all(session), session.has_step(first)
  proved require has_all_before(session, found, earliest(first))
  claim has_all_before(session, found, earliest(Step { ..first, position: first.position + 1 }))
  claim never panics
  claim terminates

  proof outcomes_are_unordered(session, order)
  for lane, infos in session.lanes {
    invariant has_all_before(session, found, Outcome { first, second: Step { lane, position: 0 } })

    // A lane has steps that have to come earlier, then those that may go either way, then the rest.
    for position in order.needed(first, lane)..infos.size {
      invariant has_all_before(session, found, Outcome { first, second: Step { lane, position } })

      outcome = Outcome { first, second: Step { lane, position } }
      proof later_steps_need_more(session, order, outcome.second, first)
      if not order.allows(outcome.reversed()) { break }
      if not session.can_swap(first, outcome.second) { found.push(outcome) }
    }
  }
}

// Returns true for the outcome of a race in which the step that ranks first happens first.
pub fn is_forward(outcome: Outcome) -> Bool { outcome.first.lane < outcome.second.lane }

// Returns each race once, in rank order, as its forward outcome.
pub fn find(session: Session) -> List<Outcome> {
  proved require session.has_schedule(), session.senders_exist()
  claim is_every_race(session, result)
  claim never panics
  claim terminates

  outcomes(session).filter(is_forward)
}

// Two dependent steps race exactly when neither needs the other.
proof fn outcomes_are_unordered(session: Session, order: Order) {
  require order.is_for(session), order.admits_all(session)
  claim every outcome: Outcome {
    is_outcome(session, outcome)
      == (is_dependent(session, outcome)
        and not order.needs(outcome.first, outcome.second)
        and not order.needs(outcome.second, outcome.first))
  } by {
    if is_dependent(session, outcome)
        and not order.needs(outcome.first, outcome.second)
        and not order.needs(outcome.second, outcome.first) {
      allowed_outcome_can_happen(session, order, outcome)
      allowed_outcome_can_happen(session, order, outcome.reversed())
    }
  }
}

pub proof fn races_are_across_lanes(session: Session) {
  claim every outcome: Outcome {
    if is_outcome(session, outcome) {
      outcome.first.lane != outcome.second.lane and is_outcome(session, outcome.reversed())
    }
  }
}
