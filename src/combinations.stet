// Lists the combinations: so many outcomes of races that one legal schedule has together.
import ./order {
  Order, Outcome, allowed_outcome_can_happen, are_ranked, has_outcomes, is_dependent,
  meaning_of_needs,
}
import ./races { is_every_outcome, is_outcome, races_are_across_lanes }
import ./session { Schedule, Session }

part proofs/extending

// Its outcomes are in rank order.
pub type Combination = List<Outcome>

pub spec data Outcomes { all: List<Outcome> }

spec fn can_go_together(session: Session, outcomes: [Outcome]) -> Bool {
  opaque
  any schedule: Schedule {
    session.is_legal(schedule.steps) and has_outcomes(schedule.steps, outcomes)
  }
}

// So many different outcomes of races, which one legal schedule has together.
pub spec fn are_compatible(session: Session, size: Int, outcomes: [Outcome]) -> Bool {
  outcomes.size == size
    and are_ranked(outcomes)
    and (every outcome in outcomes { is_outcome(session, outcome) })
    and can_go_together(session, outcomes)
}

spec fn settles_every_race(session: Session, outcomes: [Outcome]) -> Bool {
  every race: Outcome {
    if is_outcome(session, race) { outcomes.has(race) or outcomes.has(race.reversed()) }
  }
}

pub spec fn is_combination(session: Session, strength: Int, outcomes: [Outcome]) -> Bool {
  opaque

  claim if result { are_compatible(session, outcomes.size, outcomes) }

  are_compatible(session, outcomes.size, outcomes)
    and (outcomes.size == strength
      or (outcomes.size < strength and settles_every_race(session, outcomes)))
}

// Returns every combination, in rank order. With fewer races than the strength, each has an outcome
// of every race.
pub fn all(session: Session, strength: Int) -> List<Combination> {
  proved require session.has_schedule(), session.senders_exist(), strength >= 0
  claim every combination in result { is_combination(session, strength, combination) }
  claim every outcomes: Outcomes {
    if is_combination(session, strength, outcomes.all) { result.has(outcomes.all) }
  }

  claim never panics
  claim terminates

  (order, outcomes) = (Order(session), races.outcomes(session))
  size = min(strength, outcomes.count(races.is_forward))
  var found: List<Combination> = [[]]
  for done in 0..size {
    // Each round makes the lists one outcome longer, and loses no combination's beginning.
    invariant are_beginnings(session, size, done, found)

    found = extended(proof_only(session), order, outcomes, found, proof_only(done), size - done)
  }

  prove every chosen: Outcomes {
    is_combination(session, strength, chosen.all) == are_compatible(session, size, chosen.all)
  } by {
    combination_has_the_size(session, outcomes, strength, chosen.all)
  }

  found
}

// Each has `done` compatible outcomes, and they have the beginning of every combination.
spec fn are_beginnings(session: Session, size: Int, done: Int, found: [[Outcome]]) -> Bool {
  (every start in found { are_compatible(session, done, start) }) and every whole: Outcomes {
    if are_compatible(session, size, whole.all) and 0 <= done <= size {
      found.has(whole.all[..done])
    }
  }
}

fn extended(
  session: ProofOnly<Session>,
  order: Order,
  outcomes: [Outcome],
  starts: [Combination],
  done: ProofOnly<Int>,
  lacking: Int,
) -> List<Combination> {
  proved require order.is_for(session),
    order.admits_all(session),
    is_every_outcome(session, outcomes)
  proved require done >= 0, lacking >= 1, are_beginnings(session, done + lacking, done, starts)
  claim are_beginnings(session, done + lacking, done + 1, result)
  claim never panics
  claim terminates

  var longer = List<Combination>()
  for at, start in starts {
    invariant every whole: Outcomes {
      if are_compatible(session, done + lacking, whole.all)
          and starts[..at].has(whole.all[..done]) {
        longer.has(whole.all[..done + 1])
      }
    }

    longer.append(ways_on(session, order, outcomes, start, lacking))
  }

  longer
}

// Returns the start with each outcome that may come next, in a combination which lacks so many.
fn ways_on(
  session: ProofOnly<Session>,
  base: Order,
  outcomes: [Outcome],
  start: Combination,
  lacking: Int,
) -> List<Combination> {
  proved require base.is_for(session), base.admits_all(session), is_every_outcome(session, outcomes)
  proved require are_compatible(session, start.size, start), lacking >= 1
  claim every each in result { are_compatible(session, start.size + 1, each) }
  claim every whole: Outcomes {
    if are_compatible(session, start.size + lacking, whole.all)
        and whole.all[..start.size] == start {
      result.has(whole.all[..start.size + 1])
    }
  }

  claim never panics
  claim terminates

  var order = copy base
  order.add_if_allowed(session, start)
  allowed = outcomes.filter(outcome => follows(start, outcome) and order.allows(outcome))
  prove are_allowed(session, order, start, allowed)
  end = hopeful_count(session, order, allowed, lacking)
  longer = allowed[..end].map(next => start + [next])
  prove every at in 0..end { are_compatible(session, start.size + 1, longer[at]) } by {
    allowed_outcome_extends(session, order, start, allowed[at])
  }

  prove every whole: Outcomes {
    if are_compatible(session, start.size + lacking, whole.all)
        and whole.all[..start.size] == start {
      longer.has(whole.all[..start.size + 1])
    }
  } by {
    next_is_hopeful(session, order, start, allowed, end, whole.all)
  }

  longer
}

// Returns how many of the allowed outcomes have enough races from there on. Without this cut, a
// strength near the number of races would try every subset of them.
fn hopeful_count(
  session: ProofOnly<Session>,
  order: Order,
  allowed: [Outcome],
  lacking: Int,
) -> Size {
  proved require order.is_for(session),
    lacking >= 1,
    every outcome in allowed { is_dependent(session, outcome) }
  claim result <= allowed.size
  claim allowed[result..].count(outcome => last_chance(order, outcome) == outcome) < lacking
  claim never panics
  claim terminates

  var races_after = 0
  for at, outcome in reverse allowed {
    invariant races_after == allowed[at..].count(each => last_chance(order, each) == each) < lacking

    if is_last_chance(order, outcome) { races_after += 1 }
    if races_after >= lacking { return at + 1 }
  }

  0
}

fn follows(start: [Outcome], outcome: Outcome) -> Bool {
  last = start.last() else return true
  last.ranks_before(outcome)
}

// Returns true unless this outcome's race has another that ranks later, and is still allowed.
fn is_last_chance(order: Order, outcome: Outcome) -> Bool {
  not (races.is_forward(outcome) and order.allows(outcome.reversed()))
}
