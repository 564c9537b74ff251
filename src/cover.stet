// Picks a few classes that between them have every combination.
//
// It never counts or numbers the classes, so it works on sessions that are too wide for that. All
// of a class's schedules have the same outcomes, and classes are numbered by their first schedules.
// So the first schedule that has some outcomes stands for the lowest-numbered class that has them.
import ./classes { first_of_class_represents_it, is_representative }
import ./combinations { Combination, Outcomes, is_combination, is_group }
import ./done_runs { has_tried, is_covered }
import ./order { Order, Outcome, has_outcome, has_outcomes, is_dependent, place }
import ./session { Session, Step }

// A run is never credited with an outcome that could still have gone the other way, and a whole one
// is credited with all that it has.
pub proof fn only_what_happened_counts(
  session: Session,
  run: [Step],
  whole: [Step],
  outcomes: [Outcome],
) {
  require session.continues(run, whole),
    every outcome in outcomes { is_dependent(session, outcome) }
  claim if has_tried(run, outcomes) { has_outcomes(whole, outcomes) }
  claim has_tried(whole, outcomes) == has_outcomes(whole, outcomes)
}

// The pick has a combination that none of the earlier runs has.
spec fn is_needed(session: Session, strength: Int, earlier: [[Step]], pick: [Step]) -> Bool {
  opaque
  any new: Outcomes {
    is_combination(session, strength, new.all)
      and has_outcomes(pick, new.all)
      and not is_covered(earlier, new.all)
  }
}

// Every combination is in a done run or a pick, and each pick adds one.
pub spec fn is_cover(session: Session, strength: Int, done: [[Step]], picked: [[Step]]) -> Bool {
  (every outcomes: Outcomes {
    if is_combination(session, strength, outcomes.all) { is_covered(done + picked, outcomes.all) }
  }) and every at, pick in picked { is_needed(session, strength, done + picked[..at], pick) }
}

// The list has just the combinations that none of the runs has.
spec fn is_left(session: Session, strength: Int, runs: [[Step]], left: [[Outcome]]) -> Bool {
  (every each in left {
    is_combination(session, strength, each) and not is_covered(runs, each)
  })
    and every outcomes: Outcomes {
      if is_combination(session, strength, outcomes.all) {
        is_covered(runs, outcomes.all) or left.has(outcomes.all)
      }
    }
}

// Returns the representatives of the classes, in the order picked. The done runs count as earlier
// picks, but one that stopped early only counts as far as it got.
pub fn picks(session: Session, strength: Int, done: [List<Step>]) -> List<List<Step>> {
  proved require session.has_schedule(), session.senders_exist(), strength >= 0
  proved require every run in done { session.can_begin(run) }
  claim is_cover(session, strength, done, result)
  claim every pick in result { is_representative(session, pick) }
  claim never panics
  claim terminates

  var left = done_runs.untried(combinations.all(session, strength), session, done)
  base = Order(session)
  var picked = List<List<Step>>()
  while not left.is_empty() {
    invariant is_left(session, strength, done + picked, left)
    invariant every at, each in picked { is_needed(session, strength, done + picked[..at], each) }
    decreases left.size

    pick = next_pick(proof_only(session), base, left)

    // The first combination is always kept, so each pick is needed, and leaves fewer.
    prove has_outcomes(pick, left[0])
    cross_off(edit left, session, pick)
    picked.push(pick)
  }

  picked
}

// Keeps each combination that can go with those kept so far, and returns the first schedule that
// has them all.
fn next_pick(session: ProofOnly<Session>, base: Order, left: [Combination]) -> List<Step> {
  proved require base.is_for(session), base.admits_all(session), left.size > 0
  proved require every each in left { is_group(session, each.size, each) }
  claim is_representative(session, result)
  claim has_outcomes(result, left[0])
  claim never panics
  claim terminates

  var kept = copy base
  for at, combination in left {
    invariant if at == 0 { kept == base } else { kept.implies(session, left[0]) }

    kept.add_if_allowed(session, combination)
  }

  pick = kept.first_schedule(session)
  proof first_of_class_represents_it(session, pick)
  pick
}

// Removes the combinations that a run has tried.
fn cross_off(edit left: List<Combination>, session: Session, run: [Step]) {
  proved require session.can_begin(run)
  proved require every each in left {
    every outcome in each { is_dependent(session, outcome) }
  }

  claim left == (old left).filter(each => not has_tried(run, each))
  claim never panics
  claim terminates

  places = places_in(session, run)
  left.retain(combination => not is_in(session, run, places, combination))
}

fn is_in(session: Session, run: [Step], places: [List<Int>], outcomes: [Outcome]) -> Bool {
  proved require are_places(session, run, places)
  proved require every outcome in outcomes { is_dependent(session, outcome) }
  claim result == has_tried(run, outcomes)
  claim never panics

  outcomes.all(outcome => {
    (first, second) = (outcome.first, outcome.second)
    places[first.lane][first.position] < places[second.lane][second.position] < run.size
  })
}

// Returns where each step is in the run, by its lane and position. A step that the run didn't reach
// is put just past its end.
fn places_in(session: Session, run: [Step]) -> List<List<Int>> {
  proved require session.can_begin(run)
  claim are_places(session, run, result)
  claim never panics
  claim terminates

  var places = session.lanes.map(lane => List.filled(lane.size, run.size))
  for at, step in run {
    invariant every each: Step {
      if session.has_step(each) {
        places[each.lane][each.position]
          == if place(run, each) < at { place(run, each) } else { run.size }
      }
    }

    places[step.lane][step.position] = at
  }

  places
}

spec fn are_places(session: Session, steps: [Step], places: [[Int]]) -> Bool {
  places.size == session.lanes.size
    and (every lane in 0..places.size { places[lane].size == session.lanes[lane].size })
    and every step: Step {
      if session.has_step(step) { places[step.lane][step.position] == place(steps, step) }
    }
}
