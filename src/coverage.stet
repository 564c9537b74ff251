// Says which combinations some runs have tried, and removes those from a list. A run is either a
// done run, which may have stopped early, or one of a cover's picks, which is always whole.
//
// Speed needs two ways to remove them. `untried` takes all the done runs at once. There may be very
// many, and those that are alike or short leave most combinations, so it can't go through the list
// for each. `cross_off` takes a single pick, since the next pick depends on what this one leaves.
// Calling `untried` for each pick would make a cover about 40% slower.
import bitset { BitSet }
import ./combinations { Combination }
import ./order { Outcome, has_outcome, has_outcomes, is_dependent, place }
import ./races { is_outcome }
import ./session { Session, Step }

// The run took both steps of each outcome, in that order. It may have stopped before some others.
pub spec fn has_tried(run: [Step], outcomes: [Outcome]) -> Bool {
  every outcome in outcomes {
    run.has(outcome.first) and run.has(outcome.second) and has_outcome(run, outcome)
  }
}

pub spec fn is_covered(runs: [[Step]], outcomes: [Outcome]) -> Bool {
  any run in runs { has_tried(run, outcomes) }
}

// A run is never credited with an outcome that could still have gone the other way, and a whole one
// is credited with all that it has.
pub proof fn only_what_happened_counts(
  session: Session,
  run: [Step],
  whole: [Step],
  outcomes: [Outcome],
) {
  require session.continues(run, whole),
    every outcome in outcomes { is_dependent(session, outcome) }
  claim if has_tried(run, outcomes) { has_outcomes(whole, outcomes) }
  claim has_tried(whole, outcomes) == has_outcomes(whole, outcomes)
}

// Removes the combinations that a pick has.
pub fn cross_off(edit left: List<Combination>, session: Session, pick: [Step]) {
  proved require session.is_legal(pick)
  proved require every each in left {
    every outcome in each { is_dependent(session, outcome) }
  }

  claim left == (old left).filter(each => not has_tried(pick, each))
  claim never panics
  claim terminates

  places = places_in_pick(session, pick)
  left.retain(combination => not pick_has(session, pick, places, combination))
}

spec fn are_pick_places(session: Session, pick: [Step], places: [[Int]]) -> Bool {
  places.size == session.lanes.size
    and (every lane in 0..places.size { places[lane].size == session.lanes[lane].size })
    and every step: Step {
      if session.has_step(step) { places[step.lane][step.position] == place(pick, step) }
    }
}

// Returns where each step is in the pick, by its lane and position. That's what `Places` would hold
// for this one run, but without its index by run, which would slow a cover by over 5%.
fn places_in_pick(session: Session, pick: [Step]) -> List<List<Int>> {
  proved require session.is_legal(pick)
  claim are_pick_places(session, pick, result)
  claim never panics
  claim terminates

  var places = session.lanes.map(lane => List.filled(lane.size, 0))
  for at, step in pick {
    invariant every each in pick[..at] { places[each.lane][each.position] == place(pick, each) }

    places[step.lane][step.position] = at
  }

  places
}

fn pick_has(session: Session, pick: [Step], places: [List<Int>], outcomes: [Outcome]) -> Bool {
  proved require session.is_legal(pick), are_pick_places(session, pick, places)
  proved require every outcome in outcomes { is_dependent(session, outcome) }
  claim result == has_tried(pick, outcomes)
  claim never panics

  outcomes.all(outcome => {
    (first, second) = (outcome.first, outcome.second)
    places[first.lane][first.position] < places[second.lane][second.position]
  })
}

// Returns the combinations that none of the runs has tried. It treats whole and short runs alike.
pub fn untried(
  take wanted: List<Combination>,
  session: Session,
  runs: [List<Step>],
) -> List<Combination> {
  proved require session.has_schedule(), session.senders_exist()
  proved require every run in runs { session.can_begin(run) }
  proved require every each in wanted {
    every outcome in each { is_outcome(session, outcome) }
  }

  claim result == (old wanted).filter(each => not is_covered(runs, each))
  claim never panics
  claim terminates

  if runs.is_empty() { return wanted }
  if wanted.all(each => each.size == 1) {
    untried_singles(wanted, session, runs)
  } else {
    untried_of_any_size(wanted, session, runs)
  }
}

// Where each step is in each run: by the step's lane, then its position, then the run's index. It's
// `not_taken` if the run stopped before that step.
type Places {
  all: List<List<List<Int>>>,
  session: ProofOnly<Session>,
  runs: ProofOnly<List<List<Step>>>,
}
  claim every run in @runs { @session.can_begin(run) }
  claim are_filled_to(@session, @runs, @all, @runs.size, 0)

const not_taken = -1

// It has the places in the runs before `index`, and those before `at` in that one.
spec fn are_filled_to(
  session: Session,
  runs: [[Step]],
  all: [[[Int]]],
  index: Int,
  at: Int,
) -> Bool {
  all.size == session.lanes.size
    and (every lane, steps in all {
      steps.size == session.lanes[lane].size and every each in steps { each.size == runs.size }
    })
    and every step: Step {
      if session.has_step(step) {
        every i, run in runs {
          all[step.lane][step.position][i]
            == if run.has(step) and (i < index or (i == index and place(run, step) < at)) {
              place(run, step)
            } else {
              not_taken
            }
        }
      }
    }
}

fn Places.new(session: Session, runs: [List<Step>]) -> Places {
  proved require every run in runs { session.can_begin(run) }
  claim identical(result.session, session) and result.runs == runs
  claim never panics
  claim terminates

  var all = session.lanes.map(lane => List.filled(lane.size, List.filled(runs.size, not_taken)))
  for index, run in runs {
    invariant are_filled_to(session, runs, all, index, 0)

    for at, step in run {
      invariant are_filled_to(session, runs, all, index, at)

      all[step.lane][step.position][index] = at
    }
  }

  Places { all, session: proof_only(session), runs: proof_only(runs) }
}

// Returns true if a run that has two steps in these places took both, in this order.
fn is_before(first: Int, second: Int) -> Bool { first != not_taken and first < second }

// At strength 1, a session may have too many outcomes to look for each in every run. But a run that
// took one step before another also took the earlier steps of its lane, so one look settles a lane.
fn untried_singles(
  take wanted: List<Combination>,
  session: Session,
  runs: [List<Step>],
) -> List<Combination> {
  proved require every run in runs { session.can_begin(run) }
  proved require every each in wanted { each.size == 1 and is_outcome(session, each[0]) }
  claim result == (old wanted).filter(each => not is_covered(runs, each))
  claim never panics
  claim terminates

  places = Places(session, runs)
  var left = List<Combination>(), known = Map<(Size, Step), Int>()
  for at, single in take wanted {
    invariant left == (old wanted)[..at].filter(each => not is_covered(runs, each))
    invariant every (lane, step), most in known { is_most_before(runs, lane, step, most) }

    (first, second) = (single[0].first, single[0].second)
    most =
      known.get_or_insert_by((first.lane, second), () => places.most_before(first.lane, second))
    prove single == [Outcome { first, second }]
    if first.position >= most { left.push(single) }
  }

  left
}

// Just this many of the lane's steps, from its first, came before the step in some run.
spec fn is_most_before(runs: [[Step]], lane: Size, second: Step, most: Int) -> Bool {
  every first: Step {
    if first.lane == lane {
      is_covered(runs, [Outcome { first, second }]) == (first.position < most)
    }
  }
}

// Returns the most steps of the lane that any run took before this step.
fn Places.most_before(self, lane: Size, step: Step) -> Int {
  proved require lane < @session.lanes.size, @session.has_step(step)
  claim is_most_before(@runs, lane, step, result)
  claim never panics
  claim terminates

  rivals = @all[lane]
  var most = 0
  for index, at in @all[step.lane][step.position] {
    invariant 0 <= most <= rivals.size and is_most_before(@runs[..index], lane, step, most)

    proof earlier_steps_come_first(self, index, lane, step)
    next = rivals.get(most) else break
    if is_before(next[index], at) {
      most = rivals.partition_point(rival => is_before(rival[index], at))
    }

    prove every i in most..rivals.size { not is_before(rivals[i][index], at) }
  }

  most
}

// Keeps the set of runs that have each outcome, and looks for a run that's in all of a
// combination's sets. Combinations that only differ in their last outcome are neighbors, so they
// share that work.
fn untried_of_any_size(
  take wanted: List<Combination>,
  session: Session,
  runs: [List<Step>],
) -> List<Combination> {
  proved require session.has_schedule(), session.senders_exist()
  proved require runs.size > 0, every run in runs { session.can_begin(run) }
  proved require every each in wanted {
    every outcome in each { is_outcome(session, outcome) }
  }

  claim result == (old wanted).filter(each => not is_covered(runs, each))
  claim never panics
  claim terminates

  places = Places(session, runs)
  var runs_with = Map<Outcome, BitSet>()
  for outcome in races.outcomes(session) { runs_with[outcome] = places.runs_with(outcome) }

  var left = List<Combination>(), start = List<Outcome>()
  var with_start = runs_with_all(runs, runs_with, start)
  for at, combination in take wanted {
    invariant left == (old wanted)[..at].filter(each => not is_covered(runs, each))
    invariant are_runs_with(runs, start, with_start)

    last = combination.last() else continue  // Any run has the empty combination.
    if combination[..combination.size - 1] != start {
      start = combination[..combination.size - 1]
      with_start = runs_with_all(runs, runs_with, start)
    }

    prove every run in runs {
      has_tried(run, combination) == (has_tried(run, start) and has_tried(run, [last]))
    }

    if not with_start.has_any(runs_with[last]) { left.push(combination) }
  }

  left
}

spec fn are_runs_with(runs: [[Step]], outcomes: [Outcome], found: BitSet) -> Bool {
  every index: Int {
    found.has(index) == (0 <= index < runs.size and has_tried(runs[index], outcomes))
  }
}

fn Places.runs_with(self, outcome: Outcome) -> BitSet {
  proved require is_dependent(@session, outcome)
  claim are_runs_with(@runs, [outcome], result)
  claim never panics
  claim terminates

  firsts = @all[outcome.first.lane][outcome.first.position]
  seconds = @all[outcome.second.lane][outcome.second.position]
  var found = BitSet.new()
  for index, first in firsts {
    if is_before(first, seconds[index]) { found.add(index) }
  }

  found
}

fn runs_with_all(
  runs: [List<Step>],
  runs_with: Map<Outcome, BitSet>,
  outcomes: [Outcome],
) -> BitSet {
  proved require every outcome in outcomes { runs_with.has(outcome) }
  proved require every outcome, found in runs_with { are_runs_with(runs, [outcome], found) }
  claim are_runs_with(runs, outcomes, result)
  claim never panics
  claim terminates

  var shared = BitSet.new().complement(runs.size)
  for at, outcome in outcomes {
    invariant are_runs_with(runs, outcomes[..at], shared)

    shared.retain_all(runs_with[outcome])
  }

  shared
}

// In one run, the steps of a lane that came before some step are the lane's first few.
proof fn earlier_steps_come_first(places: Places, index: Int, lane: Size, second: Step) {
  require 0 <= index < places.runs.size, lane < places.all.size, places.session.has_step(second)

  spec run = places.runs[index]
  spec rivals = places.all[lane]
  spec at = places.all[second.lane][second.position][index]
  claim every first: Step {
    if first.lane == lane {
      has_tried(run, [Outcome { first, second }])
        == (first.position < rivals.size and is_before(rivals[first.position][index], at))
    }
  }

  claim every j in 0..rivals.size {
    every i in 0..j {
      if is_before(rivals[j][index], at) { is_before(rivals[i][index], at) }
    }
  } by {
    prove rivals[j][index] == not_taken or run.has(Step { lane, position: j })
    prove rivals[j][index] == not_taken or run.has(Step { lane, position: i })
  }
}
