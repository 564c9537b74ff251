// Taking a step that's ready never rules out finishing. So to learn whether a session can finish,
// it's enough to take ready steps until there are none.
part of session

// Each of the steps is ready in its turn.
pub spec fn Session.can_run(self, progress: [Int], steps: [Step]) -> Bool {
  if steps.size == 0 { return true }
  @is_ready(progress, steps[0]) and @can_run(advanced(progress, steps[0]), steps[1..])
}

pub spec fn progress_after(progress: [Int], steps: [Step]) -> [Int] {
  claim result.size == progress.size

  if steps.size == 0 { progress } else { progress_after(advanced(progress, steps[0]), steps[1..]) }
}

pub spec fn Session.is_stopped(self, progress: [Int]) -> Bool {
  every step: Step { not @is_ready(progress, step) }
}

pub proof fn runs_in_turn(session: Session, progress: [Int], first: [Step], second: [Step]) {
  spec middle = progress_after(progress, first)
  claim progress_after(progress, first + second) == progress_after(middle, second)
  claim session.can_run(progress, first + second)
    == (session.can_run(progress, first) and session.can_run(middle, second))
  claim session.completes(progress, first + second)
    == (session.can_run(progress, first) and session.completes(middle, second))

  decreases first.size

  if first.size > 0 {
    runs_in_turn(session, advanced(progress, first[0]), first[1..], second)
  }
}

pub proof fn runs_stay_in_range(session: Session, progress: [Int], run: [Step]) {
  require session.is_in_range(progress), session.can_run(progress, run)
  claim session.is_in_range(progress_after(progress, run))
  decreases run.size

  if run.size > 0 {
    runs_stay_in_range(session, advanced(progress, run[0]), run[1..])
  }
}

pub proof fn ready_step_can_go_first(session: Session, progress: [Int], rest: [Step], step: Step) {
  require session.completes(progress, rest), session.is_ready(progress, step)
  claim session.completes(advanced(progress, step), removed(rest, step))
  decreases rest.size

  if rest.size > 0 and rest[0] != step {
    // The two steps are in different lanes, so taking either leaves the other ready.
    prove session.is_ready(advanced(progress, step), rest[0])
    ready_step_can_go_first(session, advanced(progress, rest[0]), rest[1..], step)
  }
}

// If there's any way to finish, a run only stops at the end.
pub proof fn no_run_gets_stuck(session: Session, progress: [Int], rest: [Step], run: [Step]) {
  require session.completes(progress, rest), session.can_run(progress, run)
  require session.is_stopped(progress_after(progress, run))
  claim session.is_end(progress_after(progress, run))
  decreases run.size

  if run.size > 0 {
    ready_step_can_go_first(session, progress, rest, run[0])
    no_run_gets_stuck(session, advanced(progress, run[0]), removed(rest, run[0]), run[1..])
  }
}

// A run from the start that can't go on is a legal schedule, unless the session has none.
pub proof fn stopped_run_decides(session: Session, run: [Step]) {
  require session.can_run(session.zeros(), run)
  require session.is_stopped(progress_after(session.zeros(), run))
  claim session.is_legal(run) == session.is_end(progress_after(session.zeros(), run))
  claim session.is_legal(run) == session.has_schedule()

  legal_means_completes(session, run)
  runs_in_turn(session, session.zeros(), run, [])
  prove every schedule: Schedule {
    if session.is_legal(schedule.steps) { session.is_legal(run) }
  } by {
    no_run_gets_stuck(session, session.zeros(), schedule.steps, run)
  }
}

pub proof fn beginnings_can_run(session: Session, beginning: [Step]) {
  claim if session.can_begin(beginning) { session.can_run(session.zeros(), beginning) }

  claim if session.is_legal(beginning) { session.can_begin(beginning) }

  prove every whole: Schedule {
    if session.continues(beginning, whole.steps) { session.can_run(session.zeros(), beginning) }
  } by {
    legal_means_completes(session, whole.steps)
    runs_in_turn(session, session.zeros(), beginning, whole.steps[beginning.size..])
  }
}

// The converse: in a session that can finish, whatever can run can be finished.
pub proof fn runs_can_begin(session: Session, run: [Step]) {
  require session.has_schedule(), session.can_run(session.zeros(), run)
  claim session.can_begin(run)

  prove every whole: Schedule {
    if session.is_legal(whole.steps) { session.can_begin(run) }
  } by {
    rest = without(whole.steps, run)
    run_can_go_first(session, session.zeros(), whole.steps, run)
    runs_in_turn(session, session.zeros(), run, rest)
    legal_means_completes(session, run + rest)
  }
}

spec fn without(steps: [Step], run: [Step]) -> [Step] {
  decreases run.size

  if run.size == 0 { steps } else { without(removed(steps, run[0]), run[1..]) }
}

proof fn run_can_go_first(session: Session, progress: [Int], rest: [Step], run: [Step]) {
  require session.completes(progress, rest), session.can_run(progress, run)
  claim session.completes(progress_after(progress, run), without(rest, run))
  decreases run.size

  if run.size > 0 {
    ready_step_can_go_first(session, progress, rest, run[0])
    run_can_go_first(session, advanced(progress, run[0]), removed(rest, run[0]), run[1..])
  }
}

pub spec fn steps_left(session: Session, progress: [Int]) -> Int {
  claim result >= 0

  range_list(0, min(session.lanes.size, progress.size))
    .sum(lane => max(session.lanes[lane].size - progress[lane], 0))
}

pub proof fn a_step_leaves_fewer(session: Session, progress: [Int], step: Step) {
  about steps_left(session, advanced(progress, step))
  claim if session.is_ready(progress, step) {
    steps_left(session, advanced(progress, step)) < steps_left(session, progress)
  }
}
