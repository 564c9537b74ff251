// Why two groups of steps that don't wait for each other can be counted alone.
part of schedules

// The number of ways to finish that begin in one of the first few lanes. A schedule that's already
// finished is one way itself.
spec fn ways_below(session: Session, progress: [Int], lanes: Int) -> Int {
  claim result >= 0
  decreases (steps_left(session, progress), max(lanes, 0))

  if lanes <= 0 {
    return if session.is_end(progress) { 1 } else { 0 }
  }

  lower = ways_below(session, progress, lanes - 1)
  step = ready_in(session, progress, lanes - 1) else return lower
  lower + ways_below(session, advanced(progress, step), session.lanes.size)
}

spec fn ways(session: Session, progress: [Int]) -> Int {
  ways_below(session, progress, session.lanes.size)
}

spec fn ready_in(session: Session, progress: [Int], lane: Int) -> Step? {
  if not (0 <= lane < session.lanes.size and lane < progress.size) { return none }
  if not (0 <= progress[lane] < session.lanes[lane].size) { return none }
  step = Step { lane, position: progress[lane] }
  if session.is_ready(progress, step) { step } else { none }
}

spec fn ways_after(session: Session, progress: [Int], steps: [Step]) -> Int {
  last = steps.last() else return if session.is_end(progress) { 1 } else { 0 }
  ways_after(session, progress, steps[..steps.size - 1]) + ways(session, advanced(progress, last))
}

proof fn ways_add_up(session: Session, progress: [Int], lanes: Int) {
  require 0 <= lanes <= session.lanes.size
  claim ways_below(session, progress, lanes)
    == ways_after(session, progress, session.ready_below(progress, lanes))
  decreases lanes

  if lanes > 0 { ways_add_up(session, progress, lanes - 1) }
}

proof fn same_steps_are_ready(strict: Session, session: Session, progress: [Int], lanes: Int) {
  require strict.is_strict_version_of(session), has_same_lanes(strict, session)
  claim strict.ready_below(progress, lanes) == session.ready_below(progress, lanes)
  decreases max(lanes, 0)

  if lanes > 0 { same_steps_are_ready(strict, session, progress, lanes - 1) }
}

spec fn has_same_lanes(strict: Session, session: Session) -> Bool {
  strict.lanes.size == session.lanes.size
    and every lane in 0..session.lanes.size { strict.lanes[lane].size == session.lanes[lane].size }
}

// If nothing may swap, no step is ever asleep, so the search tree has a path for each way.
proof fn ways_are_strict_paths(strict: Session, session: Session, progress: [Int], few: Int) {
  spec node = Node { progress, asleep: [] }
  spec ready = session.ready_below(progress, session.lanes.size)

  require strict.is_strict_version_of(session), has_same_lanes(strict, session)
  require 0 <= few <= ready.size

  claim moves(strict, node) == ready
  claim paths_before(strict, node, few) == ways_after(session, progress, ready[..few])

  decreases (steps_left(session, progress), few)

  same_steps_are_ready(strict, session, progress, session.lanes.size)
  if few > 0 {
    step = ready[few - 1]
    after = advanced(progress, step)
    asleep = child(strict, node, step).asleep
    prove asleep.size == 0 by {
      if asleep.size > 0 { prove asleep.has(asleep[0]) }
    }

    ways_are_strict_paths(strict, session, progress, few - 1)
    ways_are_strict_paths(
      strict,
      session,
      after,
      session.ready_below(after, session.lanes.size).size,
    )
    ways_add_up(session, after, session.lanes.size)
  }
}

proof fn ways_count_the_schedules(strict: Session, session: Session) {
  require strict.is_strict_version_of(session), has_same_lanes(strict, session)
  claim session.has_schedule_count(ways(session, session.zeros()))

  start = session.zeros()
  ways_are_strict_paths(strict, session, start, session.ready_below(start, session.lanes.size).size)
  ways_add_up(session, start, session.lanes.size)
  strict_paths_count_schedules(strict, session)
}

// The number of ways to merge two lists of these sizes, by which of them goes first.
spec fn merges(a: Int, b: Int) -> Int {
  claim result >= 1
  decreases max(a, 0) + max(b, 0)

  if a <= 0 or b <= 0 { 1 } else { merges(a - 1, b) + merges(a, b - 1) }
}

proof fn merges_are_symmetric(a: Int, b: Int) {
  claim merges(a, b) == merges(b, a)
  decreases max(a, 0) + max(b, 0)

  if a > 0 and b > 0 {
    merges_are_symmetric(a - 1, b)
    merges_are_symmetric(a, b - 1)
  }
}

proof fn merges_grow(a: Int, b: Int) {
  require a >= 0, b >= 0
  claim if b > 0 { merges(a, b) * b == merges(a, b - 1) * (a + b) }
  claim if a > 0 { merges(a, b) * a == merges(a - 1, b) * (a + b) }
  decreases a + b

  if a > 0 and b > 0 {
    merges_grow(a - 1, b)
    merges_grow(a, b - 1)

    // The two lists go first in proportion to their sizes.
    prove merges(a - 1, b) * b == merges(a, b - 1) * a
  }
}

proof fn nothing_is_left_at_the_end(session: Session, progress: [Int]) {
  require session.is_in_range(progress)
  claim (steps_left(session, progress) == 0) == session.is_end(progress)
}

proof fn one_way_at_the_end(session: Session, progress: [Int], lanes: Int) {
  require session.is_end(progress)
  claim ways_below(session, progress, lanes) == 1
  decreases max(lanes, 0)

  if lanes > 0 { one_way_at_the_end(session, progress, lanes - 1) }
}

proof fn groups_multiply(session: Session, whole: [Int], a: [Int], b: [Int]) {
  spec m = steps_left(session, a)
  spec n = steps_left(session, b)

  require are_apart(session, whole, a, b)

  claim ways(session, whole) == merges(m, n) * ways(session, a) * ways(session, b)

  decreases (m + n, session.lanes.size + 1)

  // A group is finished exactly when it has no steps left.
  nothing_is_left_at_the_end(session, a)
  nothing_is_left_at_the_end(session, b)

  // If one group is finished, the whole is the other.
  if m == 0 {
    prove whole == b
    one_way_at_the_end(session, a, session.lanes.size)
  } else if n == 0 {
    prove whole == a
    one_way_at_the_end(session, b, session.lanes.size)
  } else {
    first_step_is_in_a_group(session, whole, a, b, session.lanes.size)
  }
}

proof fn first_step_is_in_a_group(session: Session, whole: [Int], a: [Int], b: [Int], lanes: Int) {
  spec m = steps_left(session, a)
  spec n = steps_left(session, b)

  require are_apart(session, whole, a, b), not session.is_end(a), not session.is_end(b)
  require 0 <= lanes <= session.lanes.size

  claim ways_below(session, whole, lanes)
    == merges(m - 1, n) * ways_below(session, a, lanes) * ways(session, b)
      + merges(m, n - 1) * ways(session, a) * ways_below(session, b, lanes)

  decreases (m + n, lanes)

  if lanes > 0 {
    first_step_is_in_a_group(session, whole, a, b, lanes - 1)
    if ready_in(session, a, lanes - 1) is some(step) {
      groups_stay_apart(session, whole, a, b, step)
      groups_multiply(session, advanced(whole, step), advanced(a, step), b)
      prove ready_in(session, whole, lanes - 1) == step and ready_in(session, b, lanes - 1) is none
    } else if ready_in(session, b, lanes - 1) is some(step) {
      groups_stay_apart(session, whole, b, a, step)
      groups_multiply(session, advanced(whole, step), a, advanced(b, step))
      prove ready_in(session, whole, lanes - 1) == step
    } else {
      prove ready_in(session, whole, lanes - 1) is none
    }
  }
}

proof fn groups_are_smaller(session: Session, whole: [Int], a: [Int], b: [Int]) {
  require are_apart(session, whole, a, b), not session.is_end(a), not session.is_end(b)
  claim steps_left(session, a) < steps_left(session, whole)
  claim steps_left(session, b) < steps_left(session, whole)

  // The groups share out the steps.
  prove steps_left(session, whole) == steps_left(session, a) + steps_left(session, b)

  // Neither of them is empty.
  nothing_is_left_at_the_end(session, a)
  nothing_is_left_at_the_end(session, b)
}
