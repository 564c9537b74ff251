// What swaps of independent neighbors can and can't change.
part of session

pub proof fn independence_is_mutual(session: Session, a: Step, b: Step) {
  claim session.are_independent(a, b) == session.are_independent(b, a)
  claim if session.are_independent(a, b) { a.lane != b.lane }
}

// The step is in the list, and is independent of all those before it.
pub spec fn Session.leads(self, steps: [Step], step: Step) -> Bool {
  if steps.size == 0 { return false }
  steps[0] == step or (@are_independent(steps[0], step) and @leads(steps[1..], step))
}

// The list without the first copy of a step.
pub spec fn removed(steps: [Step], step: Step) -> [Step] {
  claim result.size == if steps.has(step) { steps.size - 1 } else { steps.size }

  if steps.size == 0 { return [] }
  if steps[0] == step { steps[1..] } else { [steps[0]] + removed(steps[1..], step) }
}

proof fn connected_by(session: Session, from: [Step], positions: [Int]) {
  claim session.are_connected(from, session.after_swaps(from, positions))
}

pub proof fn connected_to_itself(session: Session, steps: [Step]) {
  claim session.are_connected(steps, steps)
}

proof fn connected_by_one_swap(session: Session, steps: [Step], at: Int) {
  claim session.are_connected(steps, session.swapped(steps, at))

  connected_by(session, steps, [at])
}

proof fn swaps_in_turn(session: Session, steps: [Step], first: [Int], second: [Int]) {
  claim session.after_swaps(steps, first + second)
    == session.after_swaps(session.after_swaps(steps, first), second)

  if first.size > 0 {
    swaps_in_turn(session, session.swapped(steps, first[0]), first[1..], second)
  }
}

pub proof fn connections_chain(session: Session, a: [Step], b: [Step], c: [Step]) {
  require session.are_connected(a, b), session.are_connected(b, c)
  claim session.are_connected(a, c)

  prove every first: Swaps {
    every second: Swaps {
      if session.after_swaps(a, first.positions) == b
          and session.after_swaps(b, second.positions) == c {
        session.are_connected(a, c)
      }
    }
  } by {
    swaps_in_turn(session, a, first.positions, second.positions)
  }
}

proof fn swaps_can_be_undone(session: Session, steps: [Step], positions: [Int]) {
  claim session.are_connected(session.after_swaps(steps, positions), steps)
  decreases positions.size

  if positions.size > 0 {
    at = positions[0]
    next = session.swapped(steps, at)

    // A swap undoes itself.
    prove session.swapped(next, at) == steps
    connected_by_one_swap(session, next, at)
    swaps_can_be_undone(session, next, positions[1..])
    connections_chain(session, session.after_swaps(steps, positions), next, steps)
  }
}

pub proof fn connections_reverse(session: Session, a: [Step], b: [Step]) {
  require session.are_connected(a, b)
  claim session.are_connected(b, a)

  prove every swaps: Swaps {
    if session.after_swaps(a, swaps.positions) == b { session.are_connected(b, a) }
  } by {
    swaps_can_be_undone(session, a, swaps.positions)
  }
}

proof fn swaps_behind_a_step(session: Session, first: Step, steps: [Step], positions: [Int]) {
  claim session.are_connected([first] + steps, [first] + session.after_swaps(steps, positions))
  decreases positions.size

  if positions.size > 0 {
    at = positions[0]
    next = session.swapped(steps, at)
    connected_by_one_swap(session, [first] + steps, if at >= 0 { at + 1 } else { at })
    swaps_behind_a_step(session, first, next, positions[1..])
    connections_chain(
      session,
      [first] + steps,
      [first] + next,
      [first] + session.after_swaps(steps, positions),
    )
  }
}

pub proof fn connected_behind_a_step(session: Session, first: Step, a: [Step], b: [Step]) {
  require session.are_connected(a, b)
  claim session.are_connected([first] + a, [first] + b)

  prove every swaps: Swaps {
    if session.after_swaps(a, swaps.positions) == b {
      session.are_connected([first] + a, [first] + b)
    }
  } by {
    swaps_behind_a_step(session, first, a, swaps.positions)
  }
}

pub proof fn leader_moves_to_front(session: Session, steps: [Step], step: Step) {
  require session.leads(steps, step)
  claim session.are_connected(steps, [step] + removed(steps, step))
  claim steps.has(step)

  if steps[0] != step {
    behind = [step] + removed(steps[1..], step)
    leader_moves_to_front(session, steps[1..], step)
    connected_behind_a_step(session, steps[0], steps[1..], behind)
    connected_by_one_swap(session, [steps[0]] + behind, 0)
    connections_chain(session, steps, [steps[0]] + behind, [step] + removed(steps, step))
  }
}

// What two connected lists have in common, as far as one step and one progress can tell.
pub spec fn Session.look_alike(self, a: [Step], b: [Step], progress: [Int], step: Step) -> Bool {
  a.size == b.size
    and @leads(a, step) == @leads(b, step)
    and @completes(progress, a) == @completes(progress, b)
    and @are_connected(removed(a, step), removed(b, step))
}

proof fn independent_steps_commute(
  session: Session,
  a: Step,
  b: Step,
  rest: [Step],
  progress: [Int],
) {
  require session.are_independent(a, b), session.completes(progress, [a, b] + rest)
  claim session.completes(progress, [b, a] + rest)

  // They're in different lanes and neither waits for the other, so `b` was ready all along.
  prove session.is_ready(progress, b)
}

proof fn front_swap_looks_alike(
  session: Session,
  a: Step,
  b: Step,
  rest: [Step],
  progress: [Int],
  step: Step,
) {
  require session.are_independent(a, b)
  claim session.look_alike([a, b] + rest, [b, a] + rest, progress, step)

  independence_is_mutual(session, a, b)
  if session.completes(progress, [a, b] + rest) {
    independent_steps_commute(session, a, b, rest, progress)
  }

  shorter = removed([a, b] + rest, step)
  if step == a or step == b {
    connected_to_itself(session, shorter)
  } else {
    prove shorter == [a, b] + removed(rest, step)
    prove session.swapped(shorter, 0) == removed([b, a] + rest, step)
    connected_by_one_swap(session, shorter, 0)
  }
}

proof fn one_swap_looks_alike(
  session: Session,
  steps: [Step],
  at: Int,
  progress: [Int],
  step: Step,
) {
  claim session.look_alike(steps, session.swapped(steps, at), progress, step)

  if not (0 <= at < steps.size - 1 and session.are_independent(steps[at], steps[at + 1])) {
    connected_to_itself(session, removed(steps, step))
  } else if at == 0 {
    front_swap_looks_alike(session, steps[0], steps[1], steps[2..], progress, step)
  } else {
    tail = session.swapped(steps[1..], at - 1)
    one_swap_looks_alike(session, steps[1..], at - 1, advanced(progress, steps[0]), step)
    connected_by_one_swap(session, steps[1..], at - 1)
    connected_behind_a_step(session, steps[0], removed(steps[1..], step), removed(tail, step))
  }
}

proof fn many_swaps_look_alike(
  session: Session,
  steps: [Step],
  positions: [Int],
  progress: [Int],
  step: Step,
) {
  claim session.look_alike(steps, session.after_swaps(steps, positions), progress, step)
  decreases positions.size

  if positions.size == 0 {
    connected_to_itself(session, removed(steps, step))
  } else {
    next = session.swapped(steps, positions[0])
    last = session.after_swaps(steps, positions)
    one_swap_looks_alike(session, steps, positions[0], progress, step)
    many_swaps_look_alike(session, next, positions[1..], progress, step)
    connections_chain(session, removed(steps, step), removed(next, step), removed(last, step))
  }
}

pub proof fn connected_lists_look_alike(
  session: Session,
  a: [Step],
  b: [Step],
  progress: [Int],
  step: Step,
) {
  require session.are_connected(a, b)
  claim session.look_alike(a, b, progress, step)

  prove every swaps: Swaps {
    if session.after_swaps(a, swaps.positions) == b { session.look_alike(a, b, progress, step) }
  } by {
    many_swaps_look_alike(session, a, swaps.positions, progress, step)
  }
}

// Swaps never turn a legal schedule into an illegal one.
pub proof fn swaps_are_harmless(session: Session, a: [Step], b: [Step]) {
  require session.is_legal(a), session.are_connected(a, b)
  claim session.is_legal(b)

  legal_means_completes(session, a)
  connected_lists_look_alike(session, a, b, session.zeros(), Step { lane: 0, position: 0 })
}

pub proof fn same_beginning_is_ignored(session: Session, beginning: [Step], a: [Step], b: [Step]) {
  claim session.are_connected(beginning + a, beginning + b) == session.are_connected(a, b)
  decreases beginning.size

  if beginning.size > 0 {
    (first, rest) = (beginning[0], beginning[1..])
    same_beginning_is_ignored(session, rest, a, b)
    if session.are_connected(a, b) { connected_behind_a_step(session, first, rest + a, rest + b) }
    if session.are_connected(beginning + a, beginning + b) {
      connected_lists_look_alike(session, beginning + a, beginning + b, [], first)
    }
  }
}

// It has the other's steps and messages, and no independent steps.
pub spec fn Session.is_strict_version_of(self, other: Session) -> Bool {
  every a: Step {
    @has_step(a) == other.has_step(a)
      and @senders(a) == other.senders(a)
      and every b: Step { not @lists(a, b) }
  }
}

proof fn strict_swaps_do_nothing(
  strict: Session,
  session: Session,
  steps: [Step],
  positions: [Int],
) {
  require strict.is_strict_version_of(session)
  claim strict.after_swaps(steps, positions) == steps
  decreases positions.size

  if positions.size > 0 {
    strict_swaps_do_nothing(strict, session, steps, positions[1..])
  }
}

proof fn strict_classes_have_one_schedule(strict: Session, session: Session, a: [Step], b: [Step]) {
  require strict.is_strict_version_of(session)
  claim strict.are_connected(a, b) == (a == b)
  claim strict.is_legal(a) == session.is_legal(a)

  prove every swaps: Swaps { strict.after_swaps(a, swaps.positions) == a } by {
    strict_swaps_do_nothing(strict, session, a, swaps.positions)
  }
}

pub proof fn strict_classes_count_schedules(strict: Session, session: Session, count: Int) {
  require strict.is_strict_version_of(session), strict.has_class_count([], count)
  claim session.has_schedule_count(count)

  prove every picks: Schedules {
    if strict.is_one_of_each_class([], picks.all) { session.is_every_schedule(picks.all) }
  } by {
    strict_picks_are_every_schedule(strict, session, picks.all)
  }
}

proof fn strict_picks_are_every_schedule(strict: Session, session: Session, picks: [[Step]]) {
  require strict.is_strict_version_of(session), strict.is_one_of_each_class([], picks)
  claim session.is_every_schedule(picks)

  prove every pick in picks { session.is_legal(pick) } by {
    strict_classes_have_one_schedule(strict, session, pick, pick)
  }
}
