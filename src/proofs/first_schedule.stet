// Why always taking the first step that needs nothing more gives a legal schedule, which keeps the
// order and is the first of its class.
part of order

// The step is the next in its lane, and all the others that it needs have happened.
spec fn Order.is_free(self, session: Session, progress: [Int], step: Step) -> Bool {
  session.has_step(step)
    and progress.get(step.lane) == step.position
    and every lane in 0..progress.size { lane == step.lane or @count(step, lane) <= progress[lane] }
}

// The first free step in this lane or a later one.
spec fn Order.first_free(self, session: Session, progress: [Int], lane: Int) -> Step? {
  claim if result is some(step) { @is_free(session, progress, step) }
  claim every other: Step {
    if other.lane >= lane >= 0 and @is_free(session, progress, other) {
      result is some(step) and step.lane <= other.lane
    }
  }

  decreases max(progress.size - lane, 0)

  if not (0 <= lane < min(progress.size, session.lanes.size)) { return none }
  if 0 <= progress[lane] < session.lanes[lane].size {
    step = Step { lane, position: progress[lane] }
    if @is_free(session, progress, step) { return step }
  }

  @first_free(session, progress, lane + 1)
}

spec fn Order.ending(self, session: Session, progress: [Int]) -> [Step] {
  decreases steps_left(session, progress)

  step = @first_free(session, progress, 0) else return []
  [step] + @ending(session, advanced(progress, step))
}

// Whatever has happened has all that it needs.
spec fn Order.has_needs_met(self, progress: [Int]) -> Bool {
  every step: Step {
    every other: Step {
      if has_happened(progress, step) and @needs(step, other) { has_happened(progress, other) }
    }
  }
}

spec fn is_next(session: Session, progress: [Int], step: Step) -> Bool {
  session.has_step(step) and progress.get(step.lane) == step.position
}

// Of the next steps in the first few lanes, one that needs none of the others.
spec fn Order.least_next(self, session: Session, progress: [Int], lanes: Int) -> Step? {
  if not (0 < lanes <= min(progress.size, session.lanes.size)) { return none }
  least = @least_next(session, progress, lanes - 1)
  if not (0 <= progress[lanes - 1] < session.lanes[lanes - 1].size) { return least }
  step = Step { lane: lanes - 1, position: progress[lanes - 1] }
  if least is some(other) and not @needs(other, step) { least } else { step }
}

proof fn least_next_needs_no_other(
  session: Session,
  order: Order,
  progress: [Int],
  lanes: Int,
  other: Step,
) {
  require order.is_transitive(), order.has_no_circle()
  require session.is_in_range(progress), 0 <= lanes <= progress.size

  spec least = order.least_next(session, progress, lanes)
  claim if least is some(step) { is_next(session, progress, step) and step.lane < lanes }
  claim if other.lane < lanes and is_next(session, progress, other) {
    least is some(step) and (step == other or not order.needs(step, other))
  }

  if lanes > 0 {
    least_next_needs_no_other(session, order, progress, lanes - 1, other)
  }
}

proof fn some_step_is_free(session: Session, order: Order, progress: [Int]) {
  require order.is_sound(session), session.is_in_range(progress)
  require order.first_free(session, progress, 0) is none
  claim session.is_end(progress)

  prove every lane in 0..progress.size { progress[lane] == session.lanes[lane].size } by {
    if order.least_next(session, progress, progress.size) is some(step) {
      prove every each in 0..progress.size {
        each == step.lane or order.count(step, each) <= progress[each]
      } by {
        least_next_needs_no_other(session, order, progress, progress.size, Step {
          lane: each,
          position: progress[each],
        })
      }
    }
  }
}

proof fn leader_passes_only_independent_steps(
  session: Session,
  steps: [Step],
  step: Step,
  other: Step,
) {
  require session.leads(steps, step)
  claim steps.has(step)
  claim if place(steps, other) < place(steps, step) { session.are_independent(other, step) }
  decreases steps.size

  if steps[0] != step {
    leader_passes_only_independent_steps(session, steps[1..], step, other)
  }
}

// What remains of a schedule has no step before one that it needs.
spec fn Order.is_kept_from(self, progress: [Int], rest: [Step]) -> Bool {
  every step: Step {
    every other: Step {
      if @needs(step, other) and not has_happened(progress, other) {
        place(rest, other) <= place(rest, step)
      }
    }
  }
}

// A step that still needs another has a link to it in its way.
proof fn leader_needs_nothing(
  session: Session,
  order: Order,
  progress: [Int],
  rest: [Step],
  step: Step,
  other: Step,
) {
  require order.is_sound(session), order.has_needs_met(progress), order.is_kept_from(progress, rest)
  require session.leads(rest, step)
  claim if order.needs(step, other) { other == step or has_happened(progress, other) }

  if order.needs(step, other) and other != step {
    prove every link: Step {
      if order.is_link(session, step, link, other) { has_happened(progress, other) }
    } by {
      leader_passes_only_independent_steps(session, rest, step, link)
    }
  }
}

proof fn leader_is_free(session: Session, order: Order, progress: [Int], rest: [Step], step: Step) {
  require order.is_sound(session), order.has_needs_met(progress), order.is_kept_from(progress, rest)
  require session.is_in_range(progress),
    session.completes(progress, rest),
    session.leads(rest, step)
  claim order.is_free(session, progress, step)

  completing_is_legal(session, progress, rest)
  leader_passes_only_independent_steps(session, rest, step, step)
  leader_needs_nothing(session, order, progress, rest, step, Step {
    lane: step.lane,
    position: progress[step.lane],
  })

  prove every lane in 0..progress.size {
    lane == step.lane or order.count(step, lane) <= progress[lane]
  } by {
    leader_needs_nothing(session, order, progress, rest, step, Step {
      lane,
      position: progress[lane],
    })
  }
}

proof fn free_step_can_be_taken(session: Session, order: Order, progress: [Int], step: Step) {
  require order.is_for(session), session.is_in_range(progress), order.has_needs_met(progress)
  require order.is_free(session, progress, step)
  claim session.is_ready(progress, step)
  claim session.is_in_range(advanced(progress, step))
    and order.has_needs_met(advanced(progress, step))
}

proof fn free_step_keeps_the_order(
  session: Session,
  order: Order,
  progress: [Int],
  first: Step,
  tail: [Step],
) {
  require order.is_sound(session),
    session.is_in_range(progress),
    order.is_free(session, progress, first)
  require order.is_kept_from(advanced(progress, first), tail)
  claim order.is_kept_from(progress, [first] + tail)
}

proof fn ending_is_right(session: Session, order: Order, progress: [Int]) {
  require order.is_for(session), session.is_in_range(progress), order.has_needs_met(progress)

  spec rest = order.ending(session, progress)
  claim session.completes(progress, rest)
  claim order.is_kept_from(progress, rest)
  claim session.is_first_of_class(rest)

  decreases steps_left(session, progress)

  if order.first_free(session, progress, 0) is some(first) {
    tail = order.ending(session, advanced(progress, first))
    free_step_can_be_taken(session, order, progress, first)
    ending_is_right(session, order, advanced(progress, first))
    free_step_keeps_the_order(session, order, progress, first, tail)

    // A step that swaps could bring to the front is free already, and the first free one was taken.
    prove every step: Step {
      if session.leads(rest, step) { first.lane <= step.lane }
    } by {
      leader_is_free(session, order, progress, rest, step)
    }
  } else {
    some_step_is_free(session, order, progress)
  }
}

proof fn first_schedule_is_admitted(session: Session, order: Order) {
  require order.is_for(session)

  spec schedule = order.ending(session, session.zeros())
  claim order.admits(session, schedule) and session.is_first_of_class(schedule)

  ending_is_right(session, order, session.zeros())
  legal_means_completes(session, schedule)
  prove order.is_kept_by(schedule)
}
