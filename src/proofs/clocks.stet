// What the clocks mean, and why adding an outcome rules out just the schedules that lack it.
part of order

pub spec fn Order.count(self, step: Step, lane: Int) -> Int {
  if step.lane < @clocks.size
      and step.position < @clocks[step.lane].size
      and 0 <= lane < @clocks[step.lane][step.position].size {
    @clocks[step.lane][step.position][lane]
  } else {
    0
  }
}

// The other step is this one, or has to come before it.
pub spec fn Order.needs(self, step: Step, other: Step) -> Bool {
  other.position < @count(step, other.lane)
}

// It has a clock for each step, which counts each lane's steps.
pub spec fn Order.has_shape(self, session: Session) -> Bool {
  @clocks.size == session.lanes.size and every lane in 0..@clocks.size {
    @clocks[lane].size == session.lanes[lane].size
      and every clock in @clocks[lane] { session.is_in_range(clock) }
  }
}

spec fn Order.is_reflexive(self, session: Session) -> Bool {
  every step: Step {
    if session.has_step(step) { @needs(step, step) }
  }
}

spec fn Order.is_transitive(self) -> Bool {
  opaque
  every a: Step {
    every b: Step {
      every c: Step {
        if @needs(a, b) and @needs(b, c) { @needs(a, c) }
      }
    }
  }
}

spec fn Order.has_no_circle(self) -> Bool {
  opaque
  every a: Step {
    every b: Step {
      if @needs(a, b) and @needs(b, a) { a == b }
    }
  }
}

// The step needs the other by way of one that it can't swap with.
spec fn Order.is_link(self, session: Session, step: Step, link: Step, other: Step) -> Bool {
  link != step
    and @needs(step, link)
    and @needs(link, other)
    and not session.are_independent(link, step)
}

spec fn Order.is_linked(self, session: Session, step: Step, other: Step) -> Bool {
  opaque
  any link: Step { @is_link(session, step, link, other) }
}

spec fn Order.has_links(self, session: Session) -> Bool {
  opaque
  every step: Step {
    every other: Step {
      if step != other and @needs(step, other) { @is_linked(session, step, other) }
    }
  }
}

pub spec fn Order.is_sound(self, session: Session) -> Bool {
  opaque

  claim if result { @has_shape(session) }

  @has_shape(session)
    and @is_reflexive(session)
    and @is_transitive()
    and @has_no_circle()
    and @has_links(session)
}

spec fn Order.has_messages_to(self, session: Session, step: Step) -> Bool {
  every sender in session.senders(step) { sender != step and @needs(step, sender) }
}

spec fn Order.has_messages(self, session: Session) -> Bool {
  every step: Step { @has_messages_to(session, step) }
}

spec fn Order.includes(self, earlier: Order) -> Bool {
  every step: Step {
    every other: Step {
      if earlier.needs(step, other) { @needs(step, other) }
    }
  }
}

// All that the functions on an order rely on.
pub spec fn Order.is_for(self, session: Session) -> Bool {
  opaque

  claim if result { @has_shape(session) }

  @is_sound(session) and @has_messages(session)
}

spec fn Order.is_kept_by(self, schedule: [Step]) -> Bool {
  opaque
  every step: Step {
    every other: Step {
      if @needs(step, other) { place(schedule, other) <= place(schedule, step) }
    }
  }
}

// This is the earlier order with the outcome added.
spec fn Order.adds(self, earlier: Order, outcome: Outcome) -> Bool {
  opaque
  every step: Step {
    every other: Step {
      @needs(step, other)
        == (earlier.needs(step, other)
          or (earlier.needs(step, outcome.second) and earlier.needs(outcome.first, other)))
    }
  }
}

proof fn needs_chain(order: Order, a: Step, b: Step, c: Step) {
  require order.is_transitive()
  claim if order.needs(a, b) and order.needs(b, c) { order.needs(a, c) }
}

proof fn need_is_linked(session: Session, order: Order, step: Step, other: Step) {
  require order.has_links(session), step != other, order.needs(step, other)
  claim order.is_linked(session, step, other)
}

proof fn old_link_serves(
  session: Session,
  order: Order,
  earlier: Order,
  outcome: Outcome,
  step: Step,
  middle: Step,
  other: Step,
) {
  require order.adds(earlier, outcome), order.is_transitive()
  require earlier.is_linked(session, step, middle), order.needs(middle, other)
  claim order.is_linked(session, step, other)
}

proof fn adding_is_sound(session: Session, order: Order, earlier: Order, outcome: Outcome) {
  require order.adds(earlier, outcome), order.has_shape(session), earlier.is_sound(session)
  require is_dependent(session, outcome), not earlier.needs(outcome.first, outcome.second)
  claim order.is_sound(session)

  prove every step: Step {
    if session.has_step(step) { order.needs(step, step) }
  }

  prove every step: Step {
    every other: Step {
      if step != other and order.needs(step, other) { order.is_linked(session, step, other) }
    }
  } by {
    if earlier.needs(step, other) {
      need_is_linked(session, earlier, step, other)
      old_link_serves(session, order, earlier, outcome, step, other, other)
    }
  }
}

// A schedule that the order admits has each step after all the others that it needs.
pub proof fn meaning_of_needs(session: Session, order: Order) {
  claim every schedule: Schedule {
    every outcome: Outcome {
      if order.admits(session, schedule.steps) and has_outcome(schedule.steps, outcome) {
        not order.needs(outcome.first, outcome.second)
      }
    }
  }
}

proof fn the_rest_are_implied(session: Session, order: Order, all: [Outcome], open: [Outcome]) {
  require every outcome in all {
    is_dependent(session, outcome)
      and not order.needs(outcome.first, outcome.second)
      and (open.has(outcome) or order.needs(outcome.second, outcome.first))
  }

  require every outcome in open { all.has(outcome) }
  claim every schedule: Schedule {
    if order.admits(session, schedule.steps) {
      has_outcomes(schedule.steps, all) == has_outcomes(schedule.steps, open)
    }
  }
}

proof fn message_is_allowed(session: Session, order: Order, message: Outcome) {
  require session.has_schedule(), session.senders_exist(), order.admits_all(session)
  require session.senders(message.second).has(message.first)
  claim is_dependent(session, message) and not order.needs(message.first, message.second)
  claim every schedule: Schedule {
    if session.is_legal(schedule.steps) { has_outcome(schedule.steps, message) }
  }
}

// The clock of a step that only needs those before it in its lane.
spec fn is_alone(session: Session, clock: [Int], lane: Int, position: Int) -> Bool {
  clock.size == session.lanes.size and every other in 0..clock.size {
    clock[other] == if other == lane { position + 1 } else { 0 }
  }
}

spec fn is_raised(
  session: Session,
  clock: [Int],
  earlier: [Int],
  outcome: Outcome,
  needed: [Int],
) -> Bool {
  session.is_in_range(clock) and every step: Step {
    has_happened(clock, step)
      == (has_happened(earlier, step)
        or (has_happened(earlier, outcome.second) and has_happened(needed, step)))
  }
}

spec fn is_passed_on(
  session: Session,
  lane: [[Int]],
  earlier: [[Int]],
  outcome: Outcome,
  needed: [Int],
) -> Bool {
  lane.size == earlier.size
    and every at in 0..lane.size { is_raised(session, lane[at], earlier[at], outcome, needed) }
}

// Once one of a lane's clocks has either step, so do the later ones. With the first step, a clock
// has all that it needs.
spec fn clocks_only_grow(session: Session, lane: [[Int]], outcome: Outcome, needed: [Int]) -> Bool {
  (every clock in lane { session.is_in_range(clock) }) and every j in 0..lane.size {
    every i in 0..=j {
      (not has_happened(lane[i], outcome.second) or has_happened(lane[j], outcome.second))
        and (not has_happened(lane[i], outcome.first) or every step: Step {
          if has_happened(needed, step) { has_happened(lane[j], step) }
        })
    }
  }
}

spec fn Order.clock(self, step: Step) -> [Int] {
  claim every other: Step { has_happened(result, other) == @needs(step, other) }

  if step.lane < @clocks.size and step.position < @clocks[step.lane].size {
    @clocks[step.lane][step.position]
  } else {
    []
  }
}

// What a step needs, so do those after it in its lane.
pub proof fn later_steps_need_more(session: Session, order: Order, step: Step, other: Step) {
  require order.is_sound(session)
  claim every later: Step {
    if order.needs(step, other)
        and session.has_step(later)
        and later.lane == step.lane
        and later.position >= step.position {
      order.needs(later, other)
    }
  }
}

proof fn lane_is_in_order(session: Session, order: Order, lane: Size, outcome: Outcome) {
  require order.is_sound(session), lane < order.clocks.size
  claim clocks_only_grow(session, order.clocks[lane], outcome, order.clock(outcome.first))

  clocks = order.clocks[lane]
  prove every j in 0..clocks.size {
    every i in 0..=j {
      (not has_happened(clocks[i], outcome.second) or has_happened(clocks[j], outcome.second))
        and (not has_happened(clocks[i], outcome.first) or every step: Step {
          if has_happened(order.clock(outcome.first), step) { has_happened(clocks[j], step) }
        })
    }
  } by {
    (early, late) = (Step { lane, position: i }, Step { lane, position: j })
    later_steps_need_more(session, order, early, outcome.first)
    later_steps_need_more(session, order, early, outcome.second)
    prove clocks[i] == order.clock(early) and clocks[j] == order.clock(late)
    prove every step: Step {
      if order.needs(early, outcome.first) and order.needs(outcome.first, step) {
        order.needs(late, step)
      }
    } by {
      needs_chain(order, late, outcome.first, step)
    }
  }
}

proof fn passing_on_adds(session: Session, order: Order, earlier: Order, outcome: Outcome) {
  require earlier.is_sound(session), is_dependent(session, outcome)
  require not earlier.needs(outcome.first, outcome.second), order.clocks.size == earlier.clocks.size
  require every lane in 0..order.clocks.size {
    is_passed_on(
      session,
      order.clocks[lane],
      earlier.clocks[lane],
      outcome,
      earlier.clock(outcome.first),
    )
  }

  claim order.is_sound(session) and order.includes(earlier)
  claim order.needs(outcome.second, outcome.first) and order.narrows(session, earlier, [outcome])

  adding_is_sound(session, order, earlier, outcome)
  prove every schedule: Schedule {
    order.admits(session, schedule.steps)
      == (earlier.admits(session, schedule.steps) and has_outcomes(schedule.steps, [outcome]))
  }
}

// The order with an outcome added, as proofs see it.
spec fn Order.with_outcome(self, outcome: Outcome) -> Order {
  Order {
    clocks: @clocks.map(lane => lane.map(clock => raised(clock, outcome, @clock(outcome.first)))),
  }
}

spec fn raised(clock: [Int], outcome: Outcome, needed: [Int]) -> [Int] {
  if not has_happened(clock, outcome.second) { return clock }
  range_list(0, clock.size).map(lane => max(clock[lane], needed.get(lane) else 0))
}

// Whatever the order doesn't rule out is in some schedule that it admits.
pub proof fn allowed_outcome_can_happen(session: Session, order: Order, outcome: Outcome) {
  require order.is_for(session), is_dependent(session, outcome)
  require not order.needs(outcome.first, outcome.second)
  claim order.can_have(session, [outcome])

  narrower = order.with_outcome(outcome)
  passing_on_adds(session, narrower, order, outcome)
  first_schedule_is_admitted(session, narrower)
}
