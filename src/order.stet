// Which steps have to come before which: because of lanes and messages, and of any outcomes that
// have been added, directly or by way of other steps.
import ./session {
  Schedule, Session, Step, advanced, completing_is_legal, has_happened, is_done,
  legal_means_completes, steps_left,
}

part proofs/clocks, proofs/first_schedule

// One step happens before another.
pub data Outcome { first: Step, second: Step }

pub fn Outcome.reversed(self) -> Outcome { Outcome { first: @second, second: @first } }

pub spec fn place(schedule: [Step], step: Step) -> Int {
  claim 0 <= result <= schedule.size and (result < schedule.size) == schedule.has(step)

  schedule.find(step) else schedule.size
}

pub spec fn has_outcome(schedule: [Step], outcome: Outcome) -> Bool {
  place(schedule, outcome.first) < place(schedule, outcome.second)
}

pub spec fn has_outcomes(schedule: [Step], outcomes: [Outcome]) -> Bool {
  every outcome in outcomes { has_outcome(schedule, outcome) }
}

// Swaps never change the order of these two steps.
pub spec fn is_dependent(session: Session, outcome: Outcome) -> Bool {
  session.has_step(outcome.first)
    and session.has_step(outcome.second)
    and not session.are_independent(outcome.first, outcome.second)
}

// Outcomes rank by the step that happens first, then by the other.
pub fn Outcome.ranks_before(self, other: Outcome) -> Bool {
  if @first == other.first {
    ranks_before(@second, other.second)
  } else {
    ranks_before(@first, other.first)
  }
}

fn ranks_before(a: Step, b: Step) -> Bool {
  a.lane < b.lane or (a.lane == b.lane and a.position < b.position)
}

pub spec fn are_ranked(outcomes: [Outcome]) -> Bool {
  every j in 0..outcomes.size {
    every i in 0..j { outcomes[i].ranks_before(outcomes[j]) }
  }
}

// Each step has a vector clock: the least progress that there can be once that step has happened.
pub type Order { clocks: List<List<List<Int>>> }

// The schedule is legal, and has no step before one that it needs.
pub spec fn Order.admits(self, session: Session, schedule: [Step]) -> Bool {
  opaque
  session.is_legal(schedule) and @is_kept_by(schedule)
}

pub spec fn Order.admits_all(self, session: Session) -> Bool {
  every schedule: Schedule {
    @admits(session, schedule.steps) == session.is_legal(schedule.steps)
  }
}

// It admits just those of the earlier order's schedules that have the outcomes.
pub spec fn Order.narrows(self, session: Session, earlier: Order, outcomes: [Outcome]) -> Bool {
  every schedule: Schedule {
    @admits(session, schedule.steps)
      == (earlier.admits(session, schedule.steps) and has_outcomes(schedule.steps, outcomes))
  }
}

pub spec fn Order.implies(self, session: Session, outcomes: [Outcome]) -> Bool {
  every schedule: Schedule {
    if @admits(session, schedule.steps) { has_outcomes(schedule.steps, outcomes) }
  }
}

pub spec fn Order.can_have(self, session: Session, outcomes: [Outcome]) -> Bool {
  any schedule: Schedule {
    @admits(session, schedule.steps) and has_outcomes(schedule.steps, outcomes)
  }
}

// Returns the order that every legal schedule keeps.
pub fn Order.new(session: Session) -> Order {
  proved require session.has_schedule(), session.senders_exist()
  claim result.is_for(session) and result.admits_all(session)
  claim never panics
  claim terminates

  var order = lane_order(session)
  for lane, infos in session.lanes {
    // Going backwards, a message only has to be passed on as far as the next from the same lane.
    for position, info in reverse infos {
      invariant every step: Step {
        if step.lane < lane or (step.lane == lane and step.position >= position) {
          order.has_messages_to(session, step)
        }
      }

      order.add_messages(proof_only(session), Step { lane, position }, info.senders)
    }
  }

  order
}

fn Order.add_messages(edit self, session: ProofOnly<Session>, arrival: Step, senders: [Step]) {
  proved require session.has_schedule(), session.senders_exist(), session.has_step(arrival)
  proved require @is_sound(session), @admits_all(session), senders == session.senders(arrival)
  claim @is_sound(session) and @admits_all(session) and @has_messages_to(session, arrival)
  claim @includes(old self)
  claim never panics
  claim terminates

  for sender in senders {
    message = Outcome { first: sender, second: arrival }
    proof message_is_allowed(session, self, message)
    @add(session, message)
  }
}

fn lane_order(session: Session) -> Order {
  claim result.is_sound(session) and result.admits_all(session)
  claim never panics
  claim terminates

  var clocks = List<List<List<Int>>>()
  for lane, infos in session.lanes {
    invariant clocks.size == lane and every done in 0..lane {
      clocks[done].size == session.lanes[done].size
        and every position, clock in clocks[done] { is_alone(session, clock, done, position) }
    }

    clocks.push(List.filled_by(infos.size, position => {
      List.filled_by(session.lanes.size, other => if other == lane { position + 1 } else { 0 })
    }))
  }

  Order { clocks }
}

// Returns how many steps of a lane have to have happened once this step has.
pub fn Order.needed(self, step: Step, lane: Size) -> Int { @clocks[step.lane][step.position][lane] }

// Returns true if some schedule that keeps this order has the outcome.
pub fn Order.allows(self, outcome: Outcome) -> Bool {
  @needed(outcome.first, outcome.second.lane) <= outcome.second.position
}

// Puts the first step, and all that it needs, before the second and all that need that.
fn Order.add(edit self, session: ProofOnly<Session>, outcome: Outcome) {
  proved require @is_sound(session), is_dependent(session, outcome)
  proved require not @needs(outcome.first, outcome.second)
  claim @is_sound(session) and @includes(old self) and @needs(outcome.second, outcome.first)
  claim @narrows(session, old self, [outcome])
  claim never panics
  claim terminates

  needed = copy @clocks[outcome.first.lane][outcome.first.position]
  for lane in 0..@clocks.size {
    proof lane_is_in_order(session, old self, lane, outcome)
    pass_on(session, edit @clocks[lane], outcome, needed)
  }

  proof passing_on_adds(session, self, old self, outcome)
}

// Raises those of one lane's clocks that have the second step and lack the first. They're adjacent.
fn pass_on(
  session: ProofOnly<Session>,
  edit lane: List<List<Int>>,
  outcome: Outcome,
  needed: [Int],
) {
  proved require session.is_in_range(needed), clocks_only_grow(session, lane, outcome, needed)
  claim is_passed_on(session, lane, old lane, outcome, needed)
  claim never panics
  claim terminates

  start = lane.partition_point(clock => not is_done(clock, outcome.second))
  for position in start..lane.size {
    if is_done(lane[position], outcome.first) { break }
    raise(edit lane[position], needed)
  }
}

fn raise(edit clock: List<Int>, needed: [Int]) {
  proved require clock.size == needed.size
  claim clock.size == needed.size
    and every lane in 0..needed.size { clock[lane] == max((old clock)[lane], needed[lane]) }

  for lane, count in needed { clock[lane] = max(clock[lane], count) }
}

// Adds the outcomes if some schedule that keeps this order has them all, and otherwise adds none.
pub fn Order.add_if_allowed(edit self, session: ProofOnly<Session>, outcomes: [Outcome]) {
  proved require @is_for(session), every outcome in outcomes { is_dependent(session, outcome) }
  claim @is_for(session)
  claim @narrows(session, old self, outcomes)
    or (self == old self and not @can_have(session, outcomes))
  claim never panics
  claim terminates

  proof meaning_of_needs(session, self)
  if not outcomes.all(outcome => @allows(outcome)) { return }

  // Most of a cover's work ends here, without the copy below.
  open = outcomes.filter(outcome => @allows(outcome.reversed()))
  proof the_rest_are_implied(session, self, outcomes, open)
  if open.size <= 1 {
    if open.first() is some(outcome) { @add(session, outcome) }
    return
  }

  var trial = copy self
  for at, outcome in open {
    invariant trial.is_for(session) and trial.narrows(session, self, open[..at])

    proof meaning_of_needs(session, trial)
    if not trial.allows(outcome) { return }
    trial.add(session, outcome)
  }

  self = trial
}

// Returns the first schedule that keeps this order, comparing them step by step.
pub fn Order.first_schedule(self, session: ProofOnly<Session>) -> List<Step> {
  proved require @is_for(session)
  claim @admits(session, result) and session.is_first_of_class(result)
  claim never panics
  claim terminates

  proof first_schedule_is_admitted(session, self)
  var schedule = List<Step>(), progress = List.filled(@clocks.size, 0)
  while @first_ready(session, progress) is some(step) {
    invariant schedule + @ending(session, progress) == @ending(session, session.zeros())
    decreases @ending(session, progress).size

    schedule.push(step)
    progress[step.lane] += 1
  }

  schedule
}

fn Order.first_ready(self, session: ProofOnly<Session>, progress: [Int]) -> Step? {
  proved require @has_shape(session), session.is_in_range(progress)
  claim result == @first_free(session, progress, 0)
  claim never panics
  claim terminates

  for lane, clocks in @clocks {
    position = progress[lane]
    clock = clocks.get(position) else continue
    is_ready = every other in 0..clock.size { other == lane or clock[other] <= progress[other] }
    if is_ready { return Step { lane, position } }
  }

  none
}
