// Which steps have to come before which: because of lanes and messages, and of any outcomes that
// have been added, directly or by way of other steps.
import ./session { Session, Step, is_done }

// One step happens before another.
pub data Outcome { first: Step, second: Step }

pub fn Outcome.reversed(self) -> Outcome { Outcome { first: @second, second: @first } }

// Outcomes rank by the step that happens first, then by the other.
pub fn Outcome.ranks_before(self, other: Outcome) -> Bool {
  if @first == other.first {
    ranks_before(@second, other.second)
  } else {
    ranks_before(@first, other.first)
  }
}

fn ranks_before(a: Step, b: Step) -> Bool {
  a.lane < b.lane or (a.lane == b.lane and a.position < b.position)
}

// Each step has a vector clock: the least progress that there can be once that step has happened.
pub type Order { clocks: List<List<List<Int>>> }

// Returns the order that every legal schedule keeps.
pub fn Order.new(session: Session) -> Order {
  var order = lane_order(session)
  for lane, infos in session.lanes {
    // Going backwards, a message only has to be passed on as far as the next from the same lane.
    for position, info in reverse infos {
      for sender in info.senders {
        order.add(Outcome { first: sender, second: Step { lane, position } })
      }
    }
  }

  order
}

fn lane_order(session: Session) -> Order {
  var clocks = List<List<List<Int>>>()
  for lane, infos in session.lanes {
    clocks.push(List.filled_by(infos.size, position => {
      List.filled_by(session.lanes.size, other => if other == lane { position + 1 } else { 0 })
    }))
  }

  Order { clocks }
}

// Returns how many steps of a lane have to have happened once this step has.
pub fn Order.needed(self, step: Step, lane: Size) -> Int { @clocks[step.lane][step.position][lane] }

// Returns true if some schedule that keeps this order has the outcome.
pub fn Order.allows(self, outcome: Outcome) -> Bool {
  @needed(outcome.first, outcome.second.lane) <= outcome.second.position
}

// Puts the first step, and all that it needs, before the second and all that need that.
pub fn Order.add(edit self, outcome: Outcome) {
  needed = copy @clocks[outcome.first.lane][outcome.first.position]
  for edit lane in @clocks {
    start = lane.partition_point(clock => not is_done(clock, outcome.second))
    for position in start..lane.size {
      edit clock = lane[position]
      if is_done(clock, outcome.first) { break }
      for other, count in needed { clock[other] = max(clock[other], count) }
    }
  }
}

// Adds the outcomes if some schedule that keeps this order has them all, and otherwise adds none.
pub fn Order.add_if_allowed(edit self, outcomes: [Outcome]) {
  if not outcomes.all(outcome => @allows(outcome)) { return }

  // Most of a cover's work ends here, without the copy below.
  open = outcomes.filter(outcome => @allows(outcome.reversed()))
  if open.size <= 1 {
    if open.first() is some(outcome) { @add(outcome) }
    return
  }

  var trial = copy self
  for outcome in open {
    if not trial.allows(outcome) { return }
    trial.add(outcome)
  }

  self = trial
}

// Returns the first schedule that keeps this order, comparing them step by step.
pub fn Order.first_schedule(self) -> List<Step> {
  var schedule = List<Step>(), progress = List.filled(@clocks.size, 0)
  while @first_ready(progress) is some(step) {
    schedule.push(step)
    progress[step.lane] += 1
  }

  schedule
}

fn Order.first_ready(self, progress: [Int]) -> Step? {
  for lane, clocks in @clocks {
    position = progress[lane]
    clock = clocks.get(position) else continue
    is_ready = every other in 0..clock.size { other == lane or clock[other] <= progress[other] }
    if is_ready { return Step { lane, position } }
  }

  none
}
