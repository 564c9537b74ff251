// A session: its steps, which of them have to come first, and which can't affect each other.
import bitset { BitSet }

part proofs/legal, proofs/running, proofs/swaps

// A step is known by its place. A lane is a list of steps that happen in a fixed order: either one
// user's steps, or a single arrival that isn't tied to any user's order.
pub data Step { lane: Size, position: Size }

pub data StepInfo {
  name: Text,
  id: Size,                            // Stands for this step in the others' `independent`.
  senders: List<Step> = [],            // The steps whose messages arrive at this one.
  independent: BitSet = BitSet.new(),  // A pair only needs to be listed at one of its two steps.
}

pub data Session { lanes: List<List<StepInfo>> }

// A legal schedule has every step and no others. It keeps each lane's steps in order, and so has
// none twice. Each message is sent before it arrives.
pub spec fn Session.is_legal(self, schedule: [Step]) -> Bool {
  (every step: Step { schedule.has(step) == @has_step(step) })
    and keeps_lanes_in_order(schedule)
    and every at in 0..schedule.size {
      every sender in @senders(schedule[at]) { schedule[..at].has(sender) }
    }
}

spec fn keeps_lanes_in_order(steps: [Step]) -> Bool {
  every later in 0..steps.size {
    every earlier in 0..later {
      steps[earlier].lane != steps[later].lane or steps[earlier].position < steps[later].position
    }
  }
}

pub spec fn Session.senders(self, step: Step) -> [Step] {
  if @has_step(step) { @lanes[step.lane][step.position].senders } else { [] }
}

pub spec fn Session.senders_exist(self) -> Bool {
  every step: Step {
    every sender in @senders(step) { @has_step(sender) }
  }
}

pub spec fn Session.name_of(self, step: Step) -> [u8]? {
  if @has_step(step) { @lanes[step.lane][step.position].name.bytes } else { none }
}

pub spec fn Session.has_distinct_names(self) -> Bool {
  every a: Step {
    every b: Step {
      if @has_step(a) and @name_of(a) == @name_of(b) { a == b }
    }
  }
}

pub spec fn Session.id_of(self, step: Step) -> Int {
  if @has_step(step) { @lanes[step.lane][step.position].id } else { -1 }
}

pub spec fn Session.lists_id(self, step: Step, id: Int) -> Bool {
  @has_step(step) and @lanes[step.lane][step.position].independent.has(id)
}

pub spec data Schedule { steps: List<Step> }

pub spec fn Session.has_schedule(self) -> Bool {
  opaque
  any schedule: Schedule { @is_legal(schedule.steps) }
}

// The other step sends this one a message, or comes before it in its lane.
spec fn Session.waits_for(self, step: Step, other: Step) -> Bool {
  @senders(step).has(other) or (other.lane == step.lane and other.position < step.position)
}

spec fn Session.is_chain(self, steps: [Step]) -> Bool {
  every at in 1..steps.size { @waits_for(steps[at - 1], steps[at]) }
}

// Two steps are independent if either lists the other, and no lane or message puts them in order.
pub spec fn Session.are_independent(self, a: Step, b: Step) -> Bool {
  opaque
  @has_step(a)
    and @has_step(b)
    and a.lane != b.lane
    and (@lists(a, b) or @lists(b, a))
    and not @senders(a).has(b)
    and not @senders(b).has(a)
}

pub spec fn Session.lists(self, a: Step, b: Step) -> Bool {
  @has_step(a)
    and @has_step(b)
    and @lanes[a.lane][a.position].independent.has(@lanes[b.lane][b.position].id)
}

// Swaps the step at `at` with the next one if they're independent, and otherwise changes nothing.
pub spec fn Session.swapped(self, steps: [Step], at: Int) -> [Step] {
  if 0 <= at < steps.size - 1 and @are_independent(steps[at], steps[at + 1]) {
    steps[..at] + [steps[at + 1], steps[at]] + steps[at + 2..]
  } else {
    steps
  }
}

spec fn Session.after_swaps(self, steps: [Step], positions: [Int]) -> [Step] {
  if positions.size == 0 {
    steps
  } else {
    @after_swaps(@swapped(steps, positions[0]), positions[1..])
  }
}

spec data Swaps { positions: List<Int> }

// Some series of swaps of independent neighbors turns one list into the other.
pub spec fn Session.are_connected(self, from: [Step], to: [Step]) -> Bool {
  opaque
  any swaps: Swaps { @after_swaps(from, swaps.positions) == to }
}

// No swaps could bring a step forward to where one that ranks later is.
pub spec fn Session.is_first_of_class(self, steps: [Step]) -> Bool {
  if steps.size == 0 { return true }
  (every step: Step {
    if @leads(steps, step) { steps[0].lane <= step.lane }
  }) and @is_first_of_class(steps[1..])
}

pub spec fn Session.continues(self, beginning: [Step], schedule: [Step]) -> Bool {
  beginning.is_prefix_of(schedule) and @is_legal(schedule)
}

// Some legal schedule begins with these steps.
pub spec fn Session.can_begin(self, beginning: [Step]) -> Bool {
  opaque
  any whole: Schedule { @continues(beginning, whole.steps) }
}

pub spec data Schedules { all: List<List<Step>> }

// The list has every legal schedule once, and nothing else.
pub spec fn Session.is_every_schedule(self, listed: [[Step]]) -> Bool {
  (every schedule in listed { @is_legal(schedule) })
    and listed.all_distinct(schedule => schedule)
    and every schedule: Schedule {
      if @is_legal(schedule.steps) { listed.has(schedule.steps) }
    }
}

// There are exactly this many legal schedules.
pub spec fn Session.has_schedule_count(self, count: Int) -> Bool {
  opaque
  any listed: Schedules { listed.all.size == count and @is_every_schedule(listed.all) }
}

// Of the legal schedules that have this beginning, the picks have exactly one from each class.
pub spec fn Session.is_one_of_each_class(self, beginning: [Step], picks: [[Step]]) -> Bool {
  (every pick in picks { @continues(beginning, pick) })
    and (every j in 0..picks.size {
      every i in 0..j { not @are_connected(picks[i], picks[j]) }
    })
    and every whole: Schedule {
      if @continues(beginning, whole.steps) {
        any pick in picks { @are_connected(whole.steps, pick) }
      }
    }
}

// Exactly this many classes have a schedule with this beginning.
pub spec fn Session.has_class_count(self, beginning: [Step], count: Int) -> Bool {
  opaque
  any picks: Schedules {
    picks.all.size == count and @is_one_of_each_class(beginning, picks.all)
  }
}

pub fn Session.has_step(self, step: Step) -> Bool {
  step.lane < @lanes.size and step.position < @lanes[step.lane].size
}

pub fn Session.info(self, step: Step) -> read StepInfo {
  require @has_step(step)

  @lanes[step.lane][step.position]
}

// The sum is wide so that it's proved not to overflow.
pub fn Session.step_count(self) -> i128 { @lanes.sum(lane => i128(lane.size)) }

// Returns true if the two steps may trade places when they're neighbors. A pair that's declared
// independent still can't if that would reorder a user's steps or deliver a message early.
pub fn Session.can_swap(self, a: Step, b: Step) -> Bool {
  claim result == @are_independent(a, b)

  if a.lane == b.lane or not @has_step(a) or not @has_step(b) { return false }
  first = @info(a)
  second = @info(b)
  is_declared = first.independent.has(second.id) or second.independent.has(first.id)
  is_declared and not first.senders.has(b) and not second.senders.has(a)
}

pub spec fn Session.without_independence(self) -> Session {
  claim result.is_strict_version_of(self)

  Session {
    lanes: @lanes.map(lane => lane.map(step => StepInfo {
      name: step.name,
      id: step.id,
      senders: step.senders,
    })),
  }
}

// Returns the progress before any step. Progress is how many steps of each lane have happened.
pub fn Session.no_progress(self) -> List<Int> {
  claim result == @zeros()

  List.filled(@lanes.size, 0)
}

pub fn is_done(progress: [Int], step: Step) -> Bool {
  step.lane < progress.size and step.position < progress[step.lane]
}

pub fn Session.is_finished(self, progress: [Int]) -> Bool {
  require progress.size == @lanes.size
  claim result == @is_end(progress)

  every lane in 0..@lanes.size { progress[lane] == @lanes[lane].size }
}

// Returns the lane's first step that hasn't happened, or none if they all have.
pub fn Session.next_step(self, progress: [Int], lane: Size) -> Step? {
  position = progress[lane]
  if position < @lanes[lane].size { Step { lane, position } } else { none }
}

// Returns a step that has to send a message before this one can happen, and hasn't yet.
pub fn Session.missing_sender(self, progress: [Int], step: Step) -> Step? {
  claim (result is none) == every sender in @senders(step) { has_happened(progress, sender) }
  claim if result is some(sender) {
    @senders(step).has(sender) and not has_happened(progress, sender)
  }

  for sender in @info(step).senders {
    if not is_done(progress, sender) { return sender }
  }

  none
}

// Returns the steps that could happen next, in the order of their lanes.
pub fn Session.ready_steps(self, progress: [Int]) -> List<Step> {
  proved require @is_in_range(progress)
  claim result == @ready_below(progress, @lanes.size)
  claim never panics
  claim terminates

  var ready = List<Step>()
  for lane in 0..@lanes.size {
    step = @next_step(progress, lane) else continue
    if @missing_sender(progress, step) is none { ready.push(step) }
  }

  ready
}

// Why a list of steps isn't a schedule. `at` is the position of the first step that's wrong.
pub type Violation =
  | unknown(at: Size)
  | repeated(at: Size)
  | out_of_order(at: Size, skipped: Step)
  | unsent(at: Size, sender: Step)
  | unfinished

// The violation points at one of the steps, and any other step that it names exists.
pub spec fn Session.is_broken_by(self, steps: [Step], violation: Violation) -> Bool {
  match violation {
    :unknown(at) => at < steps.size and not @has_step(steps[at])
    :repeated(at) => at < steps.size and steps[..at].has(steps[at])
    :out_of_order(at, skipped) => at < steps.size
      and @has_step(skipped)
      and skipped.lane == steps[at].lane
      and skipped.position < steps[at].position
      and not steps[..at].has(skipped)
    :unsent(at, sender) =>
      at < steps.size and @senders(steps[at]).has(sender) and not steps[..at].has(sender)
    :unfinished => not @is_legal(steps)
  }
}

// Returns the progress after these steps. Fails unless they could happen in this order.
pub fn Session.replay(self, steps: [Step]) -> List<Int> {
  claim @is_legal(steps) == (succeeds and @is_end(result))
  claim succeeds == @can_run(@zeros(), steps)
  claim if fails violation { @is_broken_by(steps, violation) }
  claim if succeeds { result == progress_after(@zeros(), steps) }

  proof legal_means_completes(self, steps)
  var progress = @no_progress()
  for at, step in steps {
    invariant @is_legal(steps) == @completes(progress, steps[at..])
    invariant @is_in_range(progress)
      and every each: Step { has_happened(progress, each) == steps[..at].has(each) }
    invariant @can_run(@zeros(), steps) == @can_run(progress, steps[at..])
    invariant progress_after(@zeros(), steps) == progress_after(progress, steps[at..])

    if not @has_step(step) { fail Violation.unknown(at) }
    next = Step { lane: step.lane, position: progress[step.lane] }
    if step.position < next.position { fail Violation.repeated(at) }
    if step.position > next.position { fail Violation.out_of_order(at, next) }
    if @missing_sender(progress, step) is some(sender) { fail Violation.unsent(at, sender) }
    progress[step.lane] += 1
  }

  progress
}

// Takes ready steps until there are none, and returns them in that order.
pub fn Session.run_on(self, edit progress: List<Int>) -> List<Step> {
  proved require @is_in_range(progress)
  claim never panics
  claim terminates
  claim @can_run(old progress, result) and progress == progress_after(old progress, result)
  claim @is_stopped(progress)

  var taken = List<Step>()
  loop {
    invariant @can_run(old progress, taken) and progress == progress_after(old progress, taken)
    decreases steps_left(self, progress)

    proof runs_stay_in_range(self, old progress, taken)
    ready = @ready_steps(progress)
    if ready.is_empty() { return taken }
    spec start = progress
    for at, step in ready {
      invariant @can_run(start, ready[..at]) and progress == progress_after(start, ready[..at])
      invariant every later in at..ready.size { @is_ready(progress, ready[later]) }
      invariant steps_left(self, progress) <= steps_left(self, start) - at

      proof runs_in_turn(self, start, ready[..at], [step])
      prove ready[..at + 1] == ready[..at] + [step]
      progress[step.lane] += 1
    }

    proof runs_in_turn(self, old progress, taken, ready)
    taken.append(ready)
  }
}

// Returns steps that each wait for the next, while the last waits for the first. That's none if
// the session can run to its end.
pub fn Session.deadlock(self) -> List<Step>? {
  proved require @senders_exist()
  claim never panics
  claim terminates
  claim (result is none) == @has_schedule()
  claim if result is some(circle) {
    (every step in circle { @has_step(step) })
      and circle.size > 0
      and @is_chain(circle + [circle[0]])
  }

  var progress = @no_progress()
  _run = @run_on(edit progress)
  proof stopped_run_decides(self, _run)
  prove @is_in_range(progress) by { runs_stay_in_range(self, @zeros(), _run) }

  var stuck_lane: Size? = none
  for lane in reverse 0..@lanes.size {
    invariant (stuck_lane is none)
      == every later in lane..@lanes.size { progress[later] == @lanes[later].size }
    invariant if stuck_lane is some(stuck) {
      stuck < @lanes.size and progress[stuck] < @lanes[stuck].size
    }

    if @next_step(progress, lane) is not none { stuck_lane = lane }
  }

  // Every unfinished lane waits for a message from an unfinished lane, so this walk comes round.
  var lane = try stuck_lane, walk = List<Step>()
  spec var is_seen = range_list(0, @lanes.size).map(_ => false)
  loop {
    invariant lane < @lanes.size and @is_chain(walk + [Step { lane, position: progress[lane] }])
    invariant progress[lane] < @lanes[lane].size and every step in walk { @has_step(step) }
    invariant is_seen.size == @lanes.size and every each in 0..@lanes.size {
      if is_seen[each] { walk.has(Step { lane: each, position: progress[each] }) }
    }

    decreases is_seen.count(seen => not seen)

    step = @next_step(progress, lane) else panic("a lane that owes a message isn't finished")
    if walk.find(step) is some(start) { return copy walk[start..] }
    walk.push(step)
    spec is_seen = is_seen.with_item_at(lane, true)
    prove not @is_ready(progress, step)
    sender = @missing_sender(progress, step) else panic("a step that isn't ready lacks a message")
    if sender.position != progress[sender.lane] { walk.push(sender) }
    lane = sender.lane
  }
}

pub fn Session.names(self, steps: [Step]) -> List<Str> { steps.map(step => @info(step).name[..]) }
