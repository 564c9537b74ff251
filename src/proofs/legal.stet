// The code judges a schedule a step at a time. This shows that doing so agrees with `is_legal`.
part of session

pub spec fn Session.zeros(self) -> [Int] {
  claim result.size == @lanes.size and every count in result { count == 0 }

  range_list(0, @lanes.size).map(_ => 0)
}

pub spec fn has_happened(progress: [Int], step: Step) -> Bool {
  step.lane < progress.size and step.position < progress[step.lane]
}

pub spec fn advanced(progress: [Int], step: Step) -> [Int] {
  if step.lane < progress.size {
    progress.with_item_at(step.lane, step.position + 1)
  } else {
    progress
  }
}

pub spec fn Session.is_end(self, progress: [Int]) -> Bool {
  progress.size == @lanes.size
    and every lane in 0..@lanes.size { progress[lane] == @lanes[lane].size }
}

pub spec fn Session.is_ready(self, progress: [Int], step: Step) -> Bool {
  @has_step(step)
    and progress.get(step.lane) == step.position
    and every sender in @senders(step) { has_happened(progress, sender) }
}

// The ready steps of the first few lanes.
pub spec fn Session.ready_below(self, progress: [Int], lanes: Int) -> [Step] {
  claim every step: Step {
    result.has(step) == (step.lane < lanes and @is_ready(progress, step))
  }

  claim every j in 0..result.size {
    every i in 0..j { result[i].lane < result[j].lane }
  }

  if lanes <= 0 { return [] }
  lower = @ready_below(progress, lanes - 1)
  if lanes > @lanes.size or lanes > progress.size { return lower }
  if not (0 <= progress[lanes - 1] < @lanes[lanes - 1].size) { return lower }
  step = Step { lane: lanes - 1, position: progress[lanes - 1] }
  if @is_ready(progress, step) { lower + [step] } else { lower }
}

// Each of the remaining steps is ready in its turn, and then the session is over.
pub spec fn Session.completes(self, progress: [Int], rest: [Step]) -> Bool {
  if rest.size == 0 { return @is_end(progress) }
  @is_ready(progress, rest[0]) and @completes(advanced(progress, rest[0]), rest[1..])
}

pub spec fn Session.is_in_range(self, progress: [Int]) -> Bool {
  progress.size == @lanes.size
    and every lane in 0..@lanes.size { 0 <= progress[lane] <= @lanes[lane].size }
}

// The first and last parts of `is_legal`, for what's left of a schedule.
spec fn Session.is_what_remains(self, progress: [Int], rest: [Step]) -> Bool {
  every step: Step {
    rest.has(step) == (@has_step(step) and not has_happened(progress, step))
  }
}

spec fn Session.sends_first(self, progress: [Int], rest: [Step]) -> Bool {
  every at in 0..rest.size {
    every sender in @senders(rest[at]) { has_happened(progress, sender) or rest[..at].has(sender) }
  }
}

pub proof fn completing_is_legal(session: Session, progress: [Int], rest: [Step]) {
  require session.is_in_range(progress), session.completes(progress, rest)
  claim session.is_what_remains(progress, rest)
  claim keeps_lanes_in_order(rest)
  claim session.sends_first(progress, rest)

  if rest.size > 0 {
    completing_is_legal(session, advanced(progress, rest[0]), rest[1..])
  }
}

proof fn legal_rest_completes(session: Session, progress: [Int], rest: [Step]) {
  require session.is_in_range(progress), session.is_what_remains(progress, rest)
  require keeps_lanes_in_order(rest), session.sends_first(progress, rest)
  claim session.completes(progress, rest)

  if rest.size == 0 {
    prove every lane in 0..progress.size { progress[lane] == session.lanes[lane].size } by {
      prove not rest.has(Step { lane, position: progress[lane] })
    }
  } else {
    first = rest[0]
    prove rest.has(Step { lane: first.lane, position: progress[first.lane] })
    legal_rest_completes(session, advanced(progress, first), rest[1..])
  }
}

pub proof fn legal_means_completes(session: Session, schedule: [Step]) {
  claim session.is_legal(schedule) == session.completes(session.zeros(), schedule)

  if session.is_legal(schedule) { legal_rest_completes(session, session.zeros(), schedule) }
  if session.completes(session.zeros(), schedule) {
    completing_is_legal(session, session.zeros(), schedule)
  }
}
