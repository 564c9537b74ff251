// Why extending the combinations an outcome at a time finds them all, and nothing else.
part of combinations

spec fn admits_just(session: Session, order: Order, start: [Outcome]) -> Bool {
  order.is_for(session) and every schedule: Schedule {
    order.admits(session, schedule.steps)
      == (session.is_legal(schedule.steps) and has_outcomes(schedule.steps, start))
  }
}

spec fn is_allowed(session: Session, order: Order, start: [Outcome], outcome: Outcome) -> Bool {
  is_outcome(session, outcome)
    and (start.size == 0 or start[start.size - 1].ranks_before(outcome))
    and not order.needs(outcome.first, outcome.second)
}

spec fn are_allowed(session: Session, order: Order, start: [Outcome], listed: [Outcome]) -> Bool {
  are_ranked(listed) and every outcome: Outcome {
    listed.has(outcome) == is_allowed(session, order, start, outcome)
  }
}

// The later of the outcomes that are still allowed in this one's race.
spec fn last_chance(order: Order, outcome: Outcome) -> Outcome {
  is_open = not order.needs(outcome.second, outcome.first)
  if outcome.first.lane < outcome.second.lane and is_open { outcome.reversed() } else { outcome }
}

proof fn allowed_outcome_extends(session: Session, order: Order, start: [Outcome], next: Outcome) {
  require admits_just(session, order, start), are_compatible(session, start.size, start)
  require is_allowed(session, order, start, next)
  claim are_compatible(session, start.size + 1, start + [next])

  allowed_outcome_can_happen(session, order, next)
}

// No schedule has both outcomes of a race, so each of its outcomes has a last chance of its own.
proof fn each_has_a_last_chance(
  order: Order,
  schedule: Schedule,
  rest: [Outcome],
  later: [Outcome],
) {
  require are_ranked(rest), has_outcomes(schedule.steps, rest)
  require every outcome in rest { later.has(last_chance(order, outcome)) }
  claim rest.size <= later.count(outcome => last_chance(order, outcome) == outcome)

  chances = later.filter(outcome => last_chance(order, outcome) == outcome)
  pigeonhole(rest, outcome => last_chance(order, outcome), chances)
}

proof fn next_is_hopeful(
  session: Session,
  order: Order,
  start: [Outcome],
  allowed: [Outcome],
  end: Int,
  whole: [Outcome],
) {
  require admits_just(session, order, start), are_allowed(session, order, start, allowed)
  require are_compatible(session, whole.size, whole),
    start.size < whole.size,
    whole[..start.size] == start
  require 0 <= end <= allowed.size
  require allowed[end..].count(outcome => last_chance(order, outcome) == outcome)
    < whole.size - start.size
  claim allowed[..end].has(whole[start.size])

  rest = whole[start.size..]
  prove every schedule: Schedule {
    if session.is_legal(schedule.steps) and has_outcomes(schedule.steps, whole) {
      allowed[..end].has(rest[0])
    }
  } by {
    meaning_of_needs(session, order)
    prove has_outcomes(schedule.steps, start) and has_outcomes(schedule.steps, rest)
    prove every outcome in rest { is_allowed(session, order, start, outcome) }
    prove allowed.has(rest[0])

    // If the next outcome were past the cut, so would a last chance be for each of the rest.
    if allowed[end..].has(rest[0]) {
      each_has_a_last_chance(order, schedule, rest, allowed[end..])
    }
  }
}

spec fn forward(outcome: Outcome) -> Outcome {
  if outcome.first.lane < outcome.second.lane { outcome } else { outcome.reversed() }
}

// No two compatible outcomes share a race, so their number tells whether they settle every race.
proof fn combination_has_the_size(
  session: Session,
  outcomes: [Outcome],
  strength: Int,
  chosen: [Outcome],
) {
  require is_every_outcome(session, outcomes)

  spec race_count = outcomes.count(outcome => outcome.first.lane < outcome.second.lane)
  claim is_combination(session, strength, chosen)
    == are_compatible(session, min(strength, race_count), chosen)

  if are_compatible(session, chosen.size, chosen) {
    races_are_across_lanes(session)
    each_race = outcomes.filter(outcome => outcome.first.lane < outcome.second.lane)
    pigeonhole(chosen, outcome => forward(outcome), each_race)
    if settles_every_race(session, chosen) {
      pigeonhole(each_race, race => if chosen.has(race) { race } else { race.reversed() }, chosen)
    } else if chosen.size == each_race.size {
      prove every race: Outcome {
        if is_outcome(session, race) { chosen.has(race) or chosen.has(race.reversed()) }
      }
    }
  }
}
