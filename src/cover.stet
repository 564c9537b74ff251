// Picks a few classes that between them have every combination.
//
// It never counts or numbers the classes, so it works on sessions that are too wide for that. All
// of a class's schedules have the same outcomes, and classes are numbered by their first schedules.
// So the first schedule that has some outcomes stands for the lowest-numbered class that has them.
import ./classes { first_of_class_represents_it, is_representative }
import ./combinations { Combination, Outcomes, are_compatible, is_combination }
import ./coverage { is_covered }
import ./order { Order, Outcome, has_outcomes }
import ./session { Session, Step }

// The pick has a combination that none of the earlier runs has.
spec fn is_needed(session: Session, strength: Int, earlier: [[Step]], pick: [Step]) -> Bool {
  opaque
  any new: Outcomes {
    is_combination(session, strength, new.all)
      and has_outcomes(pick, new.all)
      and not is_covered(earlier, new.all)
  }
}

// Every combination is in a done run or a pick, and each pick adds one.
pub spec fn is_cover(session: Session, strength: Int, done: [[Step]], picked: [[Step]]) -> Bool {
  (every outcomes: Outcomes {
    if is_combination(session, strength, outcomes.all) { is_covered(done + picked, outcomes.all) }
  }) and every at, pick in picked { is_needed(session, strength, done + picked[..at], pick) }
}

// The list has just the combinations that none of the runs has.
spec fn are_just_the_untried(
  session: Session,
  strength: Int,
  runs: [[Step]],
  left: [[Outcome]],
) -> Bool {
  (every each in left {
    is_combination(session, strength, each) and not is_covered(runs, each)
  })
    and every outcomes: Outcomes {
      if is_combination(session, strength, outcomes.all) {
        is_covered(runs, outcomes.all) or left.has(outcomes.all)
      }
    }
}

// Returns the representatives of the classes, in the order picked. The done runs count as earlier
// picks, but one that stopped early only counts as far as it got.
pub fn picks(session: Session, strength: Int, done: [List<Step>]) -> List<List<Step>> {
  proved require session.has_schedule(), session.senders_exist(), strength >= 0
  proved require every run in done { session.can_begin(run) }
  claim is_cover(session, strength, done, result)
  claim every pick in result { is_representative(session, pick) }
  claim never panics
  claim terminates

  var left = coverage.untried(combinations.all(session, strength), session, done)
  base = Order(session)
  var picked = List<List<Step>>()
  while not left.is_empty() {
    invariant are_just_the_untried(session, strength, done + picked, left)

    // Each pick so far had a combination that nothing before it had.
    invariant every at, each in picked { is_needed(session, strength, done + picked[..at], each) }
    decreases left.size

    pick = next_pick(proof_only(session), base, left)

    // The first combination is always kept, so each pick is needed, and leaves fewer.
    prove has_outcomes(pick, left[0])
    coverage.cross_off(edit left, session, pick)
    picked.push(pick)
  }

  picked
}

// Keeps each combination that can go with those kept so far, and returns the first schedule that
// has them all.
fn next_pick(session: ProofOnly<Session>, base: Order, left: [Combination]) -> List<Step> {
  proved require base.is_for(session), base.admits_all(session), left.size > 0
  proved require every each in left { are_compatible(session, each.size, each) }
  claim is_representative(session, result)
  claim has_outcomes(result, left[0])
  claim never panics
  claim terminates

  var kept = copy base
  for at, combination in left {
    invariant if at == 0 { kept == base } else { kept.implies(session, left[0]) }

    kept.add_if_allowed(session, combination)
  }

  pick = kept.first_schedule(session)
  proof first_of_class_represents_it(session, pick)
  pick
}
