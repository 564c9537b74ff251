// Why the paths below a point in the search tree count the classes that can go on from there.
part of classes

// The node for a run that has got this far, with no step ruled out.
spec fn node_after(session: Session, beginning: [Step]) -> Node {
  Node { progress: progress_after(session.zeros(), beginning), asleep: [] }
}

proof fn ending_fits(session: Session, beginning: [Step], ending: [Step]) {
  claim session.is_legal(beginning + ending)
    == (session.can_run(session.zeros(), beginning)
      and fits(session, node_after(session, beginning), ending))

  legal_means_completes(session, beginning + ending)
  runs_in_turn(session, session.zeros(), beginning, ending)
}

// Two schedules that begin alike are in one class exactly when their endings have the same rank.
proof fn endings_decide_the_class(session: Session, beginning: [Step], a: [Step], b: [Step]) {
  spec node = node_after(session, beginning)

  require fits(session, node, a), fits(session, node, b)

  claim session.are_connected(beginning + a, beginning + b)
    == (rank(session, node, a) == rank(session, node, b))

  same_beginning_is_ignored(session, beginning, a, b)
  if session.are_connected(a, b) { connected_lists_rank_alike(session, node, a, b) }
  if rank(session, node, a) == rank(session, node, b) { equal_ranks_connect(session, node, a, b) }
}

// The schedule that goes on from a beginning by the path with this rank.
spec fn continued(session: Session, beginning: [Step], wanted: Int) -> [Step] {
  beginning + unrank(session, node_after(session, beginning), wanted)
}

pub proof fn paths_count_the_classes(session: Session, beginning: [Step]) {
  require session.can_run(session.zeros(), beginning)
  claim session.has_class_count(beginning, paths(session, node_after(session, beginning)))

  node = node_after(session, beginning)
  picks = range_list(0, paths(session, node)).map(at => continued(session, beginning, at))
  prove every at in 0..picks.size { session.continues(beginning, picks[at]) } by {
    unrank_is_undone_by_rank(session, node, at)
    ending_fits(session, beginning, unrank(session, node, at))
  }

  prove every j in 0..picks.size {
    every i in 0..j { not session.are_connected(picks[i], picks[j]) }
  } by {
    unrank_is_undone_by_rank(session, node, i)
    unrank_is_undone_by_rank(session, node, j)
    endings_decide_the_class(session, beginning, unrank(session, node, i), unrank(session, node, j))
  }

  prove every whole: Schedule {
    if session.continues(beginning, whole.steps) {
      any pick in picks { session.are_connected(whole.steps, pick) }
    }
  } by {
    ending = whole.steps[beginning.size..]
    ending_fits(session, beginning, ending)
    rank_is_in_range(session, node, ending)
    at = rank(session, node, ending)
    unrank_is_undone_by_rank(session, node, at)

    // The schedule is in the class of the pick whose ending has the same rank.
    endings_decide_the_class(session, beginning, ending, unrank(session, node, at))
    prove session.are_connected(whole.steps, picks[at])
  }

  prove session.is_one_of_each_class(beginning, Schedules { all: picks }.all)
}

// A run that goes on from a beginning for as long as it can is a legal schedule, if any has that
// beginning.
proof fn stopped_run_continues(session: Session, beginning: [Step], ending: [Step]) {
  spec middle = progress_after(session.zeros(), beginning)

  require session.can_run(session.zeros(), beginning), session.can_run(middle, ending)
  require session.is_stopped(progress_after(middle, ending))

  claim session.is_legal(beginning + ending) == session.can_begin(beginning)
  claim session.can_run(session.zeros(), beginning + ending)

  runs_in_turn(session, session.zeros(), beginning, ending)
  stopped_run_decides(session, beginning + ending)
}

// If nothing may swap, each legal schedule is a class of its own.
pub proof fn strict_paths_count_schedules(strict: Session, session: Session) {
  require strict.is_strict_version_of(session)
  claim session.has_schedule_count(class_count(strict))

  paths_count_the_classes(strict, [])
  strict_classes_count_schedules(strict, session, class_count(strict))
}
