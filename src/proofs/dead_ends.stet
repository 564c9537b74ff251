// Why one run is enough to show that no path below a node finishes.
part of classes

spec fn sleepers_are_ready(session: Session, node: Node) -> Bool {
  every step in node.asleep { session.is_ready(node.progress, step) }
}

proof fn some_step_is_awake(session: Session, node: Node, rest: [Step]) {
  require sleepers_are_ready(session, node), node.asleep.size > 0
  claim if fits(session, node, rest) {
    rest.size > 0 and session.is_ready(node.progress, rest[0]) and not node.asleep.has(rest[0])
  }
}

proof fn independent_step_hides_no_leader(session: Session, rest: [Step], step: Step, other: Step) {
  require session.are_independent(step, other), session.leads(removed(rest, step), other)
  claim session.leads(rest, other)
  decreases rest.size

  if rest.size > 0 and rest[0] != step and rest[0] != other {
    independent_step_hides_no_leader(session, rest[1..], step, other)
  }
}

// Any step that's ready and awake may be taken first, if it puts no other step to sleep.
proof fn awake_step_can_go_first(
  session: Session,
  node: Node,
  rest: [Step],
  step: Step,
  next: Node,
) {
  require session.is_ready(node.progress, step), next.progress == advanced(node.progress, step)
  require every other in next.asleep {
    node.asleep.has(other) and session.are_independent(step, other)
  }

  claim if sleepers_are_ready(session, node) { sleepers_are_ready(session, next) }
  claim if fits(session, node, rest) { fits(session, next, removed(rest, step)) }

  if fits(session, node, rest) {
    ready_step_can_go_first(session, node.progress, rest, step)
    prove every other in next.asleep { not session.leads(removed(rest, step), other) } by {
      if session.leads(removed(rest, step), other) {
        independent_step_hides_no_leader(session, rest, step, other)
      }
    }
  }
}
