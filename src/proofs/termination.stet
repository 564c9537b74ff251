// Why counting comes to an end: it does no more than a search of the whole tree would.
part of classes

// How often such a search would visit a frame, to finish a node from one of its branches on.
spec fn visits_from(session: Session, node: Node, at: Int) -> Int {
  claim result >= 1
  decreases (steps_left(session, node.progress), max(moves(session, node).size - at, 0))

  step = moves(session, node).get(at) else return 1
  1 + visits_from(session, child(session, node, step), 0) + visits_from(session, node, at + 1)
}

proof fn later_branches_need_fewer(session: Session, node: Node, at: Int, later: Int) {
  require 0 <= at <= later
  claim visits_from(session, node, later) <= visits_from(session, node, at)
  decreases later - at

  if at < later { later_branches_need_fewer(session, node, at + 1, later) }
}

spec fn Frame.waits_for(self, state: State) -> Bool {
  @next < @branches.size and @branches[@next].state == state
}

spec fn Frame.visits_after_next(self, session: Session) -> Int {
  claim result >= 1

  visits_from(session, @state.node(), @next + 1)
}

spec fn Frame.visits_for_next(self, session: Session, counts: Map<State, Nat>) -> Int {
  claim result >= 0

  branch = @branches.get(@next) else return 0
  if counts.has(branch.state) { 0 } else { 1 + visits_from(session, branch.state.node(), 0) }
}

// Only the top frame's next branch is left to count. Each other frame's is the frame above it.
spec fn visits_left(session: Session, counts: Map<State, Nat>, stack: [Frame]) -> Int {
  claim result >= 0

  top = stack.last() else return 0
  stack.sum(frame => frame.visits_after_next(session)) + top.visits_for_next(session, counts)
}

proof fn going_down_leaves_fewer(
  session: Session,
  counts: Map<State, Nat>,
  before: Frame,
  frame: Frame,
  below: Frame,
) {
  require before.is_right(session), frame.is_right(session), below.is_right(session)
  require frame.state == before.state, frame.branches == before.branches, before.next <= frame.next
  require frame.waits_for(below.state), below.next == 0, not counts.has(below.state)
  claim frame.visits_after_next(session)
      + below.visits_after_next(session)
      + below.visits_for_next(session, counts)
    < before.visits_after_next(session) + before.visits_for_next(session, counts)

  prove below.visits_after_next(session) + below.visits_for_next(session, counts)
    <= visits_from(session, below.state.node(), 0)

  if before.next < frame.next {
    later_branches_need_fewer(session, frame.state.node(), before.next + 1, frame.next)
  }
}
