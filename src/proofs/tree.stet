// The search tree as proofs see it, with no table of counts.
part of search

pub spec data Node { progress: List<Int>, asleep: List<Step> }

pub spec fn State.node(self) -> Node { Node { progress: @progress, asleep: @asleep } }

pub spec fn root(session: Session) -> Node { Node { progress: session.zeros(), asleep: [] } }

// The steps of a node's branches, from left to right.
pub spec fn moves(session: Session, node: Node) -> [Step] {
  opaque

  claim every step: Step {
    result.has(step) == (session.is_ready(node.progress, step) and not node.asleep.has(step))
  }

  claim every j in 0..result.size {
    every i in 0..j { result[i].lane < result[j].lane }
  }

  session.ready_below(node.progress, session.lanes.size).filter(step => not node.asleep.has(step))
}

pub spec fn child(session: Session, node: Node, step: Step) -> Node {
  opaque

  claim result.progress == advanced(node.progress, step)
  claim every other: Step {
    result.asleep.has(other)
      == (session.is_ready(node.progress, other)
        and (other.lane < step.lane or node.asleep.has(other))
        and session.are_independent(step, other))
  }

  claim every j in 0..result.asleep.size {
    every i in 0..j { result.asleep[i].lane < result.asleep[j].lane }
  }

  asleep = session.ready_below(node.progress, session.lanes.size).filter(other => {
    (other.lane < step.lane or node.asleep.has(other)) and session.are_independent(step, other)
  })

  Node { progress: advanced(node.progress, step), asleep }
}

pub spec fn are_branches(session: Session, node: Node, found: [Branch]) -> Bool {
  found.size == moves(session, node).size and every at, branch in found {
    branch.step == moves(session, node)[at]
      and branch.state.node() == child(session, node, branch.step)
  }
}

// The number of finished paths in a node's first few branches. A node where the schedule is
// finished has no branches, and is one path itself.
pub spec fn paths_before(session: Session, node: Node, few: Int) -> Int {
  claim result >= 0
  decreases (steps_left(session, node.progress), max(few, 0))

  if few <= 0 or few > moves(session, node).size {
    return if session.is_end(node.progress) { 1 } else { 0 }
  }

  below = child(session, node, moves(session, node)[few - 1])
  paths_before(session, node, few - 1) + paths_before(session, below, moves(session, below).size)
}

pub spec fn paths(session: Session, node: Node) -> Int {
  paths_before(session, node, moves(session, node).size)
}
