// Why the classes of separate documents multiply.
part of documents

spec fn awake(progress: [Int]) -> Node { Node { progress, asleep: [] } }

// The node without its first branch.
spec fn after_first(session: Session, node: Node) -> Node {
  first = moves(session, node).first() else return node
  Node { progress: node.progress, asleep: node.asleep + [first] }
}

// Two nodes share out the whole one's remaining steps, and which of them are asleep.
spec fn are_separate(session: Session, whole: Node, a: Node, b: Node) -> Bool {
  are_apart(session, whole.progress, a.progress, b.progress)
    and (every x: Step {
      every y: Step {
        if is_yet_to_happen(session, a, x) and is_yet_to_happen(session, b, y) {
          session.are_independent(x, y)
        }
      }
    })
    and sleeps_alike(session, whole, a)
    and sleeps_alike(session, whole, b)
}

spec fn is_yet_to_happen(session: Session, node: Node, step: Step) -> Bool {
  session.has_step(step) and not has_happened(node.progress, step)
}

spec fn sleeps_alike(session: Session, whole: Node, part: Node) -> Bool {
  every step: Step {
    if session.is_ready(part.progress, step) { part.asleep.has(step) == whole.asleep.has(step) }
  }
}

spec fn are_in_lane_order(steps: [Step]) -> Bool {
  every j in 0..steps.size {
    every i in 0..j { steps[i].lane < steps[j].lane }
  }
}

proof fn lists_in_lane_order_match(a: [Step], b: [Step]) {
  require are_in_lane_order(a),
    are_in_lane_order(b),
    every step: Step { a.has(step) == b.has(step) }
  claim a == b
  decreases a.size

  if a.size > 0 and b.size > 0 { lists_in_lane_order_match(a[1..], b[1..]) }
}

proof fn later_branches_stay(session: Session, node: Node, few: Int) {
  require 1 <= few <= moves(session, node).size

  spec later = after_first(session, node)
  claim moves(session, later) == moves(session, node)[1..]
  claim paths_before(session, node, few)
    == paths(session, child(session, node, moves(session, node)[0]))
      + paths_before(session, later, few - 1)

  decreases few

  lists_in_lane_order_match(moves(session, later), moves(session, node)[1..])
  if few > 1 {
    later_branches_stay(session, node, few - 1)
    step = moves(session, node)[few - 1]
    lists_in_lane_order_match(child(session, later, step).asleep, child(session, node, step).asleep)
  }
}

proof fn one_path_at_the_end(session: Session, node: Node) {
  require session.is_end(node.progress)
  claim paths(session, node) == 1
}

proof fn separate_is_mutual(session: Session, whole: Node, a: Node, b: Node) {
  require are_separate(session, whole, a, b)
  claim are_separate(session, whole, b, a)
}

proof fn moves_are_shared_out(session: Session, whole: Node, a: Node, b: Node) {
  require are_separate(session, whole, a, b)
  claim every step: Step {
    session.is_ready(whole.progress, step)
      == (session.is_ready(a.progress, step) or session.is_ready(b.progress, step))
  }

  claim every step: Step {
    moves(session, whole).has(step) == (moves(session, a).has(step) or moves(session, b).has(step))
  }
}

// Whether the first branch is taken or passed over, the other document is left as it was.
proof fn first_branch_keeps_them_separate(session: Session, whole: Node, a: Node, b: Node) {
  require are_separate(session, whole, a, b), moves(session, whole).size > 0
  require moves(session, a).has(moves(session, whole)[0])

  spec step = moves(session, whole)[0]
  claim moves(session, a).first() == step
  claim are_separate(session, child(session, whole, step), child(session, a, step), b)
  claim are_separate(session, after_first(session, whole), after_first(session, a), b)

  moves_are_shared_out(session, whole, a, b)
  groups_stay_apart(session, whole.progress, a.progress, b.progress, step)

  // Any ready step to the left of the first branch was asleep already.
  prove every other: Step {
    if session.is_ready(whole.progress, other) and other.lane < step.lane {
      whole.asleep.has(other)
    }
  }
}

proof fn documents_multiply(session: Session, whole: Node, a: Node, b: Node) {
  require are_separate(session, whole, a, b)
  claim paths(session, whole) == paths(session, a) * paths(session, b)
  decreases (steps_left(session, whole.progress), moves(session, whole).size, 1)

  moves_are_shared_out(session, whole, a, b)
  if moves(session, whole).size == 0 {
    // With no branch in the whole, a document has none either.
    if moves(session, a).size > 0 { prove moves(session, whole).has(moves(session, a)[0]) }
  } else if moves(session, a).has(moves(session, whole)[0]) {
    first_branch_multiplies(session, whole, a, b)
  } else {
    // The first branch is in the other document, and the same argument holds.
    separate_is_mutual(session, whole, a, b)
    first_branch_multiplies(session, whole, b, a)
  }
}

// The paths are those that take the first branch, and those in which its step is asleep.
proof fn first_branch_multiplies(session: Session, whole: Node, a: Node, b: Node) {
  require are_separate(session, whole, a, b), moves(session, whole).size > 0
  require moves(session, a).has(moves(session, whole)[0])
  claim paths(session, whole) == paths(session, a) * paths(session, b)
  decreases (steps_left(session, whole.progress), moves(session, whole).size, 0)

  step = moves(session, whole)[0]
  first_branch_keeps_them_separate(session, whole, a, b)
  later_branches_stay(session, whole, moves(session, whole).size)
  later_branches_stay(session, a, moves(session, a).size)
  documents_multiply(session, child(session, whole, step), child(session, a, step), b)
  documents_multiply(session, after_first(session, whole), after_first(session, a), b)
}
