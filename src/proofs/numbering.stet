// Why the search tree has exactly one path for each class. A rank is a path's number below some
// node, counting from 0.
part of classes

// The remaining steps finish the schedule, and their class is below this node: it isn't one that a
// sleeping step could begin.
spec fn fits(session: Session, node: Node, rest: [Step]) -> Bool {
  session.completes(node.progress, rest)
    and every step in node.asleep { not session.leads(rest, step) }
}

// The position of the first branch whose step leads the rest, or else the number of branches.
spec fn first_leader(session: Session, node: Node, rest: [Step]) -> Int {
  opaque

  claim 0 <= result <= moves(session, node).size
  claim every at in 0..result { not session.leads(rest, moves(session, node)[at]) }
  claim result == moves(session, node).size or session.leads(rest, moves(session, node)[result])

  moves(session, node).find_where(step => session.leads(rest, step)) else moves(session, node).size
}

spec fn is_branch(session: Session, node: Node, at: Int, branch: Branch) -> Bool {
  moves(session, node).get(at) == branch.step
    and branch.state.node() == child(session, node, branch.step)
}

spec fn rank(session: Session, node: Node, rest: [Step]) -> Int {
  claim result >= 0
  decreases rest.size

  at = first_leader(session, node, rest)
  step = moves(session, node).get(at) else return 0
  if not rest.has(step) { return 0 }
  paths_before(session, node, at) + rank(session, child(session, node, step), removed(rest, step))
}

proof fn removed_at(steps: [Step], step: Step, at: Int) {
  require steps.find(step) == at
  claim removed(steps, step) == steps[..at] + steps[at + 1..]

  if at > 0 { removed_at(steps[1..], step, at - 1) }
}

proof fn paths_add_up(session: Session, node: Node, at: Int, later: Int) {
  require 0 <= at < later <= moves(session, node).size
  claim paths_before(session, node, at)
      + paths(session, child(session, node, moves(session, node)[at]))
    <= paths_before(session, node, later)

  if at + 1 < later { paths_add_up(session, node, at, later - 1) }
}

// The heart of the argument: a list that fits a node, less its leader, fits that leader's branch.
proof fn rest_fits_a_branch(session: Session, node: Node, rest: [Step]) {
  require fits(session, node, rest), rest.size > 0

  spec at = first_leader(session, node, rest)
  claim at < moves(session, node).size
  claim rest.has(moves(session, node)[at])
  claim fits(
    session,
    child(session, node, moves(session, node)[at]),
    removed(rest, moves(session, node)[at]),
  )

  step = moves(session, node)[at]
  tail = removed(rest, step)
  leader_moves_to_front(session, rest, step)
  connected_lists_look_alike(session, rest, [step] + tail, node.progress, step)
  prove every other in child(session, node, step).asleep { not session.leads(tail, other) } by {
    // It was asleep already, or it's a branch further left. Either way, it doesn't lead the rest.
    prove not session.leads(rest, other)
    connected_lists_look_alike(session, rest, [step] + tail, node.progress, other)
  }
}

proof fn rank_is_in_range(session: Session, node: Node, rest: [Step]) {
  require fits(session, node, rest)
  claim 0 <= rank(session, node, rest) < paths(session, node)
  decreases rest.size

  if rest.size > 0 {
    rest_fits_a_branch(session, node, rest)
    at = first_leader(session, node, rest)
    step = moves(session, node)[at]
    rank_is_in_range(session, child(session, node, step), removed(rest, step))
  }
}

proof fn connected_lists_rank_alike(session: Session, node: Node, a: [Step], b: [Step]) {
  require session.are_connected(a, b)
  claim rank(session, node, a) == rank(session, node, b)
  decreases a.size

  prove every step in moves(session, node) { session.leads(a, step) == session.leads(b, step) } by {
    connected_lists_look_alike(session, a, b, node.progress, step)
  }

  at = first_leader(session, node, a)
  if moves(session, node).get(at) is some(step) {
    leader_moves_to_front(session, a, step)
    leader_moves_to_front(session, b, step)
    connected_lists_look_alike(session, a, b, node.progress, step)
    connected_lists_rank_alike(
      session,
      child(session, node, step),
      removed(a, step),
      removed(b, step),
    )
  }
}

// Branches have ranges of ranks that don't overlap, so a rank decides which branch a list is in.
proof fn earlier_branch_ranks_lower(session: Session, node: Node, a: [Step], b: [Step]) {
  require fits(session, node, a), fits(session, node, b), a.size > 0, b.size > 0
  claim if first_leader(session, node, a) < first_leader(session, node, b) {
    rank(session, node, a) < rank(session, node, b)
  }

  rest_fits_a_branch(session, node, a)
  rest_fits_a_branch(session, node, b)
  at = first_leader(session, node, a)
  later = first_leader(session, node, b)
  rank_is_in_range(
    session,
    child(session, node, moves(session, node)[at]),
    removed(a, moves(session, node)[at]),
  )
  if at < later { paths_add_up(session, node, at, later) }
}

proof fn equal_ranks_connect(session: Session, node: Node, a: [Step], b: [Step]) {
  require fits(session, node, a), fits(session, node, b)
  require rank(session, node, a) == rank(session, node, b)
  claim session.are_connected(a, b)
  decreases a.size

  if a.size > 0 and b.size > 0 {
    earlier_branch_ranks_lower(session, node, a, b)
    rest_fits_a_branch(session, node, a)
    rest_fits_a_branch(session, node, b)

    // Both lists are in one branch, so its step leads both, and what's left of them is connected.
    prove first_leader(session, node, a) == first_leader(session, node, b)

    step = moves(session, node)[first_leader(session, node, a)]
    equal_ranks_connect(session, child(session, node, step), removed(a, step), removed(b, step))
    connected_behind_a_step(session, step, removed(a, step), removed(b, step))
    leader_moves_to_front(session, a, step)
    leader_moves_to_front(session, b, step)
    connections_reverse(session, b, [step] + removed(b, step))
    connections_chain(session, a, [step] + removed(a, step), [step] + removed(b, step))
  }
}

// The position of the branch that has the path with this rank, or else the number of branches.
spec fn branch_holding(session: Session, node: Node, wanted: Int) -> Int {
  opaque

  claim 0 <= result <= moves(session, node).size
  claim every at in 0..result { paths_before(session, node, at + 1) <= wanted }
  claim result == moves(session, node).size or wanted < paths_before(session, node, result + 1)

  size = moves(session, node).size
  range_list(0, size).find_where(at => wanted < paths_before(session, node, at + 1)) else size
}

// The path with this rank.
spec fn unrank(session: Session, node: Node, wanted: Int) -> [Step] {
  decreases steps_left(session, node.progress)

  at = branch_holding(session, node, wanted)
  step = moves(session, node).get(at) else return []
  [step] + unrank(session, child(session, node, step), wanted - paths_before(session, node, at))
}

// The other half of the argument: a list that fits a branch, behind that branch's step, fits the
// node, and isn't led by the step of any branch further left.
proof fn branch_fits_its_node(session: Session, node: Node, at: Int, tail: [Step]) {
  require 0 <= at < moves(session, node).size
  require fits(session, child(session, node, moves(session, node)[at]), tail)
  require every other in node.asleep { session.is_ready(node.progress, other) }
  claim fits(session, node, [moves(session, node)[at]] + tail)
  claim first_leader(session, node, [moves(session, node)[at]] + tail) == at
}

proof fn unrank_is_undone_by_rank(session: Session, node: Node, wanted: Int) {
  require 0 <= wanted < paths(session, node)
  require every other in node.asleep { session.is_ready(node.progress, other) }
  claim fits(session, node, unrank(session, node, wanted))
  claim rank(session, node, unrank(session, node, wanted)) == wanted
  decreases steps_left(session, node.progress)

  at = branch_holding(session, node, wanted)
  if moves(session, node).get(at) is some(step) {
    below = child(session, node, step)
    within = wanted - paths_before(session, node, at)
    tail = unrank(session, below, within)
    prove every other in below.asleep { session.is_ready(below.progress, other) } by {
      prove below.asleep.has(other)
    }

    unrank_is_undone_by_rank(session, below, within)
    branch_fits_its_node(session, node, at, tail)
  }
}

proof fn first_of_class_is_a_path(session: Session, node: Node, rest: [Step]) {
  require fits(session, node, rest), session.is_first_of_class(rest)
  claim unrank(session, node, rank(session, node, rest)) == rest
  decreases rest.size

  if rest.size > 0 {
    rest_fits_a_branch(session, node, rest)
    at = first_leader(session, node, rest)
    step = moves(session, node)[at]

    // The first step leads the rest, and no step in a lower lane does.
    prove session.leads(rest, rest[0]) and moves(session, node).has(rest[0])
    below = child(session, node, step)
    first_of_class_is_a_path(session, below, rest[1..])
    rank_is_in_range(session, below, rest[1..])
    wanted = rank(session, node, rest)
    prove paths_before(session, node, at) <= wanted < paths_before(session, node, at + 1)
    holding = branch_holding(session, node, wanted)
    if holding < at { paths_add_up(session, node, holding, at) }
  }
}
