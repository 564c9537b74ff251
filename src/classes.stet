// Counts and numbers the classes of a session's schedules. A class is all the schedules that swaps
// of independent neighbors connect. Each is one path of the search tree, and the paths are numbered
// from left to right, starting at 1.
import big { Nat }
import ./search { Branch, Node, State, are_branches, child, moves, paths, paths_before }
import ./session {
  Schedule, Schedules, Session, Step, Violation, beginnings_can_run, connected_behind_a_step,
  connected_lists_look_alike, connections_chain, connections_reverse, leader_moves_to_front,
  legal_means_completes, progress_after, ready_step_can_go_first, advanced, removed, runs_in_turn,
  runs_stay_in_range, same_beginning_is_ignored, steps_left, stopped_run_decides,
  strict_classes_count_schedules,
}

part proofs/counting, proofs/dead_ends, proofs/numbering, proofs/termination

// `counts` has the number of finished paths below each state that the search can reach. It leaves
// out the dead ends, which have none, and may outnumber the classes exponentially.
pub type Classes { pub readonly session: Session, counts: Map<State, Nat> }
  claim are_right(@session, @counts)
  claim is_counted(@counts, search.root(@session)) and are_children_settled(@session, @counts)

spec fn are_right(session: Session, counts: Map<State, Nat>) -> Bool {
  every state, count in counts { count.value() == paths(session, state.node()) }
}

spec fn is_counted(counts: Map<State, Nat>, node: Node) -> Bool {
  any state, _ in counts { state.node() == node }
}

spec fn is_settled(session: Session, counts: Map<State, Nat>, node: Node) -> Bool {
  is_counted(counts, node) or paths(session, node) == 0
}

// Whatever a counted state leads to is counted too, unless it's a dead end.
spec fn are_children_settled(session: Session, counts: Map<State, Nat>) -> Bool {
  every state, _ in counts {
    session.is_in_range(state.progress) and every step in moves(session, state.node()) {
      is_settled(session, counts, child(session, state.node(), step))
    }
  }
}

pub spec fn class_count(session: Session) -> Int { paths(session, search.root(session)) }

pub spec fn class_number(session: Session, schedule: [Step]) -> Int {
  claim result >= 1

  rank(session, search.root(session), schedule) + 1
}

// The class has a schedule with this beginning.
pub spec fn is_class_of(session: Session, beginning: [Step], number: Int) -> Bool {
  any whole: List<Step> {
    session.continues(beginning, whole) and class_number(session, whole) == number
  }
}

pub spec fn numbered_schedule(session: Session, number: Int) -> [Step] {
  unrank(session, search.root(session), number - 1)
}

// Two schedules share a number exactly when swaps of independent neighbors connect them.
pub proof fn same_number_means_connected(session: Session, a: [Step], b: [Step]) {
  require session.is_legal(a), session.is_legal(b)
  claim (class_number(session, a) == class_number(session, b)) == session.are_connected(a, b)

  legal_means_completes(session, a)
  root = search.root(session)
  if session.are_connected(a, b) { connected_lists_rank_alike(session, root, a, b) }
  if rank(session, root, a) == rank(session, root, b) { equal_ranks_connect(session, root, a, b) }
}

pub spec fn is_representative(session: Session, schedule: [Step]) -> Bool {
  session.is_legal(schedule)
    and numbered_schedule(session, class_number(session, schedule)) == schedule
}

// So a representative can be found without counting or numbering any class.
pub proof fn first_of_class_represents_it(session: Session, schedule: [Step]) {
  require session.is_legal(schedule), session.is_first_of_class(schedule)
  claim is_representative(session, schedule)

  legal_means_completes(session, schedule)
  first_of_class_is_a_path(session, search.root(session), schedule)
}

// A state whose count is being added up. `total` covers the branches before `next`.
type Frame { state: State, branches: List<Branch>, next: Size, total: Nat }

spec fn Frame.is_right(self, session: Session) -> Bool {
  session.is_in_range(@state.progress)
    and are_branches(session, @state.node(), @branches)
    and @next <= @branches.size
    and @total.value() == paths_before(session, @state.node(), @next)
}

spec fn Frame.is_covered_by(self, session: Session, counts: Map<State, Nat>) -> Bool {
  every at, branch in @branches {
    if at < @next {
      counts.has(branch.state) or paths(session, branch.state.node()) == 0
    }
  }
}

fn Frame.new(session: Session, take state: State) -> Frame {
  proved require session.is_in_range(state.progress)
  claim result.is_right(session) and result.state == state and result.next == 0

  branches = search.branches(session, state)
  total = Nat.from_u64(if session.is_finished(state.progress) { 1 } else { 0 })
  Frame { state, branches, next: 0, total }
}

// Returns true if a step that has just fallen asleep can never be woken, so that no path below the
// state finishes. Taking a step never keeps another from waking, so it's enough to try one run. The
// steps that were already asleep in the parent were tried when they fell asleep.
fn is_dead_end(session: Session, parent: State, state: State) -> Bool {
  proved require session.is_in_range(state.progress), sleepers_are_ready(session, state.node())
  claim if result { paths(session, state.node()) == 0 }
  claim never panics
  claim terminates

  if state.asleep.all(step => parent.asleep.has(step)) { return false }

  var progress = copy state.progress, asleep = copy state.asleep
  spec has_path = paths(session, state.node()) > 0
  spec var rest = unrank(session, state.node(), 0)
  prove if has_path { fits(session, state.node(), rest) } by {
    unrank_is_undone_by_rank(session, state.node(), 0)
  }

  while asleep.any(step => not parent.asleep.has(step)) {
    // If there's a way to finish, this run keeps one open.
    invariant if has_path { fits(session, Node { progress, asleep }, rest) }
    invariant session.is_in_range(progress)
    invariant sleepers_are_ready(session, Node { progress, asleep })
    decreases steps_left(session, progress)

    spec before = Node { progress, asleep }
    proof some_step_is_awake(session, before, rest)
    step = session.ready_steps(progress).first_where(each => not asleep.has(each)) else return true
    progress[step.lane] += 1
    asleep.retain(other => session.can_swap(step, other))
    proof awake_step_can_go_first(session, before, rest, step, Node { progress, asleep })
    spec rest = removed(rest, step)
  }

  false
}

// Counts the finished paths below `root` and below each state that it leads to, visiting each once.
// It keeps its own stack, since a session may be too long to recurse over.
fn count_paths(session: Session, root: State) -> Map<State, Nat> {
  proved require session.is_in_range(root.progress)
  claim are_right(session, result)
  claim result.has(root) and are_children_settled(session, result)
  claim never panics
  claim terminates

  var counts = Map<State, Nat>()
  var stack: List<Frame> = [Frame(session, root)]
  while stack.pop() is some(popped) {
    invariant are_right(session, counts) and every each in stack { each.is_right(session) }
    invariant are_children_settled(session, counts)
      and every each in stack { each.is_covered_by(session, counts) }
    invariant if stack.size > 0 { stack[0].state == root } else { counts.has(root) }
    invariant every at in 1..stack.size { stack[at - 1].waits_for(stack[at].state) }
    decreases visits_left(session, counts, stack)

    spec before = popped
    var frame = take popped
    while frame.next < frame.branches.size {
      invariant frame.is_right(session) and frame.is_covered_by(session, counts)
      invariant before.next <= frame.next

      below = frame.branches[frame.next].state
      if counts.get(below) is some(count) {
        frame.total = frame.total.add(count)
      } else if not is_dead_end(session, frame.state, below) {
        break
      }

      frame.next += 1
    }

    if frame.next == frame.branches.size {
      counts[frame.state] = frame.total
    } else {
      uncounted = Frame(session, frame.branches[frame.next].state)
      proof going_down_leaves_fewer(session, counts, before, frame, uncounted)
      stack.push(frame)
      stack.push(uncounted)
    }
  }

  counts
}

// Counts the classes of the steps that are left after this progress.
pub fn count_after(session: Session, take progress: List<Int>) -> Nat {
  proved require session.is_in_range(progress)
  claim result.value() == paths(session, Node { progress: old progress, asleep: [] })
  claim never panics
  claim terminates

  root = State { progress, asleep: [] }
  count_paths(session, root)[root]
}

pub fn Classes.new(take session: Session) -> Classes {
  claim identical(result.session, session)
  claim never panics
  claim terminates

  counts = count_paths(session, search.start(session))
  Classes { session, counts }
}

const no_paths = Nat.zero()

fn Classes.count_below(self, state: State) -> read Nat {
  proved require is_settled(@session, @counts, state.node())
  claim never panics
  claim terminates
  claim result.value() == paths(@session, state.node())

  @counts.get(state) else no_paths
}

pub fn Classes.count(self) -> Nat {
  claim result.value() == class_count(@session)
  claim @session.has_class_count([], result.value())

  proof paths_count_the_classes(@session, [])
  @count_below(search.start(@session))
}

pub fn Classes.has_number(self, number: Nat) -> Bool {
  claim result == (1 <= number.value() <= class_count(@session))

  not number.is_zero() and number.compare(@count()) <= 0
}

// Returns the schedule that stands for a class.
pub fn Classes.representative(self, number: Nat) -> List<Step> {
  require @has_number(number)
  claim result == numbered_schedule(@session, number.value())
  claim @session.is_legal(result)
  claim class_number(@session, result) == number.value()
  claim never panics
  claim terminates

  spec whole = unrank(@session, search.root(@session), number.value() - 1)
  proof unrank_is_undone_by_rank(@session, search.root(@session), number.value() - 1)
  proof legal_means_completes(@session, whole)
  var schedule = List<Step>(), state = search.start(@session), number_below = copy number
  while not @session.is_finished(state.progress) {
    invariant is_counted(@counts, state.node())

    // The number stays among the paths below the state, so some branch has it.
    invariant 1 <= number_below.value() <= paths(@session, state.node())
    invariant schedule + unrank(@session, state.node(), number_below.value() - 1) == whole
    decreases steps_left(@session, state.progress)

    (branch, number_in_branch) = @branch_with(state, number_below)
    schedule.push(branch.step)
    state = branch.state
    number_below = number_in_branch
  }

  schedule
}

// Finds the branch that has this number among a state's paths, and the path's number within it.
fn Classes.branch_with(self, state: State, take number: Nat) -> (Branch, Nat) {
  proved require is_counted(@counts, state.node()), not @session.is_end(state.progress)
  proved require 1 <= number.value() <= paths(@session, state.node())
  claim never panics
  claim terminates
  claim is_counted(@counts, result.0.state.node())
  claim result.1.value() <= paths(@session, result.0.state.node())
  spec wanted = old number.value() - 1
  spec chosen = branch_holding(@session, state.node(), wanted)
  claim is_branch(@session, state.node(), chosen, result.0)
  claim result.1.value() - 1 == wanted - paths_before(@session, state.node(), chosen) >= 0

  for at, branch in take search.branches(@session, state) {
    invariant at <= chosen
    invariant at == moves(@session, state.node()).size
      or number.value() - 1 == wanted - paths_before(@session, state.node(), at) >= 0

    prove is_branch(@session, state.node(), at, branch)
    prove paths_before(@session, state.node(), at + 1)
      == paths_before(@session, state.node(), at) + paths(@session, branch.state.node())
    beyond = number.checked_sub(@count_below(branch.state))
    if beyond is some(rest) and not rest.is_zero() {
      number = rest
    } else {
      return (branch, number)
    }
  }

  panic("a state's count is the sum of its branches' counts")
}

// Returns the number of a schedule's class. Fails unless it's a legal schedule.
pub fn Classes.number_of(self, schedule: [Step]) -> Nat fails Violation {
  claim succeeds == @session.is_legal(schedule)
  claim if @session.can_run(@session.zeros(), schedule) { succeeds or fails :unfinished }
  claim if fails violation { @session.is_broken_by(schedule, violation) }
  claim if succeeds { result.value() == class_number(@session, schedule) }
  claim if succeeds { 1 <= result.value() <= class_count(@session) }
  claim never panics
  claim terminates

  if not @session.is_finished(@session.replay(schedule)) { fail :unfinished }

  proof legal_means_completes(@session, schedule)
  proof rank_is_in_range(@session, search.root(@session), schedule)
  var rest = copy schedule, state = search.start(@session), number = Nat.from_u64(1)
  while not rest.is_empty() {
    // The class of the remaining steps stays below the state, so some branch has it.
    invariant is_counted(@counts, state.node()) and fits(@session, state.node(), rest)
    invariant number.value() + rank(@session, state.node(), rest)
      == class_number(@session, schedule)

    proof rest_fits_a_branch(@session, state.node(), rest)
    (branch, to_the_left) = @branch_for(state, rest)
    at = rest.find(branch.step) else panic("a step that can lead a list is in it")
    proof removed_at(rest, branch.step, at)
    _ = rest.remove(at)
    proof rank_is_in_range(@session, branch.state.node(), rest)
    state = branch.state
    number = number.add(to_the_left)
  }

  number
}

// Finds the branch that has the class of the remaining steps, and counts the paths to its left.
// It's the first branch whose step could be swapped to their front.
fn Classes.branch_for(self, state: State, rest: [Step]) -> (Branch, Nat) {
  spec chosen = first_leader(@session, state.node(), rest)
  proved require is_counted(@counts, state.node()), chosen < moves(@session, state.node()).size
  claim never panics
  claim terminates
  claim is_settled(@session, @counts, result.0.state.node())
  claim is_branch(@session, state.node(), chosen, result.0)
  claim result.1.value() == paths_before(@session, state.node(), chosen)

  var to_the_left = Nat.zero()
  for at, branch in take search.branches(@session, state) {
    invariant at <= chosen
    invariant at == moves(@session, state.node()).size
      or to_the_left.value() == paths_before(@session, state.node(), at)

    if can_lead(@session, rest, branch.step) { return (branch, to_the_left) }
    to_the_left = to_the_left.add(@count_below(branch.state))
  }

  panic("the first of the remaining steps is ready and awake")
}

// Returns true if swaps can bring this step to the front of the list.
fn can_lead(session: Session, steps: [Step], step: Step) -> Bool {
  claim result == session.leads(steps, step)

  for other in steps {
    if other == step { return true }
    if not session.can_swap(other, step) { return false }
  }

  false
}

// One of the classes that have a schedule with a given beginning, and how many of them there are.
pub data Candidates { example: Nat, count: Nat }

// Finds the classes that a run which stopped early could have ended in.
pub fn Classes.candidates(self, beginning: [Step]) -> Candidates fails Violation {
  claim never panics
  claim terminates
  claim succeeds == @session.can_begin(beginning)
  claim if succeeds { 1 <= result.example.value() <= class_count(@session) }
  claim if fails violation { @session.is_broken_by(beginning, violation) }

  claim if succeeds { @session.has_class_count(beginning, result.count.value()) }
  claim if succeeds { is_class_of(@session, beginning, result.example.value()) }

  proof beginnings_can_run(@session, beginning)
  var progress = @session.replay(beginning)

  proof runs_stay_in_range(@session, @session.zeros(), beginning)

  // Two schedules that begin alike are in one class exactly when swaps connect their endings.
  count = count_after(@session, progress)
  proof paths_count_the_classes(@session, beginning)
  ending = @session.run_on(edit progress)
  proof stopped_run_continues(@session, beginning, ending)
  Candidates { example: @number_of(beginning + ending), count }
}
