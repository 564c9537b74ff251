// Counts a session's legal schedules. Where the steps that are left fall into two groups that don't
// wait for each other, each group is counted alone, which saves visiting all their combinations.
import big { Nat }
import ./classes { strict_paths_count_schedules }
import ./groups { Links, are_apart, are_links, divide, group_of, groups_stay_apart, links_of }
import ./search { Node, child, moves, paths_before }
import ./session { Session, Step, advanced, steps_left }

part proofs/interleaving, proofs/tasks

// How the ways to finish from some progress follow from those of its parts. The parts are either
// what each ready step leads to, or two groups, each with the other's lanes marked as finished.
type Plan { parts: List<List<Int>>, are_groups: Bool }

spec fn Plan.is_for(self, session: Session, progress: [Int]) -> Bool {
  ready = session.ready_below(progress, session.lanes.size)
  session.is_in_range(progress)
    and @parts.size <= session.lanes.size + 2
    and (every part in @parts {
      session.is_in_range(part) and steps_left(session, part) < steps_left(session, progress)
    })
    and if @are_groups {
      @parts.size == 2 and are_apart(session, progress, @parts[0], @parts[1])
    } else {
      @parts.size == ready.size
        and every at, part in @parts { part == advanced(progress, ready[at]) }
    }
}

fn Plan.new(session: Session, links: Links, progress: [Int]) -> Plan {
  proved require session.is_in_range(progress), are_links(session, links)
  claim result.is_for(session, progress)
  claim never panics
  claim terminates

  ready = session.ready_steps(progress)
  if ready.size > 1 {
    is_inside = group_of(links, progress, ready[0].lane)
    if ready.any(step => not is_inside[step.lane]) {
      (inside, outside) = divide(session, links, progress, is_inside)
      proof groups_are_smaller(session, progress, inside, outside)
      return Plan { parts: [inside, outside], are_groups: true }
    }
  }

  var parts = List<List<Int>>()
  for at, step in ready {
    invariant parts.size == at and every i, part in parts {
      part == advanced(progress, ready[i])
        and session.is_in_range(part)
        and steps_left(session, part) < steps_left(session, progress)
    }

    prove ready.has(step)
    var after = copy progress
    after[step.lane] += 1
    prove after == advanced(progress, step)
    parts.push(after)
  }

  Plan { parts, are_groups: false }
}

type Counts = Map<List<Int>, Nat>

spec fn are_right(session: Session, counts: Counts) -> Bool {
  every progress, count in counts { count.value() == ways(session, progress) }
}

fn Plan.total(self, session: Session, progress: [Int], counts: Counts) -> Nat {
  proved require @is_for(session, progress), are_right(session, counts)
  proved require every part in @parts { counts.has(part) }
  claim result.value() == ways(session, progress)
  claim never panics except ["deep recursion"]
  claim terminates

  if @are_groups {
    (a, b) = (@parts[0], @parts[1])
    proof groups_multiply(session, progress, a, b)
    return interleave(size_left(session, a), size_left(session, b)).mul(counts[a].mul(counts[b]))
  }

  var total = Nat.from_u64(if session.is_finished(progress) { 1 } else { 0 })
  spec ready = session.ready_below(progress, session.lanes.size)
  for at, part in @parts {
    invariant total.value() == ways_after(session, progress, ready[..at])

    total = total.add(counts[part])
  }

  proof ways_add_up(session, progress, session.lanes.size)
  total
}

fn size_left(session: Session, progress: [Int]) -> Nat {
  proved require session.is_in_range(progress)
  claim result.value() == steps_left(session, progress)

  var size = Nat.zero()
  for lane, infos in session.lanes {
    size = size.add(Nat.from_u64(u64(infos.size - progress[lane])))
  }

  size
}

// Returns the number of ways to merge two lists of these sizes, keeping the order of each.
fn interleave(a: Nat, b: Nat) -> Nat {
  claim result.value() == merges(a.value(), b.value())
  claim never panics except ["deep recursion"]
  claim terminates

  proof merges_are_symmetric(a.value(), b.value())
  (short, long) = if a.compare(b) <= 0 { (a, b) } else { (b, a) }
  var count = Nat.from_u64(1), merged = Nat.zero()
  while merged.compare(short) < 0 {
    invariant count.value() == merges(long.value(), merged.value())
    decreases short.value() - merged.value()

    merged = merged.add(Nat.from_u64(1))
    proof merges_grow(long.value(), merged.value())
    division = count.mul(long.add(merged)).div_rem(merged) else panic("it's at least 1")
    count = division.quotient
  }

  count
}

// A task gets its plan when it's first seen, and then waits under the tasks for the plan's parts.
type Task { progress: List<Int>, plan: Plan? = none }

// Returns the number of legal schedules. It keeps its own stack, since a session may be too long to
// recurse over.
pub fn count_schedules(session: Session) -> Nat {
  proved require session.senders_exist()
  claim session.has_schedule_count(result.value())
  claim never panics except ["deep recursion"]
  claim terminates

  links = links_of(session)
  start = session.no_progress()
  var counts = Counts(), stack: List<Task> = [Task { progress: start }]
  while stack.pop() is some(task) {
    invariant are_right(session, counts) and is_in_order(session, counts, stack)
    invariant counts.has(start) or (stack.size > 0 and stack[0].progress == start)
    decreases work_left(session, stack)

    if task.plan is some(plan) {
      counts[task.progress] = plan.total(session, task.progress, counts)
    } else if not counts.has(task.progress) {
      push_plan(session, links, counts, edit stack, task.progress)
    }
  }

  proof ways_count_the_schedules(session.without_independence(), session)
  counts[start]
}

// Pushes a task with its plan, and above it a task for each part that has no count yet.
fn push_plan(
  session: Session,
  links: Links,
  counts: Counts,
  edit stack: List<Task>,
  progress: [Int],
) {
  proved require session.is_in_range(progress), are_links(session, links)
  claim stack.size > old stack.size and stack[..old stack.size] == old stack
  claim stack[old stack.size].progress == progress
  claim is_in_order(session, counts, stack[old stack.size..])
  claim work_left(session, stack)
    < work_left(session, old stack) + work(session.lanes.size + 2, steps_left(session, progress))

  plan = Plan(session, links, progress)
  stack.push(Task { progress, plan })
  spec each = work(session.lanes.size + 2, steps_left(session, progress) - 1)
  for at, part in plan.parts {
    invariant stack[old stack.size] == Task { progress, plan }
    invariant every later in old stack.size + 1..stack.size {
      stack[later].plan is none and session.is_in_range(stack[later].progress)
    }

    invariant every done in plan.parts[..at] {
      counts.has(done)
        or any later in old stack.size + 1..stack.size { stack[later].progress == done }
    }

    invariant work_left(session, stack) <= work_left(session, old stack) + 1 + at * each

    proof fewer_steps_take_less(
      session.lanes.size + 2,
      steps_left(session, part),
      steps_left(session, progress) - 1,
    )
    if not counts.has(part) { stack.push(Task { progress: part }) }
  }
}
