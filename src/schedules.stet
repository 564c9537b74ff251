// Counts a session's legal schedules. Where the steps that are left fall into two groups that don't
// wait for each other, each group is counted alone, which saves visiting all their combinations.
import big { Nat }
import ./classes { strict_paths_count_schedules }
import ./search { Node, child, moves, paths, paths_before }
import ./session { Session, Step, advanced, has_happened, steps_left }

part proofs/interleaving, proofs/tasks

// For a sending lane and a receiving one, the position of the last step that sends.
pub type Links = Map<(Size, Size), Size>

pub spec fn are_links(session: Session, links: Links) -> Bool {
  has_links_before(session, links, Step { lane: session.lanes.size, position: 0 })
}

// The links join lanes that exist, and cover the messages that arrive before this place in them.
spec fn has_links_before(session: Session, links: Links, end: Step) -> Bool {
  (every (from, to), _ in links { from < session.lanes.size and to < session.lanes.size })
    and every step: Step {
      if step.lane < end.lane or (step.lane == end.lane and step.position < end.position) {
        every sender in session.senders(step) { has_link(links, sender, step.lane) }
      }
    }
}

spec fn has_link(links: Links, sender: Step, to: Size) -> Bool {
  links.get((sender.lane, to)) is some(last) and sender.position <= last
}

pub fn links_of(session: Session) -> Links {
  proved require session.senders_exist()
  claim are_links(session, result)

  var links = Links()
  for lane, infos in session.lanes {
    for position, info in infos {
      for at, sender in info.senders {
        invariant has_links_before(session, links, Step { lane, position })
        invariant every done in info.senders[..at] { has_link(links, done, lane) }

        key = (sender.lane, lane)
        links[key] = max(links.get(key) else 0, sender.position)
      }
    }
  }

  links
}

pub spec fn is_closed(links: Links, progress: [Int], is_inside: [Bool]) -> Bool {
  every (from, to), last in links {
    if progress.get(from) is some(done) and done <= last {
      is_inside.get(from) == is_inside.get(to)
    }
  }
}

// Marks the lanes that unsent messages tie to this one, directly or through others.
pub fn group_of(links: Links, progress: [Int], lane: Size) -> List<Bool> {
  proved require lane < progress.size
  proved require every (from, to), _ in links { from < progress.size and to < progress.size }
  claim result.size == progress.size and result[lane]
  claim is_closed(links, progress, result)
  claim never panics
  claim terminates

  var is_inside = List.filled(progress.size, false)
  is_inside[lane] = true
  loop {
    decreases is_inside.count(inside => not inside)

    spec outside = is_inside.count(inside => not inside)
    var has_grown = false
    for (from, to), last in links {
      invariant is_inside.count(inside => not inside) <= outside - if has_grown { 1 } else { 0 }
      invariant has_grown or every (a, b), end in links {
        _rest.has((a, b)) or progress[a] > end or is_inside[a] == is_inside[b]
      }

      if progress[from] <= last and is_inside[from] != is_inside[to] {
        is_inside[from] = true
        is_inside[to] = true
        has_grown = true
      }
    }

    if not has_grown { return is_inside }
  }
}

// How the ways to finish from some progress follow from those of its parts. The parts are either
// what each ready step leads to, or two groups, each with the other's lanes marked as finished.
type Plan { parts: List<List<Int>>, are_groups: Bool }

spec fn Plan.is_for(self, session: Session, progress: [Int]) -> Bool {
  ready = session.ready_below(progress, session.lanes.size)
  session.is_in_range(progress)
    and @parts.size <= session.lanes.size + 2
    and (every part in @parts {
      session.is_in_range(part) and steps_left(session, part) < steps_left(session, progress)
    })
    and if @are_groups {
      @parts.size == 2 and are_apart(session, progress, @parts[0], @parts[1])
    } else {
      @parts.size == ready.size
        and every at, part in @parts { part == advanced(progress, ready[at]) }
    }
}

fn Plan.new(session: Session, links: Links, progress: [Int]) -> Plan {
  proved require session.is_in_range(progress), are_links(session, links)
  claim result.is_for(session, progress)
  claim never panics
  claim terminates

  ready = session.ready_steps(progress)
  if ready.size > 1 {
    is_inside = group_of(links, progress, ready[0].lane)
    if ready.any(step => not is_inside[step.lane]) {
      (inside, outside) = divide(session, links, progress, is_inside)
      proof groups_are_smaller(session, progress, inside, outside)
      return Plan { parts: [inside, outside], are_groups: true }
    }
  }

  var parts = List<List<Int>>()
  for at, step in ready {
    invariant parts.size == at and every i, part in parts {
      part == advanced(progress, ready[i])
        and session.is_in_range(part)
        and steps_left(session, part) < steps_left(session, progress)
    }

    prove ready.has(step)
    var after = copy progress
    after[step.lane] += 1
    prove after == advanced(progress, step)
    parts.push(after)
  }

  Plan { parts, are_groups: false }
}

// Returns the progress of the lanes inside a group, and of those outside it.
pub fn divide(
  session: Session,
  links: Links,
  progress: [Int],
  is_inside: [Bool],
) -> (List<Int>, List<Int>) {
  proved require session.is_in_range(progress), is_inside.size == progress.size
  proved require are_links(session, links), is_closed(links, progress, is_inside)
  claim are_apart(session, progress, result.0, result.1)
  claim every lane, flag in is_inside {
    (if flag { result.0 } else { result.1 })[lane] == progress[lane]
  }

  inside = List.filled_by(progress.size, lane => if is_inside[lane] {
    progress[lane]
  } else {
    session.lanes[lane].size
  })

  outside = List.filled_by(progress.size, lane => if is_inside[lane] {
    session.lanes[lane].size
  } else {
    progress[lane]
  })

  (inside, outside)
}

type Counts = Map<List<Int>, Nat>

spec fn are_right(session: Session, counts: Counts) -> Bool {
  every progress, count in counts { count.value() == ways(session, progress) }
}

fn Plan.total(self, session: Session, progress: [Int], counts: Counts) -> Nat {
  proved require @is_for(session, progress), are_right(session, counts)
  proved require every part in @parts { counts.has(part) }
  claim result.value() == ways(session, progress)
  claim never panics except ["deep recursion"]
  claim terminates

  if @are_groups {
    (a, b) = (@parts[0], @parts[1])
    proof groups_multiply(session, progress, a, b)
    return interleave(size_left(session, a), size_left(session, b)).mul(counts[a].mul(counts[b]))
  }

  var total = Nat.from_u64(if session.is_finished(progress) { 1 } else { 0 })
  spec ready = session.ready_below(progress, session.lanes.size)
  for at, part in @parts {
    invariant total.value() == ways_after(session, progress, ready[..at])

    total = total.add(counts[part])
  }

  proof ways_add_up(session, progress, session.lanes.size)
  total
}

fn size_left(session: Session, progress: [Int]) -> Nat {
  proved require session.is_in_range(progress)
  claim result.value() == steps_left(session, progress)

  var size = Nat.zero()
  for lane, infos in session.lanes {
    size = size.add(Nat.from_u64(u64(infos.size - progress[lane])))
  }

  size
}

// Returns the number of ways to merge two lists of these sizes, keeping the order of each.
fn interleave(a: Nat, b: Nat) -> Nat {
  claim result.value() == merges(a.value(), b.value())
  claim never panics except ["deep recursion"]
  claim terminates

  proof merges_are_symmetric(a.value(), b.value())
  (short, long) = if a.compare(b) <= 0 { (a, b) } else { (b, a) }
  var count = Nat.from_u64(1), merged = Nat.zero()
  while merged.compare(short) < 0 {
    invariant count.value() == merges(long.value(), merged.value())
    decreases short.value() - merged.value()

    merged = merged.add(Nat.from_u64(1))
    proof merges_grow(long.value(), merged.value())
    division = count.mul(long.add(merged)).div_rem(merged) else panic("it's at least 1")
    count = division.quotient
  }

  count
}

// A task gets its plan when it's first seen, and then waits under the tasks for the plan's parts.
type Task { progress: List<Int>, plan: Plan? = none }

// Returns the number of legal schedules. It keeps its own stack, since a session may be too long to
// recurse over.
pub fn count_schedules(session: Session) -> Nat {
  proved require session.senders_exist()
  claim session.has_schedule_count(result.value())
  claim never panics except ["deep recursion"]
  claim terminates

  links = links_of(session)
  start = session.no_progress()
  var counts = Counts(), stack: List<Task> = [Task { progress: start }]
  while stack.pop() is some(task) {
    invariant are_right(session, counts) and is_in_order(session, counts, stack)
    invariant counts.has(start) or (stack.size > 0 and stack[0].progress == start)
    decreases work_left(session, stack)

    if task.plan is some(plan) {
      counts[task.progress] = plan.total(session, task.progress, counts)
    } else if not counts.has(task.progress) {
      push_plan(session, links, counts, edit stack, task.progress)
    }
  }

  proof ways_count_the_schedules(session.without_independence(), session)
  counts[start]
}

// Pushes a task with its plan, and above it a task for each part that has no count yet.
fn push_plan(
  session: Session,
  links: Links,
  counts: Counts,
  edit stack: List<Task>,
  progress: [Int],
) {
  proved require session.is_in_range(progress), are_links(session, links)
  claim stack.size > old stack.size and stack[..old stack.size] == old stack
  claim stack[old stack.size].progress == progress
  claim is_in_order(session, counts, stack[old stack.size..])
  claim work_left(session, stack)
    < work_left(session, old stack) + work(session.lanes.size + 2, steps_left(session, progress))

  plan = Plan(session, links, progress)
  stack.push(Task { progress, plan })
  spec each = work(session.lanes.size + 2, steps_left(session, progress) - 1)
  for at, part in plan.parts {
    invariant stack[old stack.size] == Task { progress, plan }
    invariant every later in old stack.size + 1..stack.size {
      stack[later].plan is none and session.is_in_range(stack[later].progress)
    }

    invariant every done in plan.parts[..at] {
      counts.has(done)
        or any later in old stack.size + 1..stack.size { stack[later].progress == done }
    }

    invariant work_left(session, stack) <= work_left(session, old stack) + 1 + at * each

    proof fewer_steps_take_less(
      session.lanes.size + 2,
      steps_left(session, part),
      steps_left(session, progress) - 1,
    )
    if not counts.has(part) { stack.push(Task { progress: part }) }
  }
}
