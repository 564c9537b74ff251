// Why the stack of tasks that counts the schedules never lacks a count, and comes to an end.
part of schedules

// Each part of a waiting task has been counted, or has a task further up the stack.
spec fn is_in_order(session: Session, counts: Counts, stack: [Task]) -> Bool {
  every at, task in stack {
    session.is_in_range(task.progress)
      and if task.plan is some(plan) {
        plan.is_for(session, task.progress) and every part in plan.parts {
          counts.has(part) or any later in at + 1..stack.size { stack[later].progress == part }
        }
      }
  }
}

// A limit on the tasks that it takes to count so many steps, if no plan has more than `width`
// parts.
spec fn work(width: Int, steps: Int) -> Int {
  claim result >= 0
  decreases max(steps + 1, 0)

  if steps < 0 { 0 } else { 2 + max(width, 1) * work(width, steps - 1) }
}

proof fn fewer_steps_take_less(width: Int, few: Int, many: Int) {
  require few <= many
  claim work(width, few) <= work(width, many)
  decreases many - few

  if few < many { fewer_steps_take_less(width, few, many - 1) }
}

spec fn work_left(session: Session, stack: [Task]) -> Int {
  claim result >= 0

  stack.sum(task => if task.plan is none {
    work(session.lanes.size + 2, steps_left(session, task.progress))
  } else {
    1
  })
}
