// A slow model, written from SPEC.md, for small sessions. It lists every schedule, and finds the
// classes by trying every swap. It calls none of the program's code.
import random

// The steps are the numbers below `size`, and step 3 is named s3.
pub data World {
  size: Int,
  users: List<List<Int>>,
  arrivals: List<Int>,
  messages: List<(Int, Int)>,
  independent: List<(Int, Int)>,
}

// Makes up a session of up to seven steps that can run to its end.
pub fn World.new(seed: u64) -> World {
  var rng = random.new(seed)
  size = 1 + max(rng.below(7), rng.below(7))
  user_count = 1 + rng.below(4)
  var world = World {
    size,
    users: List.filled(user_count, []),
    arrivals: [],
    messages: [],
    independent: [],
  }

  // Steps only wait for lower ones, which rules out a deadlock.
  independence = rng.below(5)
  for step in 0..size {
    is_arrival = step > 0 and rng.below(4) == 0
    if is_arrival {
      world.arrivals.push(step)
    } else {
      world.users[rng.below(user_count)].push(step)
    }

    if is_arrival { world.messages.push((rng.below(step), step)) }
    for other in 0..step {
      if rng.below(10) == 0 { world.messages.push((other, step)) }
      if rng.below(4) < independence { world.independent.push((other, step)) }
    }
  }

  rng.shuffle(edit world.arrivals)
  world
}

pub fn names(steps: [Int]) -> Text { steps.map(step => "s{step}").join(" ") }

pub fn World.file(self) -> Text {
  var file = ""
  for user, steps in @users {
    if user == 1 { file.add("arrivals: {names(@arrivals)}\n") }
    file.add("user u{user}: {names(steps)}\n")
  }

  if @users.size == 1 { file.add("arrivals: {names(@arrivals)}\n") }
  for (from, to) in @messages { file.add("message s{from} -> s{to}\n") }
  for (a, b) in @independent { file.add("independent s{a} | s{b}\n") }
  file
}

fn World.must_precede(self, a: Int, b: Int) -> Bool {
  @messages.has((a, b))
    or @users.any(steps => steps.find(a) is some(i) and steps.find(b) is some(j) and i < j)
}

pub fn World.schedules(self) -> List<List<Int>> {
  var schedules: List<List<Int>> = [[]]
  for _ in 0..@size {
    var longer = List<List<Int>>()
    for start in schedules {
      for step in 0..@size {
        is_ready = every other in 0..@size { start.has(other) or not @must_precede(other, step) }
        if is_ready and not start.has(step) { longer.push(start + [step]) }
      }
    }

    schedules = longer
  }

  schedules
}

pub fn World.classes(self) -> List<List<List<Int>>> {
  schedules = @schedules()
  var unseen = Set.of(schedules), classes = List<List<List<Int>>>()
  for first in schedules {
    if not unseen.swap_remove(first) { continue }
    var class: List<List<Int>> = [first], explored = 0
    while explored < class.size {
      for at in 1..@size {
        var swapped = copy class[explored]
        swapped.swap(at - 1, at)
        (a, b) = (swapped[at - 1], swapped[at])
        is_harmless = @independent.has((a, b)) or @independent.has((b, a))
        if is_harmless and unseen.swap_remove(swapped) { class.push(swapped) }
      }

      explored += 1
    }

    classes.push(class)
  }

  classes
}
