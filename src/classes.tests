import random
import ./log_file
import ./model { World }
import ./samples { broadcast, larger_world, nat, two_users }
import ./session_file

fn shown(classes: Classes, number: Nat) -> Text {
  classes.session.names(classes.representative(number)).join(" ")
}

test "each of the model's classes has exactly one representative" (seed: u64) {
  world = World(seed)
  classes = Classes(session_file.parse(world.file()))
  expected = world.classes()
  representatives = Set.of(List.filled_by(expected.size, at => shown(classes, nat(at + 1))))
  for class in expected {
    expect class.count(schedule => representatives.has(model.names(schedule))) == 1
  }

  expect not classes.has_number(nat(0)) and not classes.has_number(nat(expected.size + 1))
}

test "a representative is its class's first schedule, and they're numbered in order" (seed: u64) {
  world = World(seed)
  classes = Classes(session_file.parse(world.file()))
  declared = world.declared()
  var firsts = List<List<Int>>()
  for class in world.classes() {
    ranked = class.map(schedule => schedule.filter_map(step => declared.find(step)))
    firsts.push(ranked.sorted()[0])
  }

  for at, first in firsts.sorted() {
    expect shown(classes, nat(at + 1)) == model.names(first.map(place => declared[place]))
  }
}

test "the last of a huge number of classes has the last user going first" {
  classes = Classes(session_file.parse(two_users(70)))
  expect shown(classes, nat(1)).starts_with("a0 a1 a2 ")
  expect shown(classes, classes.count()).contains(" b68 b69 a0 a1 ")
}

fn identified(classes: Classes, steps: [Int]) -> Nat? {
  log = log_file.parse(classes.session, model.names(steps))
  classes.number_of(log.steps) catch _ { return none }
}

test "a schedule gets the number of the representative in its class" (seed: u64) {
  world = World(seed)
  classes = Classes(session_file.parse(world.file()))
  for class in world.classes() {
    number = identified(classes, class[0]) else panic("a legal schedule was refused")
    expect class.all(schedule => identified(classes, schedule) == number)
    representative = shown(classes, number)
    expect class.any(schedule => model.names(schedule) == representative)
  }
}

test "a damaged log is given a number only if it's still one of the model's schedules" (seed: u64) {
  world = World(seed)
  classes = Classes(session_file.parse(world.file()))
  schedules = world.schedules()
  var rng = random.new(seed)
  for _ in 0..30 {
    var steps = copy schedules[rng.below(schedules.size)]
    at = rng.below(world.size)
    match rng.below(4) {
      0 => steps.swap(at, rng.below(world.size))
      1 => steps[at] = rng.below(world.size)
      2 => steps.insert(at, rng.below(world.size))
      else => steps.truncate(at)
    }

    expect (identified(classes, steps) is not none) == schedules.has(steps)
  }
}

test "a huge number comes back from its representative" (divisor: u64) {
  classes = Classes(session_file.parse(two_users(70) + "independent a | b0 b7 b30 b31"))
  share = classes.count().div_rem(Nat.from_u64(max(divisor, 1))) else panic("it isn't zero")
  expect classes.number_of(classes.representative(share.quotient)) == share.quotient
}

test "a run that stopped early fits the classes that have a schedule with that beginning" (
  seed: u64,
) {
  world = World(seed)
  classes = Classes(session_file.parse(world.file()))
  schedules = world.schedules()
  expected = world.classes()
  schedule = schedules[random.new(seed).below(schedules.size)]
  for size in 0..=world.size {
    beginning = schedule[..size]
    fitting = expected.filter(class => class.any(other => other[..size] == beginning))
    found = classes.candidates(log_file.parse(classes.session, model.names(beginning)).steps)
    expect found.count == nat(fitting.size)
    expect fitting.any(class => identified(classes, class[0]) == found.example)
  }
}

test "in a larger session, as many classes fit each beginning as the model says" (seed: u64) {
  var rng = random.new(seed), known = Map<List<Int>, model.Counts>()
  world = larger_world(edit rng)
  classes = Classes(session_file.parse(world.file()))
  schedule = world.any_schedule(edit rng)
  for size in 1..=world.size {
    log = log_file.parse(classes.session, model.names(schedule[..size]))
    expect classes.candidates(log.steps).count
      == nat(world.counts_after(schedule[..size], edit known).classes)
  }
}

test "in a larger session, a swap keeps the number exactly when it's harmless" (seed: u64) {
  var rng = random.new(seed)
  world = larger_world(edit rng)
  classes = Classes(session_file.parse(world.file()))
  schedule = world.any_schedule(edit rng)
  number = identified(classes, schedule) else panic("a legal schedule was refused")
  for at in 1..world.size {
    var swapped = copy schedule
    swapped.swap(at - 1, at)
    found = identified(classes, swapped)
    expect (found is none) == world.must_precede(schedule[at - 1], schedule[at])
    expect (found == number) == world.can_swap(schedule[at - 1], schedule[at])
  }
}

test "a session with one class only needs a state for each step, and one for the start" {
  expect Classes(session_file.parse(broadcast(12))).counts.size == 14
}

// So the table has at most one state for each step of each class, however wide the session is.
test "every state in the table is on the way to some class" (seed: u64) {
  var rng = random.new(seed)
  classes = Classes(session_file.parse(larger_world(edit rng).file()))
  expect classes.counts.count((_, paths_below) => paths_below.is_zero()) == 0
}
