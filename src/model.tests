// A slow model, written from SPEC.md. For a small session it lists every schedule, and finds the
// classes by trying every swap. For a larger one it only counts. It calls none of the program's
// code.
import random

// The steps are the numbers below `size`. Step 3 is named s3, and user 3 is named u3.
pub data World {
  size: Int,
  users: List<List<Int>>,
  messages: List<(Int, Int)> = [],
  independent: Set<(Int, Int)> = Set(),
  lines: List<FileLine> = [],
}

// A line of the world's session file, with the steps that it declares.
pub data FileLine { text: Text, steps: List<Int> = [] }

// Makes up a session of up to seven steps that can run to its end.
pub fn World.new(seed: u64) -> World {
  var rng = random.new(seed)
  World.draw(edit rng, 1 + max(rng.below(7), rng.below(7)))
}

// Makes up a session of this many steps that can run to its end.
pub fn World.draw(edit rng: random.Rng, size: Int) -> World {
  var world = World { size, users: List.filled(1 + rng.below(4), []) }
  world.draw_steps(edit rng)
  independence = rng.below(5)
  for step in 0..size {
    for other in 0..step {
      if rng.below(4) < independence {
        world.independent.add((other, step))
        world.lines.push(FileLine { text: "independent s{other} | s{step}" })
      }
    }
  }

  for _ in 0..rng.below(3) { world.draw_sides(edit rng) }
  rng.shuffle(edit world.lines)
  world
}

// Steps only wait for lower ones, which rules out a deadlock.
fn World.draw_steps(edit self, edit rng: random.Rng) {
  var arrivals = List<Int>(), sent = List.filled(@size, List<Int>())
  for step in 0..@size {
    if step > 0 and rng.below(4) == 0 {
      arrivals.push(step)
      sent[rng.below(step)].push(step)
    } else {
      @users[rng.below(@users.size)].push(step)
    }

    for other in 0..step {
      if rng.below(max(@size, 10)) == 0 { sent[other].push(step) }
    }
  }

  for user, steps in @users {
    @lines.push(FileLine { text: "user u{user}: {names(steps)}", steps })
  }

  rng.shuffle(edit arrivals)
  split = rng.below(arrivals.size + 1)
  for steps in [arrivals[..split], arrivals[split..]] {
    @lines.push(FileLine { text: "arrivals: {names(steps)}", steps })
  }

  for from, targets in sent {
    for to in targets.chunks(1 + rng.below(4)) { @add_message(from, to) }
  }
}

pub fn World.add_message(edit self, from: Int, to: [Int]) {
  for arrival in to { @messages.push((from, arrival)) }
  @lines.push(FileLine { text: "message s{from} -> {names(to)}" })
}

// Adds an `independent` line with two to four sides, each with the names of a few steps or users.
fn World.draw_sides(edit self, edit rng: random.Rng) {
  var sides = List<Text>(), earlier = List<Int>()
  for _ in 0..2 + rng.below(3) {
    var words = List<Text>(), steps = List<Int>()
    for _ in 0..1 + rng.below(3) {
      (user, step) = (rng.below(@users.size), rng.below(@size))
      is_user = rng.below(3) == 0
      words.push(if is_user { "u{user}" } else { "s{step}" })
      if is_user { steps.extend(@users[user]) } else { steps.push(step) }
    }

    for a in earlier {
      for b in steps { @independent.add((a, b)) }
    }

    earlier.extend(steps)
    sides.push(words.join(" "))
  }

  @lines.push(FileLine { text: "independent {sides.join(" | ")}" })
}

pub fn names(steps: [Int]) -> Text { steps.map(step => "s{step}").join(" ") }

pub fn World.file(self) -> Text { @lines.map(line => "{line.text}\n").join("") }

// Returns the steps in the order that the file declares them.
pub fn World.declared(self) -> List<Int> { @lines.flat_map(line => copy line.steps) }

fn World.is_declared_independent(self, a: Int, b: Int) -> Bool {
  @independent.has((a, b)) or @independent.has((b, a))
}

pub fn World.can_swap(self, a: Int, b: Int) -> Bool {
  a != b and @is_declared_independent(a, b) and not @must_precede(a, b) and not @must_precede(b, a)
}

pub fn World.must_precede(self, a: Int, b: Int) -> Bool {
  @messages.has((a, b))
    or @users.any(steps => steps.find(a) is some(i) and steps.find(b) is some(j) and i < j)
}

pub fn World.ready_after(self, done: [Int]) -> List<Int> {
  List.filled_by(@size, step => step).filter(step => {
    not done.has(step)
      and every other in 0..@size { done.has(other) or not @must_precede(other, step) }
  })
}

pub fn World.schedules(self) -> List<List<Int>> {
  var schedules: List<List<Int>> = [[]]
  for _ in 0..@size {
    var longer = List<List<Int>>()
    for start in schedules {
      for step in @ready_after(start) { longer.push(start + [step]) }
    }

    schedules = longer
  }

  schedules
}

pub fn World.classes(self) -> List<List<List<Int>>> {
  schedules = @schedules()
  var unseen = Set.of(schedules), classes = List<List<List<Int>>>()
  for first in schedules {
    if not unseen.swap_remove(first) { continue }
    var class: List<List<Int>> = [first], explored = 0
    while explored < class.size {
      for at in 1..@size {
        var swapped = copy class[explored]
        swapped.swap(at - 1, at)
        (a, b) = (swapped[at - 1], swapped[at])
        if @is_declared_independent(a, b) and unseen.swap_remove(swapped) { class.push(swapped) }
      }

      explored += 1
    }

    classes.push(class)
  }

  classes
}

pub data Counts { schedules: Int, classes: Int }

// Counts the ways to finish after some steps, without listing them. A class may begin with any of
// several ready steps, if those are all independent. So the classes are counted by inclusion and
// exclusion over such sets, which has nothing in common with the program's search.
pub fn World.counts_after(self, done: [Int], edit known: Map<List<Int>, Counts>) -> Counts {
  if done.size == @size { return Counts { schedules: 1, classes: 1 } }
  if known.get(done.sorted()) is some(counts) { return counts }

  var sets: List<List<Int>> = [[]], total = Counts { schedules: 0, classes: 0 }
  for step in @ready_after(done) {
    joined = sets.filter(set => set.all(other => @can_swap(step, other)))
    sets.append(joined.map(set => set + [step]))
  }

  for set in sets[1..] {
    rest = @counts_after(done + set, edit known)
    if set.size == 1 { total.schedules += rest.schedules }
    total.classes += if set.size % 2 == 1 { rest.classes } else { -rest.classes }
  }

  known[done.sorted()] = total
  total
}

// Returns one of the schedules of a session that can run to its end.
pub fn World.any_schedule(self, edit rng: random.Rng) -> List<Int> {
  var schedule = List<Int>()
  while schedule.size < @size {
    ready = @ready_after(schedule)
    schedule.push(ready[rng.below(ready.size)])
  }

  schedule
}

// Returns each two of the steps, with the earlier one first.
pub fn ordered_pairs(steps: [Int]) -> List<(Int, Int)> {
  var pairs = List<(Int, Int)>()
  for at, step in steps {
    for later in steps[at + 1..] { pairs.push((step, later)) }
  }

  pairs
}

pub fn World.races(self) -> List<(Int, Int)> {
  seen = Set.of(@schedules().flat_map(schedule => ordered_pairs(schedule)))
  ordered_pairs(@declared())
    .filter(((a, b)) => not @can_swap(a, b) and seen.has((a, b)) and seen.has((b, a)))
}

pub fn pair_names(pairs: [(Int, Int)]) -> Text { pairs.map(((a, b)) => names([a, b])).join(", ") }

// Picks a strength from 1 to above the number of races, at which the model is still quick enough.
pub fn World.draw_strength(self, seed: u64) -> Int {
  races = @races().size
  choices: List<Int> = if races <= 8 {
    List.filled_by(races + 1, at => at + 1)
  } else if races <= 12 {
    [1, 2, 3, races - 1, races, races + 1]
  } else {
    [1, 2]
  }

  choices[random.new(seed).below(choices.size)]
}

// Returns every way to choose so many of the items, keeping their order.
fn choices_of(items: [(Int, Int)], size: Int) -> List<List<(Int, Int)>> {
  if size == 0 { return [[]] }
  if items.size < size { return [] }
  choices_of(items[1..], size - 1).map(rest => [items[0]] + rest) + choices_of(items[1..], size)
}

// Returns the combinations in rank order. An outcome is two steps, in the order that they happen.
pub fn World.combinations(self, strength: Int) -> List<List<(Int, Int)>> {
  (races, declared) = (@races(), @declared())
  var outcome_sets = Set<List<(Int, Int)>>(), found = Set<List<(Int, Int)>>()
  for schedule in @schedules() {
    ranks = ordered_pairs(schedule)
      .filter(((a, b)) => races.has((a, b)) or races.has((b, a)))
      .map(((a, b)) => (place(declared, a), place(declared, b)))
    outcome_sets.add(ranks.sorted())
  }

  for ranks in outcome_sets { found.extend(choices_of(ranks, min(strength, races.size))) }
  found.keys().sorted().map(ranks => ranks.map(((a, b)) => (declared[a], declared[b])))
}

fn place(steps: [Int], step: Int) -> Int { steps.find(step) else panic("it has every step") }

// Follows the rule for picking word by word, and returns each pick's representative.
pub fn World.cover(self, strength: Int, done: [List<Int>]) -> List<List<Int>> {
  // The lowest-numbered class of several is the one with the first of all their schedules.
  declared = @declared()
  schedules = @schedules().sorted_by(schedule => schedule.map(step => place(declared, step)))
  var left = @combinations(strength), picks = List<List<Int>>()
  left.retain(combination => not done.any(run => has_outcomes(run, combination)))
  while not left.is_empty() {
    var fitting = copy schedules
    for combination in left {
      if fitting.any(schedule => has_outcomes(schedule, combination)) {
        fitting.retain(schedule => has_outcomes(schedule, combination))
      }
    }

    picks.push(fitting[0])
    left.retain(combination => not has_outcomes(fitting[0], combination))
  }

  picks
}

// A run that stopped early lacks the outcomes of the steps that it didn't take.
fn has_outcomes(run: [Int], outcomes: [(Int, Int)]) -> Bool {
  outcomes.all(((a, b)) => run.find(a) is some(i) and run.find(b) is some(j) and i < j)
}
