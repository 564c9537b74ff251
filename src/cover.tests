import random
import ./classes { Classes }
import ./log_file
import ./model { World }
import ./races
import ./session_file

fn check_picks_against_model(seed: u64, may_stop_early: Bool) {
  var rng = random.new(seed), done = List<List<Int>>()
  world = World(seed)
  strength = world.draw_strength(seed)
  for _ in 0..rng.below(5) {
    whole = world.any_schedule(edit rng)
    done.push(whole[..if may_stop_early { rng.below(whole.size + 1) } else { whole.size }])
  }

  session = session_file.parse(world.file())
  runs = done.map(run => copy log_file.parse(session, model.names(run)).steps)
  expect picks(session, strength, runs).map(pick => session.names(pick).join(" "))
    == world.cover(strength, done).map(model.names)
}

// These are two tests so that each gets a full set of seeds.
test "the picks are the model's, after whole runs" (seed: u64) {
  check_picks_against_model(seed, may_stop_early: false)
}

test "the picks are the model's, after runs that stop anywhere" (seed: u64) {
  check_picks_against_model(seed, may_stop_early: true)
}

fn picks_after(file: Str, run: Str) -> Text {
  session = session_file.parse(file)
  picks(session, 1, [log_file.parse(session, run).steps])
    .map(pick => session.names(pick).join(" "))
    .join("; ")
}

test "a short run only covers the races in which it took both steps" {
  three = "user p: a\nuser q: b\nuser r: c"
  expect picks_after(three, each("", "a", "c")) == "a b c; c b a"
  expect picks_after(three, "a b") == "b a c; c a b"
  expect picks_after(three, "a b c") == "c b a"
}

test "with no races, even a run of no steps leaves nothing to pick" {
  expect picks_after("user p: a b", each("", "a", "a b")) == ""
}

test "a cover leaves nothing to pick, and any beginning of it leaves the rest" (seed: u64) {
  var rng = random.new(seed)
  session = session_file.parse(World.draw(edit rng, 8 + rng.below(5)).file())
  whole = picks(session, 2, [])
  few = rng.below(whole.size)
  expect picks(session, 2, whole).is_empty()
  expect picks(session, 2, whole[..few]) == whole[few..]
}

// Returns each two outcomes that a schedule has together, by their races and which way they went.
fn outcome_pairs(session: Session, schedule: [Step]) -> List<(Int, Bool, Int, Bool)> {
  went_forward = races.find(session).map(race => {
    schedule.first_where(step => step == race.first or step == race.second) == race.first
  })

  var pairs = List<(Int, Bool, Int, Bool)>()
  for j, later in went_forward {
    for i, earlier in went_forward[..j] { pairs.push((i, earlier, j, later)) }
  }

  pairs
}

test "in a larger session, no run has two outcomes that the cover's representatives miss" (
  seed: u64,
) {
  var rng = random.new(seed), covered = Set<(Int, Bool, Int, Bool)>()
  world = World.draw(edit rng, 8 + rng.below(5))
  classes = Classes(session_file.parse(world.file()))
  for pick in picks(classes.session, 2, []) {
    expect classes.representative(classes.number_of(pick)) == pick
    covered.extend(outcome_pairs(classes.session, pick))
  }

  for _ in 0..10 {
    run = log_file.parse(classes.session, model.names(world.any_schedule(edit rng)))
    expect outcome_pairs(classes.session, run.steps).all(pair => covered.has(pair))
  }
}
