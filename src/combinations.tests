import ./model { World }
import ./session_file

fn spelled(file: Str, strength: Int) -> List<Text> {
  session = session_file.parse(file)
  all(session, strength).map(combination => {
    combination.map(outcome => session.names([outcome.first, outcome.second]).join(" ")).join(", ")
  })
}

fn listed(file: Str, strength: Int) -> Text { spelled(file, strength).join("; ") }

test listed {
  "user p: a\nuser q: b", 1   => "a b; b a"
  "user p: a\nuser q: b", 9   => "a b; b a"
  "user p: a\nuser q: b c", 1 => "a b; a c; b a; c a"
  "user p: a\nuser q: b c", 2 => "a b, a c; a c, b a; b a, c a"
}

test "a session with no races has one empty combination" {
  expect spelled("user p: a b", each(1, 2)) == [""]
}

test "the combinations are those that the model's schedules have, in rank order" (seed: u64) {
  world = World(seed)
  strength = world.draw_strength(seed)
  expect spelled(world.file(), strength) == world.combinations(strength).map(model.pair_names)
}

// There are 2^36 sets of these races.
test "a strength near the number of races only takes as long as its combinations" {
  file = "user p: a1 a2 a3 a4 a5 a6\nuser q: b1 b2 b3 b4 b5 b6"
  expect all(session_file.parse(file), each(36, 37)).size == 924
}
