import ./model { World }
import ./session_file

fn counts(file: Str) -> Text {
  session = session_file.parse(file)
  "{count_schedules(session)} {Classes(session).count()}"
}

test counts {
  "user p: a"                                      => "1 1"
  "user p: a b\nuser q: c d"                       => "6 6"
  "user p: a b\nuser q: c d\nindependent p | q"    => "6 1"
  "user p: a b\nuser q: c d\nindependent b | d"    => "6 4"
  "user p: a b\nuser q: c d\nmessage b -> c"       => "1 1"
  "user p: a\narrivals: x y z\nmessage a -> x y z" => "6 6"
  "user p: a\nuser q: b\nuser r: c\nindependent a | c" => "6 4"
  "user p: a\nuser q: b\nmessage a -> b\nindependent a | b" => "1 1"
}

// Two users whose steps are named a0, a1 and so on, and b0, b1 and so on.
fn two_users(steps_each: Size) -> Text {
  ["a", "b"]
    .map(user => "user {user}: " + List.filled_by(steps_each, at => "{user}{at}").join(" ") + "\n")
    .join("")
}

test "counts are exact beyond 128 bits" {
  choose_70_of_140 = "93820969697840041204785894580506297666600"
  expect counts(two_users(70)) == "{choose_70_of_140} {choose_70_of_140}"
  expect counts(two_users(70) + "independent a | b") == "{choose_70_of_140} 1"
}

test "both counts match the model's" (seed: u64) {
  world = World(seed)
  expect counts(world.file()) == "{world.schedules().size} {world.classes().size}"
}

fn nat(number: Int) -> Nat { Nat.from_u64(u64(number)) }

fn shown(classes: Classes, number: Nat) -> Text {
  classes.session.names(classes.representative(number)).join(" ")
}

test "each of the model's classes has exactly one representative" (seed: u64) {
  world = World(seed)
  classes = Classes(session_file.parse(world.file()))
  expected = world.classes()
  representatives = Set.of(List.filled_by(expected.size, at => shown(classes, nat(at + 1))))
  for class in expected {
    expect class.count(schedule => representatives.has(model.names(schedule))) == 1
  }

  expect not classes.has_number(nat(0)) and not classes.has_number(nat(expected.size + 1))
}

test "the last of a huge number of classes has the last user going first" {
  classes = Classes(session_file.parse(two_users(70)))
  expect shown(classes, nat(1)).starts_with("a0 a1 a2 ")
  expect shown(classes, classes.count()).contains(" b68 b69 a0 a1 ")
}
