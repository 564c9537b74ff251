import random
import ./model { World }

// Returns what's wrong with a file, after the number of its line.
fn complaint(file: Str) -> Text {
  _ = parse(file) catch mistake {
    return if mistake.line is some(line) { "{line}: {mistake.message}" } else { mistake.message }
  }

  "accepted"
}

fn all_steps(session: Session) -> List<Step> {
  var steps = List<Step>()
  for lane, infos in session.lanes {
    for position in 0..infos.size { steps.push(Step { lane, position }) }
  }

  steps
}

// Lists each pair of steps that can swap, in the order that the steps were declared.
fn swaps(file: Str) -> Text {
  session = parse(file)
  steps = all_steps(session)
  var pairs = List<Text>()
  for at, a in steps {
    for b in steps[at..] {
      expect session.can_swap(a, b) == session.can_swap(b, a)
      if session.can_swap(a, b) { pairs.push(session.names([a, b]).join("/")) }
    }
  }

  pairs.join(" ")
}

test "a user is one lane, and each arrival is a lane of its own" {
  session = parse("message a -> x y\nuser ann: a b\narrivals: x y\nmessage b->y\n")
  expect session.lanes.map(lane => lane.map(step => step.name).join(" ")) == ["a b", "x", "y"]
  expect session.names(session.lanes[1][0].senders) == ["a"]
  expect session.names(session.lanes[2][0].senders) == ["a", "b"]
}

test "comments, blank lines, tabs, CR LF and a byte-order mark are ignored" {
  session = parse("\u{feff}# a session\r\n\r\n  user\tzoë :\té1 é2 # é3\r\nuser idle:")
  expect session.lanes.map(lane => lane.map(step => step.name).join(" ")) == ["é1 é2", ""]
}

test "a # inside a name doesn't start a comment" {
  expect parse("user p: edit#1 edit#2 #3").lanes[0].map(step => step.name) == ["edit#1", "edit#2"]
}

test "a name that a log couldn't spell, or that looks like two, is refused" {
  file = each("user p:#1", "user p: a\u{a0}b", "user p: a\u{1b}b")
  expect complaint(file).contains("can't be a name")
}

test "a name that a log would lose as a blank line or a byte-order mark is refused" {
  name = each("\u{200b}", "\u{200c}\u{200d}", "\u{2060}", "\u{feff}", "\u{feff}a")
  expect complaint("user p: a {name}").contains("can't be a name")
}

test "a name may have a joiner between its letters" {
  expect complaint("user p: می\u{200c}نویسد") == "accepted"
}

test swaps {
  "user p: a b\nuser q: c d"                                  => ""
  "user p: a b\nuser q: c d\nindependent d | a"               => "a/d"
  "user p: a b\nuser q: c d\nindependent p | c"               => "a/c b/c"
  "user p: a\nuser q: b\nuser r: c\nindependent a | b | c"    => "a/b a/c b/c"
  "user p: a\nuser q: b\nuser r: c\nindependent a b | c"      => "a/c b/c"
  "user p: a\nuser q: b\nuser r: c\nindependent a|b\nindependent b|c" => "a/b b/c"
  "user p: a b\nindependent p | p"                            => ""
  "user p: a b\nuser q: c\nmessage a -> c\nindependent p | q" => "b/c"
}

// The largest size needs more than one word of a BitSet.
test "a session has the messages and the independent pairs of its file, and no others" (seed: u64) {
  var rng = random.new(seed)
  world = World.draw(edit rng, [3, 8, 20, 70][rng.below(4)])
  session = parse(world.file())
  steps = all_steps(session)
  declared = world.declared()
  expect session.names(steps).join(" ") == model.names(declared)
  for i, a in steps {
    for j, b in steps {
      expect session.info(b).senders.has(a) == world.messages.has((declared[i], declared[j]))
      expect session.can_swap(a, b) == world.can_swap(declared[i], declared[j])
    }
  }
}

test complaint {
  "# nothing\nuser p:"               => "the session has no steps"
  "\nusers p: a"                     => "2: expected user, arrivals, message or independent"
  "user p a"                         => "1: expected 'user NAME: STEP...'"
  "user: a"                          => "1: expected 'user NAME: STEP...'"
  "user p q: a"                      => "1: expected 'user NAME: STEP...'"
  "arrivals x"                       => "1: expected 'arrivals: STEP...'"
  "user p: a a"                      => "1: the name 'a' is used twice"
  "user p: a\nuser p: b"             => "2: the name 'p' is used twice"
  "user p: p"                        => "1: the name 'p' is used twice"
  "user p: a, b"                     => "1: 'a,' can't be a name: it has : | , -> an invisible character or a leading #"
  "user p: a->b"                     => "1: 'a->b' can't be a name: it has : | , -> an invisible character or a leading #"
  "user p: a b\nmessage a b"         => "2: expected 'message STEP -> STEP...'"
  "user p: a b\nmessage a ->"        => "2: expected 'message STEP -> STEP...'"
  "user p: a b\nmessage a b -> b"    => "2: expected 'message STEP -> STEP...'"
  "user p: a b\nmessage a -> b -> b" => "2: expected 'message STEP -> STEP...'"
  "user p: a\nmessage a -> z"        => "2: no step or user is named 'z'"
  "user p: a\nmessage a -> p"        => "2: 'p' is a user, not a step"
  "user p: a b\nindependent a b"     => "2: expected 'independent STEP... | STEP...'"
  "user p: a b\nindependent a |"     => "2: expected 'independent STEP... | STEP...'"
  "user p: a\nindependent a | z"     => "2: no step or user is named 'z'"
  "user p: a\narrivals: x"           => "2: no message arrives at 'x'"
}

test "a deadlock is refused, and the message names only the steps in the circle" {
  start = "no schedule can finish, because it needs "
  expect complaint("user p: a\nmessage a -> a") == start + "a, which waits for a"
  expect complaint("user p: a b\nmessage b -> a")
    == start + "a, which waits for b, which waits for a"
  expect complaint("user o: z\nuser p: a\nuser q: b\nmessage a -> b z\nmessage b -> a")
    == start + "a, which waits for b, which waits for a"
}

test "a drawn session is refused as a deadlock exactly when it has no schedule" (seed: u64) {
  var rng = random.new(seed), world = World(seed)
  for _ in 0..3 {
    world.add_message(rng.below(world.size), [rng.below(world.size)])
    verdict = complaint(world.file())
    if verdict.strip_prefix("no schedule can finish, because it needs ") is some(chain) {
      expect world.schedules().is_empty()
      circle = chain.split_text(", which waits for ").map(name => name[1..].to_int() else -1)
      expect circle.size == Set.of(circle).size + 1 and circle.first() == circle.last()
      expect every at in 1..circle.size { world.must_precede(circle[at], circle[at - 1]) }
    } else {
      expect verdict == "accepted" and not world.schedules().is_empty()
    }
  }
}
