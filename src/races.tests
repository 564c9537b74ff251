import random
import ./model { World }
import ./session_file

fn listed(file: Str) -> Text {
  session = session_file.parse(file)
  find(session).map(race => session.names([race.first, race.second]).join(" ")).join(", ")
}

test listed {
  "user p: a b"                                         => ""
  "user p: a b\nuser q: c d"                            => "a c, a d, b c, b d"
  "user q: c d\nuser p: a b\nindependent a | d"         => "c a, c b, d b"
  "user p: a b\nuser q: c d\nindependent p | q"         => ""
  "user p: a b\nuser q: c d\nmessage a -> d"            => "a c, b c, b d"
  "user p:\nuser q: a\narrivals: y x\nmessage a -> x y" => "y x"
  "user p: a\nuser q: b\nuser r: c\nmessage c -> b\nmessage b -> a" => ""
}

test "the races are the dependent pairs that the model's schedules have in both orders" (
  seed: u64,
) {
  world = World(seed)
  expect listed(world.file()) == model.pair_names(world.races())
}

test "in a larger session, they're the dependent pairs in which neither step needs the other" (
  seed: u64,
) {
  var rng = random.new(seed)
  world = World.draw(edit rng, 8 + rng.below(25))

  // A step only waits for lower ones.
  var needs = List<Set<Int>>()
  for step in 0..world.size {
    var needed = Set.of([step])
    for other in 0..step {
      if world.must_precede(other, step) { needed.add_all(needs[other]) }
    }

    needs.push(needed)
  }

  expected = model.ordered_pairs(world.declared())
    .filter(((a, b)) => not world.can_swap(a, b) and not needs[a].has(b) and not needs[b].has(a))
  expect listed(world.file()) == model.pair_names(expected)
}
