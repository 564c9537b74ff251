import random
import ./classes { Classes }
import ./model { World }
import ./samples { Counted, broadcast, choose_70_of_140, larger_world, nat, two_users }
import ./session_file

// Counts the classes by document, and checks that one search of the whole session agrees.
fn counted(file: Str) -> Nat {
  session = session_file.parse(file)
  count = count_classes(session)
  expect count == Classes(session).count()
  count
}

test "small sessions have the known number of classes" {
  sample = each(Counted.all)
  expect counted(sample.file) == nat(sample.classes)
}

test "the count of classes is exact beyond 128 bits" {
  expect counted(two_users(70)).decimal() == choose_70_of_140
}

test "independent users and readers have one class, however many schedules they have" {
  expect counted(each(two_users(70) + "independent a | b", broadcast(30))) == nat(1)
}

test "the count of classes matches the model's" (seed: u64) {
  world = World(seed)
  expect counted(world.file()) == nat(world.classes().size)
}

test "a larger session's count of classes matches the model's" (seed: u64) {
  var rng = random.new(seed), known = Map<List<Int>, model.Counts>()
  world = larger_world(edit rng)
  expect counted(world.file()) == nat(world.counts_after([], edit known).classes)
}
