import random
import ./model { World }
import ./samples { Counted, broadcast, choose_70_of_140, larger_world, nat, two_users }
import ./session_file

fn counted(file: Str) -> Nat { count_schedules(session_file.parse(file)) }

test "small sessions have the known number of schedules" {
  sample = each(Counted.all)
  expect counted(sample.file) == nat(sample.schedules)
}

test "the count of schedules is exact beyond 128 bits" {
  expect counted(two_users(70) + each("", "independent a | b")).decimal() == choose_70_of_140
}

test "the count of schedules matches the model's" (seed: u64) {
  world = World(seed)
  expect counted(world.file()) == nat(world.schedules().size)
}

test "a larger session's count of schedules matches the model's" (seed: u64) {
  var rng = random.new(seed), known = Map<List<Int>, model.Counts>()
  world = larger_world(edit rng)
  expect counted(world.file()) == nat(world.counts_after([], edit known).schedules)
}

test "the schedules of an edit with 30 readers are counted in time" {
  expect counted(broadcast(30)).decimal() == "265252859812191058636308480000000"  // 30 factorial
}

fn factorial(n: Int) -> Nat {
  var product = nat(1)
  for factor in 1..=n { product = product.mul(nat(factor)) }
  product
}

// This would run out of time if the work were the product of the groups' work, and not its sum.
test "groups that send each other nothing may be interleaved in any way" (seed: u64) {
  var rng = random.new(seed), file = "user host: start\n", size = 0
  var each_alone = nat(1), reorderings = nat(1)
  for group in 0..10 {
    world = World.draw(edit rng, 1 + rng.below(5))
    steps = model.names(world.declared())
    text = world.file() + "message\tstart -> {steps}\n"
    file.add(text.replace(" s", " g{group}s").replace(" u", " g{group}u"))
    size += world.size
    each_alone = each_alone.mul(nat(world.schedules().size))
    reorderings = reorderings.mul(factorial(world.size))
  }

  expect counted(file).mul(reorderings) == each_alone.mul(factorial(size))
}
