// The commands that only count: `count` and `shares`.
import random
import server/scenarios { run_command }
import /src/main { printed, printed_lines, two_typists, with_tool }
import /src/model { World }
import /src/samples { nat }

test "count prints both numbers" with scenarios {
  with_tool(() => {
    expect run_command("count small") == printed("schedules: 8\nclasses: 2\n")
    expect run_command("count typists") == printed("schedules: 280\nclasses: 20\n")
  })
}

test "shares prints each machine's range" with scenarios {
  with_tool(() => {
    expect run_command("shares typists --machines 3")
      == printed("machine 1: 1-6\nmachine 2: 7-13\nmachine 3: 14-20\n")
    expect run_command("shares small --machines 3")
      == printed("machine 1: none\nmachine 2: 1-1\nmachine 3: 2-2\n")
    expect run_command("shares readers --machines 6") == printed_lines([
      "machine 1: none",
      "machine 2: 1-1",
      "machine 3: 2-2",
      "machine 4: none",
      "machine 5: 3-3",
      "machine 6: 4-4",
    ])
  })
}

test "one dependent pair makes two documents one" with scenarios {
  session = """
    # Three documents. Only ann1's and ann2's edits tie two of them together.
    user ann1: a1
    user ann2: a2
    user ann3: a3
    user bob1: b1
    user bob2: b2
    user bob3: b3 c3
    independent ann1 bob1 ann2 bob2 | ann3 bob3
    independent ann1 bob1 | bob2
    independent bob1 | ann2
    """

  with_tool([("tied", session)], () => {
    expect run_command("count tied") == printed("schedules: 2520\nclasses: 24\n")
  })
}

// Returns the session with its lines sorted, which puts all the Anns before the Bobs.
fn sorted_lines(file: Str) -> Text { file.lines().sorted().join("\n") }

test "twenty separate documents are counted in time when their lines are sorted" with scenarios {
  users = List.filled_by(20, at => "user ann{at}: a{at}\nuser bob{at}: b{at}\n").join("")
  sides = List.filled_by(20, at => "ann{at} bob{at}").join(" | ")
  session = sorted_lines("{users}independent {sides}")
  with_tool([("sorted", session)], () => {
    expect run_command("count sorted")
      == printed("schedules: 815915283247897734345611269596115894272000000000\nclasses: 1048576\n")
  })
}

test "seven copies of the sample are shared out in time when their lines are sorted"
    with scenarios {
  (body, _) = two_typists.cut_text("independent")
  copies = List.filled_by(7, at => body.replace("ann", "ann{at}").replace("bob", "bob{at}"))
  sides = List.filled_by(7, at => "ann{at} to-ann{at} | bob{at} to-bob{at}").join(" | ")
  session = sorted_lines("{copies.join("")}independent {sides}")
  with_tool([("sorted", session)], () => {
    expect run_command("shares sorted --machines 3") == printed_lines([
      "machine 1: 1-426666666",
      "machine 2: 426666667-853333333",
      "machine 3: 853333334-1280000000",
    ])
  })
}

// This would run out of time if the work were the product of the documents' work, and not its sum.
test "separate documents multiply their counts, in any order of lines" (seed: u64) with scenarios {
  var rng = random.new(seed), written = List<Text>(), sides = List<Text>()
  var size = 0, schedules = nat(1), classes = nat(1)
  for document in 0..40 {
    world = World.draw(edit rng, 1 + rng.below(5))
    text = world.file().replace(" s", " d{document}s").replace(" u", " d{document}u")
    for line in text.lines() { written.push(line) }
    sides.push(model.names(world.declared()).replace("s", "d{document}s"))
    classes = classes.mul(nat(world.classes().size))

    // This document's steps may go anywhere among the earlier ones.
    schedules = schedules.mul(nat(world.schedules().size))
    for added in 1..=world.size {
      size += 1
      schedules = (schedules.mul(nat(size)).div_rem(nat(added)) else panic("it isn't 0")).quotient
    }
  }

  written.push("independent {sides.join(" | ")}")
  rng.shuffle(edit written)
  session = written.join("\n")
  with_tool([("mixed", session)], () => {
    expect run_command("count mixed") == printed("schedules: {schedules}\nclasses: {classes}\n")
    expect run_command("shares mixed --machines 1") == printed("machine 1: 1-{classes}\n")
  })
}
