// `cover` with --done given more than once.
import random
import server/scenarios { CommandResult, run_command }
import /src/main { printed, printed_lines, refused, with_tool }
import /src/model { World }

test "the runs of every done file count" with scenarios {
  with_tool([("monday", "a b c\n"), ("tuesday", "c b a\n")], () => {
    expect run_command("cover three --strength 1 --done monday --done tuesday") == printed("")
  })
}

test "each done file has its own byte-order mark and last line" with scenarios {
  command = "cover pair --done monday --done - --done tuesday --partial"
  files: List<(Str, [u8])> = [
    ("monday", "\u{feff}1: a1 a2 b1 b2 a1@bob a2@bob b1@ann b2@ann"),
    ("tuesday", "\u{feff}6: a1 a2 a1@bob a2@bob b1 b2 b1@ann b2@ann\n"),
  ]

  with_tool(files, () => {
    expect run_command(command, input: "b1 b1@ann a1 a2 a1@bob a2@bob b2 # crashed\n")
      == printed_lines([
        "8: a1 b1 b2 a1@bob b1@ann b2@ann a2 a2@bob",
        "15: b1 b2 b1@ann a1 a2 a1@bob a2@bob b2@ann",
        "17: b1 b2 b1@ann b2@ann a1 a2 a1@bob a2@bob",
        "13: a1 a1@bob b1 b2 b1@ann b2@ann a2 a2@bob",
      ])
  })
}

test "done runs give the model's cover, however they're dealt into files" (seed: u64)
    with scenarios {
  var rng = random.new(seed), done = List<List<Int>>()
  world = World(seed)
  (strength, may_stop_early) = (world.draw_strength(seed), rng.below(2) == 0)
  for _ in 0..rng.below(6) {
    whole = world.any_schedule(edit rng)
    done.push(whole[..if may_stop_early { 1 + rng.below(whole.size) } else { whole.size }])
  }

  expected = world.cover(strength, done).map(pick => "{model.names(pick)}\n").join("")
  rng.shuffle(edit done)
  var texts = List.filled(1 + rng.below(4), List<Text>())
  for run in done { texts[rng.below(texts.size)].push(model.names(run)) }

  var command = "cover session --no-numbers --strength {strength}"
  if may_stop_early { command += " --partial" }
  session = world.file()
  with_tool([("session", session)], () => {
    for at, runs in texts {
      mark = if rng.below(2) == 0 { "\u{feff}" } else { "" }
      scenarios.write_file("done{at}", mark + runs.join("\n") + "\n".repeat(rng.below(2)))
      command += " --done done{at}"
    }

    expect run_command(command) == printed(expected)
  })
}

test "the first done file that's missing or has a bad line is reported" with scenarios {
  missing = CommandResult { exit_code: 2, stderr: "edit-orders: \"x\": no such file or folder\n" }
  files: List<(Str, [u8])> = [
    ("monday", "a b c\nb a c\nb c a\n"),
    ("tuesday", "c b a\nc c a\n"),
    ("wednesday", "a x c\n"),
  ]

  with_tool(files, () => {
    expect run_command("cover three --done monday --done tuesday --done {each("wednesday", "x")}")
      == refused("tuesday:2: 'c' happens twice")
    expect run_command("cover three --done x --done {each("monday", "tuesday")}") == missing
  })
}

test "--done may be repeated, as its help says, but not with - twice" with scenarios {
  with_tool(() => {
    expect run_command("cover --help").stdout.contains("can be repeated")
    outcome = run_command("cover three --done - {each("", "--done x")} --done -", input: "a b c\n")
    expect outcome.exit_code == 2 and outcome.stdout == ""
    expect outcome.stderr.contains("--done can only be - once")
  })
}
