// These tests run the real main on a simulated machine.
import random
import server/scenarios { CommandResult, run_command, start_command }
import ./model { World }
import ./samples { nat, two_users }

const two_typists: Str = embed "../examples/two-typists.txt"

const small = """
  user ann: a1 a2
  user bob: b1  # Bob only types once.
  arrivals: got
  message a1 -> got
  independent ann | bob got
  """

const three = "user ann: a\nuser bob: b\nuser cat: c\n"

const pair = """
  user ann: a1 a2
  user bob: b1 b2
  user to-bob: a1@bob a2@bob
  user to-ann: b1@ann b2@ann
  message a1 -> a1@bob
  message a2 -> a2@bob
  message b1 -> b1@ann
  message b2 -> b2@ann
  independent ann to-ann | bob to-bob
  """

const saving = """
  user ann: a1 a2 a-saves
  user bob: b1 b2 b-saves
  user to-bob: a1@bob a2@bob
  user to-ann: b1@ann b2@ann
  message a1 -> a1@bob
  message a2 -> a2@bob
  message b1 -> b1@ann
  message b2 -> b2@ann
  message b2@ann -> a-saves
  message a2@bob -> b-saves
  independent ann to-ann | bob to-bob
  """

const calm = "user ann: a1 a2\nuser bob: b1 b2\nmessage b1 -> a1\nindependent ann | b2\n"

// Runs a test's commands on a machine that has the sessions above, and any files of the test's own.
fn with_tool(files: [(Str, [u8])] = [], scene: fn()) {
  sessions: List<(Str, [u8])> = [
    ("typists", two_typists),
    ("small", small),
    ("three", three),
    ("pair", pair),
    ("saving", saving),
    ("calm", calm),
  ]

  scenarios.run(main, autostart: false, files: sessions + files, scene)
}

fn printed(stdout: Str) -> CommandResult { CommandResult { stdout } }

fn refused(message: Str) -> CommandResult {
  CommandResult { exit_code: 1, stderr: "edit-orders: {message}\n" }
}

test "count prints both numbers" with scenarios {
  with_tool(() => {
    expect run_command("count small") == printed("schedules: 8\nclasses: 2\n")
    expect run_command("count typists") == printed("schedules: 280\nclasses: 20\n")
  })
}

test "show prints the classes that are asked for, or none if one doesn't exist" with scenarios {
  with_tool(() => {
    expect run_command("show small 2 1") == printed("2: a1 a2 got b1\n1: a1 a2 b1 got\n")
    expect run_command("show small 1 3") == refused("there's no class 3: they go from 1 to 2")
    expect run_command("show small 0") == refused("there's no class 0: they go from 1 to 2")
    expect run_command(each("show small", "show small -1", "show small one")).exit_code == 2
  })
}

test "shares prints each machine's range" with scenarios {
  with_tool(() => {
    expect run_command("shares typists --machines 3")
      == printed("machine 1: 1-6\nmachine 2: 7-13\nmachine 3: 14-20\n")
    expect run_command("shares small --machines 3")
      == printed("machine 1: none\nmachine 2: 1-1\nmachine 3: 2-2\n")
  })
}

test "the machines' lists add up to the whole list" with scenarios {
  machines = each(1, 3, 20, 23)
  with_tool(() => {
    expect run_command("list small") == printed("1: a1 a2 b1 got\n2: a1 a2 got b1\n")
    var together = ""
    for machine in 1..=machines {
      listed = run_command("list typists --machine {machine} --machines {machines}")
      expect listed.exit_code == 0
      together += listed.stdout
    }

    expect together.lines().size == 20
    expect run_command("list typists") == printed(together)
  })
}

test "a list that takes several pages has each number once, as show prints it" with scenarios {
  session = "user ann: a1 a2 a3 a4 a5 a6\nuser bob: b1 b2 b3 b4 b5 b6"
  with_tool([("wide", session)], () => {
    listed = run_command("list wide")
    expect listed.stdout.size > 2 * output.page_bytes
    expect listed == run_command("show wide " + List.filled_by(924, at => "{at + 1}").join(" "))
  })
}

test "a machine that doesn't exist is a bad command line" with scenarios {
  arguments = each(
    "shares small",
    "shares small --machines 0",
    "list small --machine 1",
    "list small --machines 2",
    "list small --machine 0 --machines 2",
    "list small --machine 3 --machines 2",
    "cover small --machine 1",
    "cover small --machines 2",
    "cover small --machine 0 --machines 2",
    "cover small --machine 3 --machines 2",
  )

  with_tool(() => {
    outcome = run_command(arguments)
    expect outcome.exit_code == 2 and outcome.stdout == ""
  })
}

test "a reader that goes away ends the tool with 141" with scenarios {
  with_tool(() => {
    process = start_command("list typists")
    process.close_output()
    expect process.wait_for_exit(1m) == 141
  })
}

test "identify reads a log, or a line that show printed, and ignores its label" with scenarios {
  with_tool([("failure.log", "# run 12\nb1\na1\ngot  # it diverged here\na2\n")], () => {
    expect run_command("identify small failure.log") == printed("1: a1 a2 b1 got\n")
    expect run_command("identify small -", input: "a1 got b1 a2") == printed("2: a1 a2 got b1\n")
    expect run_command("identify small -", input: "1: a1 a2 got b1") == printed("2: a1 a2 got b1\n")
  })
}

test "--partial accepts a log that stops early, and warns if several classes fit" with scenarios {
  with_tool(() => {
    command = "identify small - --partial"
    expect run_command(command, input: "a1 got") == printed("2: a1 a2 got b1\n")
    expect run_command(command, input: "a1 got a2 b1") == printed("2: a1 a2 got b1\n")
    expect run_command(command, input: "a1 a2") == CommandResult {
      stdout: "1: a1 a2 b1 got\n",
      stderr: "edit-orders: 2 classes fit this log, and this is only one of them\n",
    }

    expect run_command(command, input: "got")
      == refused("-:1: 'got' arrives before 'a1' has sent its message")
  })
}

test "a comment ends at a lone carriage return, in a session and in a log" with scenarios {
  session = "user ann: a\nuser bob: b\n# Bob gets Ann's edit.\rmessage a -> b\n"
  with_tool([("mixed", session)], () => {
    expect run_command("list mixed") == printed("1: a b\n")
    expect run_command("identify mixed - --partial", input: "# run 12\rb\ra\r")
      == refused("-:2: 'b' arrives before 'a' has sent its message")
  })
}

table BadLog | text: Str      | complaint: Str {
  unknown    | "a1\na3"       | "-:2: no step is named 'a3'"
  user       | "ann"          | "-:1: no step is named 'ann'"
  repeated   | "a1 a2\n\na1"  | "-:3: 'a1' happens twice"
  reordered  | "a2 a1"        | "-:1: 'a2' comes before its user's earlier step 'a1'"
  unsent     | "b1 got a1 a2" | "-:1: 'got' arrives before 'a1' has sent its message"
  short      | "a1 b1"        | "-: the log stops after 2 of 4 steps (see --partial)"
  escape     | "\u{1b}[2J"    | `-:1: no step is named '\x1b[2J'`
}

test "identify says why a log couldn't have happened" with scenarios {
  log = each(BadLog.all)
  with_tool(() => {
    expect run_command("identify small -", input: log.text) == refused(log.complaint)
    expect run_command("identify small -", input: [0xff]) == refused("-: it isn't UTF-8")
  })
}

test "a bad session exits with 1, and a missing file or a bad command with 2" with scenarios {
  with_tool([("typo", "user ann: a1\nmessage a1 -> b1\n"), ("empty", "")], () => {
    expect run_command("count typo") == refused("typo:2: no step or user is named 'b1'")
    expect run_command("count empty") == refused("empty: the session has no steps")
    expect run_command("count x")
      == CommandResult { exit_code: 2, stderr: "edit-orders: \"x\": no such file or folder\n" }
    expect run_command("count").exit_code == 2
    expect run_command("--help").stdout.contains("usage")
  })
}

test "races prints a line for each race, and nothing if there are none" with scenarios {
  replies = """
    user bob: gets replies
    user ann: types saves
    arrivals: reply-arrives
    message types -> gets
    message replies -> reply-arrives
    independent bob | saves
    """

  with_tool([("replies", replies), ("alone", "user ann: a1 a2"), ("empty", "")], () => {
    expect run_command("races replies") == printed("saves reply-arrives\n")
    expect run_command("races alone") == printed("")
    expect run_command("races empty") == refused("empty: the session has no steps")
    expect run_command(each("races", "races missing")).exit_code == 2
  })
}

fn printed_lines(all: [Str]) -> CommandResult { printed(all.map(line => "{line}\n").join("")) }

test "cover prints its picks in order, at strength 2 unless it's told another" with scenarios {
  with_tool(() => {
    expect run_command(each("cover pair", "cover pair --strength 2")) == printed_lines([
      "1: a1 a2 b1 b2 a1@bob a2@bob b1@ann b2@ann",
      "6: a1 a2 a1@bob a2@bob b1 b2 b1@ann b2@ann",
      "10: a1 b1 a1@bob b2 b1@ann b2@ann a2 a2@bob",
      "19: b1 b1@ann a1 a2 a1@bob a2@bob b2 b2@ann",
      "17: b1 b2 b1@ann b2@ann a1 a2 a1@bob a2@bob",
      "13: a1 a1@bob b1 b2 b1@ann b2@ann a2 a2@bob",
    ])

    expect run_command("cover three --strength 1") == printed("1: a b c\n6: c b a\n")
    expect run_command("cover three --strength 1 --no-numbers") == printed("a b c\nc b a\n")
  })
}

test "with no races, or no more than the strength, a cover has every class" with scenarios {
  strength = each("3", "04", "99999999999999999999999")
  with_tool(() => {
    expect run_command("cover calm") == printed("1: b1 a1 a2 b2\n")
    expect run_command("cover three --strength {strength}")
      == printed("1: a b c\n2: a c b\n5: c a b\n3: b a c\n4: b c a\n6: c b a\n")
  })
}

test "cover fails as the other commands do" with scenarios {
  arguments = each(
    "cover",
    "cover missing",
    "cover three --strength 0",
    "cover three --strength 00",
    "cover three --strength -1",
    "cover three --strength 1.5",
    "cover three --strength=",
    "cover three --done",
    "cover three --done missing",
  )

  with_tool([("typo", "user ann: a1\nmessage a1 -> b1\n")], () => {
    expect run_command("cover typo") == refused("typo:2: no step or user is named 'b1'")
    outcome = run_command(arguments)
    expect outcome.exit_code == 2 and outcome.stdout == ""
  })
}

test "done runs count as earlier picks, and needn't be representatives" with scenarios {
  done = """
    # Last night
    b1 a1 a1@bob a2 b2 b1@ann a2@bob b2@ann

    1: a1 a2 b1 b2 a1@bob a2@bob b1@ann b2@ann
    """

  with_tool([("done.txt", done)], () => {
    expect run_command("cover pair --done done.txt") == printed_lines([
      "6: a1 a2 a1@bob a2@bob b1 b2 b1@ann b2@ann",
      "8: a1 b1 b2 a1@bob b1@ann b2@ann a2 a2@bob",
      "19: b1 b1@ann a1 a2 a1@bob a2@bob b2 b2@ann",
      "17: b1 b2 b1@ann b2@ann a1 a2 a1@bob a2@bob",
      "13: a1 a1@bob b1 b2 b1@ann b2@ann a2 a2@bob",
    ])

    expect run_command("cover three --strength 1 --done -", input: "9: a b c # twice\ra b c")
      == printed("6: c b a\n")
  })
}

test "a cover's own lines leave nothing to print, and no runs leave it all" with scenarios {
  command = each("cover pair", "cover calm", "cover three --no-numbers")
  with_tool(() => {
    whole = run_command(command)
    expect run_command("{command} --done -", input: whole.stdout) == printed("")
    expect run_command("{command} --done -", input: each("", "# none yet\n")) == whole
  })
}

table BadRuns | text: Str                     | complaint: Str {
  short       | "a1 a2 b1 got\n\nb1 a1\nb1\n" | "3: the run stops after 2 of 4 steps (see --partial)"
  split       | "a1 a2\nb1 got"               | "1: the run stops after 2 of 4 steps (see --partial)"
  label       | "# run 7\n7:"                 | "2: the run stops after 0 of 4 steps (see --partial)"
  unknown     | "a1 a2 b1 got\n2: a1 a3"      | "2: no step is named 'a3'"
  repeated    | "a1 a2 b1 got a1"             | "1: 'a1' happens twice"
  reordered   | "a2 a1 b1 got\nnonsense"      | "1: 'a2' comes before its user's earlier step 'a1'"
  unsent      | "\nb1 got a1 a2"              | "2: 'got' arrives before 'a1' has sent its message"
}

test "the first done run that isn't a legal schedule is refused, with its line" with scenarios {
  runs = each(BadRuns.all)
  with_tool([("done.txt", runs.text)], () => {
    expect run_command("cover small --done done.txt") == refused("done.txt:{runs.complaint}")
    expect run_command("cover small --done -", input: runs.text) == refused("-:{runs.complaint}")
    expect run_command("cover small --done -", input: [0xff]) == refused("-: it isn't UTF-8")
  })
}

test "a bad done run is refused even after every combination is covered" with scenarios {
  with_tool(() => {
    expect run_command("cover three --strength 1 --done -", input: "a b c\nc b a\nc a\n")
      == refused("-:3: the run stops after 2 of 3 steps (see --partial)")
  })
}

test "the machines' shares of a cover add up to the whole cover" with scenarios {
  machines = each(1, 4, 6, 8)
  command = each("cover pair", "cover pair --no-numbers --strength 3")
  with_tool(() => {
    var together = ""
    for machine in 1..=machines {
      share = run_command("{command} --machine {machine} --machines {machines}")
      expect share.exit_code == 0
      together += share.stdout
    }

    expect run_command(command) == printed(together)
  })
}

test "a machine's share is of the lines that the done runs leave" with scenarios {
  with_tool(() => {
    command = "cover three --strength 5 --done - --machine 2 --machines 2"
    expect run_command(command, input: "b a c\n") == printed("5: c a b\n4: b c a\n6: c b a\n")
  })
}

test "short and whole done runs may be mixed, but only with --partial" with scenarios {
  done = """
    # Last night
    b1 a1 a1@bob a2 b2 b1@ann a2@bob b2@ann # crashed

    1: a1 a2 b1 b2 a1@bob a2@bob b-saves b1@ann b2@ann a-saves
    """

  with_tool([("done.txt", done)], () => {
    expect run_command("cover saving --done done.txt --partial") == printed_lines([
      "6: a1 a2 a1@bob a2@bob b1 b2 b-saves b1@ann b2@ann a-saves",
      "8: a1 b1 b2 a1@bob b1@ann b2@ann a2 a-saves a2@bob b-saves",
      "19: b1 b1@ann a1 a2 a1@bob a2@bob b2 b-saves b2@ann a-saves",
      "17: b1 b2 b1@ann b2@ann a1 a2 a-saves a1@bob a2@bob b-saves",
      "13: a1 a1@bob b1 b2 b1@ann b2@ann a2 a-saves a2@bob b-saves",
    ])

    expect run_command("cover saving --done done.txt")
      == refused("done.txt:2: the run stops after 8 of 10 steps (see --partial)")
  })
}

test "--partial works with cover's other options" with scenarios {
  command = "cover saving --done - --partial"
  with_tool(() => {
    labeled = "6: a1 a2 a1@bob a2@bob b1 b2 b1@ann b2@ann a-saves\n"
    expect run_command("{command} --strength 1 --no-numbers", input: labeled)
      == printed("b1 b2 b1@ann b2@ann a1 a2 a-saves a1@bob a2@bob b-saves\n")

    short = "b1 a1 a1@bob a2 b2 b1@ann a2@bob b2@ann b-saves\n"
    share = run_command("{command} --strength 3 --machine 2 --machines 3", input: short)
    expect share == printed_lines([
      "13: a1 a1@bob b1 b2 b1@ann b2@ann a2 a-saves a2@bob b-saves",
      "15: b1 b2 b1@ann a1 a2 a1@bob a2@bob b-saves b2@ann a-saves",
      "19: b1 b1@ann a1 a2 a1@bob a2@bob b2 b-saves b2@ann a-saves",
      "20: b1 b1@ann a1 a1@bob b2 b2@ann a2 a-saves a2@bob b-saves",
    ])
  })
}

test "runs that stop after their last race can leave nothing to print" with scenarios {
  done = """
    a1 a2 b1 b2 a1@bob a2@bob b1@ann b2@ann
    a1 a2 a1@bob a2@bob b1 b2 b1@ann b2@ann
    a1 b1 a1@bob b2 b1@ann b2@ann a2 a2@bob
    b1 b1@ann a1 a2 a1@bob a2@bob b2 b2@ann
    b1 b2 b1@ann b2@ann a1 a2 a1@bob a2@bob
    a1 a1@bob b1 b2 b1@ann b2@ann a2 a2@bob
    """

  with_tool([("done.txt", done)], () => {
    expect run_command("cover saving --done done.txt --partial") == printed("")
  })
}

test "a short run isn't credited with the ending that identify gives it" with scenarios {
  with_tool(() => {
    expect run_command("identify three - --partial", input: "a").stdout == "1: a b c\n"
    expect run_command("cover three --strength 1 --done - --partial", input: each("a", "7:"))
      == printed("1: a b c\n6: c b a\n")
  })
}

test "with --partial, the first line that no schedule begins with is refused" with scenarios {
  short = "b1 a1 a1@bob a2 b2 b1@ann a2@bob b2@ann"
  (rest, complaint) = each(
    ("\na1 b1@ann\na2\n", "3: 'b1@ann' arrives before 'b1' has sent its message"),
    ("b1 a1 a1@bob a2 b2 b1@ann a2@bob b2@ann a-sa", "2: no step is named 'a-sa'"),
    ("4: a2\nnonsense", "2: 'a2' comes before its user's earlier step 'a1'"),
    ("a1 a1", "2: 'a1' happens twice"),
  )

  with_tool([("done.txt", "{short}\n{rest}")], () => {
    expect run_command("cover saving --done done.txt --partial") == refused("done.txt:{complaint}")
  })
}

test "cover --partial accepts just the lines that identify --partial does" with scenarios {
  line = each("", "3: ") + each("", "a1 ", "b1 ", "a1 b1 a2 ") + each("", "a2", "got", "go", "3:")
  with_tool(() => {
    expect run_command("cover small --done - --partial", input: line).exit_code
      == run_command("identify small - --partial", input: line).exit_code
  })
}

test "--partial changes nothing for a file of whole runs" with scenarios {
  command = "cover pair --done - --strength {each(1..4)}"
  with_tool(() => {
    done = run_command("list pair --machine {each(1..4)} --machines 3").stdout
    expect run_command("{command} --partial", input: done)
      == printed(run_command(command, input: done).stdout)
  })
}

test "cover's --partial is in its help, and needs --done" with scenarios {
  with_tool(() => {
    expect run_command("cover --help").stdout.contains("--partial")
    outcome = run_command("cover saving --partial")
    expect outcome.exit_code == 2 and outcome.stdout == ""
    expect outcome.stderr.contains("--partial needs --done")
  })
}

test "the runs of every done file count" with scenarios {
  with_tool([("monday", "a b c\n"), ("tuesday", "c b a\n")], () => {
    expect run_command("cover three --strength 1 --done monday --done tuesday") == printed("")
  })
}

test "each done file has its own byte-order mark and last line" with scenarios {
  command = "cover pair --done monday --done - --done tuesday --partial"
  files: List<(Str, [u8])> = [
    ("monday", "\u{feff}1: a1 a2 b1 b2 a1@bob a2@bob b1@ann b2@ann"),
    ("tuesday", "\u{feff}6: a1 a2 a1@bob a2@bob b1 b2 b1@ann b2@ann\n"),
  ]

  with_tool(files, () => {
    expect run_command(command, input: "b1 b1@ann a1 a2 a1@bob a2@bob b2 # crashed\n")
      == printed_lines([
        "8: a1 b1 b2 a1@bob b1@ann b2@ann a2 a2@bob",
        "15: b1 b2 b1@ann a1 a2 a1@bob a2@bob b2@ann",
        "17: b1 b2 b1@ann b2@ann a1 a2 a1@bob a2@bob",
        "13: a1 a1@bob b1 b2 b1@ann b2@ann a2 a2@bob",
      ])
  })
}

test "the first done file that's missing or has a bad line is reported" with scenarios {
  missing = CommandResult { exit_code: 2, stderr: "edit-orders: \"x\": no such file or folder\n" }
  files: List<(Str, [u8])> = [
    ("monday", "a b c\nb a c\nb c a\n"),
    ("tuesday", "c b a\nc c a\n"),
    ("wednesday", "a x c\n"),
  ]

  with_tool(files, () => {
    expect run_command("cover three --done monday --done tuesday --done {each("wednesday", "x")}")
      == refused("tuesday:2: 'c' happens twice")
    expect run_command("cover three --done x --done {each("monday", "tuesday")}") == missing
  })
}

test "--done may be repeated, as its help says, but not with - twice" with scenarios {
  with_tool(() => {
    expect run_command("cover --help").stdout.contains("can be repeated")
    outcome = run_command("cover three --done - {each("", "--done x")} --done -", input: "a b c\n")
    expect outcome.exit_code == 2 and outcome.stdout == ""
    expect outcome.stderr.contains("--done can only be - once")
  })
}

test "done runs give the model's cover, however they're dealt into files" (seed: u64)
    with scenarios {
  var rng = random.new(seed), done = List<List<Int>>()
  world = World(seed)
  (strength, may_stop_early) = (world.draw_strength(seed), rng.below(2) == 0)
  for _ in 0..rng.below(6) {
    whole = world.any_schedule(edit rng)
    done.push(whole[..if may_stop_early { 1 + rng.below(whole.size) } else { whole.size }])
  }

  expected = world.cover(strength, done).map(pick => "{model.names(pick)}\n").join("")
  rng.shuffle(edit done)
  var texts = List.filled(1 + rng.below(4), List<Text>())
  for run in done { texts[rng.below(texts.size)].push(model.names(run)) }

  var command = "cover session --no-numbers --strength {strength}"
  if may_stop_early { command += " --partial" }
  session = world.file()
  with_tool([("session", session)], () => {
    for at, runs in texts {
      mark = if rng.below(2) == 0 { "\u{feff}" } else { "" }
      scenarios.write_file("done{at}", mark + runs.join("\n") + "\n".repeat(rng.below(2)))
      command += " --done done{at}"
    }

    expect run_command(command) == printed(expected)
  })
}

// Returns the session with its lines sorted, which puts all the Anns before the Bobs.
fn sorted_lines(file: Str) -> Text { file.lines().sorted().join("\n") }

test "twenty separate documents are counted in time when their lines are sorted" with scenarios {
  users = List.filled_by(20, at => "user ann{at}: a{at}\nuser bob{at}: b{at}\n").join("")
  sides = List.filled_by(20, at => "ann{at} bob{at}").join(" | ")
  session = sorted_lines("{users}independent {sides}")
  with_tool([("sorted", session)], () => {
    expect run_command("count sorted")
      == printed("schedules: 815915283247897734345611269596115894272000000000\nclasses: 1048576\n")
  })
}

test "seven copies of the sample are shared out in time when their lines are sorted"
    with scenarios {
  (body, _) = two_typists.cut_text("independent")
  copies = List.filled_by(7, at => body.replace("ann", "ann{at}").replace("bob", "bob{at}"))
  sides = List.filled_by(7, at => "ann{at} to-ann{at} | bob{at} to-bob{at}").join(" | ")
  session = sorted_lines("{copies.join("")}independent {sides}")
  with_tool([("sorted", session)], () => {
    expect run_command("shares sorted --machines 3") == printed_lines([
      "machine 1: 1-426666666",
      "machine 2: 426666667-853333333",
      "machine 3: 853333334-1280000000",
    ])
  })
}

// This would run out of time if the work were the product of the documents' work, and not its sum.
test "separate documents multiply their counts, in any order of lines" (seed: u64) with scenarios {
  var rng = random.new(seed), written = List<Text>(), sides = List<Text>()
  var size = 0, schedules = nat(1), classes = nat(1)
  for document in 0..40 {
    world = World.draw(edit rng, 1 + rng.below(5))
    text = world.file().replace(" s", " d{document}s").replace(" u", " d{document}u")
    for line in text.lines() { written.push(line) }
    sides.push(model.names(world.declared()).replace("s", "d{document}s"))
    classes = classes.mul(nat(world.classes().size))

    // This document's steps may go anywhere among the earlier ones.
    schedules = schedules.mul(nat(world.schedules().size))
    for added in 1..=world.size {
      size += 1
      schedules = (schedules.mul(nat(size)).div_rem(nat(added)) else panic("it isn't 0")).quotient
    }
  }

  written.push("independent {sides.join(" | ")}")
  rng.shuffle(edit written)
  session = written.join("\n")
  with_tool([("mixed", session)], () => {
    expect run_command("count mixed") == printed("schedules: {schedules}\nclasses: {classes}\n")
    expect run_command("shares mixed --machines 1") == printed("machine 1: 1-{classes}\n")
  })
}

test "the warning gives a large count of classes in full, as bare digits" with scenarios {
  session = two_users(120)
  with_tool([("long", session)], () => {
    outcome = run_command("identify long - --partial", input: "a0")
    expect outcome.stdout.starts_with(
      "14980834806468210597389004898713869519273365150494152847614332056312102: a0 a1 b0 a2 b1 "
    )

    fitting = "45451792521804064506602323232289296486516021578233824711223401866647800"
    expect outcome.stderr
      == "edit-orders: {fitting} classes fit this log, and this is only one of them\n"
  })
}

// Two users race once in each round, so there are 2^count classes, with one schedule in each.
fn rounds(count: Size) -> Text {
  var ann = "user ann:", bob = "user bob:", messages = ""
  for round in 0..count {
    ann += " a{round} sync{round}"
    bob += " b{round}"
    messages += "message b{round} -> sync{round}\n"
    if round > 0 { messages += "message sync{round - 1} -> b{round}\n" }
  }

  "{ann}\n{bob}\n{messages}"
}

test "every number is printed in full, on either stream, however long it is" with scenarios {
  size = each(1, 64, 209, 210, 3321, 3322, 17_000)  // The counts have 1 to 5,118 digits.
  (session, total) = (rounds(size), nat(2).pow(size))
  (last, beyond) = (total.decimal(), total.add(nat(1)).decimal())
  with_tool([("rounds", session)], () => {
    expect run_command("count rounds") == printed("schedules: {last}\nclasses: {last}\n")
    expect run_command("shares rounds --machines 1") == printed("machine 1: 1-{last}\n")
    expect run_command("show rounds {last}").stdout.starts_with("{last}: b0 a0 sync0")
    expect run_command("show rounds {beyond}")
      == refused("there's no class {beyond}: they go from 1 to {last}")
    expect run_command("identify rounds - --partial", input: "").stderr
      == "edit-orders: {last} classes fit this log, and this is only one of them\n"
  })
}
