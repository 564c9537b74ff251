// Runs the real main on a simulated machine. The tests here are of what the commands share, and
// each command's own are in command_tests/.
import server/scenarios { CommandResult, run_command, start_command }
import ./samples { nat }

pub const two_typists: Str = embed "../examples/two-typists.txt"

const small = """
  user ann: a1 a2
  user bob: b1  # Bob only types once.
  arrivals: got
  message a1 -> got
  independent ann | bob got
  """

const readers = """
  # Ann's edit reaches Bob and Cat in any order.
  user ann: types saves
  user bob: bolds
  user cat: deletes
  arrivals: at-bob at-cat
  message types -> at-bob at-cat
  independent ann | bob at-bob | cat at-cat
  """

const three = "user ann: a\nuser bob: b\nuser cat: c\n"

const pair = """
  user ann: a1 a2
  user bob: b1 b2
  user to-bob: a1@bob a2@bob
  user to-ann: b1@ann b2@ann
  message a1 -> a1@bob
  message a2 -> a2@bob
  message b1 -> b1@ann
  message b2 -> b2@ann
  independent ann to-ann | bob to-bob
  """

const saving = """
  user ann: a1 a2 a-saves
  user bob: b1 b2 b-saves
  user to-bob: a1@bob a2@bob
  user to-ann: b1@ann b2@ann
  message a1 -> a1@bob
  message a2 -> a2@bob
  message b1 -> b1@ann
  message b2 -> b2@ann
  message b2@ann -> a-saves
  message a2@bob -> b-saves
  independent ann to-ann | bob to-bob
  """

const calm = "user ann: a1 a2\nuser bob: b1 b2\nmessage b1 -> a1\nindependent ann | b2\n"

// Runs a test's commands on a machine that has the sessions above, and any files of the test's own.
pub fn with_tool(files: [(Str, [u8])] = [], scene: fn()) {
  sessions: List<(Str, [u8])> = [
    ("typists", two_typists),
    ("small", small),
    ("readers", readers),
    ("three", three),
    ("pair", pair),
    ("saving", saving),
    ("calm", calm),
  ]

  scenarios.run(main, autostart: false, files: sessions + files, scene)
}

pub fn printed(stdout: Str) -> CommandResult { CommandResult { stdout } }

pub fn printed_lines(all: [Str]) -> CommandResult { printed(all.map(line => "{line}\n").join("")) }

pub fn refused(message: Str) -> CommandResult {
  CommandResult { exit_code: 1, stderr: "edit-orders: {message}\n" }
}

test "a bad session exits with 1, and a missing file or a bad command with 2" with scenarios {
  with_tool([("typo", "user ann: a1\nmessage a1 -> b1\n"), ("empty", "")], () => {
    expect run_command("count typo") == refused("typo:2: no step or user is named 'b1'")
    expect run_command("count empty") == refused("empty: the session has no steps")
    expect run_command("count x")
      == CommandResult { exit_code: 2, stderr: "edit-orders: \"x\": no such file or folder\n" }
    expect run_command("count").exit_code == 2
    expect run_command("--help").stdout.contains("usage")
  })
}

test "a session that deadlocks is refused, with the steps that wait for each other" with scenarios {
  session = """
    user ann: gets-b sends-a
    user bob: gets-a sends-b
    message sends-a -> gets-a
    message sends-b -> gets-b
    """

  circle = ["gets-b", "sends-b", "gets-a", "sends-a", "gets-b"].join(", which waits for ")
  with_tool([("stuck", session)], () => {
    expect run_command("list stuck")
      == refused("stuck: no schedule can finish, because it needs {circle}")
  })
}

test "a machine that doesn't exist is a bad command line" with scenarios {
  arguments = each(
    "shares small",
    "shares small --machines 0",
    "list small --machine 1",
    "list small --machines 2",
    "list small --machine 0 --machines 2",
    "list small --machine 3 --machines 2",
    "cover small --machine 1",
    "cover small --machines 2",
    "cover small --machine 0 --machines 2",
    "cover small --machine 3 --machines 2",
  )

  with_tool(() => {
    outcome = run_command(arguments)
    expect outcome.exit_code == 2 and outcome.stdout == ""
  })
}

test "a reader that goes away ends the tool with 141" with scenarios {
  with_tool(() => {
    process = start_command("list typists")
    process.close_output()
    expect process.wait_for_exit(1m) == 141
  })
}

test "a comment ends at a lone carriage return, in a session and in a log" with scenarios {
  session = "user ann: a\nuser bob: b\n# Bob gets Ann's edit.\rmessage a -> b\n"
  with_tool([("mixed", session)], () => {
    expect run_command("list mixed") == printed("1: a b\n")
    expect run_command("identify mixed - --partial", input: "# run 12\rb\ra\r")
      == refused("-:2: 'b' arrives before 'a' has sent its message")
  })
}

// Two users race once in each round, so there are 2^count classes, with one schedule in each.
fn rounds(count: Size) -> Text {
  var ann = "user ann:", bob = "user bob:", messages = ""
  for round in 0..count {
    ann += " a{round} sync{round}"
    bob += " b{round}"
    messages += "message b{round} -> sync{round}\n"
    if round > 0 { messages += "message sync{round - 1} -> b{round}\n" }
  }

  "{ann}\n{bob}\n{messages}"
}

test "every number is printed in full, on either stream, however long it is" with scenarios {
  size = each(1, 64, 209, 210, 3321, 3322, 17_000)  // The counts have 1 to 5,118 digits.
  (session, total) = (rounds(size), nat(2).pow(size))
  (last, beyond) = (total.decimal(), total.add(nat(1)).decimal())
  with_tool([("rounds", session)], () => {
    expect run_command("count rounds") == printed("schedules: {last}\nclasses: {last}\n")
    expect run_command("shares rounds --machines 1") == printed("machine 1: 1-{last}\n")
    expect run_command("show rounds {last}").stdout.starts_with("{last}: b0 a0 sync0")
    expect run_command("show rounds {beyond}")
      == refused("there's no class {beyond}: they go from 1 to {last}")
    expect run_command("identify rounds - --partial", input: "").stderr
      == "edit-orders: {last} classes fit this log, and this is only one of them\n"
  })
}
