// `identify`, first with whole logs and then with --partial.
import server/scenarios { CommandResult, run_command }
import /src/main { printed, refused, with_tool }
import /src/samples { two_users }

test "identify reads a log, or a line that show printed, and ignores its label" with scenarios {
  with_tool([("failure.log", "# run 12\nb1\na1\ngot  # it diverged here\na2\n")], () => {
    expect run_command("identify small failure.log") == printed("1: a1 a2 b1 got\n")
    expect run_command("identify small -", input: "a1 got b1 a2") == printed("2: a1 a2 got b1\n")
    expect run_command("identify small -", input: "1: a1 a2 got b1") == printed("2: a1 a2 got b1\n")
  })
}

test "a log's comments and blank lines are skipped, but count as lines" with scenarios {
  log = "1: deletes types  # The label is ignored.\r\nat-bob\r\n\r\nat-cat bolds saves"
  too_early = "bolds\n# Cat is next.\ndeletes at-cat\ntypes saves at-bob\n"
  with_tool([("failure.log", log)], () => {
    expect run_command("identify readers failure.log")
      == printed("3: types saves deletes at-bob bolds at-cat\n")
    expect run_command("identify readers -", input: too_early)
      == refused("-:3: 'at-cat' arrives before 'types' has sent its message")
  })
}

table BadLog | text: Str      | complaint: Str {
  unknown    | "a1\na3"       | "-:2: no step is named 'a3'"
  user       | "ann"          | "-:1: no step is named 'ann'"
  repeated   | "a1 a2\n\na1"  | "-:3: 'a1' happens twice"
  reordered  | "a2 a1"        | "-:1: 'a2' comes before its user's earlier step 'a1'"
  unsent     | "b1 got a1 a2" | "-:1: 'got' arrives before 'a1' has sent its message"
  short      | "a1 b1"        | "-: the log stops after 2 of 4 steps (see --partial)"
  escape     | "\u{1b}[2J"    | `-:1: no step is named '\x1b[2J'`
}

test "identify says why a log couldn't have happened" with scenarios {
  log = each(BadLog.all)
  with_tool(() => {
    expect run_command("identify small -", input: log.text) == refused(log.complaint)
    expect run_command("identify small -", input: [0xff]) == refused("-: it isn't UTF-8")
  })
}

test "--partial accepts a log that stops early, and warns if several classes fit" with scenarios {
  with_tool(() => {
    command = "identify small - --partial"
    expect run_command(command, input: "a1 got") == printed("2: a1 a2 got b1\n")
    expect run_command(command, input: "a1 got a2 b1") == printed("2: a1 a2 got b1\n")
    expect run_command(command, input: "a1 a2") == CommandResult {
      stdout: "1: a1 a2 b1 got\n",
      stderr: "edit-orders: 2 classes fit this log, and this is only one of them\n",
    }

    expect run_command(command, input: "got")
      == refused("-:1: 'got' arrives before 'a1' has sent its message")
  })
}

test "the warning gives a large count of classes in full, as bare digits" with scenarios {
  session = two_users(120)
  with_tool([("long", session)], () => {
    outcome = run_command("identify long - --partial", input: "a0")
    expect outcome.stdout.starts_with(
      "14980834806468210597389004898713869519273365150494152847614332056312102: a0 a1 b0 a2 b1 "
    )

    fitting = "45451792521804064506602323232289296486516021578233824711223401866647800"
    expect outcome.stderr
      == "edit-orders: {fitting} classes fit this log, and this is only one of them\n"
  })
}
