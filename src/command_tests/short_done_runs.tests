// `cover --done --partial`, whose runs may stop early.
import server/scenarios { run_command }
import /src/main { printed, printed_lines, refused, with_tool }

test "short and whole done runs may be mixed, but only with --partial" with scenarios {
  done = """
    # Last night
    b1 a1 a1@bob a2 b2 b1@ann a2@bob b2@ann # crashed

    1: a1 a2 b1 b2 a1@bob a2@bob b-saves b1@ann b2@ann a-saves
    """

  with_tool([("done.txt", done)], () => {
    expect run_command("cover saving --done done.txt --partial") == printed_lines([
      "6: a1 a2 a1@bob a2@bob b1 b2 b-saves b1@ann b2@ann a-saves",
      "8: a1 b1 b2 a1@bob b1@ann b2@ann a2 a-saves a2@bob b-saves",
      "19: b1 b1@ann a1 a2 a1@bob a2@bob b2 b-saves b2@ann a-saves",
      "17: b1 b2 b1@ann b2@ann a1 a2 a-saves a1@bob a2@bob b-saves",
      "13: a1 a1@bob b1 b2 b1@ann b2@ann a2 a-saves a2@bob b-saves",
    ])

    expect run_command("cover saving --done done.txt")
      == refused("done.txt:2: the run stops after 8 of 10 steps (see --partial)")
  })
}

test "--partial works with cover's other options" with scenarios {
  command = "cover saving --done - --partial"
  with_tool(() => {
    labeled = "6: a1 a2 a1@bob a2@bob b1 b2 b1@ann b2@ann a-saves\n"
    expect run_command("{command} --strength 1 --no-numbers", input: labeled)
      == printed("b1 b2 b1@ann b2@ann a1 a2 a-saves a1@bob a2@bob b-saves\n")

    short = "b1 a1 a1@bob a2 b2 b1@ann a2@bob b2@ann b-saves\n"
    share = run_command("{command} --strength 3 --machine 2 --machines 3", input: short)
    expect share == printed_lines([
      "13: a1 a1@bob b1 b2 b1@ann b2@ann a2 a-saves a2@bob b-saves",
      "15: b1 b2 b1@ann a1 a2 a1@bob a2@bob b-saves b2@ann a-saves",
      "19: b1 b1@ann a1 a2 a1@bob a2@bob b2 b-saves b2@ann a-saves",
      "20: b1 b1@ann a1 a1@bob b2 b2@ann a2 a-saves a2@bob b-saves",
    ])
  })
}

test "runs that stop after their last race can leave nothing to print" with scenarios {
  done = """
    a1 a2 b1 b2 a1@bob a2@bob b1@ann b2@ann
    a1 a2 a1@bob a2@bob b1 b2 b1@ann b2@ann
    a1 b1 a1@bob b2 b1@ann b2@ann a2 a2@bob
    b1 b1@ann a1 a2 a1@bob a2@bob b2 b2@ann
    b1 b2 b1@ann b2@ann a1 a2 a1@bob a2@bob
    a1 a1@bob b1 b2 b1@ann b2@ann a2 a2@bob
    """

  with_tool([("done.txt", done)], () => {
    expect run_command("cover saving --done done.txt --partial") == printed("")
  })
}

test "a short run isn't credited with the ending that identify gives it" with scenarios {
  with_tool(() => {
    expect run_command("identify three - --partial", input: "a").stdout == "1: a b c\n"
    expect run_command("cover three --strength 1 --done - --partial", input: each("a", "7:"))
      == printed("1: a b c\n6: c b a\n")
  })
}

test "--partial changes nothing for a file of whole runs" with scenarios {
  command = "cover pair --done - --strength {each(1..4)}"
  with_tool(() => {
    done = run_command("list pair --machine {each(1..4)} --machines 3").stdout
    expect run_command("{command} --partial", input: done)
      == printed(run_command(command, input: done).stdout)
  })
}

test "with --partial, the first line that no schedule begins with is refused" with scenarios {
  short = "b1 a1 a1@bob a2 b2 b1@ann a2@bob b2@ann"
  (rest, complaint) = each(
    ("\na1 b1@ann\na2\n", "3: 'b1@ann' arrives before 'b1' has sent its message"),
    ("b1 a1 a1@bob a2 b2 b1@ann a2@bob b2@ann a-sa", "2: no step is named 'a-sa'"),
    ("4: a2\nnonsense", "2: 'a2' comes before its user's earlier step 'a1'"),
    ("a1 a1", "2: 'a1' happens twice"),
  )

  with_tool([("done.txt", "{short}\n{rest}")], () => {
    expect run_command("cover saving --done done.txt --partial") == refused("done.txt:{complaint}")
  })
}

test "cover --partial accepts just the lines that identify --partial does" with scenarios {
  line = each("", "3: ") + each("", "a1 ", "b1 ", "a1 b1 a2 ") + each("", "a2", "got", "go", "3:")
  with_tool(() => {
    expect run_command("cover small --done - --partial", input: line).exit_code
      == run_command("identify small - --partial", input: line).exit_code
  })
}

test "cover's --partial is in its help, and needs --done" with scenarios {
  with_tool(() => {
    expect run_command("cover --help").stdout.contains("--partial")
    outcome = run_command("cover saving --partial")
    expect outcome.exit_code == 2 and outcome.stdout == ""
    expect outcome.stderr.contains("--partial needs --done")
  })
}
