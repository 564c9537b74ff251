// `races`, and `cover` when no runs are done.
import server/scenarios { run_command }
import /src/main { printed, printed_lines, refused, with_tool }

test "races prints a line for each race, and nothing if there are none" with scenarios {
  replies = """
    user bob: gets replies
    user ann: types saves
    arrivals: reply-arrives
    message types -> gets
    message replies -> reply-arrives
    independent bob | saves
    """

  with_tool([("replies", replies), ("alone", "user ann: a1 a2"), ("empty", "")], () => {
    expect run_command("races replies") == printed("saves reply-arrives\n")
    expect run_command("races alone") == printed("")
    expect run_command("races empty") == refused("empty: the session has no steps")
    expect run_command(each("races", "races missing")).exit_code == 2
  })
}

test "cover prints its picks in order, at strength 2 unless it's told another" with scenarios {
  with_tool(() => {
    expect run_command(each("cover pair", "cover pair --strength 2")) == printed_lines([
      "1: a1 a2 b1 b2 a1@bob a2@bob b1@ann b2@ann",
      "6: a1 a2 a1@bob a2@bob b1 b2 b1@ann b2@ann",
      "10: a1 b1 a1@bob b2 b1@ann b2@ann a2 a2@bob",
      "19: b1 b1@ann a1 a2 a1@bob a2@bob b2 b2@ann",
      "17: b1 b2 b1@ann b2@ann a1 a2 a1@bob a2@bob",
      "13: a1 a1@bob b1 b2 b1@ann b2@ann a2 a2@bob",
    ])

    expect run_command("cover three --strength 1") == printed("1: a b c\n6: c b a\n")
    expect run_command("cover three --strength 1 --no-numbers") == printed("a b c\nc b a\n")
  })
}

test "with no races, or no more than the strength, a cover has every class" with scenarios {
  strength = each("3", "04", "99999999999999999999999")
  with_tool(() => {
    expect run_command("cover calm") == printed("1: b1 a1 a2 b2\n")
    expect run_command("cover three --strength {strength}")
      == printed("1: a b c\n2: a c b\n5: c a b\n3: b a c\n4: b c a\n6: c b a\n")
  })
}

test "the machines' shares of a cover add up to the whole cover" with scenarios {
  machines = each(1, 4, 6, 8)
  command = each("cover pair", "cover pair --no-numbers --strength 3")
  with_tool(() => {
    var together = ""
    for machine in 1..=machines {
      share = run_command("{command} --machine {machine} --machines {machines}")
      expect share.exit_code == 0
      together += share.stdout
    }

    expect run_command(command) == printed(together)
  })
}

test "cover fails as the other commands do" with scenarios {
  arguments = each(
    "cover",
    "cover missing",
    "cover three --strength 0",
    "cover three --strength 00",
    "cover three --strength -1",
    "cover three --strength 1.5",
    "cover three --strength=",
    "cover three --done",
    "cover three --done missing",
  )

  with_tool([("typo", "user ann: a1\nmessage a1 -> b1\n")], () => {
    expect run_command("cover typo") == refused("typo:2: no step or user is named 'b1'")
    outcome = run_command(arguments)
    expect outcome.exit_code == 2 and outcome.stdout == ""
  })
}
