// The commands that print classes by number: `show` and `list`.
import server/scenarios { run_command }
import /src/main { printed, printed_lines, refused, with_tool }
import /src/output

test "show prints the classes that are asked for, or none if one doesn't exist" with scenarios {
  with_tool(() => {
    expect run_command("show small 2 1") == printed("2: a1 a2 got b1\n1: a1 a2 b1 got\n")
    expect run_command("show small 1 3") == refused("there's no class 3: they go from 1 to 2")
    expect run_command("show readers 1 5") == refused("there's no class 5: they go from 1 to 4")
    expect run_command("show small 0") == refused("there's no class 0: they go from 1 to 2")
    expect run_command(each("show small", "show small -1", "show small one")).exit_code == 2
  })
}

test "show prints a class as often as it's asked for" with scenarios {
  with_tool(() => {
    expect run_command("show readers 4 1 4") == printed_lines([
      "4: types saves at-bob bolds at-cat deletes",
      "1: types saves bolds deletes at-bob at-cat",
      "4: types saves at-bob bolds at-cat deletes",
    ])
  })
}

test "list prints just its machine's run of the classes" with scenarios {
  session = """
    user ann: a1 a2
    user bob: b1 b2
    arrivals: got
    message a1 -> got
    independent ann | got
    independent a2 | b2
    """

  with_tool([("session", session)], () => {
    expect run_command("list session --machine 2 --machines 3")
      == printed("4: a1 b1 a2 b2 got\n5: a1 b1 a2 got b2\n6: a1 got b1 a2 b2\n")
  })
}

test "the machines' lists add up to the whole list" with scenarios {
  machines = each(1, 3, 20, 23)
  with_tool(() => {
    expect run_command("list small") == printed("1: a1 a2 b1 got\n2: a1 a2 got b1\n")
    var together = ""
    for machine in 1..=machines {
      listed = run_command("list typists --machine {machine} --machines {machines}")
      expect listed.exit_code == 0
      together += listed.stdout
    }

    expect together.lines().size == 20
    expect run_command("list typists") == printed(together)
  })
}

test "a list that takes several pages has each number once, as show prints it" with scenarios {
  session = "user ann: a1 a2 a3 a4 a5 a6\nuser bob: b1 b2 b3 b4 b5 b6"
  with_tool([("wide", session)], () => {
    listed = run_command("list wide")
    expect listed.stdout.size > 2 * output.page_bytes
    expect listed == run_command("show wide " + List.filled_by(924, at => "{at + 1}").join(" "))
  })
}
