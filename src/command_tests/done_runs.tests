// `cover --done`, with one file of whole runs.
import server/scenarios { run_command }
import /src/main { printed, printed_lines, refused, with_tool }

test "done runs count as earlier picks, and needn't be representatives" with scenarios {
  done = """
    # Last night
    b1 a1 a1@bob a2 b2 b1@ann a2@bob b2@ann

    1: a1 a2 b1 b2 a1@bob a2@bob b1@ann b2@ann
    """

  with_tool([("done.txt", done)], () => {
    expect run_command("cover pair --done done.txt") == printed_lines([
      "6: a1 a2 a1@bob a2@bob b1 b2 b1@ann b2@ann",
      "8: a1 b1 b2 a1@bob b1@ann b2@ann a2 a2@bob",
      "19: b1 b1@ann a1 a2 a1@bob a2@bob b2 b2@ann",
      "17: b1 b2 b1@ann b2@ann a1 a2 a1@bob a2@bob",
      "13: a1 a1@bob b1 b2 b1@ann b2@ann a2 a2@bob",
    ])

    expect run_command("cover three --strength 1 --done -", input: "9: a b c # twice\ra b c")
      == printed("6: c b a\n")
  })
}

test "a cover's own lines leave nothing to print, and no runs leave it all" with scenarios {
  command = each("cover pair", "cover calm", "cover three --no-numbers")
  with_tool(() => {
    whole = run_command(command)
    expect run_command("{command} --done -", input: whole.stdout) == printed("")
    expect run_command("{command} --done -", input: each("", "# none yet\n")) == whole
  })
}

test "a machine's share is of the lines that the done runs leave" with scenarios {
  with_tool(() => {
    command = "cover three --strength 5 --done - --machine 2 --machines 2"
    expect run_command(command, input: "b a c\n") == printed("5: c a b\n4: b c a\n6: c b a\n")
  })
}

table BadRuns | text: Str                     | complaint: Str {
  short       | "a1 a2 b1 got\n\nb1 a1\nb1\n" | "3: the run stops after 2 of 4 steps (see --partial)"
  split       | "a1 a2\nb1 got"               | "1: the run stops after 2 of 4 steps (see --partial)"
  label       | "# run 7\n7:"                 | "2: the run stops after 0 of 4 steps (see --partial)"
  unknown     | "a1 a2 b1 got\n2: a1 a3"      | "2: no step is named 'a3'"
  repeated    | "a1 a2 b1 got a1"             | "1: 'a1' happens twice"
  reordered   | "a2 a1 b1 got\nnonsense"      | "1: 'a2' comes before its user's earlier step 'a1'"
  unsent      | "\nb1 got a1 a2"              | "2: 'got' arrives before 'a1' has sent its message"
}

test "the first done run that isn't a legal schedule is refused, with its line" with scenarios {
  runs = each(BadRuns.all)
  with_tool([("done.txt", runs.text)], () => {
    expect run_command("cover small --done done.txt") == refused("done.txt:{runs.complaint}")
    expect run_command("cover small --done -", input: runs.text) == refused("-:{runs.complaint}")
    expect run_command("cover small --done -", input: [0xff]) == refused("-: it isn't UTF-8")
  })
}

test "a bad done run is refused even after every combination is covered" with scenarios {
  with_tool(() => {
    expect run_command("cover three --strength 1 --done -", input: "a b c\nc b a\nc a\n")
      == refused("-:3: the run stops after 2 of 3 steps (see --partial)")
  })
}
