import random

// Each way that an editor may end a line.
const line_ends: List<Text> = ["\n", "\r\n", "\r", "\u{85}", "\u{2028}", "\u{2029}"]

test "every line is read under its own number, whatever ends it and its neighbors" (seed: u64) {
  var rng = random.new(seed), file = "", expected = List<Text>()
  for number in 1..=rng.below(12) {
    statement = ["", "a", "user é: a#1 b", "message a -> b"][rng.below(4)]
    comment = ["", "#", "# a — b", "# user z: c"][rng.below(4)]
    file.add("{statement} {comment}{line_ends[rng.below(line_ends.size)]}")
    if statement != "" { expected.push("{number}: {statement}") }
  }

  expect split(file).map(line => "{line.number}: {line.text}") == expected
}
