// Sessions and helpers that the tests of several modules share.
import big { Nat }
import random
import ./model { World }

pub fn nat(number: Int) -> Nat { Nat.from_u64(u64(number)) }

// Small sessions, with their counts.
pub table Counted | schedules: Int | classes: Int | file: Str {
  one_step        | 1              | 1            | "user p: a"
  dependent       | 6              | 6            | "user p: a b\nuser q: c d"
  independent     | 6              | 1            | "user p: a b\nuser q: c d\nindependent p | q"
  one_pair        | 6              | 4            | "user p: a b\nuser q: c d\nindependent b | d"
  in_turn         | 1              | 1            | "user p: a b\nuser q: c d\nmessage b -> c"
  arrivals        | 6              | 6            | "user p: a\narrivals: x y z\nmessage a -> x y z"
  outer_pair      | 6              | 4            | "user p: a\nuser q: b\nuser r: c\nindependent a | c"
  order_wins      | 1              | 1            | "user p: a\nuser q: b\nmessage a -> b\nindependent a | b"
  first_pair      | 6              | 4            | "user p: a\nuser q: b\nuser r: c\nindependent a | b"
  mixed           | 24             | 4            | "user o:\nuser p: a\nuser q: b\nuser r: c\nuser s: d\nindependent a c | b d"
}

// Two users whose steps are named a0, a1 and so on, and b0, b1 and so on.
pub fn two_users(steps_each: Size) -> Text {
  ["a", "b"]
    .map(user => "user {user}: " + List.filled_by(steps_each, at => "{user}{at}").join(" ") + "\n")
    .join("")
}

// The schedules of `two_users(70)`.
pub const choose_70_of_140 = "93820969697840041204785894580506297666600"

// One edit is sent to readers who can't affect each other.
pub fn broadcast(readers: Size) -> Text {
  got = List.filled_by(readers, at => "got{at}")
  """
    user ann: edit
    arrivals: {got.join(" ")}
    message edit -> {got.join(" ")}
    independent {got.join(" | ")}
    """
}

// Makes up a session that has too many schedules to list.
pub fn larger_world(edit rng: random.Rng) -> World { World.draw(edit rng, 8 + rng.below(7)) }
