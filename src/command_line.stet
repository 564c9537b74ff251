// The commands and their options. The comments on them are what --help prints.
import cli
import ./shares { Machine }

// Counts and numbers the truly different orders of a shared editing session.
pub type Command =
  | count(session: cli.File)  // count the legal schedules, and their classes
  | show(session: cli.File, numbers: Numbers)  // print the schedule that stands for each class
  | shares(session: cli.File, Fleet)  // divide the numbers among test machines
  | list(session: cli.File, Part)  // print every class, or one machine's share
  | identify(session: cli.File, log: cli.FileOrDash, Logged)  // find the class of a logged run
  | races(session: cli.File)  // print the pairs of steps whose order can vary, and matters
  | cover(session: cli.File, Covering, Part)  // print a few classes that cover every race

type Numbers = List<Digits> where it.size > 0

// The command line would only read a Nat of up to 5,000 digits, and a count may have more.
pub type Digits = Text
  where not it.is_empty() and it.bytes.all(byte => byte.is_digit()), "must be a whole number"

pub data Fleet {
  machines: Machine,  // how many machines there are
}

pub data Part {
  machine: Machine?,   // which machine this is, counting from 1
  machines: Machine?,  // how many machines there are
}
  where (machine is none) == (machines is none), "--machine and --machines go together",
    (machine else 1) <= (machines else 1), "--machine is above --machines"

pub data Logged {
  partial: Bool,  // accept a log that stops early, and print one class that fits it
}

pub data Covering {
  strength: Strength = "2",  // how many outcomes of races to try together
  done: List<cli.FileOrDash>,  // runs that were already tested, one on each line
  partial: Bool,  // accept done runs that stop early, and count them as far as they got
  no_numbers: Bool,  // leave out the numbers, which a wide session may be too slow to get
}
  where not partial or not done.is_empty(), "--partial needs --done",
    done.count(file => file.text() == "-") <= 1, "--done can only be - once"

type Strength = Digits where it.bytes.any(byte => byte != '0'), "must be at least 1"

Command is cli.Cli
Covering is cli.Cli { strength as "--strength K", done as "--done FILE" }
