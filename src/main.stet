// The command line: it reads the files, asks the other modules and prints their answers.
import big { Nat }
import cli
import io
import system
import ./classes { Classes, count_schedules }
import ./lines { Mistake }
import ./log_file
import ./session { Session }
import ./session_file

// Counts and numbers the truly different orders of a shared editing session.
type Command =
  | count(session: cli.File)  // count the legal schedules, and their classes
  | show(session: cli.File, numbers: Numbers)  // print the schedule that stands for each class
  | identify(session: cli.File, log: cli.FileOrDash)  // find the class of a logged run

type Numbers = List<Nat> where it.size > 0

Command is cli.Cli

// What the user gave can't be used. The program prints the message, and exits with 1.
type Refusal { message: Text }

fn refusal(file_name: Str, mistake: Mistake) -> Refusal {
  place = if mistake.line is some(line) { "{file_name}:{line}" } else { "{file_name}" }
  Refusal { message: "{place}: {mistake.message}" }
}

fn decode(file_name: Str, take bytes: List<u8>) -> Text {
  bytes.into_text() else fail refusal(file_name, Mistake { message: "it isn't UTF-8" })
}

fn read_session(file: cli.File) -> Session {
  text = decode(file.text(), io.read(file.path()))
  session_file.parse(text) catch mistake { fail refusal(file.text(), mistake) }
}

fn count(take session: Session) {
  Console.print("schedules: {count_schedules(session)}")
  Console.print("classes: {Classes(session).count()}")
}

// Prints a line such as "7: a1 b1 a2".
fn print_class(classes: Classes, number: Nat) {
  steps = classes.session.names(classes.representative(number))
  Console.print("{number}: {steps.join(" ")}")
}

fn show(classes: Classes, numbers: [Nat]) {
  if numbers.first_where(number => not classes.has_number(number)) is some(number) {
    fail Refusal { message: "there's no class {number}: they go from 1 to {classes.count()}" }
  }

  for number in numbers { print_class(classes, number) }
}

fn identify(take session: Session, file: cli.FileOrDash) {
  text = decode(file.text(), io.reader_or_stdin(file.path()).read_all())
  log = log_file.parse(session, text) catch mistake { fail refusal(file.text(), mistake) }
  classes = Classes(session)
  number = classes.number_of(log.steps) catch violation {
    fail refusal(file.text(), log.explain(classes.session, violation))
  }

  print_class(classes, number)
}

fn run(command: Command) {
  match command {
    :count(file) => count(read_session(file))
    :show(file, numbers) => show(Classes(read_session(file)), numbers)
    :identify(file, log) => identify(read_session(file), log)
  }
}

fn main() -> u8 {
  command = cli.read<Command>("edit-orders") catch e { return cli.report(e) }
  run(command) catch e {
    return match e {
      Refusal(refused) => io.report(1, "edit-orders: {system.unquoted_line(refused.message)}")
      io.Error(reason) => io.report(2, "edit-orders: {reason}")
    }
  }

  0
}
