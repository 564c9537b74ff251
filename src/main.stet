// The command line: it reads the files, asks the other modules and prints their answers.
import cli
import io
import system
import ./classes { Classes }
import ./lines { Mistake }
import ./session { Session }
import ./session_file

// Counts and numbers the truly different orders of a shared editing session.
type Command =
  | count(session: cli.File)  // count the legal schedules, and their classes

Command is cli.Cli

// What the user gave can't be used. The program prints the message, and exits with 1.
type Refusal { message: Text }

fn refusal(file_name: Str, mistake: Mistake) -> Refusal {
  place = if mistake.line is some(line) { "{file_name}:{line}" } else { "{file_name}" }
  Refusal { message: "{place}: {mistake.message}" }
}

fn read_session(file: cli.File) -> Session {
  text = io.read_text(file.path())
  session_file.parse(text) catch mistake { fail refusal(file.text(), mistake) }
}

fn count(take session: Session) {
  Console.print("schedules: {classes.count_schedules(session)}")
  Console.print("classes: {Classes(session).count()}")
}

fn run(command: Command) {
  match command {
    :count(file) => count(read_session(file))
  }
}

fn main() -> u8 {
  command = cli.read<Command>("edit-orders") catch e { return cli.report(e) }
  run(command) catch e {
    return match e {
      Refusal(refused) => io.report(1, "edit-orders: {system.unquoted_line(refused.message)}")
      io.Error(reason) => io.report(2, "edit-orders: {reason}")
    }
  }

  0
}
