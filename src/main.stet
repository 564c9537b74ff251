// The commands: each asks the other modules, and prints their answers.
import big { Nat }
import cli
import io
import system
import ./classes {
  Classes, class_count, class_number, is_class_of, is_representative, numbered_schedule,
}
import ./command_line { Command, Covering, Digits, Logged, Part }
import ./cover { is_cover }
import ./documents { count_classes }
import ./input { Refusal, read_done_runs, read_file_or_stdin, read_session, refusal }
import ./log_file { can_be_logged }
import ./order { Outcome }
import ./races
import ./schedules { count_schedules }
import ./session { Session, Step }
import ./shares { Machine, boundary, run_of }

fn print(text: Str) {
  claim if succeeds { io.printed() == text.bytes }

  io.with_stdout(add => add(text))
}

fn count(session: Session) {
  proved require session.senders_exist()
  claim if succeeds {
    any schedules: Nat {
      any classes: Nat {
        session.has_schedule_count(schedules.value())
          and session.has_class_count([], classes.value())
          and io.printed()
            == "schedules: "
              + decimal(schedules.value())
              + "\nclasses: "
              + decimal(classes.value())
              + "\n"
      }
    }
  }

  schedules = count_schedules(session)
  print("schedules: {schedules}\nclasses: {count_classes(session)}\n")
}

// A line such as "7: a1 b1 a2", with a class's number and the names of its representative's steps.
spec fn line_for(session: Session, number: Int) -> [u8] {
  opaque
  names = numbered_schedule(session, number).map(step => session.name_of(step) else [])
  decimal(number) + ": " + names.join(" ") + "\n"
}

fn class_line(classes: Classes, number: Nat) -> Text {
  claim result == line_for(classes.session, number.value())

  steps = classes.session.names(classes.representative(number))
  "{number}: {steps.join(" ")}\n"
}

fn show(classes: Classes, arguments: [Digits]) {
  claim (fails Refusal(_)) == any digits in arguments {
    not (1 <= value_of_digits(digits, 10) <= class_count(classes.session))
  }

  claim if fails Refusal(_) { io.printed() == "" }
  claim if succeeds {
    io.printed()
      == arguments.flat_map(digits => line_for(classes.session, value_of_digits(digits, 10)))
  }

  numbers = arguments.map(
    digits => Nat.parse_decimal(digits, system.no_limit) else panic("it has only digits")
  )
  if numbers.first_where(number => not classes.has_number(number)) is some(number) {
    fail Refusal { message: "there's no class {number}: they go from 1 to {classes.count()}" }
  }

  io.with_stdout(add => for number in numbers { add(class_line(classes, number)) })
}

spec fn share_line(total: Int, machine: Int, machines: Machine) -> [u8] {
  (first, last) = (boundary(total, machine - 1, machines) + 1, boundary(total, machine, machines))
  range = if first <= last { decimal(first) + "-" + decimal(last) } else { "none" }
  "machine " + decimal(machine) + ": " + range + "\n"
}

fn print_shares(total: Nat, machines: Machine) {
  claim if succeeds {
    io.printed() == range_list(1, machines + 1)
      .flat_map(machine => share_line(total.value(), machine, machines))
  }

  io.with_stdout(
    add => for machine in 1..=machines {
      share = shares.share(total, machine, machines)
      range = if share.has(share.first) { "{share.first}-{share.last}" } else { "none" }
      add("machine {machine}: {range}\n")
    }
  )
}

// The line for each number from the first to the last, once and in order.
spec fn listing(session: Session, first: Int, last: Int) -> [u8] {
  range_list(first, last + 1).flat_map(number => line_for(session, number))
}

const page_bytes = 16_384

fn list(classes: Classes, part: Part) {
  spec total = class_count(classes.session)
  spec first = boundary(total, (part.machine else 1) - 1, part.machines else 1) + 1
  spec last = boundary(total, part.machine else 1, part.machines else 1)
  claim if succeeds { io.printed() == listing(classes.session, first, last) }

  share = shares.share(classes.count(), part.machine else 1, part.machines else 1)
  var number = copy share.first, page = ""

  // A share may be too long ever to finish, so this has to stop once output is lost. It prints a
  // page at a time because a proof can't follow a `while` inside `with_stdout`.
  while share.has(number) {
    invariant first <= number.value() <= last + 1
    invariant io.printed() is some(out)
      and out + page.bytes == listing(classes.session, first, number.value() - 1)

    page.add(class_line(classes, number))
    number = number.add(Nat.from_u64(1))
    if page.size >= page_bytes {
      print(page)
      page.clear()
    }
  }

  print(page)
}

spec fn is_logged_class(session: Session, steps: [Step], options: Logged, number: Int) -> Bool {
  if options.partial {
    is_class_of(session, steps, number)
  } else {
    session.is_legal(steps) and number == class_number(session, steps)
  }
}

// Returns a class that fits the logged steps, and warns if it isn't the only one.
fn logged_class(classes: Classes, steps: [Step], options: Logged) -> Nat {
  claim succeeds == can_be_logged(classes.session, steps, options.partial)
  claim if succeeds {
    is_logged_class(classes.session, steps, options, result.value())
  }

  claim if fails violation { classes.session.is_broken_by(steps, violation) }
  claim if succeeds { 1 <= result.value() <= class_count(classes.session) }

  if not options.partial { return classes.number_of(steps) }
  found = classes.candidates(steps)
  if found.count != Nat.from_u64(1) {
    // A log line would quote a long number, and cut off a very long one.
    digits = system.unquoted_line(found.count.decimal())
    Log.line("edit-orders: {digits} classes fit this log, and this is only one of them")
  }

  found.example
}

fn identify(take session: Session, file: cli.FileOrDash, options: Logged) {
  proved require session.senders_exist()
  claim if fails Refusal(_) {
    io.printed() == "" and every log_file.parse(_, _) returned log {
      not can_be_logged(session, log.steps, options.partial)
    }
  }

  claim if succeeds {
    any log_file.parse(_, _) returned log {
      any number: Nat {
        is_logged_class(session, log.steps, options, number.value())
          and io.printed() == line_for(session, number.value())
      }
    }
  }

  text = read_file_or_stdin(file)
  log = log_file.parse(session, text) catch mistake { fail refusal(file.text(), mistake) }
  classes = Classes(session)
  number = logged_class(classes, log.steps, options) catch violation {
    fail refusal(file.text(), log.explain(classes.session, violation))
  }

  print(class_line(classes, number))
}

spec fn race_line(session: Session, race: Outcome) -> [u8] {
  opaque
  (session.name_of(race.first) else []) + " " + (session.name_of(race.second) else []) + "\n"
}

spec fn race_listing(session: Session, found: [Outcome]) -> [u8] {
  found.flat_map(race => race_line(session, race))
}

fn print_races(session: Session) {
  proved require session.has_schedule(), session.senders_exist()
  claim if succeeds {
    any races.find(_) returned found {
      races.is_every_race(session, found) and io.printed() == race_listing(session, found)
    }
  }

  print_pairs(session, races.find(session))
}

fn print_pairs(session: Session, found: [Outcome]) {
  claim if succeeds { io.printed() == race_listing(session, found) }

  io.with_stdout(add => for race in found { add(race_text(session, race)) })
}

fn race_text(session: Session, race: Outcome) -> Text {
  claim result == race_line(session, race)

  "{session.info(race.first).name} {session.info(race.second).name}\n"
}

spec fn names_line(session: Session, steps: [Step]) -> [u8] {
  steps.map(step => session.name_of(step) else []).join(" ") + "\n"
}

fn names_text(session: Session, steps: [Step]) -> Text {
  claim result == names_line(session, steps)

  "{session.names(steps).join(" ")}\n"
}

spec fn cover_listing(session: Session, picks: [[Step]], no_numbers: Bool) -> [u8] {
  if no_numbers {
    picks.flat_map(pick => names_line(session, pick))
  } else {
    picks.flat_map(pick => line_for(session, class_number(session, pick)))
  }
}

fn print_cover(take session: Session, options: Covering, part: Part) {
  proved require session.has_schedule(), session.senders_exist(), session.has_distinct_names()
  spec asked = min(value_of_digits(options.strength, 10), Int.max_value())
  claim if fails Refusal(_) { io.printed() == "" }
  claim if succeeds {
    any read_done_runs(_, _) returned done {
      any cover.picks(_, _, _) returned whole {
        is_cover(session, asked, done, whole)
          and (every pick in whole { is_representative(session, pick) })
          and io.printed() == cover_listing(
            session,
            run_of(whole, part.machine else 1, part.machines else 1),
            options.no_numbers,
          )
      }
    }
  }

  // A strength that's too large for an Int is above the number of races, as the largest Int is.
  strength = options.strength.to_int() else Int.max_value()
  picks = cover.picks(session, strength, read_done_runs(session, options))
  prove strength == asked
  share = shares.share_of(picks, part.machine else 1, part.machines else 1)
  if share.is_empty() { return }  // There's no need to count the classes.
  if options.no_numbers { print_schedules(session, share) } else { print_classes(session, share) }
}

fn print_schedules(session: Session, schedules: [List<Step>]) {
  claim if succeeds { io.printed() == cover_listing(session, schedules, true) }

  io.with_stdout(add => for steps in schedules { add(names_text(session, steps)) })
}

fn print_classes(take session: Session, schedules: [List<Step>]) {
  proved require every steps in schedules { session.is_legal(steps) }
  claim if succeeds { io.printed() == cover_listing(session, schedules, false) }

  classes = Classes(session)
  io.with_stdout(add => for steps in schedules { add(line_of_class(classes, steps)) })
}

fn line_of_class(classes: Classes, schedule: [Step]) -> Text {
  proved require classes.session.is_legal(schedule)
  claim result == line_for(classes.session, class_number(classes.session, schedule))

  class_line(classes, classes.number_of(schedule) catch _ { panic("the schedule is legal") })
}

fn run(command: Command) {
  claim never panics except ["deep recursion"]  // The library for big numbers recurses.

  match command {
    :count(file) => count(read_session(file))
    :show(file, numbers) => show(Classes(read_session(file)), numbers)
    :shares(file, fleet) => print_shares(count_classes(read_session(file)), fleet.machines)
    :list(file, part) => list(Classes(read_session(file)), part)
    :identify(file, log, options) => identify(read_session(file), log, options)
    :races(file) => print_races(read_session(file))
    :cover(file, options, part) => print_cover(read_session(file), options, part)
  }
}

fn main() -> u8 {
  command = cli.read<Command>("edit-orders") catch e { return cli.report(e) }
  run(command) catch e {
    return match e {
      Refusal(refused) => io.report(1, "edit-orders: {system.unquoted_line(refused.message)}")
      io.Error(reason) => io.report(2, "edit-orders: {reason}")
    }
  }

  0
}
