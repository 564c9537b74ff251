// Runs the command that was asked for, and chooses the exit code. Each command's claims say what it
// prints, and output.stet words the lines.
import big { Nat }
import cli
import io
import system
import ./classes { Classes, class_count, class_number, is_class_of, is_representative }
import ./command_line { Command, Covering, Digits, Logged, Part }
import ./cover { is_cover }
import ./documents { count_classes }
import ./input { Refusal, read_done_runs, read_file_or_stdin, read_session, refusal }
import ./log_file { can_be_logged }
import ./output
import ./output_meaning {
  expected_class_line, expected_counts, expected_cover, expected_list, expected_races,
  expected_shares,
}
import ./races
import ./schedules { count_schedules }
import ./session { Session, Step }
import ./shares { Machine, boundary, run_of }

fn run_count(session: Session) {
  proved require session.senders_exist()
  claim if succeeds {
    any schedules: Nat {
      any classes: Nat {
        session.has_schedule_count(schedules.value())
          and session.has_class_count([], classes.value())
          and io.printed() == expected_counts(schedules.value(), classes.value())
      }
    }
  }

  output.print_counts(count_schedules(session), count_classes(session))
}

fn run_show(classes: Classes, arguments: [Digits]) {
  claim (fails Refusal(_)) == any digits in arguments {
    not (1 <= value_of_digits(digits, 10) <= class_count(classes.session))
  }

  claim if fails Refusal(_) { io.printed() == "" }
  claim if succeeds {
    io.printed() == arguments.flat_map(
      digits => expected_class_line(classes.session, value_of_digits(digits, 10))
    )
  }

  numbers = arguments.map(
    digits => Nat.parse_decimal(digits, system.no_limit) else panic("it has only digits")
  )
  if numbers.first_where(number => not classes.has_number(number)) is some(number) {
    fail Refusal { message: output.no_such_class(classes, number) }
  }

  proof same_numbers_give_the_same_lines(classes.session, arguments, numbers)
  output.print_classes(classes, numbers)
}

proof fn same_numbers_give_the_same_lines(session: Session, arguments: [Digits], numbers: [Nat]) {
  require numbers.size == arguments.size
  require every at, number in numbers { number.value() == value_of_digits(arguments[at], 10) }
  claim numbers.flat_map(number => expected_class_line(session, number.value()))
    == arguments.flat_map(digits => expected_class_line(session, value_of_digits(digits, 10)))
  decreases numbers.size

  last = numbers.size - 1
  if last >= 0 {
    same_numbers_give_the_same_lines(session, arguments[..last], numbers[..last])
  }
}

fn run_shares(session: Session, machines: Machine) {
  proved require session.senders_exist()
  claim if succeeds {
    io.printed() == expected_shares(class_count(session), machines)
  }

  output.print_shares(count_classes(session), machines)
}

fn run_list(classes: Classes, part: Part) {
  spec total = class_count(classes.session)
  spec first = boundary(total, (part.machine else 1) - 1, part.machines else 1) + 1
  spec last = boundary(total, part.machine else 1, part.machines else 1)
  claim if succeeds { io.printed() == expected_list(classes.session, first, last) }

  share = shares.share(classes.count(), part.machine else 1, part.machines else 1)
  output.print_classes_in(classes, share)
}

spec fn is_logged_class(session: Session, steps: [Step], options: Logged, number: Int) -> Bool {
  if options.partial {
    is_class_of(session, steps, number)
  } else {
    session.is_legal(steps) and number == class_number(session, steps)
  }
}

// Returns a class that fits the logged steps, and warns if it isn't the only one.
fn logged_class(classes: Classes, steps: [Step], options: Logged) -> Nat {
  claim succeeds == can_be_logged(classes.session, steps, options.partial)
  claim if succeeds {
    is_logged_class(classes.session, steps, options, result.value())
  }

  claim if fails violation { classes.session.is_broken_by(steps, violation) }
  claim if succeeds { 1 <= result.value() <= class_count(classes.session) }

  if not options.partial { return classes.number_of(steps) }
  found = classes.candidates(steps)
  if found.count != Nat.from_u64(1) { output.warn_that_several_fit(found.count) }
  found.example
}

fn run_identify(take session: Session, file: cli.FileOrDash, options: Logged) {
  proved require session.senders_exist()
  claim if fails Refusal(_) {
    io.printed() == "" and every log_file.parse(_, _) returned log {
      not can_be_logged(session, log.steps, options.partial)
    }
  }

  claim if succeeds {
    any log_file.parse(_, _) returned log {
      any number: Nat {
        is_logged_class(session, log.steps, options, number.value())
          and io.printed() == expected_class_line(session, number.value())
      }
    }
  }

  text = read_file_or_stdin(file)
  log = log_file.parse(session, text) catch mistake { fail refusal(file.text(), mistake) }
  classes = Classes(session)
  number = logged_class(classes, log.steps, options) catch violation {
    fail refusal(file.text(), log.explain(classes.session, violation))
  }

  output.print_class(classes, number)
}

fn run_races(session: Session) {
  proved require session.has_schedule(), session.senders_exist()
  claim if succeeds {
    any races.find(_) returned found {
      races.is_every_race(session, found) and io.printed() == expected_races(session, found)
    }
  }

  output.print_races(session, races.find(session))
}

fn run_cover(take session: Session, options: Covering, part: Part) {
  proved require session.has_schedule(), session.senders_exist(), session.has_distinct_names()
  spec asked = min(value_of_digits(options.strength, 10), Int.max_value())
  claim if fails Refusal(_) { io.printed() == "" }
  claim if succeeds {
    any read_done_runs(_, _) returned done {
      any cover.picks(_, _, _) returned whole {
        is_cover(session, asked, done, whole)
          and (every pick in whole { is_representative(session, pick) })
          and io.printed() == expected_cover(
            session,
            run_of(whole, part.machine else 1, part.machines else 1),
            options.no_numbers,
          )
      }
    }
  }

  // A strength that's too large for an Int is above the number of races, as the largest Int is.
  strength = options.strength.to_int() else Int.max_value()
  picks = cover.picks(session, strength, read_done_runs(session, options))
  prove strength == asked
  share = shares.share_of(picks, part.machine else 1, part.machines else 1)
  if share.is_empty() { return }  // There's no need to count the classes.
  if options.no_numbers {
    output.print_unnumbered_picks(session, share)
  } else {
    output.print_numbered_picks(Classes(session), share)
  }
}

fn run(command: Command) {
  claim never panics except ["deep recursion"]  // The library for big numbers recurses.

  match command {
    :count(file) => run_count(read_session(file))
    :show(file, numbers) => run_show(Classes(read_session(file)), numbers)
    :shares(file, fleet) => run_shares(read_session(file), fleet.machines)
    :list(file, part) => run_list(Classes(read_session(file)), part)
    :identify(file, log, options) => run_identify(read_session(file), log, options)
    :races(file) => run_races(read_session(file))
    :cover(file, options, part) => run_cover(read_session(file), options, part)
  }
}

fn main() -> u8 {
  command = cli.read<Command>("edit-orders") catch e { return cli.report(e) }
  run(command) catch e {
    return match e {
      Refusal(refused) => io.report(1, "edit-orders: {system.unquoted_line(refused.message)}")
      io.Error(reason) => io.report(2, "edit-orders: {reason}")
    }
  }

  0
}
