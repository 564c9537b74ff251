// Words the commands' answers, and prints them. Each `expected_` function in a claim is a spec from
// output_meaning.stet.
//
// A proof can only follow a loop inside `with_stdout` if the list is a parameter. So a function
// here is handed what it prints, and doesn't work that out itself.
import big { Nat }
import io
import system
import ./classes { Classes, class_count, class_number }
import ./order { Outcome }
import ./output_meaning {
  expected_class_line, expected_counts, expected_cover, expected_list, expected_race_line,
  expected_races, expected_shares, expected_unnumbered_line,
}
import ./session { Session, Step }
import ./shares { Machine, Share }

fn print(text: Str) {
  claim if succeeds { io.printed() == text.bytes }

  io.with_stdout(add => add(text))
}

pub fn print_counts(schedules: Nat, classes: Nat) {
  claim if succeeds {
    io.printed() == expected_counts(schedules.value(), classes.value())
  }

  print("schedules: {schedules}\nclasses: {classes}\n")
}

fn class_line(classes: Classes, number: Nat) -> Text {
  claim result == expected_class_line(classes.session, number.value())

  steps = classes.session.names(classes.representative(number))
  "{number}: {steps.join(" ")}\n"
}

pub fn print_class(classes: Classes, number: Nat) {
  claim if succeeds {
    io.printed() == expected_class_line(classes.session, number.value())
  }

  print(class_line(classes, number))
}

pub fn print_classes(classes: Classes, numbers: [Nat]) {
  claim if succeeds {
    io.printed() == numbers.flat_map(number => expected_class_line(classes.session, number.value()))
  }

  io.with_stdout(add => for number in numbers { add(class_line(classes, number)) })
}

pub fn no_such_class(classes: Classes, number: Nat) -> Text {
  "there's no class {number}: they go from 1 to {classes.count()}"
}

pub const page_bytes = 16_384

pub fn print_classes_in(classes: Classes, share: Share) {
  spec first = share.first.value()
  spec last = share.last.value()
  proved require 1 <= first <= last + 1, last <= class_count(classes.session)
  claim if succeeds { io.printed() == expected_list(classes.session, first, last) }

  var number = copy share.first, page = ""

  // A share may be too long ever to finish, so this has to stop once output is lost. It prints a
  // page at a time because a proof can't follow a `while` inside `with_stdout`.
  while share.has(number) {
    invariant first <= number.value() <= last + 1
    invariant io.printed() is some(out)
      and out + page.bytes == expected_list(classes.session, first, number.value() - 1)

    page.add(class_line(classes, number))
    number = number.add(Nat.from_u64(1))
    if page.size >= page_bytes {
      print(page)
      page.clear()
    }
  }

  print(page)
}

pub fn print_shares(total: Nat, machines: Machine) {
  claim if succeeds { io.printed() == expected_shares(total.value(), machines) }

  io.with_stdout(
    add => for machine in 1..=machines {
      share = shares.share(total, machine, machines)
      range = if share.has(share.first) { "{share.first}-{share.last}" } else { "none" }
      add("machine {machine}: {range}\n")
    }
  )
}

pub fn warn_that_several_fit(count: Nat) {
  // A log line would quote a long number, and cut off a very long one.
  digits = system.unquoted_line(count.decimal())
  Log.line("edit-orders: {digits} classes fit this log, and this is only one of them")
}

fn race_line(session: Session, race: Outcome) -> Text {
  claim result == expected_race_line(session, race)

  "{session.info(race.first).name} {session.info(race.second).name}\n"
}

pub fn print_races(session: Session, found: [Outcome]) {
  claim if succeeds { io.printed() == expected_races(session, found) }

  io.with_stdout(add => for race in found { add(race_line(session, race)) })
}

fn unnumbered_line(session: Session, pick: [Step]) -> Text {
  claim result == expected_unnumbered_line(session, pick)

  "{session.names(pick).join(" ")}\n"
}

pub fn print_unnumbered_picks(session: Session, picks: [List<Step>]) {
  claim if succeeds { io.printed() == expected_cover(session, picks, true) }

  io.with_stdout(add => for pick in picks { add(unnumbered_line(session, pick)) })
}

fn numbered_line(classes: Classes, pick: [Step]) -> Text {
  proved require classes.session.is_legal(pick)
  claim result == expected_class_line(classes.session, class_number(classes.session, pick))

  class_line(classes, classes.number_of(pick) catch _ { panic("the schedule is legal") })
}

pub fn print_numbered_picks(classes: Classes, picks: [List<Step>]) {
  proved require every pick in picks { classes.session.is_legal(pick) }
  claim if succeeds {
    io.printed() == expected_cover(classes.session, picks, false)
  }

  io.with_stdout(add => for pick in picks { add(numbered_line(classes, pick)) })
}
