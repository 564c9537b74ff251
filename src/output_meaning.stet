// What each command has to print, for the claims about output. Nothing here is run. It's kept apart
// from output.stet, which words the same lines in code, so that one slip can't change both.
import ./classes { class_number, numbered_schedule }
import ./order { Outcome }
import ./session { Session, Step }
import ./shares { Machine, boundary }

pub spec fn expected_counts(schedules: Int, classes: Int) -> [u8] {
  "schedules: " + decimal(schedules) + "\nclasses: " + decimal(classes) + "\n"
}

// A line such as "7: a1 b1 a2", with a class's number and the names of its representative's steps.
pub spec fn expected_class_line(session: Session, number: Int) -> [u8] {
  opaque
  names = numbered_schedule(session, number).map(step => session.name_of(step) else [])
  decimal(number) + ": " + names.join(" ") + "\n"
}

// The line for each number from the first to the last, once and in order.
pub spec fn expected_list(session: Session, first: Int, last: Int) -> [u8] {
  range_list(first, last + 1).flat_map(number => expected_class_line(session, number))
}

spec fn expected_share_line(total: Int, machine: Int, machines: Machine) -> [u8] {
  (first, last) = (boundary(total, machine - 1, machines) + 1, boundary(total, machine, machines))
  range = if first <= last { decimal(first) + "-" + decimal(last) } else { "none" }
  "machine " + decimal(machine) + ": " + range + "\n"
}

pub spec fn expected_shares(total: Int, machines: Machine) -> [u8] {
  range_list(1, machines + 1).flat_map(machine => expected_share_line(total, machine, machines))
}

pub spec fn expected_race_line(session: Session, race: Outcome) -> [u8] {
  opaque
  (session.name_of(race.first) else []) + " " + (session.name_of(race.second) else []) + "\n"
}

pub spec fn expected_races(session: Session, found: [Outcome]) -> [u8] {
  found.flat_map(race => expected_race_line(session, race))
}

pub spec fn expected_unnumbered_line(session: Session, pick: [Step]) -> [u8] {
  pick.map(step => session.name_of(step) else []).join(" ") + "\n"
}

pub spec fn expected_cover(session: Session, picks: [[Step]], no_numbers: Bool) -> [u8] {
  if no_numbers {
    picks.flat_map(pick => expected_unnumbered_line(session, pick))
  } else {
    picks.flat_map(pick => expected_class_line(session, class_number(session, pick)))
  }
}
