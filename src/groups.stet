// Splits a session's lanes into groups that don't wait for each other. A group is the lanes that
// messages which haven't been sent yet tie together. Both the count of schedules and the count of
// classes split their work in this way.
import ./session { Session, Step, advanced, has_happened, steps_left }

// For a sending lane and a receiving one, the position of the last step that sends.
pub type Links = Map<(Size, Size), Size>

pub spec fn are_links(session: Session, links: Links) -> Bool {
  has_links_before(session, links, Step { lane: session.lanes.size, position: 0 })
}

// The links join lanes that exist, and cover the messages that arrive before this place in them.
spec fn has_links_before(session: Session, links: Links, end: Step) -> Bool {
  (every (from, to), _ in links { from < session.lanes.size and to < session.lanes.size })
    and every step: Step {
      if step.lane < end.lane or (step.lane == end.lane and step.position < end.position) {
        every sender in session.senders(step) { has_link(links, sender, step.lane) }
      }
    }
}

spec fn has_link(links: Links, sender: Step, to: Size) -> Bool {
  links.get((sender.lane, to)) is some(last) and sender.position <= last
}

pub fn links_of(session: Session) -> Links {
  proved require session.senders_exist()
  claim are_links(session, result)

  var links = Links()
  for lane, infos in session.lanes {
    for position, info in infos {
      for at, sender in info.senders {
        invariant has_links_before(session, links, Step { lane, position })
        invariant every done in info.senders[..at] { has_link(links, done, lane) }

        key = (sender.lane, lane)
        links[key] = max(links.get(key) else 0, sender.position)
      }
    }
  }

  links
}

// No message that's still to be sent goes between a marked lane and an unmarked one.
pub spec fn no_link_crosses(links: Links, progress: [Int], is_inside: [Bool]) -> Bool {
  every (from, to), last in links {
    if progress.get(from) is some(done) and done <= last {
      is_inside.get(from) == is_inside.get(to)
    }
  }
}

// Marks the lanes that unsent messages tie to this one, directly or through others.
pub fn group_of(links: Links, progress: [Int], lane: Size) -> List<Bool> {
  proved require lane < progress.size
  proved require every (from, to), _ in links { from < progress.size and to < progress.size }
  claim result.size == progress.size and result[lane]
  claim no_link_crosses(links, progress, result)
  claim never panics
  claim terminates

  var is_inside = List.filled(progress.size, false)
  is_inside[lane] = true
  loop {
    decreases is_inside.count(inside => not inside)

    spec outside = is_inside.count(inside => not inside)
    var has_grown = false
    for (from, to), last in links {
      invariant is_inside.count(inside => not inside) <= outside - if has_grown { 1 } else { 0 }
      invariant has_grown or every (a, b), end in links {
        _rest.has((a, b)) or progress[a] > end or is_inside[a] == is_inside[b]
      }

      if progress[from] <= last and is_inside[from] != is_inside[to] {
        is_inside[from] = true
        is_inside[to] = true
        has_grown = true
      }
    }

    if not has_grown { return is_inside }
  }
}

// Each lane's remaining steps are in one of the groups, and neither waits for the other.
pub spec fn are_apart(session: Session, whole: [Int], a: [Int], b: [Int]) -> Bool {
  session.is_in_range(whole)
    and a.size == whole.size
    and b.size == whole.size
    and (every lane in 0..whole.size {
      (a[lane] == whole[lane] and b[lane] == session.lanes[lane].size)
        or (b[lane] == whole[lane] and a[lane] == session.lanes[lane].size)
    })
    and waits_only_within(session, whole, a)
    and waits_only_within(session, whole, b)
}

spec fn waits_only_within(session: Session, whole: [Int], group: [Int]) -> Bool {
  every step: Step {
    every sender in session.senders(step) {
      has_happened(group, step) or has_happened(group, sender) == has_happened(whole, sender)
    }
  }
}

// Returns the progress of the lanes inside a group, and of those outside it. Each has the other's
// lanes marked as finished.
pub fn divide(
  session: Session,
  links: Links,
  progress: [Int],
  is_inside: [Bool],
) -> (List<Int>, List<Int>) {
  proved require session.is_in_range(progress), is_inside.size == progress.size
  proved require are_links(session, links), no_link_crosses(links, progress, is_inside)
  claim are_apart(session, progress, result.0, result.1)
  claim every lane, flag in is_inside {
    (if flag { result.0 } else { result.1 })[lane] == progress[lane]
  }

  inside = List.filled_by(progress.size, lane => if is_inside[lane] {
    progress[lane]
  } else {
    session.lanes[lane].size
  })

  outside = List.filled_by(progress.size, lane => if is_inside[lane] {
    session.lanes[lane].size
  } else {
    progress[lane]
  })

  (inside, outside)
}

pub proof fn groups_stay_apart(session: Session, whole: [Int], a: [Int], b: [Int], step: Step) {
  require are_apart(session, whole, a, b), session.is_ready(a, step)
  claim session.is_ready(whole, step) and not session.is_ready(b, step)
  claim are_apart(session, advanced(whole, step), advanced(a, step), b)
  claim steps_left(session, advanced(a, step)) == steps_left(session, a) - 1
}
