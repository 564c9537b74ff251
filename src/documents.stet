// Counts a session's classes one document at a time. A document is some lanes whose steps are all
// independent of every other step, so its classes combine freely with those of the rest.
//
// One search of the whole session would be right too. But if the file mixes the documents' lanes,
// it would visit every combination of their states.
import big { Nat }
import ./classes { class_count, count_after, paths_count_the_classes }
import ./groups {
  Links, are_apart, are_links, divide, group_of, groups_stay_apart, links_of, no_link_crosses,
}
import ./search { Node, child, moves, paths, paths_before }
import ./session { Session, Step, has_happened, steps_left }

part proofs/multiplying

pub fn count_classes(session: Session) -> Nat {
  proved require session.senders_exist()
  claim result.value() == class_count(session)
  claim session.has_class_count([], result.value())
  claim never panics except ["deep recursion"]
  claim terminates

  links = links_of(session)

  // The documents that have been counted are marked as finished.
  var count = Nat.from_u64(1), rest = session.no_progress()
  for lane, infos in session.lanes {
    // The counted documents' classes combine freely with those of the rest.
    invariant count.value() * paths(session, awake(rest)) == class_count(session)

    if rest[lane] == infos.size { continue }
    (document, others) = divide(session, links, rest, document_of(session, links, rest, lane))
    proof documents_multiply(session, awake(rest), awake(document), awake(others))
    count = count.mul(count_after(session, document))
    rest = others
  }

  proof one_path_at_the_end(session, awake(rest))
  proof paths_count_the_classes(session, [])
  count
}

// Marks the lanes of the smallest document that has this lane. It starts with the lane's group.
// Then it compares each marked lane, once, with the unmarked ones, and marks those that depend on
// it. When every marked lane has been compared, they're independent of all the rest.
fn document_of(session: Session, links: Links, progress: [Int], lane: Size) -> List<Bool> {
  proved require session.is_in_range(progress), are_links(session, links), lane < progress.size
  claim result.size == progress.size and result[lane] and no_link_crosses(links, progress, result)
  claim every inside in 0..result.size {
    every outside in 0..result.size {
      if result[inside] and not result[outside] { are_independent_lanes(session, inside, outside) }
    }
  }

  claim never panics
  claim terminates

  var is_inside = group_of(links, progress, lane), is_compared = List.filled(progress.size, false)
  while first_to_compare(is_inside, is_compared) is some(next) {
    invariant every done in 0..progress.size {
      every outside in 0..progress.size {
        if is_compared[done] and not is_inside[outside] {
          are_independent_lanes(session, done, outside)
        }
      }
    }

    decreases is_compared.count(compared => not compared)

    mark_dependents(edit is_inside, session, links, progress, next)
    is_compared[next] = true
  }

  is_inside
}

// Marks each lane that has a step which can't swap with one of this lane's. Its whole group is
// marked with it, which saves comparing each pair of steps in two long lanes that messages tie
// together.
fn mark_dependents(
  edit is_inside: List<Bool>,
  session: Session,
  links: Links,
  progress: [Int],
  lane: Size,
) {
  proved require session.is_in_range(progress), are_links(session, links), lane < progress.size
  proved require is_inside.size == progress.size, no_link_crosses(links, progress, is_inside)
  claim is_inside.size == progress.size and no_link_crosses(links, progress, is_inside)
  claim every each in 0..progress.size {
    is_inside[each] or (not (old is_inside)[each] and are_independent_lanes(session, lane, each))
  }

  claim never panics
  claim terminates

  for other in 0..progress.size {
    if not is_inside[other] and not can_swap_lanes(session, lane, other) {
      group = group_of(links, progress, other)
      is_inside = List.filled_by(progress.size, each => is_inside[each] or group[each])
    }
  }
}

// Returns a marked lane that hasn't been compared yet.
fn first_to_compare(is_inside: [Bool], is_compared: [Bool]) -> Size? {
  for lane, inside in is_inside {
    if inside and not is_compared[lane] { return lane }
  }

  none
}

spec fn are_independent_lanes(session: Session, lane: Int, other: Int) -> Bool {
  every a: Step {
    every b: Step {
      if session.has_step(a) and session.has_step(b) and a.lane == lane and b.lane == other {
        session.are_independent(a, b)
      }
    }
  }
}

fn can_swap_lanes(session: Session, lane: Size, other: Size) -> Bool {
  proved require lane < session.lanes.size, other < session.lanes.size
  claim result == are_independent_lanes(session, lane, other)

  for i in 0..session.lanes[lane].size {
    step = Step { lane, position: i }
    for position in 0..session.lanes[other].size {
      invariant every b: Step {
        if b.lane == other and b.position < position { session.are_independent(step, b) }
      }

      if not session.can_swap(step, Step { lane: other, position }) { return false }
    }
  }

  true
}
