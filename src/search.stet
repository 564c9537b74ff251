// A search tree that has exactly one path for each class of schedules.
//
// At each point, the search tries the ready steps in the order of their lanes. Once it has tried a
// step, that step is *asleep* in the later branches, and stays so until a step happens that it
// can't swap with. Taking it any sooner would give a schedule in which it could be swapped back to
// this point, and that class is already in its own branch. These are known as sleep sets.
import ./session { Session, Step, advanced, steps_left }

part proofs/tree

// All that decides what's below a point in the tree. Many points share one state.
pub data State { progress: List<Int>, asleep: List<Step> }

pub data Branch { step: Step, state: State }

pub fn start(session: Session) -> State {
  claim result.node() == root(session)

  State { progress: session.no_progress(), asleep: [] }
}

// Returns the ways to go on. There are none if the schedule is finished, or if all the steps that
// are ready are asleep.
pub fn branches(session: Session, state: State) -> List<Branch> {
  proved require session.is_in_range(state.progress)
  claim are_branches(session, state.node(), result)
  claim never panics
  claim terminates

  ready = session.ready_steps(state.progress)
  var found = List<Branch>()
  for at, step in ready {
    invariant found.map(branch => branch.step)
      == ready[..at].filter(each => not state.asleep.has(each))
    invariant every branch in found {
      branch.state.node() == child(session, state.node(), branch.step)
    }

    if not state.asleep.has(step) {
      found.push(Branch { step, state: state_after(session, state, ready, step) })
    }
  }

  found
}

fn state_after(session: Session, state: State, ready: [Step], step: Step) -> State {
  proved require ready == session.ready_below(state.progress, session.lanes.size), ready.has(step)
  claim result.node() == child(session, state.node(), step)

  var progress = copy state.progress
  progress[step.lane] += 1
  asleep = ready.filter(other => {
    (other.lane < step.lane or state.asleep.has(other)) and session.can_swap(step, other)
  })

  State { progress, asleep }
}
