// Reads a log: the names of steps, in the order that they happened.
import ./lines { Mistake }
import ./session { Session, Step, Violation }

// `line_numbers` says where each of the steps is in the file.
pub type StepLog { pub readonly steps: List<Step>, line_numbers: List<Int> }

pub fn parse(session: Session, file: Str) -> StepLog {
  known = steps_by_name(session)
  var log = StepLog { steps: [], line_numbers: [] }
  for index, line in lines.split(file) {
    for name in (if index == 0 { without_label(line.text) } else { line.text }).words() {
      step = known.get(name) else fail line.mistake("no step is named '{name}'")
      log.steps.push(step)
      log.line_numbers.push(line.number)
    }
  }

  log
}

fn steps_by_name(session: Session) -> Map<Text, Step> {
  var known = Map<Text, Step>()
  for lane, infos in session.lanes {
    for position, info in infos { known[info.name] = Step { lane, position } }
  }

  known
}

// Drops a label such as "7:", so that a line that this program printed can be read as a log.
fn without_label(text: Str) -> Str {
  (label, some(rest)) = text.cut(':') else return text
  if not label.is_empty() and label.bytes.all(byte => byte.is_digit()) { rest } else { text }
}

// Says why the log isn't a schedule of the session.
pub fn StepLog.explain(self, session: Session, violation: Violation) -> Mistake {
  match violation {
    :unknown(_) => panic("a log only has steps that were found by name")
    :repeated(at) => @mistake_at(session, at, "happens twice")
    :out_of_order(at, skipped) => {
      @mistake_at(
        session,
        at,
        "comes before its user's earlier step '{session.info(skipped).name}'",
      )
    }
    :unsent(at, sender) => {
      @mistake_at(session, at, "arrives before '{session.info(sender).name}' has sent its message")
    }
    :unfinished => Mistake {
      message: "the log stops after {@steps.size} of {session.step_count()} steps (see --partial)",
    }
  }
}

fn StepLog.mistake_at(self, session: Session, at: Size, problem: Str) -> Mistake {
  Mistake { line: @line_numbers[at], message: "'{session.info(@steps[at]).name}' {problem}" }
}
