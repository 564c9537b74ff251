// Reads a log: the names of steps, in the order that they happened. A file of runs has a log on
// each line.
import ./lines { Line, Mistake }
import ./session { Schedule, Session, Step, Violation, beginnings_can_run, runs_can_begin }

// `line_numbers` says where each of the steps is in the file.
pub type StepLog { pub readonly steps: List<Step>, line_numbers: List<Int> }
  claim @line_numbers.size == @steps.size

// The words of a log's lines, without a label such as "7:" at the start.
spec fn logged_words(file: [Line]) -> [[u8]] {
  if file.size == 0 { return [] }
  text = file[file.size - 1].text.bytes
  logged_words(file[..file.size - 1])
    + (if file.size == 1 { unlabeled(text) } else { text }).word_list()
}

spec fn unlabeled(text: [u8]) -> [u8] {
  (label, some(rest)) = text.cut(':') else return text
  if label.size > 0 and label.all(byte => '0' <= byte <= '9') { rest } else { text }
}

spec fn are_named(session: Session, steps: [Step], words: [[u8]]) -> Bool {
  steps.size == words.size and every at, step in steps { session.name_of(step) == words[at] }
}

pub fn parse(session: Session, file: Str) -> StepLog {
  // No word is dropped or moved, so a log that couldn't have happened isn't read as one that could.
  claim if succeeds {
    are_named(session, result.steps, logged_words(lines.split(file)))
  }

  claim never panics
  claim terminates

  known = steps_by_name(session)
  var log = StepLog { steps: [], line_numbers: [] }
  written = lines.split(file)
  for index, line in written {
    invariant are_named(session, log.steps, logged_words(written[..index]))

    log.add_words(
      proof_only(session),
      known,
      line,
      if index == 0 { without_label(line.text) } else { line.text },
    )
  }

  log
}

pub spec fn can_be_logged(session: Session, steps: [Step], may_stop_early: Bool) -> Bool {
  if may_stop_early { session.can_begin(steps) } else { session.is_legal(steps) }
}

// After any label, the line's words name steps that could have been logged in that order.
spec fn is_run(session: Session, text: [u8], may_stop_early: Bool) -> Bool {
  opaque
  any run: Schedule {
    are_named(session, run.steps, unlabeled(text).word_list())
      and can_be_logged(session, run.steps, may_stop_early)
  }
}

// Returns the run on each line. Fails at the first line that isn't a legal schedule, or if runs may
// stop early, at the first that no legal schedule begins with.
pub fn parse_runs(session: Session, file: Str, may_stop_early: Bool) -> List<List<Step>> {
  proved require session.has_schedule(), session.senders_exist(), session.has_distinct_names()
  spec written = lines.split(file)
  claim succeeds == every line in written { is_run(session, line.text.bytes, may_stop_early) }

  // Each line's run is its words, with none dropped or moved.
  claim if succeeds {
    result.size == written.size and every at, run in result {
      can_be_logged(session, run, may_stop_early)
        and are_named(session, run, unlabeled(written[at].text.bytes).word_list())
    }
  }

  claim never panics
  claim terminates

  known = steps_by_name(session)
  var runs = List<List<Step>>()
  for index, line in lines.split(file) {
    invariant runs.size == index and every at, run in runs {
      can_be_logged(session, run, may_stop_early)
        and are_named(session, run, unlabeled(written[at].text.bytes).word_list())
    }

    runs.push(parse_run(session, known, line, may_stop_early))
  }

  runs
}

// A file of whole runs is read the same way whether or not runs may stop early.
pub proof fn whole_runs_are_read_alike(session: Session, file: Str) {
  require session.has_schedule(), session.senders_exist(), session.has_distinct_names()
  require every line in lines.split(file) { is_run(session, line.text.bytes, false) }
  claim parse_runs(session, file, true) == parse_runs(session, file, false)
}

fn parse_run(
  session: Session,
  known: Map<Text, Step>,
  line: Line,
  may_stop_early: Bool,
) -> List<Step> {
  proved require session.has_schedule(), session.senders_exist(), session.has_distinct_names()
  proved require is_every_name(session, known)
  claim succeeds == is_run(session, line.text.bytes, may_stop_early)
  claim if succeeds {
    can_be_logged(session, result, may_stop_early)
      and are_named(session, result, unlabeled(line.text.bytes).word_list())
  }

  claim never panics
  claim terminates

  var log = StepLog { steps: [], line_numbers: [] }
  log.add_words(proof_only(session), known, line, without_label(line.text))
  proof named_steps_decide(session, log.steps, line.text.bytes, may_stop_early)
  proof beginnings_can_run(session, log.steps)
  progress = session.replay(log.steps) catch violation { fail log.explain(session, violation) }
  if not may_stop_early and not session.is_finished(progress) {
    fail line.mistake(log.stops_early(session, "run"))
  }

  proof runs_can_begin(session, log.steps)
  log.steps
}

// No two steps share a name, so a line's words can only be read one way.
proof fn named_steps_decide(session: Session, steps: [Step], text: [u8], may_stop_early: Bool) {
  require session.has_distinct_names(), are_named(session, steps, unlabeled(text).word_list())
  claim is_run(session, text, may_stop_early) == can_be_logged(session, steps, may_stop_early)
}

// Adds the steps that are named in some text from this line.
fn StepLog.add_words(
  edit self,
  session: ProofOnly<Session>,
  known: Map<Text, Step>,
  line: Line,
  text: Str,
) {
  proved require is_every_name(session, known)
  claim if fails {
    every run: Schedule { not are_named(session, run.steps, text.bytes.word_list()) }
  }

  claim if succeeds {
    (old @steps).is_prefix_of(@steps)
      and are_named(session, @steps[old @steps.size..], text.bytes.word_list())
  }

  for name in text.words().list() {
    step = known.get(name) else fail line.mistake("no step is named '{name}'")
    @steps.push(step)
    @line_numbers.push(line.number)
  }
}

spec fn is_every_name(session: Session, known: Map<Text, Step>) -> Bool {
  (every name, step in known { session.name_of(step) == name.bytes })
    and every infos in session.lanes {
      every info in infos { known.has(info.name) }
    }
}

fn steps_by_name(session: Session) -> Map<Text, Step> {
  claim is_every_name(session, result)

  var known = Map<Text, Step>()
  for lane, infos in session.lanes {
    for position, info in infos { known[info.name] = Step { lane, position } }
  }

  known
}

// Drops a label such as "7:", so that a line that this program printed can be read as a log.
fn without_label(text: Str) -> Str {
  claim result == unlabeled(text)

  (label, some(rest)) = text.cut(':') else return text
  if not label.is_empty() and label.bytes.all(byte => byte.is_digit()) { rest } else { text }
}

// Says why the log isn't a schedule of the session.
pub fn StepLog.explain(self, session: Session, violation: Violation) -> Mistake {
  proved require session.senders_exist(), every step in @steps { session.has_step(step) }
  proved require session.is_broken_by(@steps, violation)
  claim never panics
  claim terminates

  match violation {
    :unknown(_) => panic("a log only has steps that were found by name")
    :repeated(at) => @mistake_at(session, at, "happens twice")
    :out_of_order(at, skipped) => {
      @mistake_at(
        session,
        at,
        "comes before its user's earlier step '{session.info(skipped).name}'",
      )
    }
    :unsent(at, sender) => {
      @mistake_at(session, at, "arrives before '{session.info(sender).name}' has sent its message")
    }
    :unfinished => Mistake { message: @stops_early(session, "log") }
  }
}

fn StepLog.mistake_at(self, session: Session, at: Size, problem: Str) -> Mistake {
  Mistake { line: @line_numbers[at], message: "'{session.info(@steps[at]).name}' {problem}" }
}

fn StepLog.stops_early(self, session: Session, noun: Str) -> Text {
  "the {noun} stops after {@steps.size} of {session.step_count()} steps (see --partial)"
}
