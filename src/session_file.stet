// Reads a session file. README.md describes the format.
import bitset { BitSet }
import ./file_meaning {
  Declared, arrival_lanes, declared_lanes, declared_name, declared_user, has_declared_steps,
  keyword_of, rest_of, user_lane,
}
import ./lines { Line, Mistake }
import ./session { Session, Step, StepInfo }

part proofs/draft

type Meaning = user(lane: Size) | step(Step)

// The session as far as it has been read.
type Draft {
  session: Session = Session { lanes: [] },
  names: Map<Text, Meaning> = Map(),
  arrivals: List<(Step, Int)> = [],  // Each step of an `arrivals` line, with that line's number.
  declared: ProofOnly<List<Declared>> = proof_only([]),
}

pub fn parse(file: Str) -> Session {
  spec lanes = declared_lanes(lines.split(file))
  claim if succeeds {
    has_declared_steps(result, lanes) and result.has_distinct_names()
  }

  claim if succeeds { result.has_schedule() }

  statements = lines.split(file)

  // Names are declared first, so that the lines may come in any order.
  var draft = declare_all(statements)
  for line in statements {
    invariant draft.has_lanes(draft.declared) and draft.declared == lanes

    (keyword, rest) = keyword_and_rest(line)
    if keyword == "message" { draft.add_message(line, rest) }
    if keyword == "independent" { draft.add_independence(line, rest) }
  }

  proof names_are_distinct(draft)
  draft.finish()
}

fn declare_all(statements: [Line]) -> Draft {
  claim if succeeds { result.declared == declared_lanes(statements) }
  claim if succeeds {
    result.has_lanes(result.declared) and is_bare(result.session)
  }

  var draft = Draft {}
  for at, line in statements {
    invariant draft.declared == declared_lanes(statements[..at])
    invariant draft.has_lanes(draft.declared) and is_bare(draft.session)

    match keyword_and_rest(line) {
      ("user", rest) => draft.add_user(line, rest)
      ("arrivals", rest) => draft.add_arrivals(line, rest)
      ("message" | "independent", _) => {}
      else => fail line.mistake("expected user, arrivals, message or independent")
    }
  }

  draft
}

const keyword_end = ascii_set(" \t:")

fn keyword_and_rest(line: Line) -> (Str, Str) {
  claim result.0 == keyword_of(line) and result.1 == rest_of(line)

  end = line.text.find_in(keyword_end) else line.text.size
  (line.text[..end], line.text[end..])
}

fn is_name(word: Str) -> Bool {
  not word.contains("->")
    and not word.starts_with("#")
    and word.chars.all(
      c => c is not ':' | '|' | ',' and not c.is_space() and not c.is_unsafe_to_print()
    )
}

fn Draft.declare(edit self, line: Line, name: Str, meaning: Meaning) {
  claim identical(self, Draft { ..old self, names: @names })
  claim if succeeds {
    not (old @names).has(name) and @names.size == old @names.size + 1
  }

  claim if succeeds {
    every other: Text {
      @names.get(other) == if other == name { some(meaning) } else { (old @names).get(other) }
    }
  }

  if not is_name(name) {
    fail line.mistake(
      "'{name}' can't be a name: it has : | , -> an invisible character or a leading #"
    )
  }

  if @names.has(name) { fail line.mistake("the name '{name}' is used twice") }
  @names[name] = meaning
}

// Adds a lane of new steps, and returns its number.
fn Draft.add_lane(edit self, line: Line, names: [Str]) -> Size {
  proved require @has_lanes(@declared), is_bare(@session)
  claim if succeeds { @has_lanes(@declared) and is_bare(@session) }
  claim if succeeds {
    result == old @declared.size
      and @declared == old @declared + [Declared { user: none, steps: names }]
  }

  lane = @session.lanes.size
  var steps = List<StepInfo>()
  for position, name in names {
    invariant identical(self, Draft { ..old self, names: @names })
    invariant are_meanings(@names, @declared + [Declared { user: none, steps: names[..position] }])
    invariant steps.size == position and @names.size == old @names.size + position
    invariant every at, info in steps {
      info.name == names[at]
        and info.id == old @names.size + at + 1
        and info.senders.size == 0
        and every id: Int { not info.independent.has(id) }
    }

    @declare(line, name, :step(Step { lane, position }))
    steps.push(StepInfo { name, id: @names.size })
  }

  @session.lanes.push(steps)
  @declared = proof_only(@declared + [Declared { user: none, steps: names }])
  lane
}

fn Draft.add_user(edit self, line: Line, rest: Str) {
  proved require @has_lanes(@declared), is_bare(@session)
  claim if succeeds { @has_lanes(@declared) and is_bare(@session) }
  claim if succeeds { @declared == old @declared + [user_lane(rest)] }

  (head, tail) = rest.cut(':')
  ([name], some(steps)) =
    (head.words().list(), tail) else fail line.mistake("expected 'user NAME: STEP...'")

  lane = @add_lane(line, steps.words().list())
  @declare(line, name, :user(lane))
  @declared = proof_only(old @declared + [user_lane(rest)])
}

fn Draft.add_arrivals(edit self, line: Line, rest: Str) {
  proved require @has_lanes(@declared), is_bare(@session)
  claim if succeeds { @has_lanes(@declared) and is_bare(@session) }
  claim if succeeds { @declared == old @declared + arrival_lanes(rest) }

  names = rest.trim().strip_prefix(":") else fail line.mistake("expected 'arrivals: STEP...'")
  for at, name in names.words().list() {
    invariant @has_lanes(@declared) and is_bare(@session)
    invariant @declared == old @declared + arrival_lanes(rest)[..at]

    lane = @add_lane(line, [name])
    @arrivals.push((Step { lane, position: 0 }, line.number))
  }
}

fn Draft.meaning(self, line: Line, name: Str) -> Meaning {
  @names.get(name) else fail line.mistake("no step or user is named '{name}'")
}

fn Draft.step_named(self, line: Line, name: Str) -> Step {
  :step(step) = @meaning(line, name) else fail line.mistake("'{name}' is a user, not a step")
  step
}

fn Draft.add_message(edit self, line: Line, rest: Str) {
  proved require @has_lanes(@declared)
  claim @has_lanes(@declared) and @declared == old @declared

  sides = rest.split_text("->").map(side => side.words().list())
  if sides.size != 2 or sides[0].size != 1 or sides[1].is_empty() {
    fail line.mistake("expected 'message STEP -> STEP...'")
  }

  sender = @step_named(line, sides[0][0])
  for name in sides[1] {
    invariant @has_lanes(@declared)

    arrival = @step_named(line, name)
    @session.lanes[arrival.lane][arrival.position].senders.push_unique(sender)
  }
}

// Returns the steps on one side of an `independent` line, where a user stands for all their steps.
fn Draft.steps_in(self, line: Line, side: Str) -> List<Step> {
  var steps = List<Step>()
  for name in side.words() {
    match @meaning(line, name) {
      :step(step) => steps.push(step)
      :user(lane) => for position in 0..@session.lanes[lane].size {
        steps.push(Step { lane, position })
      }
    }
  }

  steps
}

fn Draft.add_independence(edit self, line: Line, rest: Str) {
  proved require @has_lanes(@declared)
  claim @has_lanes(@declared) and @declared == old @declared

  sides = rest.split('|').list()
  if sides.size < 2 or sides.any(side => side.is_blank()) {
    fail line.mistake("expected 'independent STEP... | STEP...'")
  }

  var earlier_sides = BitSet.new()
  for side in sides {
    invariant @has_lanes(@declared)

    steps = @steps_in(line, side)
    for step in steps {
      invariant @has_lanes(@declared)

      @session.lanes[step.lane][step.position].independent.add_all(earlier_sides)
    }

    for step in steps { earlier_sides.add(@session.info(step).id) }
  }
}

fn Draft.finish(take self) -> Session {
  claim if succeeds { identical(result, @session) }
  claim succeeds
    == (@session.has_schedule()
      and (any lane in @session.lanes { lane.size > 0 })
      and every (step, _) in @arrivals { @session.senders(step).size > 0 })

  if @session.step_count() == 0 { fail Mistake { message: "the session has no steps" } }

  // If a forgotten `message` line went unnoticed, the arrival could come before it was sent.
  for (step, line) in @arrivals {
    arrival = @session.info(step)
    if arrival.senders.is_empty() {
      fail Mistake { line, message: "no message arrives at '{arrival.name}'" }
    }
  }

  if @session.deadlock() is some(cycle) {
    chain = @session.names(cycle + [cycle[0]]).join(", which waits for ")
    fail Mistake { message: "no schedule can finish, because it needs {chain}" }
  }

  @session
}
