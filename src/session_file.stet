// Reads a session file. README.md describes the format.
import bitset { BitSet }
import ./file_meaning {
  Declared, are_across, arrival_lanes, declared_lanes, declared_name, declared_user,
  has_declared_steps, has_independence, has_known_keyword, has_messages, has_no_unsent_arrival,
  is_covered_by, is_message, is_named_in, is_whole_message, keyword_of, rest_of, says_independent,
  says_message, user_lane,
}
import ./lines { Line, Mistake }
import ./session { Session, Step, StepInfo }

part proofs/draft

type Meaning = user(lane: Size) | step(Step)

// The session as far as it has been read.
type Draft {
  session: Session = Session { lanes: [] },
  names: Map<Text, Meaning> = Map(),
  arrivals: List<(Step, Int)> = [],  // Each step of an `arrivals` line, with that line's number.
  declared: ProofOnly<List<Declared>> = proof_only([]),  // What the lines so far say its lanes are.
}

pub fn parse(file: Str) -> Session {
  spec written = lines.split(file)
  spec lanes = declared_lanes(written)
  claim if succeeds {
    has_declared_steps(result, lanes) and result.has_distinct_names()
  }

  claim if succeeds {
    has_messages(result, lanes, written) and has_no_unsent_arrival(result, lanes)
  }

  claim if succeeds { has_independence(result, lanes, written) }

  // Two steps may swap exactly when the file says so, and neither has to come first.
  claim if succeeds {
    every a: Step {
      every b: Step {
        result.are_independent(a, b)
          == ((says_independent(lanes, written, a, b) or says_independent(lanes, written, b, a))
            and a.lane != b.lane
            and not says_message(lanes, written, a, b)
            and not says_message(lanes, written, b, a))
      }
    }
  }

  // A line with a misspelled keyword isn't skipped, which could lose a message.
  claim if succeeds {
    every line in written { has_known_keyword(line) }
  }

  claim if succeeds { result.has_schedule() and result.senders_exist() }
  claim never panics
  claim terminates

  statements = lines.split(file)

  // Names are declared first, so that the lines may come in any order.
  var draft = declare_all(statements)
  for at, line in statements {
    invariant draft.has_lanes(draft.declared) and draft.declared == lanes
    invariant has_messages(draft.session, lanes, statements[..at])
    invariant has_independence(draft.session, lanes, statements[..at])

    (keyword, rest) = keyword_and_rest(line)
    if keyword == "message" { draft.add_message(line, rest) }
    if keyword == "independent" { draft.add_independence(line, rest) }
  }

  proof names_are_distinct(draft)
  draft.finish()
}

fn declare_all(statements: [Line]) -> Draft {
  claim if succeeds { result.declared == declared_lanes(statements) }
  claim if succeeds {
    every line in statements { has_known_keyword(line) }
  }

  claim if succeeds {
    result.has_lanes(result.declared) and is_bare(result.session) and result.knows_its_arrivals()
  }

  var draft = Draft {}
  for at, line in statements {
    invariant draft.declared == declared_lanes(statements[..at])

    match keyword_and_rest(line) {
      ("user", rest) => draft.add_user(line, rest)
      ("arrivals", rest) => draft.add_arrivals(line, rest)
      ("message" | "independent", _) => {}
      else => fail line.mistake("expected user, arrivals, message or independent")
    }
  }

  draft
}

const keyword_end = ascii_set(" \t:")

fn keyword_and_rest(line: Line) -> (Str, Str) {
  claim result.0 == keyword_of(line) and result.1 == rest_of(line)

  end = line.text.find_in(keyword_end) else line.text.size
  (line.text[..end], line.text[end..])
}

// A log skips blank lines and a byte-order mark, so neither may be mistaken for a name.
fn is_name(word: Str) -> Bool {
  not word.is_blank()
    and not word.starts_with("\u{feff}")
    and not word.contains("->")
    and not word.starts_with("#")
    and word.chars.all(
      c => c is not ':' | '|' | ',' and not c.is_space() and not c.is_unsafe_to_print()
    )
}

fn Draft.declare(edit self, line: Line, name: Str, meaning: Meaning) {
  claim identical(self, Draft { ..old self, names: @names })
  claim if succeeds {
    not (old @names).has(name) and @names.size == old @names.size + 1
  }

  claim if succeeds {
    every other: Text {
      @names.get(other) == if other == name { some(meaning) } else { (old @names).get(other) }
    }
  }

  if not is_name(name) {
    fail line.mistake(
      "'{name}' can't be a name: it has : | , -> an invisible character or a leading #"
    )
  }

  if @names.has(name) { fail line.mistake("the name '{name}' is used twice") }
  @names[name] = meaning
}

// Adds a lane of new steps, and returns its number.
fn Draft.add_lane(edit self, line: Line, names: [Str]) -> Size {
  proved require @has_lanes(@declared), is_bare(@session)
  claim if succeeds { @has_lanes(@declared) and is_bare(@session) }
  claim @arrivals == old @arrivals
  claim if succeeds {
    result == old @declared.size
      and @declared == old @declared + [Declared { user: none, steps: names }]
  }

  lane = @session.lanes.size
  var steps = List<StepInfo>()
  for position, name in names {
    invariant are_meanings(@names, @declared + [Declared { user: none, steps: names[..position] }])
    invariant steps.size == position and @names.size == old @names.size + position
    invariant every at, info in steps {
      info.name == names[at]
        and info.id == old @names.size + at + 1
        and info.senders.size == 0
        and every id: Int { not info.independent.has(id) }
    }

    @declare(line, name, :step(Step { lane, position }))
    steps.push(StepInfo { name, id: @names.size })
  }

  @session.lanes.push(steps)
  @declared = proof_only(@declared + [Declared { user: none, steps: names }])
  lane
}

fn Draft.add_user(edit self, line: Line, rest: Str) {
  proved require @has_lanes(@declared), is_bare(@session)
  claim if succeeds { @has_lanes(@declared) and is_bare(@session) }
  claim if succeeds { @declared == old @declared + [user_lane(rest)] }
  claim if succeeds and (old self).knows_its_arrivals() { @knows_its_arrivals() }

  (head, tail) = rest.cut(':')
  ([name], some(steps)) =
    (head.words().list(), tail) else fail line.mistake("expected 'user NAME: STEP...'")

  lane = @add_lane(line, steps.words().list())
  @declare(line, name, :user(lane))
  @declared = proof_only(old @declared + [user_lane(rest)])
}

fn Draft.add_arrivals(edit self, line: Line, rest: Str) {
  proved require @has_lanes(@declared), is_bare(@session)
  claim if succeeds { @has_lanes(@declared) and is_bare(@session) }
  claim if succeeds { @declared == old @declared + arrival_lanes(rest) }
  claim if succeeds and (old self).knows_its_arrivals() { @knows_its_arrivals() }

  names = rest.trim().strip_prefix(":") else fail line.mistake("expected 'arrivals: STEP...'")
  for at, name in names.words().list() {
    invariant @has_lanes(@declared) and is_bare(@session)
    invariant @declared == old @declared + arrival_lanes(rest)[..at]
    invariant if (old self).knows_its_arrivals() { @knows_its_arrivals() }

    lane = @add_lane(line, [name])
    @arrivals.push((Step { lane, position: 0 }, line.number))
  }
}

fn Draft.meaning(self, line: Line, name: Str) -> Meaning {
  @names.get(name) else fail line.mistake("no step or user is named '{name}'")
}

fn Draft.step_named(self, line: Line, name: Str) -> Step {
  proved require @has_lanes(@declared)
  claim if succeeds {
    every step: Step {
      (declared_name(@declared, step) == name.bytes) == (step == result)
    }
  }

  :step(step) = @meaning(line, name) else fail line.mistake("'{name}' is a user, not a step")
  step
}

fn Draft.add_message(edit self, line: Line, rest: Str) {
  proved require @has_lanes(@declared)
  claim @has_lanes(@declared) and @declared == old @declared
  claim every a: Step {
    every b: Step { @session.lists(a, b) == (old @session).lists(a, b) }
  }

  claim if succeeds { is_whole_message(@declared, rest) }
  claim if succeeds {
    every from: Step {
      every to: Step {
        @session.senders(to).has(from)
          == ((old @session).senders(to).has(from) or is_message(@declared, rest, from, to))
      }
    }
  }

  sides = rest.split_text("->").map(side => side.words().list())
  if sides.size != 2 or sides[0].size != 1 or sides[1].is_empty() {
    fail line.mistake("expected 'message STEP -> STEP...'")
  }

  sender = @step_named(line, sides[0][0])
  for at, name in sides[1] {
    invariant @has_lanes(@declared)
    invariant every a: Step {
      every b: Step { @session.lists(a, b) == (old @session).lists(a, b) }
    }

    invariant every word in sides[1][..at] {
      any step: Step { declared_name(@declared, step) == word.bytes }
    }

    invariant every from: Step {
      every to: Step {
        @session.senders(to).has(from)
          == ((old @session).senders(to).has(from)
            or (from == sender and is_named_in(@declared, sides[1][..at], to)))
      }
    }

    arrival = @step_named(line, name)
    @session.lanes[arrival.lane][arrival.position].senders.push_unique(sender)
  }
}

// Returns the steps on one side of an `independent` line, where a user stands for all their steps.
fn Draft.steps_in(self, line: Line, side: Str) -> List<Step> {
  proved require @has_lanes(@declared)
  claim if succeeds {
    every step: Step {
      result.has(step) == is_covered_by(@declared, side.word_list(), step)
    }
  }

  var steps = List<Step>()
  names = side.words().list()
  for at, name in names {
    invariant every step: Step {
      steps.has(step) == is_covered_by(@declared, names[..at], step)
    }

    match @meaning(line, name) {
      :step(step) => steps.push(step)
      :user(lane) => for position in 0..@session.lanes[lane].size {
        invariant every step: Step {
          steps.has(step)
            == (is_covered_by(@declared, names[..at], step)
              or (step.lane == lane and step.position < position))
        }

        steps.push(Step { lane, position })
      }
    }
  }

  steps
}

fn Draft.add_independence(edit self, line: Line, rest: Str) {
  proved require @has_lanes(@declared)
  claim @has_lanes(@declared) and @declared == old @declared
  claim every step: Step { @session.senders(step) == (old @session).senders(step) }
  claim if succeeds {
    every a: Step {
      every b: Step {
        @session.lists(a, b)
          == ((old @session).lists(a, b) or are_across(@declared, rest.parts('|'), a, b))
      }
    }
  }

  sides = rest.split('|').list()
  if sides.size < 2 or sides.any(side => side.is_blank()) {
    fail line.mistake("expected 'independent STEP... | STEP...'")
  }

  var earlier_sides = BitSet.new()
  for at, side in sides {
    invariant every b: Step {
      if @session.has_step(b) {
        earlier_sides.has(@session.id_of(b))
          == any i in 0..at { is_covered_by(@declared, sides[i].word_list(), b) }
      }
    }

    invariant every a: Step {
      every b: Step {
        @session.lists(a, b)
          == ((old @session).lists(a, b) or are_across(@declared, sides[..at], a, b))
      }
    }

    steps = @steps_in(line, side)
    list_at_each(edit @session, steps, earlier_sides)
    add_ids(edit earlier_sides, @session, steps)
  }
}

// Has each of the steps list these ids as independent.
fn list_at_each(edit session: Session, steps: [Step], ids: BitSet) {
  proved require every step in steps { session.has_step(step) }
  claim differs_only_in_lists(session, old session)
  claim every a: Step {
    every id: Int {
      session.lists_id(a, id) == ((old session).lists_id(a, id) or (steps.has(a) and ids.has(id)))
    }
  }

  for step in steps {
    session.lanes[step.lane][step.position].independent.add_all(ids)
  }
}

fn add_ids(edit ids: BitSet, session: Session, steps: [Step]) {
  proved require every step in steps { session.has_step(step) }
  claim every id: Int {
    ids.has(id) == ((old ids).has(id) or any step in steps { session.id_of(step) == id })
  }

  for step in steps { ids.add(session.info(step).id) }
}

fn Draft.finish(take self) -> Session {
  proved require @session.senders_exist(), every (step, _) in @arrivals { @session.has_step(step) }
  claim never panics
  claim terminates
  claim if succeeds { identical(result, @session) }
  claim succeeds
    == (@session.has_schedule()
      and (any lane in @session.lanes { lane.size > 0 })
      and every (step, _) in @arrivals { @session.senders(step).size > 0 })

  if @session.step_count() == 0 { fail Mistake { message: "the session has no steps" } }

  // If a forgotten `message` line went unnoticed, the arrival could come before it was sent.
  for (step, line) in @arrivals {
    arrival = @session.info(step)
    if arrival.senders.is_empty() {
      fail Mistake { line, message: "no message arrives at '{arrival.name}'" }
    }
  }

  if @session.deadlock() is some(cycle) {
    chain = @session.names(cycle + [cycle[0]]).join(", which waits for ")
    fail Mistake { message: "no schedule can finish, because it needs {chain}" }
  }

  @session
}
