// What the lines of a session file say, for the claims about reading one. README.md describes the
// format. Nothing here is run.
import ./lines { Line }
import ./session { Session, Step }

spec fn keyword_size(line: Line) -> Int {
  claim 0 <= result <= line.text.size

  line.text.bytes.find_where(byte => byte is ' ' | '\t' | ':') else line.text.size
}

pub spec fn keyword_of(line: Line) -> [u8] { line.text.bytes[..keyword_size(line)] }

pub spec fn rest_of(line: Line) -> [u8] { line.text.bytes[keyword_size(line)..] }

pub spec fn has_known_keyword(line: Line) -> Bool {
  keyword = keyword_of(line)
  keyword == "user" or keyword == "arrivals" or keyword == "message" or keyword == "independent"
}

// The names in one lane. An arrival's lane has no user.
pub spec data Declared { user: List<u8>?, steps: List<List<u8>> }

pub spec fn user_lane(rest: [u8]) -> Declared {
  (head, tail) = rest.cut(':')
  Declared { user: head.word_list().first(), steps: (tail else []).word_list() }
}

pub spec fn arrival_lanes(rest: [u8]) -> [Declared] {
  (_, tail) = rest.trim().cut(':')
  (tail else []).word_list().map(name => Declared { user: none, steps: [name] })
}

pub spec fn lanes_on(line: Line) -> [Declared] {
  if keyword_of(line) == "user" { return [user_lane(rest_of(line))] }
  if keyword_of(line) == "arrivals" { arrival_lanes(rest_of(line)) } else { [] }
}

pub spec fn declared_lanes(file: [Line]) -> [Declared] { file.flat_map(line => lanes_on(line)) }

pub spec fn declared_name(lanes: [Declared], step: Step) -> [u8]? {
  if step.lane < lanes.size { lanes[step.lane].steps.get(step.position) } else { none }
}

pub spec fn declared_user(lanes: [Declared], lane: Size) -> [u8]? {
  if lane < lanes.size { lanes[lane].user } else { none }
}

// The session has the declared steps in their order, and no others.
pub spec fn has_declared_steps(session: Session, lanes: [Declared]) -> Bool {
  session.lanes.size == lanes.size
    and every step: Step { session.name_of(step) == declared_name(lanes, step) }
}

// The words on one side of a `message` line's arrow.
pub spec fn message_side(rest: [u8], side: Int) -> [[u8]] {
  (rest.text_parts("->").get(side) else []).word_list()
}

pub spec fn is_named_in(lanes: [Declared], words: [[u8]], step: Step) -> Bool {
  declared_name(lanes, step) is some(name) and words.has(name)
}

pub spec fn is_message(lanes: [Declared], rest: [u8], from: Step, to: Step) -> Bool {
  is_named_in(lanes, message_side(rest, 0), from) and is_named_in(lanes, message_side(rest, 1), to)
}

// Some `message` line has one step before its arrow, and the other after it.
pub spec fn says_message(lanes: [Declared], file: [Line], from: Step, to: Step) -> Bool {
  any line in file {
    keyword_of(line) == "message" and is_message(lanes, rest_of(line), from, to)
  }
}

// A `message` line has one arrow and one sender, and each of its words is a step's name. So no part
// of it is overlooked by `says_message`.
pub spec fn is_whole_message(lanes: [Declared], rest: [u8]) -> Bool {
  rest.text_parts("->").size == 2
    and message_side(rest, 0).size == 1
    and every word in message_side(rest, 0) + message_side(rest, 1) {
      any step: Step { declared_name(lanes, step) == word }
    }
}

// The words have the step's name, or its user's.
pub spec fn is_covered_by(lanes: [Declared], words: [[u8]], step: Step) -> Bool {
  is_named_in(lanes, words, step)
    or (declared_name(lanes, step) is not none
      and declared_user(lanes, step.lane) is some(user)
      and words.has(user))
}

// The first step is on some side of an `independent` line, and the second is on an earlier one.
pub spec fn are_across(lanes: [Declared], sides: [[u8]], later: Step, earlier: Step) -> Bool {
  any j in 0..sides.size {
    is_covered_by(lanes, sides[j].word_list(), later)
      and any i in 0..j { is_covered_by(lanes, sides[i].word_list(), earlier) }
  }
}

pub spec fn says_independent(lanes: [Declared], file: [Line], later: Step, earlier: Step) -> Bool {
  any line in file {
    keyword_of(line) == "independent"
      and are_across(lanes, rest_of(line).parts('|'), later, earlier)
  }
}

// The session has each message in the file, and no others.
pub spec fn has_messages(session: Session, lanes: [Declared], file: [Line]) -> Bool {
  (every line in file {
    if keyword_of(line) == "message" { is_whole_message(lanes, rest_of(line)) }
  })
    and every from: Step {
      every to: Step {
        session.senders(to).has(from) == says_message(lanes, file, from, to)
      }
    }
}

// The session lists each pair that the file calls independent, and no others.
pub spec fn has_independence(session: Session, lanes: [Declared], file: [Line]) -> Bool {
  every a: Step {
    every b: Step { session.lists(a, b) == says_independent(lanes, file, a, b) }
  }
}

// Each step that's in no user's order waits for some message.
pub spec fn has_no_unsent_arrival(session: Session, lanes: [Declared]) -> Bool {
  every lane in 0..session.lanes.size {
    if declared_user(lanes, lane) is none { session.senders(Step { lane, position: 0 }).size > 0 }
  }
}
