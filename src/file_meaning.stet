// What the lines of a session file say, for the claims about reading one. README.md describes the
// format. Nothing here is run.
import ./lines { Line }
import ./session { Session, Step }

spec fn keyword_size(line: Line) -> Int {
  claim 0 <= result <= line.text.size

  line.text.bytes.find_where(byte => byte is ' ' | '\t' | ':') else line.text.size
}

pub spec fn keyword_of(line: Line) -> [u8] { line.text.bytes[..keyword_size(line)] }

pub spec fn rest_of(line: Line) -> [u8] { line.text.bytes[keyword_size(line)..] }

// The names in one lane. An arrival's lane has no user.
pub spec data Declared { user: List<u8>?, steps: List<List<u8>> }

pub spec fn user_lane(rest: [u8]) -> Declared {
  (head, tail) = rest.cut(':')
  Declared { user: head.word_list().first(), steps: (tail else []).word_list() }
}

pub spec fn arrival_lanes(rest: [u8]) -> [Declared] {
  (_, tail) = rest.trim().cut(':')
  (tail else []).word_list().map(name => Declared { user: none, steps: [name] })
}

pub spec fn lanes_on(line: Line) -> [Declared] {
  if keyword_of(line) == "user" { return [user_lane(rest_of(line))] }
  if keyword_of(line) == "arrivals" { arrival_lanes(rest_of(line)) } else { [] }
}

pub spec fn declared_lanes(file: [Line]) -> [Declared] { file.flat_map(line => lanes_on(line)) }

pub spec fn declared_name(lanes: [Declared], step: Step) -> [u8]? {
  if step.lane < lanes.size { lanes[step.lane].steps.get(step.position) } else { none }
}

pub spec fn declared_user(lanes: [Declared], lane: Size) -> [u8]? {
  if lane < lanes.size { lanes[lane].user } else { none }
}

// The session has the declared steps in their order, and no others.
pub spec fn has_declared_steps(session: Session, lanes: [Declared]) -> Bool {
  session.lanes.size == lanes.size
    and every step: Step { session.name_of(step) == declared_name(lanes, step) }
}
