// What's known of a draft as its lines are read.
part of session_file

// The table has each declared name with its meaning, and nothing else.
spec fn are_meanings(names: Map<Text, Meaning>, lanes: [Declared]) -> Bool {
  every name: Text {
    (every step: Step {
      (names.get(name) == :step(step)) == (declared_name(lanes, step) == name.bytes)
    })
      and every lane: Size {
        (names.get(name) == :user(lane)) == (declared_user(lanes, lane) == name.bytes)
      }
  }
}

spec fn has_distinct_ids(session: Session, limit: Int) -> Bool {
  every a: Step {
    if session.has_step(a) {
      session.id_of(a) <= limit and every b: Step {
        if session.id_of(b) == session.id_of(a) { a == b }
      }
    }
  }
}

spec fn Draft.has_lanes(self, lanes: [Declared]) -> Bool {
  has_declared_steps(@session, lanes)
    and are_meanings(@names, lanes)
    and has_distinct_ids(@session, @names.size)
    and every (step, _) in @arrivals { @session.has_step(step) }
}

// No message or independence has been read yet.
spec fn is_bare(session: Session) -> Bool {
  every a: Step {
    session.senders(a).size == 0 and every id: Int { not session.lists_id(a, id) }
  }
}

proof fn names_are_distinct(draft: Draft) {
  require draft.has_lanes(draft.declared)
  claim draft.session.has_distinct_names()

  prove every step: Step {
    if draft.session.has_step(step) {
      draft.names.get(draft.session.info(step).name) == :step(step)
    }
  }
}

spec fn differs_only_in_lists(session: Session, before: Session) -> Bool {
  session.lanes.size == before.lanes.size and every step: Step {
    session.has_step(step) == before.has_step(step)
      and session.name_of(step) == before.name_of(step)
      and session.id_of(step) == before.id_of(step)
      and session.senders(step) == before.senders(step)
  }
}

spec fn Draft.knows_its_arrivals(self) -> Bool {
  every lane in 0..@session.lanes.size {
    if declared_user(@declared, lane) is none {
      any (step, _) in @arrivals { step == Step { lane, position: 0 } }
    }
  }
}
