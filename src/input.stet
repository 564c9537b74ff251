// Reads the files that the command line names, and says in which one a mistake is.
import cli
import io
import ./command_line { Covering }
import ./lines { Mistake }
import ./log_file { can_be_logged }
import ./session { Session, Step }
import ./session_file

// What the user gave can't be used. The program prints the message, and exits with 1.
pub data Refusal { message: Text }

pub fn refusal(file_name: Str, mistake: Mistake) -> Refusal {
  place = if mistake.line is some(line) { "{file_name}:{line}" } else { "{file_name}" }
  Refusal { message: "{place}: {mistake.message}" }
}

fn decode(file_name: Str, take bytes: List<u8>) -> Text {
  bytes.into_text() else fail refusal(file_name, Mistake { message: "it isn't UTF-8" })
}

pub fn read_session(file: cli.File) -> Session {
  text = decode(file.text(), io.read(file.path()))
  session_file.parse(text) catch mistake { fail refusal(file.text(), mistake) }
}

pub fn read_file_or_stdin(file: cli.FileOrDash) -> Text {
  decode(file.text(), io.reader_or_stdin(file.path()).read_all())
}

pub fn read_done_runs(session: Session, options: Covering) -> List<List<Step>> {
  proved require session.has_schedule(), session.senders_exist(), session.has_distinct_names()
  claim if succeeds {
    every run in result { can_be_logged(session, run, options.partial) }
  }

  // As many texts are parsed as there are files, and none of their runs is dropped.
  claim if succeeds {
    log_file.parse_runs.calls.size == options.done.size
      and every log_file.parse_runs(_, _, _) returned parsed {
        every run in parsed { result.has(run) }
      }
  }

  var runs = List<List<Step>>()
  for file in options.done {
    text = read_file_or_stdin(file)
    found = log_file.parse_runs(session, text, options.partial) catch mistake {
      fail refusal(file.text(), mistake)
    }

    runs.append(found)
  }

  runs
}
