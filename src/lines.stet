// What session files and logs have in common: lines, comments and errors that point at a line.

// A mistake in a file. It has no line if it's about the file as a whole.
pub data Mistake { line: Int? = none, message: Text }

// A line without its comment. The first line's number is 1.
pub data Line { number: Int, text: Str }

pub fn Line.mistake(self, take message: Text) -> Mistake { Mistake { line: @number, message } }

// What's left of a line without its comment, which starts at a # that begins a word.
spec fn before_comment(line: [u8]) -> [u8] {
  start = range_list(0, line.size)
    .find_where(at => line[at] == '#' and (at == 0 or line[at - 1].is_space()))
  line[..start else line.size]
}

spec fn contents(all: [[u8]]) -> [[u8]] {
  all
    .map(line => before_comment(line))
    .filter(text => not utf8_chars(text).all(char => is_blank_char(char)))
    .map(text => text.trim())
}

// What may end a line, apart from LF and CR LF.
const other_line_ends: List<Text> = ["\r", "\u{85}", "\u{2028}", "\u{2029}"]

// The file's lines, cut at LF, at CR LF and at the first few of the other line ends.
spec fn lines_of(file: Str, few: Int) -> [[u8]] {
  end = other_line_ends.get(few - 1) else return file.trim_prefix("\u{feff}").lines()
  lines_of(file, few - 1).flat_map(line => line.text_parts(end))
}

// Returns the lines that hold more than a comment.
pub fn split(file: Str) -> List<Line> {
  claim result.map(line => line.text.bytes) == contents(lines_of(file, other_line_ends.size))

  var found = List<Line>()
  for index, line in all_lines(file) {
    text = without_comment(line)
    if not text.is_blank() { found.push(Line { number: index + 1, text: text.trim() }) }
  }

  found
}

fn all_lines(file: Str) -> List<Str> {
  claim result == lines_of(file, other_line_ends.size)

  var all = file.trim_prefix("\u{feff}").lines()
  for few, end in other_line_ends {
    invariant all == lines_of(file, few)

    all = cut_each(all, end)
  }

  all
}

fn cut_each(texts: [Str], end: Str) -> List<Str> {
  claim result == texts.flat_map(text => text.bytes.text_parts(end))

  var parts = List<Str>()
  for text in texts { parts.append(text.split_text(end)) }
  parts
}

// Only a # that begins a word starts a comment, so that a name such as edit#1 isn't cut short.
fn without_comment(line: Str) -> Str {
  claim result == before_comment(line)

  for at, byte in line.bytes {
    if byte == '#' and (at == 0 or line[at - 1].is_space()) { return line[..at] }
  }

  line
}
