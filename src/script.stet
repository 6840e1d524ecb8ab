// Lines that were typed or pasted, from the first EXPLAIN on. They may also hold other statements,
// or prose.
import ./tokens

pub type Script {
  pub readonly text: Text = "",
  starts: List<Size> = [],  // Where each line's first EXPLAIN is, even if that's inside a string.
}

// One statement, and where it is in the text.
type Span { start: Size, end: Size, ending: Ending }

type Ending =
  | finished  // It ends after its semicolon, or at psql's \g.
  | given_up  // Another begins at the start of a line.
  | open      // It runs to the end of the text.

// The last statement in some part of the text, and the end of the last one that was finished.
type Reading { last: Span? = none, finished: Size? = none }

pub fn Script.new() -> Script { Script {} }

pub fn Script.add_line(edit self, line: Str) {
  if explain_in(line) is some(at) { @starts.push(@text.size + at) }
  if @starts.is_empty() { return }

  @text.add(line)
  @text.push('\n')
}

pub fn Script.last_start(self) -> Size? { try @starts.last() }

pub fn Script.drop_before_last_start(edit self) {
  start = @last_start() else return
  self = Script { text: @text[start..], starts: [0] }
}

// Where the statement that runs up to `end` begins, if there is one and it begins a line.
pub fn Script.start_of_final(self, end: Size) -> Size? {
  last = try @read_up_to(end).last
  if last.end < end { return none }
  if last.ending is :finished and @begins_line(last.start) { return last.start }

  // An EXPLAIN in the middle of a line, or a quote that's never closed, may be in prose above the
  // real statement.
  start = try @starts.last_where(at => last.start <= at < end and @begins_line(at))
  if span_at(@text[..end], start).end == end { start } else { none }
}

// The end of the last statement that was finished before `end`.
pub fn Script.last_finished(self, end: Size) -> Size? { @read_up_to(end).finished }

fn Script.read_up_to(self, end: Size) -> Reading {
  var reading = Reading {}
  for at, start in @starts {
    if start >= end { break }

    is_hidden = start < (reading.last?.end else 0)
    if is_hidden and reading.last?.ending == :finished { continue }

    // An apostrophe in prose can hide a statement, so each one that's hidden is looked at alone.
    limit = if is_hidden and @starts.get(at + 1) is some(next) { min(next, end) } else { end }
    span = span_at(@text[..limit], start)
    if not is_hidden { reading.last = span }
    if span.ending is :finished { reading.finished = span.end }
  }

  reading
}

fn span_at(text: Str, start: Size) -> Span {
  var at = start
  while tokens.next(text, at) is some(token) {
    if token.reads(text, ";") or text[token.start..].starts_with("\\g") {
      return Span { start, end: token.end, ending: :finished }
    }

    if token.start > start and text[token.start - 1] == '\n' and token.reads(text, "explain") {
      return Span { start, end: token.start, ending: :given_up }
    }

    at = token.end
  }

  Span { start, end: text.size, ending: :open }
}

pub fn Script.begins_line(self, start: Size) -> Bool {
  (@text[..start].cut_last('\n').1 else @text[..start]).is_blank()
}

// Where the line's first EXPLAIN statement begins, after any other statements and comments.
pub fn explain_in(line: Str) -> Size? {
  var rest = line
  while not begins_with_explain(rest) {
    rest =
      try (if rest.trim_start().starts_with("/*") { rest.cut_text("*/") } else { rest.cut(';') }).1
  }

  line.size - rest.trim_start().size
}

pub fn begins_with_explain(line: Str) -> Bool {
  text = line.trim_start()
  text.get(0) is some('e' | 'E')  // Every line is asked about, and this settles most of them.
    and text.first_bytes(7).equals_no_case_ascii("explain")
    and not (text.get(7) is some(byte) and tokens.is_in_word(byte))
}
