// Finds the EXPLAIN statements in lines that were typed or pasted, which may also hold other
// statements, or prose.
import ./tokens

// One statement, and where it is in the text.
pub data Span { start: Size, end: Size, ending: Ending }

pub type Ending =
  | finished  // It ends after its semicolon, or at psql's \g.
  | given_up  // Another begins at the start of a line.
  | open      // It runs to the end of the text.

// An EXPLAIN that's inside an earlier statement, as in one of its strings, doesn't begin another.
pub fn split(text: Str) -> List<Span> {
  var spans = List<Span>()
  for start in starts(text) {
    if start >= (spans.last()?.end else 0) { spans.push(span_at(text, start)) }
  }

  spans
}

// Where the statement that ends the text begins, if there is one and it begins a line.
pub fn final_start(text: Str, spans: [Span]) -> Size? {
  last = try spans.last()
  if last.end < text.size { return none }
  if last.ending is :finished and begins_line(text, last.start) { return last.start }

  // An EXPLAIN in the middle of a line, or a quote that's never closed, may be in prose above the
  // real statement.
  start = try last.starts(text).last_where(at => begins_line(text, at))
  if span_at(text, start).end == text.size { start } else { none }
}

// The end of the last statement that was finished, of those above the EXPLAIN at `limit`.
pub fn last_finished(text: Str, spans: [Span], limit: Size) -> Size? {
  for _, span in reverse spans {
    if span.start >= limit { continue }
    if span.ending is :finished and span.end <= limit { return span.end }

    // An apostrophe in prose can hide a statement, so each one that's hidden is looked at alone.
    var end = min(span.end, limit)
    for _, start in reverse span.starts(text[..end])[1..] {
      hidden = span_at(text[..end], start)
      if hidden.ending is :finished { return hidden.end }
      end = start
    }
  }

  none
}

fn span_at(text: Str, start: Size) -> Span {
  var at = start
  while tokens.next(text, at) is some(token) {
    if token.reads(text, ";") or text[token.start..].starts_with("\\g") {
      return Span { start, end: token.end, ending: :finished }
    }

    if token.start > start and text[token.start - 1] == '\n' and token.reads(text, "explain") {
      return Span { start, end: token.start, ending: :given_up }
    }

    at = token.end
  }

  Span { start, end: text.size, ending: :open }
}

// Its own start, and then each later one that's inside it.
fn Span.starts(self, text: Str) -> List<Size> {
  starts(text[@start..min(@end, text.size)]).map(at => @start + at)
}

// Where each line's first EXPLAIN statement is.
fn starts(text: Str) -> List<Size> {
  var found = List<Size>(), line_start = 0
  for line in text.split('\n') {
    if explain_in(line) is some(at) { found.push(line_start + at) }
    line_start += line.size + 1
  }

  found
}

// The last of those. It reads back from the end, since the text may be long.
pub fn last_start(text: Str) -> Size? {
  var rest = text
  while rest.cut_last('\n') is (before, some(line)) {
    if explain_in(line) is some(at) { return before.size + 1 + at }
    rest = before
  }

  explain_in(rest)
}

pub fn begins_line(text: Str, start: Size) -> Bool {
  (text[..start].cut_last('\n').1 else text[..start]).is_blank()
}

// Where the line's first EXPLAIN statement begins, after any other statements and comments.
pub fn explain_in(line: Str) -> Size? {
  var rest = line
  while not begins_with_explain(rest) {
    rest =
      try (if rest.trim_start().starts_with("/*") { rest.cut_text("*/") } else { rest.cut(';') }).1
  }

  line.size - rest.trim_start().size
}

pub fn begins_with_explain(line: Str) -> Bool {
  text = line.trim_start()
  text.get(0) is some('e' | 'E')  // Every line is asked about, and this settles most of them.
    and text.first_bytes(7).equals_no_case_ascii("explain")
    and not (text.get(7) is some(byte) and tokens.is_in_word(byte))
}
