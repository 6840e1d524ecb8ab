// Follows one of auto_explain's entries as far as its first step:
//
//     2027-01-05 09:05:00.031 UTC [4182] LOG:  duration: 4.000 ms  plan:
//             Query Text: select *
//               from orders where customer_id = $1
//             Query Parameters: $1 = '8'
import ./origin { Excerpt, Origin }
import ./step_line

// The line that begins an entry.
pub type DurationLine { text: Str }

const duration_end = " ms  plan:"

// Takes a line with no spaces at its end.
pub fn duration_line(text: Str) -> DurationLine? {
  if text.ends_with(duration_end) { DurationLine { text } } else { none }
}

// The query's time, in microseconds. It's none if that can't be read.
pub fn DurationLine.duration(self) -> Size? {
  step_line.parse_time(try @text.trim_suffix(duration_end).cut_last_text("duration: ").1)
}

// Whether the message is a quoted field, as in a CSV log.
pub fn DurationLine.is_quoted(self) -> Bool { @text.contains(`,"duration: `) }

pub type LogEntry { logged_at: Text? = none, body: Body? = none }

// What follows the duration line.
type Body {
  format: Format,
  column: Size,                // How far the log indents each line.
  is_in_string: Bool = false,  // It only counts quotes, so a comment can mislead it.
}

// Only an entry in text can have a plan. The others are followed so that their lines aren't taken
// for anything else.
type Format =
  | text(QueryText)
  | yaml
  | xml
  | unknown  // A damaged step may follow, and then the entry is listed there.

type QueryText {
  margin: Text,  // What the log puts before each line, which is usually a tab.
  sql: Excerpt,
  parameters: Excerpt? = none,
}

// Takes a line as it was saved, and how far it's indented. Returns true if that shows that the
// entry until then has no plan to read, because it was cut off or is in another format.
pub fn follow(edit entry: LogEntry?, line: Str, column: Size) -> Bool {
  if duration_line(line.trim_end()) is some(first) {
    return replace(edit entry, LogEntry { logged_at: find_time(first.text) }) is not none
  }

  // A paste may begin here, without the duration line.
  text = line.trim_start()
  if text.starts_with("Query Text:") and entry?.body?.is_in_string != true {
    is_second = entry?.body is not none
    logged_at: Text? = if is_second { none } else { entry?.logged_at }
    body = Body.of_query_text(line, column)
    is_lost = is_second or body.format is :yaml
    entry = LogEntry { logged_at, body }
    return is_lost
  }

  edit open = entry else return false
  if edit open.body is some(body) and not is_log_message(line, column) {
    body.add_line(line)
    return false
  }

  if text.is_empty() { return false }

  // JSON begins with a brace, and YAML that has no Query Text with "Plan:".
  if is_log_message(line, column) or text.trim_end() is "\{" | "Plan:" {
    entry = none
    return true
  }

  is_xml = text.starts_with("<")
  open.body = Body { format: if is_xml { :xml } else { :unknown }, column }
  is_xml
}

// Whether a line in this column has the log's indentation, and so is surely the entry's.
pub fn LogEntry.is_indenting(self, column: Size) -> Bool {
  @body is some(body) and body.format is not :unknown and 0 < body.column <= column
}

// Whether a first step in this column is the entry's, and not that of a plan that was pasted after
// it. A client's frame can add one space, which isn't a log's indentation.
pub fn LogEntry.owns_step(self, column: Size) -> Bool {
  body = @body else return column >= 2
  body.format is :text(_) and column >= body.column
}

pub fn LogEntry.origin(take self) -> Origin {
  if take @body is some(Body { format: :text(query), .. }) and query.sql.as_sql() is some(sql) {
    return Origin { sql, parameters: query.parameters, logged_at: @logged_at }
  }

  Origin { logged_at: @logged_at }
}

// YAML puts the SQL in double quotes, and no statement begins with one.
fn Body.of_query_text(line: Str, column: Size) -> Body {
  (margin, rest) = line.cut_text("Query Text:")
  sql = (rest else panic("the line has that label")).trim_prefix(" ")
  format: Format = if sql.starts_with("\"") {
    :yaml
  } else {
    :text(QueryText { margin, sql: Excerpt.new(sql) })
  }

  Body { format, column, is_in_string: has_odd_quotes(sql) }
}

fn Body.add_line(edit self, line: Str) {
  if edit @format is :text(query) { query.add_line(line, @is_in_string) }
  if has_odd_quotes(line) { @is_in_string = not @is_in_string }
}

fn QueryText.add_line(edit self, indented: Str, is_in_string: Bool) {
  line = indented.trim_prefix(@margin)
  if edit @parameters is some(parameters) {
    parameters.add_line(line)
  } else if line.strip_prefix("Query Parameters:") is some(rest)
      and (rest.starts_with(" $") or not is_in_string) {
    @parameters = Excerpt.new(rest.trim_start())
  } else {
    @sql.add_line(line)
  }
}

fn has_odd_quotes(line: Str) -> Bool { line.count("'") % 2 == 1 }

// Each message starts in the first column, and has a label such as "LOG:  " or "ERROR:  ".
pub fn is_log_message(line: Str, column: Size) -> Bool {
  column == 0
    and line.cut_text(":  ") is (before, some(_))
    and before.bytes.last() is some('A'..='Z')
}

const time_form = "0000-00-00 00:00:00"

fn find_time(line: Str) -> Text? {
  for end in time_form.size..=line.size {
    if is_time(line.bytes[end - time_form.size..end]) { return line[end - time_form.size..end] }
  }

  none
}

fn is_time(bytes: [u8]) -> Bool {
  for at, byte in bytes {
    if (if byte.is_digit() { '0' } else { byte }) != time_form[at] { return false }
  }

  true
}
