// Follows one of auto_explain's entries as far as its first step:
//
//     2027-01-05 09:05:00.031 UTC [4182] LOG:  duration: 4.000 ms  plan:
//             Query Text: select *
//               from orders where customer_id = $1
//             Query Parameters: $1 = '8'
import ./origin { Excerpt, Origin }

pub type LogEntry { logged_at: Text? = none, body: Body? = none }

type Body {
  margin: Text,  // What the log puts before each line, which is usually a tab.
  column: Size,  // How wide that is.
  sql: Excerpt,
  parameters: Excerpt? = none,
  is_in_string: Bool = false,  // It only counts quotes, so a comment can mislead it.
  is_text: Bool = true,        // Whether it's in the text format. If not, no plan is its own.
}

// Takes a line as it was saved, and how far it's indented. Returns true if that shows that the
// entry until then has no plan to read, because it was cut off or is in another format.
pub fn follow(edit entry: LogEntry?, line: Str, column: Size) -> Bool {
  if line.trim_end().ends_with(" ms  plan:") {
    return replace(edit entry, LogEntry { logged_at: find_time(line) }) is not none
  }

  // A paste may begin here, without the duration line.
  text = line.trim_start()
  if text.starts_with("Query Text:") and entry?.body?.is_in_string != true {
    is_second = entry?.body is not none
    logged_at: Text? = if is_second { none } else { entry?.logged_at }
    body = Body.new(line, column)
    is_lost = is_second or not body.is_text
    entry = LogEntry { logged_at, body }
    return is_lost
  }

  edit open = entry else return false
  if edit open.body is some(body) and not is_log_message(line, column) {
    body.add_line(line.trim_prefix(body.margin))
    return false
  }

  if line.is_blank() { return false }
  if open.body is not none or is_log_message(line, column) or text.trim_end() is "\{" | "Plan:" {
    entry = none
    return true
  }

  // Unless it's XML, a damaged step may follow, and then the entry is listed there.
  is_xml = text.starts_with("<")
  open.body = Body {
    margin: "",
    column: if is_xml { column } else { 0 },
    sql: Excerpt.new(""),
    is_text: false,
  }

  is_xml
}

// Whether a line in this column has the log's indentation, and so is surely the entry's.
pub fn LogEntry.is_indenting(self, column: Size) -> Bool {
  @body is some(body) and 0 < body.column <= column
}

// It's none if a first step in this column can't be the entry's, but is of a plan that was pasted
// after it. A client's frame can add one space, which isn't a log's indentation.
pub fn LogEntry.origin(take self, step_column: Size) -> Origin? {
  if step_column < (@body?.column else 2) or @body?.is_text == false { return none }

  if take @body is some(body) and body.sql.as_sql() is some(sql) {
    return Origin { sql, parameters: body.parameters, logged_at: @logged_at }
  }

  Origin { logged_at: @logged_at }
}

// YAML puts the SQL in double quotes, and no statement begins with one.
fn Body.new(line: Str, column: Size) -> Body {
  (margin, rest) = line.cut_text("Query Text:")
  sql = (rest else panic("the line has that label")).trim_prefix(" ")
  is_text = not sql.starts_with("\"")
  Body { margin, column, sql: Excerpt.new(sql), is_in_string: has_odd_quotes(sql), is_text }
}

fn Body.add_line(edit self, line: Str) {
  if edit @parameters is some(parameters) {
    parameters.add_line(line)
  } else if line.strip_prefix("Query Parameters:") is some(rest)
      and (rest.starts_with(" $") or not @is_in_string) {
    @parameters = Excerpt.new(rest.trim_start())
  } else {
    @sql.add_line(line)
  }

  if has_odd_quotes(line) { @is_in_string = not @is_in_string }
}

fn has_odd_quotes(line: Str) -> Bool { line.count("'") % 2 == 1 }

// Each message starts in the first column, and has a label such as "LOG:  " or "ERROR:  ".
pub fn is_log_message(line: Str, column: Size) -> Bool {
  column == 0
    and line.cut_text(":  ") is (before, some(_))
    and before.bytes.last() is some('A'..='Z')
}

const time_form = "0000-00-00 00:00:00"

fn find_time(line: Str) -> Text? {
  for end in time_form.size..=line.size {
    if is_time(line.bytes[end - time_form.size..end]) { return line[end - time_form.size..end] }
  }

  none
}

fn is_time(bytes: [u8]) -> Bool {
  for at, byte in bytes {
    if (if byte.is_digit() { '0' } else { byte }) != time_form[at] { return false }
  }

  true
}
