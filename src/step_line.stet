// Reads the line that describes one step, such as
//
//     Seq Scan on users u  (cost=0.00..9.00 rows=50 width=4) (actual time=0.010..0.200 rows=7 loops=3)
import ./step { Actual, Rows, Step }

// Returns whether the line seems to be a step's, even if it's damaged.
pub fn has_measurements(line: Str) -> Bool {
  if not line.has('(') { return false }  // Most lines are asked about, and this settles many.

  has_cost(line)
    or ["(actual time=", "(actual rows=", "(never executed)"].any(mark => line.contains(mark))
}

// The same, but it leaves out what follows a label, since a detail may quote anything there.
pub fn has_own_measurements(line: Str) -> Bool { has_measurements(line.cut_text(": ").0) }

const number_bytes = ascii_set("0123456789.")

// SQL can say (cost=5) too. A step's cost is a range, unless its line was cut short there.
fn has_cost(line: Str) -> Bool {
  var rest = line
  while rest.cut_text("(cost=") is (_, some(after)) {
    end = after.bytes.skip(0, number_bytes)
    if end == after.size or after[..end].contains("..") { return true }
    rest = after
  }

  false
}

// Every operation's name starts with a capital.
pub fn starts_like_step(line: Str) -> Bool { line.get(0) is some('A'..='Z') }

// Takes a line without its indentation and arrow. It's read from the right, since a quoted name
// can hold anything.
pub fn parse(line: Str) -> Step? {
  var rest = line, actual: Actual? = none, expected_rows: Rows? = none
  if rest.strip_suffix(" (never executed)") is some(before) {
    actual = Actual { rows: 0.0, time: none, loops: 0 }
    rest = before
  } else if last_group(rest, " (actual ") is some((before, fields)) {
    actual = try parse_actual(fields)
    rest = before
  }

  if last_group(rest, " (cost=") is some((before, fields)) {
    expected_rows = try parse_estimate(fields)
    rest = before
  }

  if actual is none and expected_rows is none { return none }

  title = rest.trim()
  (operation, index, target) = try parse_title(title)
  Step { title, operation, target, index, expected_rows, actual }
}

// Reads milliseconds, as in "12.345".
pub fn parse_time(text: Str) -> Size? {
  (whole, after_point) = text.cut('.')
  fraction = after_point else ""
  if whole.is_empty() or fraction.size > 3 { return none }

  Size.of(try "{whole}{fraction.pad_end(3, '0')}".parse_digits(10))
}

// If the line ends in parentheses that start with `opening`, returns what's before and in them.
fn last_group(line: Str, opening: Str) -> (Str, Str)? {
  (before, group) = (try line.strip_suffix(")")).cut_last_text(opening)
  (before, try group)
}

// Reads "0.00..9.00 rows=50 width=4".
fn parse_estimate(fields: Str) -> Rows? {
  [_, rows, width] = fields.words().list() else return none
  if not width.starts_with("width=") { return none }

  parse_rows(rows)
}

// Reads "time=0.010..0.200 rows=7 loops=3". With TIMING OFF, there's no time.
fn parse_actual(fields: Str) -> Actual? {
  match fields.words().list() {
    [rows, loops] => Actual {
      rows: try parse_rows(rows),
      time: none,
      loops: try parse_loops(loops),
    }
    [times, rows, loops] => {
      (first_row, last_row) = (try times.strip_prefix("time=")).cut_text("..")
      time = try parse_time(try last_row)
      count = try parse_loops(loops)

      // More than two thousand years can only be damage.
      if i128(time) * count > Size.largest() { return none }
      Actual {
        rows: try parse_rows(rows),
        time,
        loops: count,
        first_row_time: parse_time(first_row),
      }
    }
    else => none
  }
}

fn parse_rows(field: Str) -> Rows? { Rows.of(try (try field.strip_prefix("rows=")).to_float()) }

fn parse_loops(field: Str) -> Size? {
  Size.of(try (try field.strip_prefix("loops=")).parse_digits(10))
}

// Splits "OPERATION using INDEX on TARGET ALIAS", of which only the operation is always there.
fn parse_title(title: Str) -> (Str, Text?, Text?)? {
  (before_on, after_on) = title.cut_text(" on ")
  (operation, using) = before_on.cut_text(" using ")
  if not is_operation(operation) { return none }
  if using is none {
    return (operation, none, after_on.map(text => split_name(text).0))
  }

  (index, rest) = split_name(try title.cut_text(" using ").1)
  (operation, index, rest.strip_prefix(" on ").map(text => split_name(text).0))
}

// This keeps a line that starts with a log's prefix from being taken for the first step of a plan.
fn is_operation(text: Str) -> Bool {
  (name, _provider) = text.cut('(')  // As in "Custom Scan (ChunkAppend)".
  starts_like_step(name) and name.bytes.all(byte => byte.is_letter() or byte == ' ')
}

// Returns the SQL name that the text starts with, without its quotes, and what follows it.
fn split_name(text: Str) -> (Text, Str) {
  var name = "", rest = text, is_quoted = false
  while (is_quoted or not rest.starts_with(" ")) and rest.next_char() is some(char) {
    if char != '"' {
      name.push_char(char)
    } else if is_quoted and rest.strip_prefix("\"") is some(after) {
      name.push('"')
      rest = after
    } else {
      is_quoted = not is_quoted
    }
  }

  (name, rest)
}
