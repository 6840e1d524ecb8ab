// What a file has said since its last step, any of which may belong to the next plan. The reader
// keeps all of it here, so that it can drop it at once and no part can reach a later plan.
import ./log_entry { LogEntry }
import ./origin { Origin }
import ./statement { Statement }

pub type Preamble {
  announcement: Announcement? = none,
  // These two only watch the lines go by, and have no say in how any step is read.
  entry: LogEntry? = none,
  statement: Statement? = none,
}

// A line that promises a plan, and has to be listed if none comes. It's psql's header, or else the
// first line of a log entry, which also gives the query's duration.
type Announcement { line_number: Size, duration: Size? = none }

pub fn Preamble.new() -> Preamble { Preamble {} }

// Nothing that came before a log entry is its plan's.
pub fn Preamble.of_log_entry(line_number: Size, duration: Size) -> Preamble {
  Preamble { announcement: Announcement { line_number, duration } }
}

// psql's header comes between a statement and its plan, but never inside a log entry.
pub fn Preamble.add_header(edit self, line_number: Size) {
  @announcement = Announcement { line_number }
  @entry = none
}

// Stops waiting for the plan that was announced, if there is one, and returns the line to list.
pub fn Preamble.give_up(edit self) -> Size? { @announcement.take()?.line_number }

// The same, but only if a log entry announced it, so that no other plan gets its duration.
fn Preamble.give_up_entry(edit self) -> Size? {
  if @duration() is none { none } else { @give_up() }
}

// Whether it's in the middle of any SQL, where even a blank line counts.
pub fn Preamble.is_following(self) -> Bool { @entry is not none or @statement is not none }

// Takes a line that's outside any plan's steps, as it was saved. Returns the line to list, if this
// one shows that a log entry has no plan to read.
pub fn Preamble.add_line(edit self, line: Str, column: Size, is_header: Bool) -> Size? {
  is_lost = log_entry.follow(edit @entry, line, column)
  if @statement is not none or @entry?.is_indenting(column) != true {
    statement.follow(edit @statement, line, is_header)
  }

  if is_lost { @give_up_entry() } else { none }
}

// A step's detail may really be the next statement's line, as when its plan was cut off in a
// string.
pub fn Preamble.add_detail(edit self, line: Str) {
  @entry = none
  statement.follow(edit @statement, line, is_header: false)
}

// Takes the column of a plan's first step. If that can't be the log entry's, it drops the entry and
// returns the line to list.
pub fn Preamble.drop_unless_owner(edit self, column: Size) -> Size? {
  if @entry?.owns_step(column) != false { return none }

  @entry = none
  @give_up_entry()
}

pub fn Preamble.duration(self) -> Size? { @announcement?.duration }

pub fn Preamble.origin(take self) -> Origin {
  if take @entry is some(entry) { entry.origin() } else { Origin { sql: @statement?.sql() } }
}
