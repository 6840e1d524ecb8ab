// Follows an EXPLAIN statement, as in a session that was saved from psql, as far as its plan:
//
//     shop=# explain analyze select *
//     shop-#   from orders;
//                QUERY PLAN
//     ---------------------------------
import ./origin { max_sql_bytes }
import ./prompt { Prompt }
import ./script { Script }

// Lines are just kept until a plan comes. They may turn out to hold several statements, or prose.
pub type Statement {
  script: Script = Script.new(),
  replies: List<Size> = [],   // Where an error or a fresh prompt showed that psql had caught up.
  has_backlog: Bool = false,  // Whether one that was too far back to keep is waiting for its plan.
  database: Text?,            // The name in the first line's prompt.
  has_header: Bool = false,
}

// Takes a line as it was saved, and whether it's psql's "QUERY PLAN".
pub fn follow(edit statement: Statement?, line: Str, is_header: Bool) {
  if prompt.parse(line) is some(found) and is_real(found, statement) {
    if found.is_first and not found.rest.is_blank() { statement = none }
    if found.is_first and edit statement is some(open) { open.add_reply() }
    add_line(edit statement, found.rest, found.database)
  } else if not is_header {
    add_line(edit statement, line, none)
  } else if edit statement is some(open) and not open.has_header {
    open.has_header = true
  } else {
    statement = none
  }
}

// A line of SQL can begin like any other user's prompt, as "doc-> 'a'" does.
fn is_real(found: Prompt, statement: Statement?) -> Bool {
  found.is_superuser
    or script.begins_with_explain(found.rest)
    or statement?.database == found.database
}

fn add_line(edit statement: Statement?, line: Str, database: Str?) {
  if statement?.has_header == true {
    if is_blank_or_rule(line) { return }
    statement = none
  }

  if statement is none and script.explain_in(line) is not none {
    statement = Statement { database }
  }

  edit open = statement else return
  if is_error(line) { open.add_reply() }
  if open.is_too_long() and is_blank_or_rule(line) { return }

  open.script.add_line(line)
  if open.is_too_long() { open.shorten() }
}

fn Statement.add_reply(edit self) {
  if @replies.last() != @script.text.size { @replies.push(@script.text.size) }
}

fn Statement.is_too_long(self) -> Bool { @script.text.size > max_sql_bytes }

// What's too long can't be the plan's SQL, but its last statement still can. If that can't either,
// its end won't be seen, so it's taken to be finished.
fn Statement.shorten(edit self) {
  start = @script.last_start() else panic("no line is kept until there's an EXPLAIN")
  if @sql_end() - start > max_sql_bytes or not @script.begins_line(start) {
    self = Statement { has_backlog: @replies.all(at => at <= start), database: @database }
    return
  }

  @has_backlog = @is_behind_another(start)
  @replies = @replies.filter(at => at > start).map(at => at - start)
  @script.drop_before_last_start()
}

// The statement that ends where the lines do, if there is one and the next plan is surely its own.
pub fn Statement.sql(self) -> Text? {
  text = @script.text[..@sql_end()]
  if not text.ends_with(";") { return none }

  start = try @script.start_of_final(text.size)
  if @is_behind_another(start) { none } else { text[start..] }
}

// Whether a statement was finished before the one at `start`, and psql hadn't answered it by then.
// That happens when several are pasted at once, and the next plan is then the first one's.
fn Statement.is_behind_another(self, start: Size) -> Bool {
  finished = @script.last_finished(start)
  if finished is none and not @has_backlog { return false }
  not @replies.any(at => (finished else 0) <= at <= start)
}

// Where the lines end, without the blank ones and the rules that come before a plan.
fn Statement.sql_end(self) -> Size {
  var rest = @script.text[..]
  while rest.cut_last('\n') is (before, some(line)) and is_blank_or_rule(line) { rest = before }
  rest.trim_end().size
}

// When psql runs a file, it says where the error is first.
fn is_error(line: Str) -> Bool {
  text = line.trim_start()
  text.starts_with("ERROR:") or (text.starts_with("psql:") and text.contains(": ERROR:"))
}

// psql draws rules around its header, in ASCII or with box-drawing characters.
fn is_blank_or_rule(line: Str) -> Bool {
  line.is_blank()
    or line.starts_with("-[ RECORD ")
    or line.trim().chars.all(char => char is '-' | '+' | '\u{2500}'..='\u{257f}')
}
