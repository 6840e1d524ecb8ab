// Follows an EXPLAIN statement, as in a session that was saved from psql, as far as its plan:
//
//     shop=# explain analyze select *
//     shop-#   from orders;
//                QUERY PLAN
//     ---------------------------------
import ./origin { max_sql_bytes }
import ./prompt { Prompt }
import ./script { Span }

// Lines are just kept until a plan comes. They may turn out to hold several statements, or prose.
pub type Statement {
  text: Text = "",            // It's empty until a line with an EXPLAIN comes.
  replies: List<Size> = [],   // Where an error or a fresh prompt showed that psql had caught up.
  has_backlog: Bool = false,  // Whether one that was too far back to keep is waiting for its plan.
  database: Text?,            // The name in the first line's prompt.
  has_header: Bool = false,
}

// Takes a line as it was saved, and whether it's psql's "QUERY PLAN".
pub fn follow(edit statement: Statement?, line: Str, is_header: Bool) {
  if prompt.parse(line) is some(found) and is_real(found, statement) {
    if found.is_first and not found.rest.is_blank() { statement = none }
    if found.is_first and edit statement is some(open) { open.add_reply() }
    add_line(edit statement, found.rest, found.database)
  } else if not is_header {
    add_line(edit statement, line, none)
  } else if edit statement is some(open) and not open.has_header {
    open.has_header = true
  } else {
    statement = none
  }
}

// A line of SQL can begin like any other user's prompt, as "doc-> 'a'" does.
fn is_real(found: Prompt, statement: Statement?) -> Bool {
  found.is_superuser
    or script.begins_with_explain(found.rest)
    or statement?.database == found.database
}

fn add_line(edit statement: Statement?, line: Str, database: Str?) {
  if statement?.has_header == true {
    if is_blank_or_rule(line) { return }
    statement = none
  }

  is_kept = statement?.text.is_empty() == false or script.explain_in(line) is not none
  if statement is none and is_kept { statement = Statement { database } }
  edit open = statement else return
  if is_error(line) { open.add_reply() }
  if is_kept { open.add_line(line) }
}

fn Statement.add_reply(edit self) {
  if @replies.last() != @text.size { @replies.push(@text.size) }
}

fn Statement.add_line(edit self, line: Str) {
  if @text.size > max_sql_bytes and is_blank_or_rule(line) { return }

  @text.add(line)
  @text.push('\n')
  if @text.size > max_sql_bytes { @shorten() }
}

// What's too long can't be the plan's SQL, but its last statement still can. If that can't either,
// its end won't be seen, so it's taken to be finished.
fn Statement.shorten(edit self) {
  last = script.last_start(@text) else panic("no line is kept until there's an EXPLAIN")
  replies: List<Size> = @replies.filter(at => at > last).map(at => at - last)
  if without_end_rules(@text).size - last > max_sql_bytes or not script.begins_line(@text, last) {
    self = Statement { has_backlog: replies.is_empty(), database: @database }
  } else {
    has_backlog = @is_behind_another(script.split(@text[..last]), last)
    self = Statement { text: @text[last..], replies, has_backlog, database: @database }
  }
}

// The statement that ends where the lines do, if there is one and the next plan is surely its own.
pub fn Statement.sql(self) -> Text? {
  text = without_end_rules(@text)
  if not text.ends_with(";") { return none }

  spans = script.split(text)
  start = try script.final_start(text, spans)
  if @is_behind_another(spans, start) { none } else { text[start..] }
}

// Whether a statement was finished before the one at `start`, and psql hadn't answered it by then.
// That happens when several are pasted at once, and the next plan is then the first one's.
fn Statement.is_behind_another(self, spans: [Span], start: Size) -> Bool {
  finished = script.last_finished(@text, spans, start)
  if finished is none and not @has_backlog { return false }
  not @replies.any(at => (finished else 0) <= at <= start)
}

// Leaves out the blank lines and rules that come between a statement and its plan.
fn without_end_rules(text: Str) -> Str {
  var rest = text
  while rest.cut_last('\n') is (before, some(line)) and is_blank_or_rule(line) { rest = before }
  rest.trim_end()
}

// When psql runs a file, it says where the error is first.
fn is_error(line: Str) -> Bool {
  text = line.trim_start()
  text.starts_with("ERROR:") or (text.starts_with("psql:") and text.contains(": ERROR:"))
}

// psql draws rules around its header, in ASCII or with box-drawing characters.
fn is_blank_or_rule(line: Str) -> Bool {
  line.is_blank()
    or line.starts_with("-[ RECORD ")
    or line.trim().chars.all(char => char is '-' | '+' | '\u{2500}'..='\u{257f}')
}
