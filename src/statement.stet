// Follows an EXPLAIN statement, as in a session that was saved from psql, as far as its plan:
//
//     shop=# explain analyze select *
//     shop-#   from orders;
//                QUERY PLAN
//     ---------------------------------
import ./origin { max_sql_bytes }
import ./tokens

// Lines are just kept until a plan comes. They may turn out to hold several statements, or prose.
pub type Statement {
  text: Text = "",
  size: Size = 0,             // That of the text, without the blank lines and rules at its end.
  starts: List<Size> = [],    // Where each line's first EXPLAIN statement is.
  replies: List<Size> = [],   // Where an error or a fresh prompt showed that psql had caught up.
  has_backlog: Bool = false,  // Whether one that was too far back to keep is waiting for its plan.
  database: Text?,            // The name in the first line's prompt.
  has_header: Bool = false,
}

// Takes a line as it was saved, and whether it's psql's "QUERY PLAN".
pub fn follow(edit statement: Statement?, line: Str, is_header: Bool) {
  if prompt_of(line) is some(prompt) and prompt.is_real(statement) {
    if prompt.is_first and not prompt.rest.is_blank() { statement = none }
    if prompt.is_first and edit statement is some(open) { open.add_reply() }
    add_line(edit statement, prompt.rest, prompt.database)
  } else if not is_header {
    add_line(edit statement, line, none)
  } else if edit statement is some(open) and not open.has_header {
    open.has_header = true
  } else {
    statement = none
  }
}

fn add_line(edit statement: Statement?, line: Str, database: Str?) {
  if statement?.has_header == true {
    if is_blank_or_rule(line) { return }
    statement = none
  }

  start = explain_in(line)
  if statement is none and start is not none { statement = Statement { database } }
  edit open = statement else return
  if is_error(line) { open.add_reply() }
  if start is some(at) { open.starts.push(open.text.size + at) }
  if not open.starts.is_empty() { open.add_line(line) }
}

fn Statement.add_reply(edit self) {
  if @replies.last() != @text.size { @replies.push(@text.size) }
}

fn Statement.add_line(edit self, line: Str) {
  is_filler = is_blank_or_rule(line)
  if is_filler and @text.size > max_sql_bytes { return }

  @text.add(line)
  if not is_filler { @size = @text.trim_end().size }
  @text.push('\n')
  if @text.size > max_sql_bytes { @shorten() }
}

// What's too long can't be the plan's SQL, but a later statement in it still can. One whose end
// won't be seen is taken to be finished.
fn Statement.shorten(edit self) {
  last = @starts.last() else panic("no line is kept until there's an EXPLAIN")
  replies: List<Size> = @replies.filter(at => at > last).map(at => at - last)
  if @size - last > max_sql_bytes or not @begins_line(last) {
    self = Statement { has_backlog: replies.is_empty(), database: @database }
  } else {
    has_backlog = @is_behind_another(last)
    self = Statement {
      ..self,
      text: @text[last..],
      size: @size - last,
      starts: [0],
      replies,
      has_backlog,
    }
  }
}

// The statement that ends where the lines do, if there is one and the next plan is surely its own.
pub fn Statement.sql(self) -> Text? {
  start = try @final_start()
  if @is_behind_another(start) { none } else { @text[start..@size] }
}

fn Statement.final_start(self) -> Size? {
  text = @text[..@size]
  if not text.ends_with(";") { return none }

  var done = 0
  for start in @starts {
    if start < done { continue }  // It's inside the statement before.
    end = statement_end(text, start) else break
    if end == text.size and @begins_line(start) { return start }
    if end == text.size { break }
    done = end
  }

  // An EXPLAIN in the middle of a line, or a quote that's never closed, may be in prose above the
  // real statement.
  last = try @starts.last_where(start => @begins_line(start))
  if last >= done and (statement_end(text, last) else text.size) == text.size { last } else { none }
}

fn Statement.begins_line(self, start: Size) -> Bool {
  (@text[..start].cut_last('\n').1 else @text[..start]).is_blank()
}

// Whether a statement was finished before the one at `end`, and psql hadn't answered it by then.
// That happens when several are pasted at once, and the next plan is then the first one's.
fn Statement.is_behind_another(self, end: Size) -> Bool {
  var finished: Size? = if @has_backlog { 0 } else { none }, scanned = 0
  for at, start in @starts {
    if start >= end { break }
    if start < (finished else 0) { continue }

    // An apostrophe in prose can hide a statement, so each one that's hidden is looked at alone.
    limit = if start < scanned { @starts[at + 1] } else { end }
    stop = statement_end(@text[..limit], start)
    scanned = max(scanned, stop else limit)
    if stop is some(after) and @text[after - 1] != '\n' { finished = after }
  }

  finished is some(after) and not @replies.any(at => after <= at <= end)
}

// A statement ends after its semicolon or psql's \g, or is given up at the start of a line where
// another begins. It's none if it runs to the end of the text.
fn statement_end(text: Str, start: Size) -> Size? {
  var at = start
  loop {
    token = try tokens.next(text, at)
    if token.reads(text, ";") or text[token.start..].starts_with("\\g") { return token.end }
    if token.start > start and text[token.start - 1] == '\n' and token.reads(text, "explain") {
      return token.start
    }

    at = token.end
  }
}

// Where the line's first EXPLAIN statement begins, after any other statements and comments.
fn explain_in(line: Str) -> Size? {
  var rest = line
  while not begins_with_explain(rest) {
    rest =
      try (if rest.trim_start().starts_with("/*") { rest.cut_text("*/") } else { rest.cut(';') }).1
  }

  line.size - rest.trim_start().size
}

// When psql runs a file, it says where the error is first.
fn is_error(line: Str) -> Bool {
  text = line.trim_start()
  text.starts_with("ERROR:") or (text.starts_with("psql:") and text.contains(": ERROR:"))
}

fn begins_with_explain(line: Str) -> Bool {
  text = line.trim_start()
  text.get(0) is some('e' | 'E')  // Every line is asked about, and this settles most of them.
    and text.first_bytes(7).equals_no_case_ascii("explain")
    and not (text.get(7) is some(byte) and tokens.is_in_word(byte))
}

// psql draws rules around its header, in ASCII or with box-drawing characters.
fn is_blank_or_rule(line: Str) -> Bool {
  line.is_blank()
    or line.starts_with("-[ RECORD ")
    or line.trim().chars.all(char => char is '-' | '+' | '\u{2500}'..='\u{257f}')
}

// As in "shop=# ", or "shop-*> " on a statement's later line in a transaction.
type Prompt { database: Str, is_first: Bool, is_superuser: Bool, rest: Str }

// What psql is waiting for: a new statement, more of one, or the end of a quote or the like.
const modes = ascii_set("=-'\"$(*")

fn prompt_of(line: Str) -> Prompt? {
  (word, rest) = line.trim_start().cut(' ')
  (mode, name_size) = match word.bytes {
    [_, .., mode, '*' | '!' | '?', '#' | '>'] if modes.has(mode) => (mode, word.size - 3)
    [_, .., mode, '#' | '>'] if modes.has(mode) => (mode, word.size - 2)
    else => return none
  }

  if not tokens.is_in_word(word[0]) { return none }
  Prompt {
    database: word[..name_size],
    is_first: mode == '=',
    is_superuser: word.ends_with("#"),
    rest: rest else "",
  }
}

// A line of SQL can begin like any other user's prompt, as "doc-> 'a'" does.
fn Prompt.is_real(self, statement: Statement?) -> Bool {
  @is_superuser or begins_with_explain(@rest) or statement?.database == @database
}
