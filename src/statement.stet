// Follows an EXPLAIN statement, as in a session that was saved from psql, as far as its plan:
//
//     shop=# explain analyze select *
//     shop-#   from orders;
//                QUERY PLAN
//     ---------------------------------
import ./origin { max_sql_bytes }
import ./tokens

// Lines are just kept until a plan comes. They may turn out to hold several statements, or prose.
pub type Statement {
  text: Text = "",
  size: Size = 0,           // That of the text, without the blank lines and rules at its end.
  starts: List<Size> = [],  // Where each EXPLAIN that begins a line is.
  database: Text?,          // The name in the first line's prompt.
  has_header: Bool = false,
}

// Takes a line as it was saved, and whether it's psql's "QUERY PLAN".
pub fn follow(edit statement: Statement?, line: Str, is_header: Bool) {
  if prompt_of(line) is some(prompt) and prompt.is_real(statement) {
    if prompt.is_first and not prompt.rest.is_blank() { statement = none }
    add_line(edit statement, prompt.rest, prompt.database)
  } else if not is_header {
    add_line(edit statement, line, none)
  } else if edit statement is some(open) and not open.has_header {
    open.has_header = true
  } else {
    statement = none
  }
}

fn add_line(edit statement: Statement?, line: Str, database: Str?) {
  if statement?.has_header == true {
    if is_blank_or_rule(line) { return }
    statement = none
  }

  if statement is none and begins_with_explain(line) { statement = Statement { database } }
  edit open = statement else return
  open.add_line(line)
  if open.size > max_sql_bytes { statement = none }
}

fn Statement.add_line(edit self, line: Str) {
  is_filler = is_blank_or_rule(line)
  if is_filler and @text.size > max_sql_bytes { return }

  if begins_with_explain(line) {
    @starts.push(@text.size + line.size - line.trim_start().size)
  }

  @text.add(line)
  if not is_filler { @size = @text.trim_end().size }
  @text.push('\n')

  // What's too long can't be the plan's SQL, but a later statement in it still can.
  if @text.size > max_sql_bytes and @starts is [_, .., last] {
    self = Statement { ..self, text: @text[last..], size: @size - last, starts: [0] }
  }
}

// The statement that ends where the lines do, if there is one.
pub fn Statement.sql(self) -> Text? {
  text = @text[..@size]
  if not text.ends_with(";") { return none }

  var done = 0
  for start in @starts {
    if start < done { continue }  // It's inside the statement before.
    done = statement_end(text, start) else break
    if done == text.size { return text[start..] }
  }

  // A quote that's never closed may be an apostrophe in prose, above the real statement.
  last = @starts.last() else panic("the first line begins with EXPLAIN")
  if (statement_end(text, last) else text.size) == text.size { text[last..] } else { none }
}

// A statement ends after its semicolon, or is given up where another begins. It's none if a string
// or a comment runs to the end of the text.
fn statement_end(text: Str, start: Size) -> Size? {
  var at = start
  loop {
    token = try tokens.next(text, at)
    if token.reads(text, ";") { return token.end }
    if token.start > start and text[token.start - 1] == '\n' and token.reads(text, "explain") {
      return token.start
    }

    at = token.end
  }
}

fn begins_with_explain(line: Str) -> Bool {
  text = line.trim_start()
  text.get(0) is some('e' | 'E')  // Every line is asked about, and this settles most of them.
    and text.first_bytes(7).equals_no_case_ascii("explain")
    and not (text.get(7) is some(byte) and tokens.is_in_word(byte))
}

// psql draws rules around its header, in ASCII or with box-drawing characters.
fn is_blank_or_rule(line: Str) -> Bool {
  line.is_blank()
    or line.starts_with("-[ RECORD ")
    or line.trim().chars.all(char => char is '-' | '+' | '\u{2500}'..='\u{257f}')
}

// As in "shop=# ", or "shop-*> " on a statement's later line in a transaction.
type Prompt { database: Str, is_first: Bool, is_superuser: Bool, rest: Str }

// What psql is waiting for: a new statement, more of one, or the end of a quote or the like.
const modes = ascii_set("=-'\"$(*")

fn prompt_of(line: Str) -> Prompt? {
  (word, rest) = line.trim_start().cut(' ')
  (mode, name_size) = match word.bytes {
    [_, .., mode, '*' | '!' | '?', '#' | '>'] if modes.has(mode) => (mode, word.size - 3)
    [_, .., mode, '#' | '>'] if modes.has(mode) => (mode, word.size - 2)
    else => return none
  }

  if not tokens.is_in_word(word[0]) { return none }
  Prompt {
    database: word[..name_size],
    is_first: mode == '=',
    is_superuser: word.ends_with("#"),
    rest: rest else "",
  }
}

// A line of SQL can begin like any other user's prompt, as "doc-> 'a'" does.
fn Prompt.is_real(self, statement: Statement?) -> Bool {
  @is_superuser or begins_with_explain(@rest) or statement?.database == @database
}
