// Tells whether two pieces of SQL are the same query, and puts one on a line.
import unicode
import ./tokens { Token }

// Two pieces of SQL have the same key exactly when they're the same query.
pub fn key(sql: Str) -> Text {
  all = query_tokens(sql)
  var text = "", at = 0
  while at < all.size {
    written = all[at].text(sql)
    match all[at].kind {
      :word if written.is_ascii() => for byte in written.bytes { text.push(byte.lower_ascii()) }
      :word => text.add(unicode.fold_simple(written))
      :constant => text.push('\'')  // No other token is a lone quote, but ? is an operator.
      :quoted_name | :symbol => text.add(written)
    }

    text.push(' ')
    at = constant_list_end(sql, all, at) else (at + 1)
  }

  text
}

// No screen is wide enough to show more than this on a line.
const max_line_bytes = 2000

// The query on one line, with ? for each constant.
pub fn pattern(sql: Str) -> Text {
  all = query_tokens(sql)
  var text = ""
  for at, token in all {
    if at > 0 and token.start > all[at - 1].end { text.push(' ') }
    text.add(if token.kind is :constant { "?" } else { token.text(sql) })
  }

  text.first_bytes(max_line_bytes)
}

// How the SQL begins after any EXPLAIN, with its constants, on one line.
pub fn beginning(sql: Str) -> Text {
  var text = ""
  for word in sql[query_start(sql)..].words() {
    if text.size >= max_line_bytes { break }
    if not text.is_empty() { text.push(' ') }
    text.add(word.first_bytes(max_line_bytes))
  }

  text
}

// Leaves out a leading EXPLAIN and a final semicolon.
fn query_tokens(sql: Str) -> List<Token> {
  var all = tokens.split(sql, query_start(sql))
  if all.last() is some(last) and last.reads(sql, ";") { _ = all.pop() }
  all
}

fn query_start(sql: Str) -> Size {
  start = after_word(sql, 0, ["explain"]) else return 0
  if after_options(sql, start) is some(end) { return end }

  after_analyze = after_word(sql, start, ["analyze", "analyse"]) else start
  after_word(sql, after_analyze, ["verbose"]) else after_analyze
}

// It's none unless the next token is one of these.
fn after_word(sql: Str, from: Size, words: [Str]) -> Size? {
  token = try tokens.next(sql, from)
  if words.any(word => token.reads(sql, word)) { token.end } else { none }
}

// What a query can begin with, if it's in parentheses.
const query_openings = ["select", "with", "values", "table", "("]

fn after_options(sql: Str, from: Size) -> Size? {
  var at = try after_word(sql, from, ["("])
  if after_word(sql, at, query_openings) is not none { return none }

  loop {
    token = try tokens.next(sql, at)
    if token.reads(sql, ")") { return token.end }
    at = token.end
  }
}

// If `open` is the bracket of an IN (…) or an ARRAY[…] that holds only constants, returns the
// position of the one that closes it.
fn constant_list_end(sql: Str, all: [Token], open: Size) -> Size? {
  if open == 0 { return none }

  (word, closing) = match all[open].text(sql) {
    "(" => ("in", ")")
    "[" => ("array", "]")
    else => return none
  }

  if not all[open - 1].reads(sql, word) { return none }

  var at = open + 1
  while all.get(at)?.kind == :constant {
    at += 1
    if not (try all.get(at)).reads(sql, ",") { break }
    at += 1
  }

  if (try all.get(at)).reads(sql, closing) { at } else { none }
}
