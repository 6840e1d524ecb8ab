// Splits SQL into tokens as PostgreSQL does, but never rejects any. A string, a quoted name or a
// comment that's never closed runs to the end.

pub type Kind =
  | word
  | quoted_name
  | constant  // A number without its sign, a string or a parameter.
  | symbol    // One character, so that spacing never changes how operators are split.

pub data Token { kind: Kind, start: Size, end: Size }

const spaces = ascii_set(" \t\r\n\x0b\x0c")
const digits = ascii_set("0123456789_")
const hex_digits = ascii_set("0123456789abcdefABCDEF_")

// All of its tokens from there on. Spaces and comments aren't among them.
pub fn split(sql: Str, from: Size = 0) -> List<Token> {
  var all = List<Token>(), at = from
  while next(sql, at) is some(token) {
    all.push(token)
    at = token.end
  }

  all
}

// The first token at or after `from`, which mustn't be inside a token or a comment.
pub fn next(sql: [u8], from: Size) -> Token? {
  start = after_gap(sql, from)
  following = sql.get(start + 1)
  (kind, end): (Kind, Int) = match try sql.get(start) {
    '"' => (:quoted_name, quote_end(sql, start, has_escapes: false))
    '\'' => (:constant, quote_end(sql, start, has_escapes: false))
    'e' | 'E' if following == '\'' => (:constant, quote_end(sql, start + 1, has_escapes: true))
    '0'..='9' => (:constant, number_end(sql, start))
    '.' if following is some('0'..='9') => (:constant, number_end(sql, start))
    '$' if following is some('0'..='9') => (:constant, sql.skip(start + 1, digits))
    '$' if dollar_quote_end(sql, start) is some(after) => (:constant, after)
    first if is_letter(first) => (:word, word_end(sql, start))
    else => (:symbol, start + 1)
  }

  Token { kind, start, end }
}

pub fn Token.text(self, sql: Str) -> Str { sql[@start..@end] }

// Whether it's this symbol, or this word in any case.
pub fn Token.reads(self, sql: Str, text: Str) -> Bool { @text(sql).equals_no_case_ascii(text) }

// PostgreSQL takes every character that isn't ASCII for a letter.
fn is_letter(byte: u8) -> Bool { byte.is_letter() or byte == '_' or byte >= 0x80 }

pub fn is_in_word(byte: u8) -> Bool { is_letter(byte) or byte.is_digit() or byte == '$' }

fn word_end(sql: [u8], start: Size) -> Size {
  var at = start
  while at < sql.size and is_in_word(sql[at]) { at += 1 }
  at
}

// Skips spaces and comments.
fn after_gap(sql: [u8], from: Size) -> Size {
  var at = from
  loop {
    at = sql.skip(at, spaces)
    if sql[at..].starts_with("--") {
      at += sql[at..].find_or_end('\n')
    } else if sql[at..].starts_with("/*") {
      at = comment_end(sql, at)
    } else {
      return at
    }
  }
}

fn comment_end(sql: [u8], start: Size) -> Size {
  var at = start + 2, depth = 1
  while at < sql.size and depth > 0 {
    if sql[at..].starts_with("/*") {
      depth += 1
      at += 2
    } else if sql[at..].starts_with("*/") {
      depth -= 1
      at += 2
    } else {
      at += 1
    }
  }

  at
}

// A quote that's doubled stands for itself.
fn quote_end(sql: [u8], start: Size, has_escapes: Bool) -> Size {
  quote = sql[start]
  var at = start + 1
  while at < sql.size {
    if sql[at] == quote and sql.get(at + 1) != quote { return at + 1 }
    at += if sql[at] == quote or (has_escapes and sql[at] == '\\') { 2 } else { 1 }
  }

  sql.size
}

// It's none unless a tag, such as $$ or $body$, is at `start`.
fn dollar_quote_end(sql: [u8], start: Size) -> Size? {
  var at = start + 1
  while at < sql.size and sql[at] != '$' and is_in_word(sql[at]) { at += 1 }
  if sql.get(at) != '$' { return none }

  tag = sql[start..at + 1]
  body_size = sql[at + 1..].find_bytes(tag) else return sql.size
  at + 1 + body_size + tag.size
}

// Takes 12, 1_000, 0x1F, 2.5, .5, 3e4 and 3e-4.
fn number_end(sql: [u8], start: Size) -> Size {
  if sql[start..] is ['0', 'x' | 'X' | 'o' | 'O' | 'b' | 'B', digit, ..] and hex_digits.has(digit) {
    return sql.skip(start + 2, hex_digits)
  }

  var at = sql.skip(start, digits)
  if sql.get(at) == '.' { at = sql.skip(at + 1, digits) }
  match sql[at..] {
    ['e' | 'E', '0'..='9', ..] => sql.skip(at + 1, digits)
    ['e' | 'E', '+' | '-', '0'..='9', ..] => sql.skip(at + 2, digits)
    else => at
  }
}
