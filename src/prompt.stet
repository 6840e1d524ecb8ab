// Reads the prompt that psql puts before a line.
import ./tokens

// As in "shop=# ", or "shop-*> " on a statement's later line in a transaction.
pub data Prompt { database: Str, is_first: Bool, is_superuser: Bool, rest: Str }

// What psql is waiting for: a new statement, more of one, or the end of a quote or the like.
const modes = ascii_set("=-'\"$(*")

pub fn parse(line: Str) -> Prompt? {
  (word, rest) = line.trim_start().cut(' ')
  (mode, name_size) = match word.bytes {
    [_, .., mode, '*' | '!' | '?', '#' | '>'] if modes.has(mode) => (mode, word.size - 3)
    [_, .., mode, '#' | '>'] if modes.has(mode) => (mode, word.size - 2)
    else => return none
  }

  if not tokens.is_in_word(word[0]) { return none }
  Prompt {
    database: word[..name_size],
    is_first: mode == '=',
    is_superuser: word.ends_with("#"),
    rest: rest else "",
  }
}
