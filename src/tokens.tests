fn texts(sql: Str) -> List<Text> { split(sql).map(token => token.text(sql)) }

test "spaces and comments only part tokens" {
  expect texts("a--it's\n\t+/* \" /* ' */ $$ */b<=-1;") == ["a", "+", "b", "<", "=", "-", "1", ";"]
}

test "each kind of constant is one token" {
  constant = each(
    "7",
    "1_000",
    "0x1F",
    "2.5",
    "2.",
    ".5",
    "3e4",
    "2.5E-4",
    "$12",
    "''",
    "'it''s -- /* \"'",
    `'\'`,
    `E'\''`,
    `e'\\'`,
    "$$ ' $x$ $$",
    "$é1$ $$ $É1$ $é1$",
  )
  sql = "({constant})"
  expect texts(sql) == ["(", constant, ")"] and split(sql)[1].kind is :constant
}

test "a name keeps its digits, dollars and quotes" {
  expect texts(`a1 t$1 städte "A ""b""" like'\' 1else`)
    == ["a1", "t$1", "städte", `"A ""b"""`, "like", `'\'`, "1", "else"]
}

test "what's never closed runs to the end" {
  open = each("'b; c", `E'b\'; c\`, "$x$ b $y$; c", "\"b; c")
  expect texts("a {open}") == ["a", open]
  expect texts("a {each("-- b; c", "/* b /* c */ d;")}") == ["a"]
}

const pieces = ["'", "\"", "E", "\\", "$", "-", "/", "*", "1", "0x", ".", "é", " ", "\n", ";"]

test "any text splits into tokens that are in order, and never inside a character" (
  picks: List<u8>,
) {
  sql = picks.map(pick => pieces[pick % pieces.size]).join("")
  var done: Size = 0
  for token in split(sql) {
    expect done <= token.start and not token.text(sql).is_empty()
    done = token.end
  }
}
