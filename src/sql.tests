import random { Rng }
import ./drawn { pick }

fn keys_of(conditions: [Str]) -> Set<Text> {
  Set.of(conditions.map(condition => key("select * from t where {condition}")))
}

test "conditions that differ only in their constants are one query" {
  expect keys_of(["a in (1)", "a IN (1, 2.5, 3e4)", "a in ('x', $2)"]).size == 1
  expect keys_of(["a = any(array[1])", "a = ANY (ARRAY[1, 2, 3])", "a=any(array[])"]).size == 1
  expect keys_of([
    "a = 'it''s -- no comment' and b = 1",
    `a = E'\'' and b = 2`,
    "a = $x$ ' $x$ /* it's /* nested */ too */ and b = 3",
  ]).size == 1
  expect keys_of(["Städte=-1", "STÄDTE = - 2;"]).size == 1
}

test "any other difference makes two" {
  (first, second) = each(
    ("a1 = 1", "a2 = 1"),
    (`"A" = 1`, `"a" = 1`),
    (`"a" = 1`, "a = 1"),
    (`"a b" = 1`, `"a  b" = 1`),
    ("a in (1, b)", "a in (1)"),
    ("a in (1, 2, b)", "a in (1, b)"),
    ("a in (-1, -2)", "a in (-1)"),
    ("a in ((1, 2))", "a in ((1))"),
    ("f(1, 2) = a", "f(1) = a"),
    ("min(1, 2) = a", "min(1) = a"),
    ("b[1, 2] = a", "b[1] = a"),
    ("a = '--' and b = 1", "a = '--' and c = 1"),
    ("a = -1", "a = 1"),
    ("a = null", "a = 1"),
    ("a ? b", "a 1 b"),
    ("a b", "ab"),
    ("a; b", "a b"),
  )
  expect keys_of([first, second]).size == 2
}

test "a string or a comment that's never closed runs to the end" {
  expect keys_of(["a = 1", "a = 'x and b = 1;", "a = $$ or c", "a = 2 /* or /* c */ d"]).size == 1
}

const explains = [
  "explain",
  "EXPLAIN ANALYZE",
  "explain verbose",
  "Explain analyse verbose",
  "explain(analyze, format text, buffers 'on')",
  "/* why? */ explain /* ( */ (costs /* ) */ off)",
]

test "a leading EXPLAIN and its options don't count, but a query in parentheses does" {
  query = each("select 1", "(select a) union (select b)", "((table t))", "(values (1))")
  saved = "{each(explains)} {query}"
  expect key(saved) == key(query) and beginning(saved) == query
}

test "the pattern is on one line, with ? for each constant" {
  expect pattern("EXPLAIN SELECT *\n  FROM t -- app\n WHERE a=$1 and/**/b in ('x\ny', -2.5);")
    == "SELECT * FROM t WHERE a=? and b in (?, -?)"
  expect pattern(each("", "-- nothing", "explain;")) == ""
}

// A query is drawn as a list of these, and then written out in different ways.
table Part   | spellings: List<Str> {
  select     | ["select", "SELECT", "Select"]
  name       | ["a1", "A1"]
  other_name | ["e", "E"]
  upper      | [`"A"`]
  lower      | [`"a"`]
  odd_name   | [`"' -- "" /*"`]
  constant   | ["1", "2.5", ".5e-3", "$3", "''", "'it''s -- /*'", `E'\''`, "$$'$$", "$x$ $$ $x$"]
  minus      | ["-"]
  question   | ["?"]
  comma      | [","]
  in_list    | ["in (1)", "IN('a', $2, 3e4)", "in ( 1 /* , b */ , 2 )"]
  array      | ["array[1]", "ARRAY ['(', ']']"]
  mixed_list | ["in (1, b)", "IN ('x',B)"]
  one_value  | ["f(1)", "F ( 'x' )"]
  two_values | ["f(1, 2)", "f($1,$2)"]
}

const gaps = [" ", "\n\t", " -- it's\n", " /* \" /* $$ */ ' */ "]

fn write(edit rng: Rng, parts: [Part]) -> Text {
  var text = if rng.chance(0.5) { "{pick(edit rng, explains)} " } else { "" }
  for part in parts {
    text.add("{pick(edit rng, part.spellings)}{pick(edit rng, gaps)}")
  }

  text + pick(edit rng, ["", ";", "; -- done"])
}

test "two drawn queries have one key exactly when they have the same parts" (
  seed: Int,
  parts: List<Part>,
) {
  var rng = random.new(seed), changed = copy parts
  at = rng.below(parts.size + 1)
  if at < parts.size and rng.chance(0.7) { _ = changed.remove(at) }
  if rng.chance(0.7) { changed.insert(at, pick(edit rng, Part.all)) }

  first = key(write(edit rng, parts))
  expect key(write(edit rng, parts)) == first
  expect (key(write(edit rng, changed)) == first) == (changed == parts)
}
