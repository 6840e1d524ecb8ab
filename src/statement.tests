import ./report
import ./shorthand { expand }

const step = "Result | 1 1"
const header = "   QUERY PLAN\n--------"

fn all_sql(text: Str) -> List<Text?> {
  report.parse(expand(text)).plans.map(found => found.origin.sql)
}

fn sql_after(before: Str) -> Text? {
  [sql] = all_sql("{before}\n{each(step, "\n{header}\n {step}")}") else panic("there's one plan")
  sql
}

test "a statement is kept as it was saved, for just the plan that follows it" {
  sql = "{each("explain", "EXPLAIN(analyze)")} select *\n\n  -----\n\"a\"\n\tfrom orders;"
  expect all_sql("{sql} \r\n\n{header}\n {step}\n(1 row)\n\n{header}\n {step}") == [sql, none]
  expect all_sql("  {sql}\n{step}\n{step}") == [sql, none]
}

test "psql's header may be in any of its styles" {
  output = each(
    "QUERY PLAN\n{step}",
    "+------+\n| QUERY PLAN |\n+------+\n{step}",
    "┌──────┐\n│ QUERY PLAN │\n├──────┤\n{step}",
    "-[ RECORD 1 ]---\n{step}",
  )
  expect all_sql("explain select 1;\n{output}") == ["explain select 1;"]
}

test "psql's prompts are dropped" {
  (first, later) = each(
    ("shop=# ", "shop-# "),
    ("my-shop=> ", "my-shop(> "),
    ("shop=*# ", "shop'*# "),
    ("shop=!> ", "shop*> "),
    ("", "shop-# "),
    ("    shop=# ", "    shop-# "),
  )
  expect sql_after("{first}explain select *\n{later.trim()}\n{later}  from orders;\n{first}")
    == "explain select *\n\n  from orders;"
}

test "SQL that looks like a prompt is kept" {
  sql = "explain select\n{each("doc-> 'a'", "a=> 1", "--# b\n1", "doc->> 'a'")};"
  expect sql_after("{each("", "shop=> ")}{sql}") == sql
}

test "a semicolon or an EXPLAIN inside a statement doesn't end it" {
  inner =
    each("'a;\nexplain b;\n'", "$$;\nexplain;$$", "/*;\nexplain */ 1", "1 -- a;\n", "\n  explain")
  sql = "explain select {inner};"
  expect sql_after("{each("", "explain select 0;\nERROR:  canceled\n")}{sql}") == sql
}

test "a statement with a string that's never closed is still kept" {
  expect sql_after("explain select 'a;") == "explain select 'a;"
}

test "there's no SQL unless an EXPLAIN ends with a semicolon just before the plan" {
  before = each(
    "select 1;",
    "explained;",
    "-- explain select 1;",
    "explain select 1",
    "explain select 1;\nselect 2;",
    "begin; explain select 1;",
    "explain select 'a;\nexplain b' \\g\nset a = 1; explain select 2;",
    "explain select 1; explain select 2;",
    "explain select 1;\nERROR:  permission denied",
    "explain select 1;\n{header}\n [\{}]\n(1 row)",
    "explain select 1\n{header}\n [\{}]\nselect 2;",
    "shop=# explain select 'a\nshop=# select 'b';",
    "LOG:  duration: 1.000 ms  plan:\n\tQuery Text:\n\texplain select 1;",
    "explain select 1;\nSort  (cost=0.00..",
  )
  expect sql_after(before) is none
}

test "a statement whose plan was lost after its header isn't the next plan's" {
  expect all_sql("explain select 1;\n{header}\n{header}\n {step}") == [none]
}

test "a statement is found after one that had no plan, or after prose" {
  before = each(
    "explain select 1;\nERROR:  syntax error at or near \";\"\nLINE 1: explain select 1;",
    "explain select 1; -- it's next\npsql:a.sql:1: ERROR:  canceled",
    "explain select 1;\nexplain select 2;\nshop=#",
    "explain select 1",
    "explain select ';' -- a;",
    "begin; explain select 'a;\nexplain b';\nERROR:  canceled",
    "It was slow; explain shows why:",
    "shop=# explain select 'a",
    "Explain why it's slow.",
    "explain select 1;\n{header}",
    "LOG:  duration: 1.000 ms  plan:\n\tQuery Text: select 1",
    "LOG:  duration: 1.000 ms  plan:\n\tQuery Text: select 'a\n\texplain b', '",
  )
  expect sql_after("{before}\n{each("", "shop=> ")}explain select 'b';") == "explain select 'b';"
}

test "a statement behind another that's finished isn't the plan's, unless it has a fresh prompt" {
  first = each(
    "explain select 1;",
    "explain select 1; -- it's next",
    "explain select 1 \\g",
    "begin; explain select 1;",
    "/* a; b */ explain select 1;",
    "explain select 1;\nexplain select 2",
    "explain select '\nERROR:  a';",
    "explain select 0;\nERROR:  canceled\nexplain select 1;",
    "Explain why it's slow.\nexplain select 1;",
  )
  prompt = each("", "shop-# ", "shop=# ", "shop=> ")
  sql = "explain select 'b';"
  expect sql_after("{first}\n{prompt}{sql}") == if prompt.has('=') { sql } else { none }
}

test "an earlier statement still counts after 1 MB, in it or after it" {
  long = "x".repeat(each(max_sql_bytes - 30, max_sql_bytes))
  first = each("explain select 1;\n{long}", "explain select\n{long}\n;")
  reply = each("", "ERROR:  canceled\n", "shop=#\n")
  sql = "explain select 'b'\nfrom orders;"
  expect sql_after("{first}\n{reply}{sql}") == if reply.is_empty() { none } else { sql }
}

test "a statement is found even if the plan before it has taken its lines for details" {
  sql = "explain select 'b;\nexplain c';"
  expect all_sql("{step}\n{each("  ", "  Filter: (a = '\n")}{sql}\n{step}") == [none, sql]
}

test "a logged plan has its entry's SQL, whatever that holds" {
  sql = "select 1;\nexplain select 2;"
  expect all_sql("Query Text: {sql}\n{step}") == [sql]
  expect all_sql("Query Text: {"a".repeat(max_sql_bytes)}\n{sql}\n{step}") == [none]
}

test "a statement over 1 MB counts as none, but what's around one doesn't count" {
  longest = "explain select\n'{"a".repeat(max_sql_bytes - 18)}';"
  expect sql_after(longest.replace("select", "select ")) is none

  filler = "{each("-", "x")}".repeat(max_sql_bytes - 20)
  expect sql_after("explain select 1\n{filler}\n{longest}\n\n\n") == longest
}
