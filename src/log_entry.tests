import ./origin { max_sql_bytes }
import ./report
import ./shorthand { expand, logged }

const time = "2027-01-05 09:00:00"
const step = "Result | 1 1"

fn origins(text: Str) -> List<Origin> {
  report.parse(expand(text)).plans.map(found => found.origin)
}

test "a logged plan keeps its SQL as it was saved, its parameters and its time" {
  sql = "SELECT *  \n\n  FROM \"orders\" -- app\n\tWHERE a=$1\n|b|\n\"c\""
  log = logged("4.000", "Query Text: {sql}\nQuery Parameters: $1 = 'two\nlines'\n{step}")
  saved = expand(log.replace("\n\t", each("\n\t", "\n    "))).replace("\n", each("\n", "\r\n"))
  expect report.parse(saved).plans.map(found => found.origin)
    == [Origin { sql, parameters: Excerpt.new("$1 = 'two\nlines'"), logged_at: time }]
}

test "the time logged is anywhere on the duration line, in any zone, or else is missing" {
  (prefix, logged_at): (Str, Text?) =
    each(("{time} +05:30 ", time), ("[7] é {time}.5 CET ", time), ("09:05:00 ", none), ("", none))
  expect origins("{prefix}LOG:  duration: 4.000 ms  plan:\n\t{step}") == [Origin { logged_at }]
}

test "a paste that begins at the query's text has no time" {
  expect origins("Query Text: select 1\n{step}") == [Origin { sql: "select 1" }]
}

test "a line of SQL that isn't indented, or that looks like a label in a string, is still SQL" {
  expect origins(logged("4.000", "Query Text: select 1") + "\nfrom t\n\t{step}")[0].sql
    == "select 1\nfrom t"

  sql = "select '\n{each("Query Text", "Query Parameters", "LOG")}:  a'"
  expect origins(logged("4.000", "Query Text: {sql}\n{step}")) == [Origin { sql, logged_at: time }]
}

test "parameters are found after a string that's never closed" {
  expect origins(logged("4.000", "Query Text: select 'a\nQuery Parameters: $1 = '8'\n{step}"))
    == [Origin { sql: "select 'a", parameters: Excerpt.new("$1 = '8'"), logged_at: time }]
}

test "an entry that has no plan of its own gives nothing to the next plan" {
  lost = each("", "Query Text: select 1\nQuery Parameters: $1 = '8'", "\{\n  \"Plan\": \{}\n}")
  next = each(
    step,
    " {step}",
    "QUERY PLAN\n\t{step}",
    "{time} LOG:  checkpoint starting\n\t{step}",
    "\t  ->  Seq Scan on a  (cost=0.00..\n\t{step}",
    "LOG:  duration: 1.000 ms  plan:\n\t{step}",
  )
  expect origins("{logged("4.000", lost)}\n{next}") == [Origin {}]
}

test "nor to the plan of a later text" {
  expect origins(logged("4.000", "Query Text: select 1\nQuery Text: select 2\n{step}"))
    == [Origin { sql: "select 2" }]
}

test "nor does an entry that has had its plan, even if a detail looks like a label" {
  detail = each("", "\n  Filter: (a = '\nQuery Text: b')")
  expect origins(logged("4.000", "Query Text: select 1\n{step}{detail}\n{step}"))
    == [Origin { sql: "select 1", logged_at: time }, Origin {}]
}

test "SQL that's blank or over 1 MB counts as none, and its plan still opens" {
  longest = "select '{"a".repeat(max_sql_bytes - 9)}'"
  expect origins(logged("4.000", "Query Text: {longest}\n\n\n{step}"))[0].sql == longest

  sql = each(" \n", "{longest};", "{longest}\n\n;")
  expect origins(logged("4.000", "Query Text: {sql}\nQuery Parameters: $1 = '8'\n{step}"))
    == [Origin { logged_at: time }]
}

test "long parameters don't cost the SQL, and only their later lines are lost" {
  first = "$1 = '{"a".repeat(max_sql_bytes)}"
  rest = each("", "\nb'")
  [found] = origins(
    logged("4.000", "Query Text: select $1\nQuery Parameters: {first}{rest}\n{step}")
  ) else {
    panic("there's one plan")
  }

  expect found.sql == "select $1" and found.parameters?.text == first
  expect found.parameters?.is_cut == not rest.is_empty()
}

test "an entry with a prefix on every line is listed once" {
  lines =
    expand(logged("4.000", "Query Text: select 1\n{step}")).lines().map(line => "db-1  | {line}")
  expect report.parse(lines.join("\n")) == report.Report { damaged_lines: [3] }
}

test "an entry in another format is listed even if the next plan is damaged" {
  first = each("\{", "<explain>", "Plan: ", "Query Text: \"select 1\"")
  expect report.parse("{logged("4.000", first)}\nSort  (cost=0.00..")
    == report.Report { damaged_lines: [3], unread_lines: [1] }
}
