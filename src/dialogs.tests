import ./driver { down, end_key, escape, frame_after, library_of }
import ./driver { screen_after, screen_of, selection_after }
import ./origin { max_sql_bytes }

fn plan_with(sql: Str) -> Text { "Query Text: {sql}\nResult | 1 1" }

test "t shows the SQL and its parameters as they were saved, from either screen" {
  sql = "SELECT *\n  FROM orders -- app\n WHERE customer_id=$1\nQuery Parameters: $1 = '8'"
  screen = frame_after(library_of(plan_with(sql)), each("t", "\rt")).text()
  for line in ["SELECT *", "  FROM orders -- app", " WHERE customer_id=$1", "$1 = '8'"] {
    expect screen.contains("│ {line}  ")
  }
}

test "t follows the selected plan, and closing it changes nothing" {
  expect screen_after("{down.repeat(3)}t").contains("customer_id = 127")
  expect screen_after("{down.repeat(3)}\r]t").contains("customer_id = 4411")
  expect selection_after("et{escape}{down}").starts_with("6 ")
}

test "t says so if a plan has no SQL, and does nothing if there's no plan" {
  expect screen_after("t").contains("This plan has no SQL.")
  expect screen_after("/nothing\rt") == screen_after("/nothing\r")
}

test "long SQL can be read to its last word, and can't act on the terminal" {
  var lines = List.filled_by(200, at => "line{at}.")
  lines[1] = "'a\x1b[2Jb'"
  lines[100] = List.filled_by(100, at => "w{at.zero_pad(3)}").join(" ") + ","
  lines[101] = "#".repeat(500)
  sql = lines.join("\n")
  seen = List.filled_by(16, page => screen_of(plan_with(sql), "t{down.repeat(15 * page)}"))
  expect seen[0].contains("'a?[2Jb'") and not seen[0].contains("\x1b")
  expect seen.any(screen => screen.count("#") >= 500)
  for word in sql.words() {
    expect word is "'a\x1b[2Jb'" or word == lines[101] or seen.any(screen => screen.contains(word))
  }
}

test "t says so if parameters were too long to keep" {
  parameters = "$1 = '{"a\n".repeat(max_sql_bytes / 2)}'"
  expect screen_of(plan_with("select $1\nQuery Parameters: {parameters}"), "t{end_key}")
    .contains("The rest, past 1 MB, wasn't kept.")
}

test "the help mentions triggers, and all of it fits on a small screen" {
  screen = screen_after("?")
  for line in ["step or trigger", "A trigger that the plan ran", "Move.", "another's, or more."] {
    expect screen.contains(line)
  }
}
