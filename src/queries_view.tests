import ./driver { down, escape, example_library, frame_after, library_of, up }
import ./driver { screen_after, screen_of, selection_after }
import ./shorthand { index_scan, query_run, seq_scan }

const day_log = query_run("2", index_scan, "select * from orders where customer_id = 7")
  + query_run(
    "4",
    index_scan,
    "SELECT *\n  FROM orders -- app\n WHERE customer_id=$1\nQuery Parameters: $1 = '8'",
    "09:05:00",
  )
  + query_run("400", seq_scan, "select * from orders where customer_id = 9;", "12:00:00")
  + query_run("500", seq_scan, "/* web */ select * from orders where customer_id = 12", "12:10:00")
  + query_run("600", seq_scan, "select id from orders where note like '%gift%'", "12:20:00")

fn rows(lines: [Str]) -> Text { lines.map(line => "│ {line} │").join("\n") }

test "v switches from the shapes to the queries, and back" {
  shapes = screen_of(day_log, each("", "vv"))
  expect shapes.contains("│ 1 1,500.000 100%") and shapes.contains("│ 2 6.000 0%")
  expect screen_of(day_log, "v").contains(rows([
    "906.000 60% 4 2 flips select * from orders where customer_id =…",
    "600.000 40% 1 1 select id from orders where note like ?",
  ]))
}

test "the panel lists the selected query's shapes, with just its own plans" {
  expect screen_of(day_log, "v").contains(rows([
    "select * from orders where customer_id = ?",
    "It flips: its highest median is 200× its lowest.",
    "# First step Plans Total ms Median Logged on 2027-01-05",
    "1 Seq Scan on orders 2 900.000 400.000 12:00:00 to 12:10:00",
    "2 Index Scan on orders 2 6.000 2.000 09:00:00 to 09:05:00",
  ]))

  second = screen_of(day_log, "v{down}")
  expect second.contains("1 Seq Scan on orders 1 600.000 600.000 12:20:00 to 12:20:00")
  expect not second.contains("It flips") and not second.contains("Index Scan")
}

test "times that span days each have their date" {
  expect screen_of(day_log.replace("05 12:10", "06 08:10"), "v").contains(rows([
    "1 Seq Scan on orders 2 900.000 400.000 2027-01-05 12:00:00 to",
    "2027-01-06 08:10:00",
    "2 Index Scan on orders 2 6.000 2.000 2027-01-05 09:00:00 to",
    "2027-01-05 09:05:00",
  ]))
}

test "Enter opens the query's slowest plan in the shape, and the brackets keep to the query" {
  expect screen_of(day_log, each("v\r", "vs", "v\r][[", "v\r]{escape}\r"))
    .contains("500.000 ms plan 1 of 2 in shape 1")
  expect screen_of(day_log, "v\r]]").contains("400.000 ms plan 2 of 2 in shape 1")
  expect screen_of(day_log, "v\t{down}\r").contains("4.000 ms plan 1 of 2 in shape 2")
  expect screen_of(day_log, "v\t{down}{each("t", "\rt")}").contains("$1 = '8'")
}

test "e and n work on that plan" {
  expect selection_after("v\t{down}{down}{each("e", "n")}").contains("Seq Scan on shipments")
}

test "Escape returns to the same query, shape and panel" {
  library = library_of(day_log)
  (before, visit) = (each("v", "v{down}", "v\t{down}"), each("\r]", "s"))
  after = each("", up)
  left = frame_after(library, "{before}{after}")
  returned = frame_after(library, "{before}{visit}{escape}{after}")
  expect returned.text() == left.text()
  expect ui.highlighted_text(returned) == ui.highlighted_text(left)
}

test "a shape that was never timed has dashes, and doesn't make a flip" {
  not_run = "explain select 2;\n{seq_scan}  (cost=0.00..1.00 rows=1 width=4)"
  screen = screen_of(query_run("2", index_scan, "select 1") + not_run, "v")
  expect screen.contains("│ 2.000 100% 2 2 select ? │")
  expect screen.contains("│ 2 Seq Scan on orders 1 – – – │")
  expect screen_of(not_run, "v").contains("│ – 1 1 select ? │")
}

test "there's no ratio if the lowest median is zero" {
  log = query_run("0", index_scan, "select 1") + query_run("1", seq_scan, "select 1")
  screen = screen_of(log, "v")
  expect screen.contains("2 flips select ?") and not screen.contains("×")
}

const session = """
  shop=# explain (analyze, buffers) select *
  shop-#   from orders where customer_id = 3;
      QUERY PLAN
  ------------------
   {index_scan} | 1 1 3
   Execution Time: 3.000 ms
  (2 rows)

      QUERY PLAN
  ------------------
   {index_scan} | 1 1 1
  """

test "a plan from psql joins the log's query, and the next one has no SQL" {
  screen = screen_of(day_log + session, "v")
  expect screen.contains("909.000 60% 5 2 flips") and screen.contains("133×")
  expect screen.contains("2 Index Scan on orders 3 9.000 3.000 09:00:00 to 09:05:00")
  expect screen.contains("1.000 0% 1 1 (no SQL)")

  sql = screen_of(day_log + session, "v\t{down}\r]t")
  expect sql.contains("│ explain (analyze, buffers) select * │") and not sql.contains("shop")
}

test "plans without SQL share a ranked row" {
  expect selection_after("v") == "12,622.550 88% 5 4 ◆! (no SQL)"
  expect selection_after("v{down}").starts_with("941.874 7% 3 1 select * from orders")
  expect selection_after("v{down}\t") == "4 Limit 3 941.874 310.235 09:10:07 to 09:12:07"
}

test "the filter keeps whole queries, carries over to the shapes, and doesn't search SQL" {
  screen = screen_after(each("v/shipm\r", "/shipm\rv"))
  expect screen.contains("1 of 3 queries") and screen.contains("12,622.550 88% 5 4")
  expect not screen.contains("941.874")
  expect screen_after("v/shipm\rv").contains("1 of 7 shapes")
  expect screen_after("v/customer_id\r\rt").contains("No plan uses such a table.")
}

test "a query is only marked for its own plans" {
  off = query_run("2", seq_scan, "select a").replace("| 1 1", "| 1 50")
  log = off + query_run("1", seq_scan, "select b")
  expect screen_of(log, "").contains("2 ◆ orders · Seq Scan")
  expect screen_of(log, "v").contains(rows(["2.000 67% 1 1 ◆ select a", "1.000 33% 1 1 select b"]))
}

test "the hints fit on one line, and the help on the screen" {
  keys = each("", "v", "/ord\r", "v/ord\r", "v/ord\r\r")
  expect frame_after(example_library(), keys)
    .text()
    .lines()[23]
    .contains("/ filter  ? help  q quit")
  help = screen_after("?")
  expect help.contains("Keys and marks") and help.contains("flips One shape's median")
}

test "the examples have a flip" {
  screen = screen_after("v{down}{down}")
  expect screen.contains("5 2 flips select id, total from invoices") and screen.contains("189×")
  expect not screen.contains("skipped")
}

fn psql_plan(table_name: Str, ms: Int) -> Text {
  plan = " Seq Scan on {table_name} | 10 10 {ms}\n Execution Time: {ms}.100 ms"
  "    QUERY PLAN\n------------\n{plan}\n(2 rows)\n\n"
}

test "the plans of two statements that were pasted at once have no SQL" {
  (setting, reply) = each(("", ""), ("set enable_seqscan = off;\n", "SET\n"))
  pasted = "explain analyze select * from orders;\n{setting}explain analyze select * from users;"
  text = "shop=# {pasted}\n{psql_plan("orders", 900)}{reply}{psql_plan("users", 1)}"
  expect screen_of(text, "v").contains(rows(["901.200 100% 2 2 (no SQL)"]))
}

test "each plan keeps a statement that has its own prompt, or is typed again after an error" {
  users = "explain analyze select * from users;"
  before = each("shop=# ", "{users}\nERROR:  canceling statement due to user request\n")
  first = "shop=# explain analyze select * from orders;\n{psql_plan("orders", 900)}"
  expect screen_of("{first}{before}{users}\n{psql_plan("users", 1)}", "v")
    .contains(rows(["900.100 100% 1 1 select * from orders", "1.100 0% 1 1 select * from users"]))
}
