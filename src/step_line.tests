const estimate = "  (cost=0.42..8.44 rows=5 width=12)"

fn step_of(line: Str) -> Step { parse(line) else panic("that line is valid") }

fn titled(title: Str) -> Step { step_of("{title}{estimate}") }

test "a step's rows and time are multiplied by its loops" {
  found = step_of("Seq Scan on a{estimate} (actual time=0.010..1.250 rows=7 loops=400)")
  expect found.total_time() == 500_000
  expect found.total_rows() == 2800.0 and found.total_expected_rows() == 2000.0
}

test "a fraction of a row for each loop adds up to whole rows" {
  expect step_of("Result{estimate} (actual time=0.001..0.002 rows=0.25 loops=8)").total_rows()
    == 2.0
}

test "each of EXPLAIN's options can be off" {
  expect titled("Sort").actual is none
  expect step_of("Sort (actual time=1.000..2.000 rows=3 loops=1)").expected_rows is none
  expect step_of("Sort{estimate} (actual rows=3 loops=2)").actual
    == Actual { rows: 3.0, time: none, loops: 2 }
}

test "a step that never ran has no rows or time" {
  found = step_of("Hash{estimate} (never executed)")
  expect not found.has_run() and found.total_time() == 0 and found.total_rows() == 0.0
}

test "the planner's largest estimate can be read" {
  expect step_of("Result  (cost=0.00..1.00 rows=1{"0".repeat(100)} width=0)").expected_rows == 1e100
}

test "a title is split into an operation, an index and a table" {
  found = titled("Index Scan Backward using users_pkey on public.users u")
  expect found.operation == "Index Scan Backward" and found.index == "users_pkey"
  expect found.table_name() == "public.users"
  expect titled("Update on users").table_name() == "users"
  expect titled("Custom Scan (ChunkAppend) on metrics m").table_name() == "metrics"
}

test "quoted names can hold anything" {
  found = titled(`Index Scan using "a on b" on shop."Say ""hi"" (cost=1)" "x y"`)
  expect found.index == "a on b" and found.table_name() == `shop.Say "hi" (cost=1)`
  expect titled(`Seq Scan on "people using it"`).table_name() == "people using it"
}

test "indexes, CTEs and functions aren't tables" {
  title = each("Bitmap Index Scan on a", "CTE Scan on a", "Function Scan on a", "Hash Join")
  expect titled(title).table_name() is none
}

test "nor are the other things that can be scanned" {
  kind = each("Named Tuplestore", "Subquery", "Table Function", "Values", "WorkTable")
  expect titled("{kind} Scan on a").table_name() is none
}

test "a damaged line isn't a step" {
  line = each(
    "Sort",
    "Sort  (cost=0.42..8.44 rows=5",
    "Sort  (cost=0.42..8.44 rows=-5 width=1)",
    "Sort  (cost=0.42..8.44 rows=NaN width=1)",
    "Sort{estimate} (actual time=0.010..1.250 rows=7)",
    "Sort{estimate} (actual time=0.010..x rows=7 loops=1)",
    "Sort{estimate} (actual time=0.010..99999999999.000 rows=7 loops=99999999999)",
    "Jan 8 db postgres[7]: Sort{estimate}",
    "Table scan on t  (cost=0.35..1.2 rows=1) (actual time=0.1..0.2 rows=1 loops=1)",
  )
  expect parse(line) is none
}

test "times are exact" {
  expect parse_time("0.001") == 1 and parse_time("12.3") == 12_300 and parse_time("7") == 7000
  expect parse_time(each("", "-1.000", "1.0001", "1e3")) is none
}
