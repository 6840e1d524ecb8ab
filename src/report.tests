const measured = "  (cost=0.00..1.00 rows=1 width=4) (actual time=0.001..2.000 rows=1 loops=1)"

// Each @ stands for a step's measurements.
const sample = """
  Hash Join@
    Hash Cond: (a.id = "B".id)
    CTE recent
      ->  Seq Scan on c@
    ->  Seq Scan on a@
          Filter: (x > 1)
    ->  Hash@
          ->  CTE Scan on recent@
    SubPlan 2
      ->  Result@
  Planning Time: 0.100 ms
  JIT:
    Functions: 4
  Execution Time: 2.500 ms
  """

fn report_of(text: Str) -> Report { parse(text.replace("@", measured)) }

fn plans_of(text: Str) -> List<Plan> { report_of(text).plans.map(found => found.plan) }

fn each_line(text: Str, change: fn(Str) -> Text) -> Text { text.lines().map(change).join("\n") }

test "steps nest by their indentation, and keep their own details" {
  [found] = plans_of(sample) else panic("there's one plan")
  expect found.nodes.map(node => node.parent) == [none, 0, 0, 0, 3, 0]
  expect found.nodes.map(node => node.depth) == [0, 1, 1, 1, 2, 1]
  expect found.nodes.map(node => node.role)
    == [:input, :cte("recent"), :input, :input, :input, :sub_plan("2")]
  expect found.nodes[0].children == [1, 2, 3, 5]
  expect found.nodes[2].details == ["Filter: (x > 1)"] and found.nodes[5].details.is_empty()
  expect found.total_time() == 2500
}

test "a plan reads the same however it was saved" {
  indented = each_line(sample, line => " {line}")
  saved = each(
    "db=> explain analyze select a\n  -> 'b';\n   QUERY PLAN\n------\n{indented}\n(14 rows)\n",
    indented.trim(),
    "\u{feff}{sample.replace("\n", "\r\n")}",
    each_line(sample, line => "\"{line.replace("\"", "\"\"")}\""),
    each_line(sample, line => "| {line}   |"),
    each_line(sample, line => "│ {line}   │"),
    each_line(sample, line => "-[ RECORD 1 ]---\nQUERY PLAN | {line}"),
    sample.replace("        ", "\t"),
  )
  expect report_of(saved).damaged_lines.is_empty() and plans_of(saved) == plans_of(sample)
}

test "a paste that lost its first line's indentation keeps its time" {
  expect plans_of(each_line(sample, line => "    {line}").trim())[0].total_time() == 2500
}

test "older versions give the query's time under other names" {
  label = each("Execution time", "Total runtime")
  expect plans_of("Result@\n{label}: 3.000 ms")[0].total_time() == 3000
}

test "a log holds many plans, each with its own time" {
  entry = "ms  plan:\n\tQuery Text: select a\n\t  -> 'b'\n\tSort@\n\t  ->  Result@\n"
  log = "10:00 LOG:  duration: 7.000 {entry}10:01 LOG:  duration: 9.000 {entry}Result@"
  expect plans_of(log).map(found => found.total_time()) == [7000, 9000, 2000]
  expect report_of(log).plans.map(found => found.line_number()) == [4, 9, 11]
}

test "a logged query with a column named cost keeps its time" {
  log = "LOG:  duration: 9.000 ms  plan:\n\tQuery Text: select a where (cost=5)\n\tResult@"
  expect plans_of(log)[0].total_time() == 9000 and report_of(log).damaged_lines.is_empty()
}

test "the SQL of a later entry in a log doesn't cost a plan" {
  sql = each("a\n\t  -\n\t  b", "a\n\t  ->\n\t  'b'", "a where (cost=5)")
  log = "LOG:  duration: 9.000 ms  plan:\n\tResult@\nLOG:  statement: select {sql}"
  expect plans_of(log).size == 1 and report_of(log).damaged_lines.is_empty()
}

test "a string with a line break doesn't end the plan" {
  expect plans_of("Sort@\n  Sort Key: ('a\nb'::text)\n  ->  Result@")[0].nodes.size == 2
}

test "a string that's never closed ends at the next step" {
  found = plans_of("Sort@\n  Filter: (a = 'b\n  ->  Result@\nPlanning Time: 1.000 ms")
  expect found[0].nodes[1].details.is_empty()
}

test "a heading still counts after a string that's never closed" {
  found = plans_of("Result@\n  ->  Result@\n        Filter: (a = 'b\n  SubPlan 1\n    ->  Result@")
  expect found[0].nodes[2].role == :sub_plan("1")
  expect found[0].nodes[2].parent == 0
}

test "an arrow inside a string isn't a step" {
  expect plans_of("Sort@\n  Sort Key: ('a\n-> b'::text)\n  ->  Result@")[0].nodes.size == 2
}

test "the details after a string with a line break are kept" {
  text = "Sort@\n  Output: 'a\nb', \"it's\"\n  Filter: (x = '(cost=1..2)')\nPlanning Time: 1.000 ms"
  expect report_of(text).damaged_lines.is_empty()
  expect plans_of(text)[0].nodes[0].details
    == ["Output: 'a", `b', "it's"`, "Filter: (x = '(cost=1..2)')"]
}

test "a plan that wasn't run has no time" {
  expect plans_of("Result  (cost=0.00..0.01 rows=1 width=4)")[0].total_time() is none
}

test "a damaged plan is reported once, and the plans around it are kept" {
  bad_line = each(
    "  ->  Seq Scan on a  (cost=0.00..1.00 ro",
    "  ->  Seq Scan on a  (cost=0.00..1.00 rows=1 width=4)",
    "  ->  Seq Scan on a (actual time=0.001..2.000 rows=1 loops=1)",
    "  ->  Seq Scan on a  (cost=0.00..1.00 rows=1 width=4) (actual rows=1 loops=1)",
    "  ->  Seq Sc",
    "  ->",
    "  -",
    "\"  ->  Seq Sc",
    "|   ->  Seq Sc",
    "->  Seq Scan on a@",
    "  Seq Scan on a  (cost=0.00..1.00 ro",
    "  Seq Scan on a@",
    "(actual time=0.001..2.000 rows=1 loops=1)",
  )
  found = report_of("Result@\nAppend@\n{bad_line}\n  ->  Result@\nLimit@")
  expect found.damaged_lines == [3]
  expect found.plans.map(kept => kept.line_number()) == [1, 5]
}

test "steps whose first line is missing or damaged are reported" {
  expect report_of("  ->  Result@\n  ->  Result@") == Report { damaged_lines: [1] }
  expect report_of("Sort  (cost=0.00..\n  ->  Result@") == Report { damaged_lines: [1] }
}

test "the rest of a wrapped step isn't the start of a plan" {
  expect report_of("Sort@\n  ->  Hash\n Left Join@\n        ->  Result@")
    == Report { damaged_lines: [2, 3] }
}

test "a piece of a step that could belong to the plan before gets both reported" {
  broken = each("So\nrt@", " CTE Sca\nn on c@")
  expect report_of("Result@\n{broken}") == Report { damaged_lines: [3], unread_lines: [1] }
}

test "steps with no figures at all are reported" {
  expect report_of("Sort\n  ->  Unique\n        ->  Result") == Report { damaged_lines: [2] }
}

test "a damaged first step doesn't take the plan before it along" {
  found = report_of("Result@\nSort  (cost=0.00..\n  ->  Result@")
  expect found.plans.size == 1 and found.damaged_lines == [2]
}

test "steps that have lost their first line aren't added to the plan before their header" {
  found = report_of("Result@\n(1 row)\nQUERY PLAN\nSo\n  ->  Result@")
  expect found.plans.map(kept => kept.plan.nodes.size) == [1] and found.damaged_lines == [5]
}

test "a plan isn't ended early by a detail that looks like a step" {
  expect report_of("Sort@\n  Fil\nb'\n  Filter: (x = '(cost=1..2)')\n  ->  Result@")
    == Report { damaged_lines: [4], unread_lines: [1] }
}

test "what follows psql's row count can't harm the plan above it" {
  expect plans_of("Result@\n{each("(1 row)", "(2 rows)")}\nselect '(cost=1..2)';").size == 1
}

test "a header or a footer with no steps is reported" {
  lost =
    each("QUERY PLAN\nResult", "Execution Time: 1.000 ms", "LOG:  duration: 7.000 ms  plan:\n\t\{")
  found = report_of("{lost}\nQUERY PLAN\nResult@")
  expect found.unread_lines == [1] and found.plans.map(kept => kept.plan.total_time()) == [2000]
  expect report_of(lost) == Report { unread_lines: [1] }
}

test "other text holds no plans" { expect parse(each("", "select 1;", "a\n-> b")) == Report {} }
