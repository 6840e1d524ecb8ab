import ./report
import ./shorthand { audit, expand, foreign_key, logged, plan_of, update }

const filtered = "{update}\n        Filter: (id > 5)"

fn counts(text: Str) -> List<Int> {
  report.parse(expand(text)).plans.map(found => found.plan.triggers.size)
}

test "a plan's triggers are kept in order, past what else PostgreSQL prints there" {
  between = each(
    "",
    "\n",
    "Planning time: 0.100 ms\n",
    "Settings: work_mem = '64MB'\nQuery Identifier: -7\n",
    "Planning:\n  Buffers: shared hit=4\nPlanning Time: 0.100 ms\n",
    "Trigger cut_short: ti\n",
  )
  text = "{update}\n{between}{audit}\n{foreign_key}\nJIT:\n  Functions: 3"
  lost_indent = text.replace("\n", "\n    ")
  plan = plan_of(each(text, logged("100.500", text), lost_indent))
  expect plan.triggers.map(each => each.time) == [50_000, 20_000]
}

test "no name keeps a plan or its later triggers from being read" {
  name = each("it's", "a (cost=1..2)", "LOG:  b", "(never executed)")
  plan = plan_of("{update}\nTrigger {name}: time=1.000 calls=1\n{audit}\nExecution Time: 99.000 ms")
  expect plan.triggers.map(each => each.name) == ["Trigger {name}", "Trigger audit_orders"]
  expect plan.total_time() == 99_000 and plan.nodes == plan_of(update).nodes
}

test "a line in a string, or under a step, is a detail" {
  detail = each("Filter: (note = 'a\n{audit}\nb')", audit)
  text = "{update}\n        {detail}\n{foreign_key}"
  plan = plan_of(each(text, logged("100.500", text)))
  expect plan.triggers.map(each => each.time) == [20_000] and plan.nodes[1].details.has(audit)
}

test "nor is a line a trigger if its string's start was lost" {
  cut = each("Filter: (no", "Filter: (a = 'b\n        Filter: (note = 'see")
  expect counts("{update}\n        {cut}\n{audit}\nbelow'::text)") == [0]
  expect counts("{update}\n{audit}\n{each("-- it's slow", "select '::1', 'a'::text;")}") == [1]
}

test "a wrapped detail doesn't cost a plan its triggers" {
  expect counts("{update}\n        Filter: (id\n > 5)\nPlanning Time: 0.100 ms\n{audit}") == [1]
  expect counts("Update | 0 0\n  Output: a,\n b\n  ->  Result | 1 1\n{audit}") == [1]
}

test "a trigger after anything that isn't the plan's is left out" {
  steps = each(update, filtered, "{update}\nPlanning Time: 0.100 ms")
  other = each(
    "Execution Time: 30.500 ms",
    "(2 rows)",
    "QUERY PLAN",
    "shop=# select '",
    "Query Text: select '",
    "And from yesterday:",
  )
  expect counts("{steps}\n{other}\n{audit}") == [0]
}

test "nothing in a log's next message is a trigger" {
  steps = each(update, filtered, "{update}\n        Filter: (note = 'cut sh")
  message = each("LOG:  statement: select '", "LOG:  duration: 1.000 ms  plan:\n\tQuery Text: '")
  planning = each("", "\tPlanning Time: 0.100 ms\n")
  expect counts("{logged("100.500", steps)}\n{message}\n{planning}\t{audit}\n\t'") == [0]
}

test "a logged plan doesn't take a trigger that lacks the log's indentation" {
  expect counts("{logged("100.500", update)}\n{each("", " ")}{audit}") == [0]
}

test "a plan that wasn't run has no triggers" {
  expect counts("Update on orders  (cost=0.00..90.00 rows=0 width=0)\n{audit}") == [0]
}

test "a plan doesn't take the triggers of one whose first step is lost" {
  first = each(update, "{filtered}\n{foreign_key}", "{filtered}\nPlanning Time: 0.100 ms")
  expect counts("{first}\nDelete on us\n  ->  Result | 1 1\nPlanning Time: 0.100 ms\n{audit}")
    == [0]
}

test "a damaged plan's triggers go to neither of its neighbors" {
  damaged = "Delete on users | 0 0\n  ->  Seq Scan on users  (cost=0.00..1.00 ro"
  expect counts("{update}\n{damaged}\n{audit}\n{update}") == [0, 0]
}
