// Plans that have lost a whole line, as the user meets them.
import ./folder { Contents }
import ./library { Library }
import ./shorthand { expand }

const whole = """
  Hash Join  (cost=30.00..900.00 rows=5000 width=8) (actual time=400.000..460.000 rows=5000 loops=1)
    Hash Cond: (o.customer_id = c.id)
    ->  Seq Scan on orders o  (cost=0.00..700.00 rows=5000 width=8) (actual time=0.010..50.000 rows=5000 loops=1)
    ->  Hash  (cost=20.00..20.00 rows=800 width=4) (actual time=399.000..399.000 rows=800 loops=1)
          ->  Seq Scan on customers c  (cost=0.00..20.00 rows=800 width=4) (actual time=0.010..398.000 rows=800 loops=1)
  Execution Time: 461.000 ms
  """

const lacks_input = "this step lacks an input, so its plan is left out"

fn without_line(number: Size) -> Text {
  var lines = whole.lines()
  _ = lines.remove(number - 1)
  lines.join("\n")
}

fn read_file(text: Str) -> Contents {
  var contents = Contents {}
  contents.add_file("f", text)
  contents
}

fn listed(contents: Contents) -> List<Text> {
  contents.skipped.map(each => "{each.name}: {each.reason}")
}

test "a plan that has lost a step is listed at the step that lacks it" {
  var contents = Contents {}
  for (name, lost) in [("a.txt", 3), ("b.txt", 4), ("c.txt", 5)] {
    contents.add_file(name, without_line(lost))
  }

  contents.add_file("join.txt", whole)
  expect listed(contents) == ["a.txt:1", "b.txt:1", "c.txt:4"].map(at => "{at}: {lacks_input}")
  expect contents.plans.map(found => found.timings.map(timing => timing.own()))
    == [[11_000, 50_000, 1000, 398_000]]
}

test "the file's other plans still open" {
  contents = read_file("{whole}\n{without_line(3)}\n{whole}")
  expect listed(contents) == ["f:7: {lacks_input}"]
  expect contents.plans.map(found => found.name) == ["f:1", "f:12"]
  expect Library.new(contents).shapes.map(shape => shape.group.total_time) == [922_000]
}

test "a SubPlan, an InitPlan or a CTE isn't an input" {
  heading = each("SubPlan 1", "InitPlan 1 (returns $0)", "CTE c")
  contents = read_file(expand("Limit | 1 1\n  {heading}\n    ->  Result | 1 1"))
  expect contents.plans.is_empty() and listed(contents) == ["f:1: {lacks_input}"]
}

test "a step that never ran is an input, and an Append needs none" {
  text = each(
    "Nested Loop | 1 0\n  ->  Seq Scan on a | 1 0\n  ->  Seq Scan on b | 1 never",
    "Append | 1 0\n  Subplans Removed: 3",
  )
  contents = read_file(expand(text))
  expect contents.plans.size == 1 and contents.skipped.is_empty()
}
