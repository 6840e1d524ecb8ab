// Plans that have lost a whole line, as the user meets them.
import random
import ./drawn { Tree }
import ./folder { Contents }
import ./library { Library }
import ./report
import ./saved { draw_file, outline }
import ./shorthand { contents_of, expand }

pub const whole = """
  Hash Join  (cost=30.00..900.00 rows=5000 width=8) (actual time=400.000..460.000 rows=5000 loops=1)
    Hash Cond: (o.customer_id = c.id)
    ->  Seq Scan on orders o  (cost=0.00..700.00 rows=5000 width=8) (actual time=0.010..50.000 rows=5000 loops=1)
    ->  Hash  (cost=20.00..20.00 rows=800 width=4) (actual time=399.000..399.000 rows=800 loops=1)
          ->  Seq Scan on customers c  (cost=0.00..20.00 rows=800 width=4) (actual time=0.010..398.000 rows=800 loops=1)
  Execution Time: 461.000 ms
  """

const lacks_input = "this step lacks an input, so its plan is left out"

fn without_line(number: Size) -> Text {
  var lines = whole.lines()
  _ = lines.remove(number - 1)
  lines.join("\n")
}

fn listed(contents: Contents) -> List<Text> {
  contents.skipped.map(each => "{each.name}: {each.reason}")
}

test "a plan that has lost a step is listed at the step that lacks it" {
  var contents = Contents {}
  for (name, lost) in [("a.txt", 3), ("b.txt", 4), ("c.txt", 5)] {
    contents.add_file(name, report.parse(without_line(lost)))
  }

  contents.add_file("join.txt", report.parse(whole))
  expect listed(contents) == ["a.txt:1", "b.txt:1", "c.txt:4"].map(at => "{at}: {lacks_input}")
  expect contents.plans.map(found => found.timings.map(timing => timing.own()))
    == [[11_000, 50_000, 1000, 398_000]]
}

test "the file's other plans still open" {
  contents = contents_of("{whole}\n{without_line(3)}\n{whole}")
  expect listed(contents) == ["plan:7: {lacks_input}"]
  expect contents.plans.map(found => found.name) == ["plan:1", "plan:12"]
  expect Library.new(contents).shapes.map(shape => shape.group.total_time) == [922_000]
}

test "a SubPlan, an InitPlan or a CTE isn't an input" {
  heading = each("SubPlan 1", "InitPlan 1 (returns $0)", "CTE c")
  contents = contents_of(expand("Limit | 1 1\n  {heading}\n    ->  Result | 1 1"))
  expect contents.plans.is_empty() and listed(contents) == ["plan:1: {lacks_input}"]
}

test "a step that never ran is an input, and an Append needs none" {
  text = each(
    "Nested Loop | 1 0\n  ->  Seq Scan on a | 1 0\n  ->  Seq Scan on b | 1 never",
    "Append | 1 0\n  Subplans Removed: 3",
  )
  contents = contents_of(expand(text))
  expect contents.plans.size == 1 and contents.skipped.is_empty()
}

test "a whole plan opens, even if a line of a string in it looks like a heading" {
  string = each("'see\n  CTE c'", "'see\n  SubPlan 1\n  below'")
  contents = contents_of(expand("Sort | 1 1\n  Sort Key: ({string})\n  ->  Result | 1 1"))
  expect contents.plans.size == 1 and contents.skipped.is_empty()
}

const joins = ["Left", "Right", "Full", "Semi", "Right Semi", "Anti", "Right Anti"].flat_map(
  kind => ["Nested Loop", "Hash", "Merge"].map(method => "{method} {kind} Join")
)

// How many inputs a whole plan gives each operation at the least, as far as the program has to
// know.
fn inputs_needed(title: Str) -> Int {
  name = title.trim_prefix("Parallel ")
  if name is "Nested Loop" | "Hash Join" | "Merge Join" or joins.has(name) { return 2 }
  if name is "Incremental Sort" | "Memoize" { return 1 }
  if name is "Hash" | "Sort" | "Materialize" | "Limit" | "Gather" | "Gather Merge" { 1 } else { 0 }
}

test "an operation is skipped just when it has too few inputs, whatever its name looks like" {
  titles = joins + [
    "Nested Loop",
    "Hash Join",
    "Merge Join",
    "Hash",
    "Sort",
    "Incremental Sort",
    "Materialize",
    "Memoize",
    "Limit",
    "Gather",
    "Gather Merge",
    "Merge Append",
    "Merge on t",
    "HashAggregate",
    "Custom Scan (GpuJoin) on t",
    "Custom Scan (Hash Join)",
    `Seq Scan on "Hash Join"`,
  ]
  (prefix, inputs) = (each("", "Parallel "), each(0..=3))
  for title in titles {
    contents = contents_of(expand("{prefix}{title} | 1 1{"\n  ->  Result | 1 1".repeat(inputs)}"))
    expect (title, contents.plans.size, contents.skipped.size)
      == if inputs < inputs_needed(title) { (title, 0, 1) } else { (title, 1, 0) }
  }
}

// Whether each step has too few inputs, in the order that they're printed.
fn shortages(tree: Tree) -> List<Bool> {
  inputs = tree.children.count(child => child.heading.is_empty())
  own: List<Bool> = [inputs < inputs_needed(tree.line.cut_text(" (").0.trim())]
  own + tree.children.flat_map(child => shortages(child))
}

test "however it was saved, a plan is shown whole, or listed at its first step that lacks an input" (
  seed: Int,
) {
  var rng = random.new(seed), lines = List<Text>()
  var shown = List<List<Text>>(), skipped = List<Text>()
  for entry in draw_file(edit rng) {
    var step_lines = List<Int>()
    for at, line in entry.lines {
      if at == entry.first_step() or line.contains("->  ") {
        step_lines.push(lines.size + entry.before.size + at + 1)
      }
    }

    match shortages(entry.tree).find(true) {
      some(step) => skipped.push("plan:{step_lines[step]}: {lacks_input}")
      none => shown.push(entry.outline())
    }

    lines.append(entry.all_lines())
  }

  contents = contents_of(lines.join("\n"))
  expect listed(contents) == skipped
  expect contents.plans.map(found => outline(found.plan)) == shown
}
