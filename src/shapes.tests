import ./shorthand { plan_of }

fn groups_of(texts: [Str]) -> List<Group> {
  ranked(List.filled_by(texts.size, at => Member.new(at, plan_of(texts[at]))))
}

fn positions(texts: [Str]) -> List<List<Size>> {
  groups_of(texts).map(group => group.members.map(member => member.position))
}

const join = """
  Nested Loop | 1 1
    ->  Seq Scan on a | 1 1
          Filter: (x = 1)
    ->  Index Scan using i on b | 1 1
  """

test "numbers, conditions and aliases don't change a shape" {
  (before, after) = each(("| 1 1", "| 7 90 1"), ("x = 1", "y > 2"), ("on a", "on a other"))
  expect positions([join, join.replace(before, after)]) == [[0, 1]]
}

test "the alias of a subquery or of a VALUES list doesn't change a shape" {
  scan = each("Subquery Scan", "Values Scan")
  expect positions(["{scan} on a | 1 1", "{scan} on b | 1 1"]) == [[0, 1]]
}

test "operations, tables, indexes and nesting do" {
  (before, after) = each(
    ("Nested Loop", "Merge Join"),
    ("on a", "on c"),
    ("using i", "using j"),
    ("  ->  Index", "        ->  Index"),
    ("  ->  Index", "  SubPlan 1\n    ->  Index"),
  )
  expect positions([join, join.replace(before, after)]) == [[0], [1]]
}

test "many quick plans outrank one slow plan, and each group's slowest is first" {
  texts = ["Seq Scan on a | 1 1 50", "Result | 1 1 20", "Result | 1 1 25", "Result | 1 1 20"]
  expect positions(texts) == [[2, 1, 3], [0]]
  expect groups_of(texts).map(group => group.total_time) == [65_000, 50_000]
}

test "the query's own time counts, and a plan that wasn't run comes last" {
  not_run = "Sort  (cost=0.00..1.00 rows=1 width=4)"
  expect positions([not_run, "Limit | 1 1 5", "Result | 1 1 1\nExecution Time: 9.000 ms"])
    == [[2], [1], [0]]
}

test "no plans make no groups" { expect ranked([]).is_empty() }
