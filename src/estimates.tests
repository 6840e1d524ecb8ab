import ./drawn { Tree }
import ./shorthand { estimates_of, plan_of, verdicts }

fn sources_of(text: Str) -> List<Size> { sources(plan_of(text), estimates_of(text)) }

test "an error is traced past the steps that inherit it, and a loop's inner side isn't blamed" {
  text = """
    Sort | 20 40000
      ->  Nested Loop | 20 40000
            ->  Seq Scan on a | 10 20000
            ->  Index Scan using i on b | 2 2 0.01 20000
    """
  expect verdicts(text) == [:inherited, :inherited, :source, :close]
  expect root_cause(estimates_of(text), 0) == 2
}

test "sources are listed deepest first, and then worst first" {
  text = """
    Hash Join | 1 9000000000
      ->  Seq Scan on a | 1 20
      ->  Seq Scan on b | 5000 1
      ->  Hash | 1 10
            ->  Seq Scan on c | 1 10
    """
  expect sources_of(text) == [4, 2, 1, 0]
}

test "an error that built up from smaller ones has no source" {
  text = "Hash Join | 10 250\n  ->  Seq Scan on a | 10 40\n  ->  Seq Scan on b | 10 60"
  expect verdicts(text) == [:inherited, :close, :close] and root_cause(estimates_of(text), 0) == 2
}

test "an error that an aggregate absorbs doesn't excuse the join above it" {
  text = """
    Nested Loop | 1 500
      ->  Aggregate | 1 1
            ->  Seq Scan on a | 1 1000
      ->  Seq Scan on b | 500 500
    """
  expect sources_of(text) == [2, 0]
}

test "a subplan's error doesn't excuse the step that runs it" {
  expect sources_of("Seq Scan on a | 1 100\n  SubPlan 1\n    ->  Seq Scan on b | 1 100") == [1, 0]
}

test "a CTE Scan inherits from its CTE" {
  text = """
    Hash Join | 10 9000
      CTE c
        ->  Seq Scan on a | 10 9000
      ->  Hash | 10 9000
            ->  CTE Scan on c | 10 9000
    """
  expect sources_of(text) == [1] and root_cause(estimates_of(text), 0) == 1
}

test "a WorkTable Scan inherits from the start of its recursion" {
  text = """
    Recursive Union | 101 90000
      ->  Seq Scan on a | 1 900
      ->  Hash Join | 10 9000 1 10
            ->  WorkTable Scan on tree | 10 9000 1 10
    """
  expect sources_of(text) == [1]
}

test "steps that always report no rows aren't judged, and errors pass through them" {
  text = """
    Update on a | 50 0
      ->  Bitmap Heap Scan on a | 50 5000
            ->  BitmapAnd | 50 0
                  ->  Bitmap Index Scan on i | 100 10000
                  ->  Bitmap Index Scan on j | 90000 90000
    """
  expect verdicts(text) == [:unknown, :inherited, :unknown, :source, :close]
}

test "a merge join that rereads a sort is blamed, and the sort isn't" {
  text = """
    Merge Join | 1000 80000
      ->  Index Scan using i on a | 1000 1000
      ->  Sort | 1000 80000
            ->  Seq Scan on b | 1000 1000
    """
  expect sources_of(text) == [0]
}

test "a step that never ran isn't blamed, and nor is the Append that skipped it" {
  text = "Append | 9010 10\n  ->  Seq Scan on a | 9000 never\n  ->  Seq Scan on b | 10 10"
  expect verdicts(text) == [:inherited, :unknown, :close] and root_cause(estimates_of(text), 0) == 0
}

test "a step that isn't a join is only excused if all of its inputs are empty" {
  union = "Recursive Union | 900 0\n  ->  Seq Scan on a | 1 0\n  ->  WorkTable Scan on t | 10 0"
  expect verdicts(union) == [:inherited, :close, :inherited]
    and root_cause(estimates_of(union), 0) == 1
  expect sources_of("SetOp Except | 900 5\n  ->  Result | 5 5\n  ->  Result | 1 0") == [0]
  expect sources_of("Result | 900 0\n  ->  Seq Scan on a | 900 never") == [0]
}

test "an average of less than one row is empty, and one row isn't" {
  grouped = "Unique | 500 0.99 1 100\n  ->  Seq Scan on a | 5 0.99 1 100"
  expect sources_of(grouped) == [] and sources_of(grouped.replace("0.99", "1")) == [0]
}

test "a CTE Scan of an empty CTE inherits, and an empty subplan excuses nothing" {
  expect sources_of("CTE Scan on c | 900 0\n  CTE c\n    ->  Seq Scan on a | 1 0") == []
  expect sources_of("Seq Scan on a | 900 0\n  InitPlan 1\n    ->  Seq Scan on b | 1 0") == [0]
}

test "an outer join's empty side doesn't excuse too many rows, or hide its other side's error" {
  empty = "\n  ->  Hash | 1 0\n        ->  Seq Scan on b | 1 0"
  expect sources_of("Hash Left Join | 5 500\n  ->  Seq Scan on a | 500 500{empty}") == [0]

  short = estimates_of("Hash Left Join | 5000 10\n  ->  Seq Scan on a | 5000 10{empty}")
  expect root_cause(short, 0) == 1
  expect root_cause(estimates_of("Hash Left Join | 5000 10\n  ->  Seq Scan on a | 11 10{empty}"), 0)
    == 3
}

test "of two empty sides, the one that wasn't only stopped is named" {
  text = """
    Hash Join | 5000 0 1 9
      ->  Seq Scan on a | 90000 0 1 9
      ->  Hash | 50 0 1 9
            ->  Seq Scan on b | 50 0 1 9
    """
  expect root_cause(estimates_of(text), 0) == 3
}

test "a stopped side that shows no rows doesn't hide the source on the other side" {
  text = """
    Nested Loop Semi Join | 5000 150
      ->  Seq Scan on a | 5000 400
      ->  Index Scan using i on b | 200 0 1 400
    """
  expect verdicts(text) == [:inherited, :source, :stopped_early]
  expect root_cause(estimates_of(text), 0) == 1
}

test "a shortfall is followed past an empty step that only inherits it" {
  text = """
    Nested Loop | 900000 0
      ->  Merge Join | 500 0
            ->  Index Scan using i on a | 5 5
            ->  Sort | 5000 2
                  ->  Seq Scan on b | 5000 2
      ->  Index Scan using j on c | 1800 never
    """
  expect sources_of(text) == [4] and root_cause(estimates_of(text), 0) == 4
}

test "an anti join is only excused by a searched side that's ten times out the other way" {
  right = "\n  ->  Seq Scan on a | 5000 5000"
  expect sources_of("Hash Anti Join | 5000 5{right}\n  ->  Seq Scan on b | 500 4999") == [0]
  expect sources_of("Hash Anti Join | 5000 5\n  ->  Seq Scan on b | 500 5000{right}") == [1, 0]
  expect sources_of("Hash Right Anti Join | 5000 5{right}\n  ->  Seq Scan on b | 5 500") == [2, 0]
  expect sources_of("Hash Join | 5000 5{right}\n  ->  Seq Scan on b | 500 5000") == [2, 0]
}

test "an anti join still inherits from the side whose rows it keeps" {
  text = "Merge Anti Join | 5 5000\n  ->  Seq Scan on a | 9 9000\n  ->  Seq Scan on b | 40 40"
  expect sources_of(text) == [1] and root_cause(estimates_of(text), 0) == 1

  // With nothing to keep, it doesn't matter how much it had to search.
  empty = "Hash Right Anti Join | 50 0\n  ->  Seq Scan on b | 5 900\n  ->  Seq Scan on a | 60 0"
  expect root_cause(estimates_of(empty), 0) == 2
}

test "an anti join's searched side is followed to where its own error began" {
  text = """
    Hash Anti Join | 10 5000
      ->  Seq Scan on a | 5000 5000
      ->  Hash | 4990 0
            ->  Nested Loop | 4990 0
                  ->  Index Scan using i on b | 1 0
                  ->  Index Scan using j on c | 4990 never
    """
  expect sources_of(text) == [] and root_cause(estimates_of(text), 0) == 4
}

test "one wrong scan is the only source, however many joins pass its error up" (sizes: List<u8>) {
  (expected, actual) = each((5, 5000), (5000, 5))

  // Each join keeps a different multiple of its outer side, as the planner expected.
  var text = ""
  for depth, size in sizes {
    multiple = Int(size) + 1
    text.add("Hash Join | {expected * multiple} {actual * multiple}\n{" ".repeat(depth + 1)}->  ")
  }

  text.add("Seq Scan on a | {expected} {actual}")
  expect sources_of(text) == [sizes.size] and root_cause(estimates_of(text), 0) == sizes.size
}

type Count = Int where 1 <= it <= 1_000_000

// A step that returns nothing if it's given nothing. A join also has a side that returned rows.
data Starved { kind: u8, expected: Count, other_expected: Count, other_actual: Count }

fn Starved.above(self, empty: Tree) -> Tree {
  other = Tree { line: "Seq Scan on other | {@other_expected} {@other_actual}" }
  (operation, inputs): (Str, List<Tree>) = match @kind % 10 {
    0 => (
      "Nested Loop",
      [empty, Tree { line: "Index Scan using i on other | {@other_expected} never" }],
    )
    1 => ("Hash Join", [empty, other.under("Hash | {@other_expected} {@other_actual}")])
    2 => ("Hash Join", [other, empty.under("Hash | {@expected} 0")])
    3 => ("Merge Join", [other.under("Sort | {@other_expected} 1"), empty])
    4 => ("Merge Anti Join", [empty, other])
    5 => ("Sort", [empty])
    6 => ("HashAggregate", [empty])
    7 => ("ProjectSet", [empty])
    8 => ("Limit", [empty])
    else => ("Subquery Scan on s", [empty])
  }

  Tree { line: "{operation} | {@expected} 0", children: inputs }
}

test "only the scan that found nothing can be blamed for it" (expected: Count, above: [Starved]) {
  var tree = Tree { line: "Seq Scan on empty | {expected} 0" }
  for starved in above.first_items(8) { tree = starved.above(tree) }

  text = tree.text()
  (nodes, judged) = (plan_of(text).nodes, estimates_of(text))
  scan = nodes.find_where(node => node.step.target == "empty") else panic("it's in the plan")
  expect (judged[scan].verdict is :source) == (expected >= 10)

  var at = scan
  while nodes[at].parent is some(parent) {
    at = parent
    if blame.is_bad(judged[at].miss) {
      expect judged[at].verdict is :inherited and root_cause(judged, at) == scan
    }
  }
}

// A number of rows, of any order of magnitude.
data Scale { digit: u8, zeros: u8 }

fn Scale.rows(self) -> Int { (Int(@digit % 9) + 1) * 10.pow(Int(@zeros % 5)) }

// The join keeps the customers who aren't in sends, and the planner knows that each send is to a
// different customer. So its estimate for the join is only wrong because of the one for sends.
test "a wrong count of what an anti join takes away isn't blamed on the join" (
  few: Scale,
  times: Scale,
  spare: Scale,
) {
  many = few.rows() * times.rows() * 10
  (expected, actual) = each((few.rows(), many), (many, few.rows()))
  total = many + spare.rows()

  customers = Tree { line: "Seq Scan on customers | {total} {total}" }
  sends = Tree { line: "Seq Scan on sends | {expected} {actual}" }
  sorted_sends = sends.under("Sort | {expected} {actual}")
  stored_sends = sends.under("Sort | {expected} 1").under("Materialize | {expected} 1")
  (operation, sides): (Str, List<Tree>) = each(
    ("Hash Anti Join", [customers, sends.under("Hash | {expected} {actual}")]),
    ("Hash Right Anti Join", [sends, customers.under("Hash | {total} {total}")]),
    ("Merge Right Anti Join", [sends, customers]),
    ("Merge Anti Join", [customers, sorted_sends]),
    ("Merge Anti Join", [customers, stored_sends]),
    ("Merge Right Anti Join", [sorted_sends, customers]),
    ("Merge Anti Join", [customers, sends]),
  )
  text = Tree { line: "{operation} | {total - expected} {total - actual}", children: sides }.text()

  // A merge ends when the customers do, so too few sends may only have been stopped, unless they
  // were sorted first.
  judged = estimates_of(text)
  scan =
    plan_of(text).nodes.find_where(node => node.step.target == "sends") else panic("it's there")
  if operation.starts_with("Merge") and actual < expected and not text.contains("Sort") {
    expect judged[scan].verdict is :stopped_early
    expect (judged[0].verdict is :source) == blame.is_bad(judged[0].miss)
  } else {
    expect sources_of(text) == [scan]
    if blame.is_bad(judged[0].miss) { expect root_cause(judged, 0) == scan }
  }
}
