import ./estimates { Verdict }
import ./sharing
import ./shorthand { plan_of }

fn verdicts(text: Str) -> List<Verdict> {
  found = plan_of(text)
  estimates.of(found, sharing.users(found)).map(estimate => estimate.verdict)
}

test "a step that a Limit cut short isn't blamed" {
  text = "Limit | 10 10\n  ->  Unique | 5000 10\n    ->  Index Scan using i on a | 9000 12"
  expect verdicts(text) == [:close, :stopped_early, :stopped_early]
}

test "a step that ran out before the Limit was reached is blamed" {
  expect verdicts("Limit | 10 3\n  ->  Seq Scan on a | 9000 3") == [:close, :source]
}

test "too many rows are wrong even under a Limit" {
  expect verdicts("Limit | 2 100\n  ->  Seq Scan on a | 2 100") == [:inherited, :source]
}

test "a sort reads all of its input, whatever stops it" {
  text = "Limit | 10 10\n  ->  Sort | 9000 10\n    ->  Seq Scan on a | 9000 40"
  expect verdicts(text) == [:close, :stopped_early, :source]
}

test "a CTE is cut short only if all of its scans are" {
  text = """
    Append | 10 10
      CTE c
        ->  Seq Scan on a | 9000 5
      ->  Limit | 5 5
            ->  CTE Scan on c | 9000 5
    """
  expect verdicts(text)[1] == :stopped_early
  expect verdicts("{text}\n  ->  CTE Scan on c | 9000 5")[1] == :source
}

test "a nested loop may stop at its first match" {
  join = each(
    "Nested Loop Semi Join | 50 50",
    "Nested Loop Anti Join | 50 50",
    "Nested Loop | 50 50\n  Inner Unique: true",
    "Nested Loop | 50 50\n  Join Filter: (a.id = b.id)",
  )
  inputs = "\n  ->  Seq Scan on a | 50 50\n  ->  Seq Scan on b | 400 1 1 50"
  expect verdicts("{join}{inputs}") == [:close, :close, :stopped_early]
  expect verdicts("Nested Loop | 50 50{inputs}") == [:close, :close, :source]
}

test "a merge join may stop either side, unless it has to keep that side's rows" {
  inputs = " | 5 5\n  ->  Index Scan using i on a | 900 5\n  ->  Index Scan using j on b | 900 5"
  expect verdicts("Merge Join{inputs}") == [:close, :stopped_early, :stopped_early]
  expect verdicts("Merge Left Join{inputs}") == [:close, :source, :stopped_early]
  expect verdicts("Merge Right Join{inputs}") == [:close, :stopped_early, :source]
  expect verdicts("Merge Full Join{inputs}") == [:close, :source, :source]
}

test "a hash join gives up on its outer side if its table is empty" {
  text = """
    Hash Join | 5000 0
      ->  Seq Scan on a | 90000 1
      ->  Hash | 50 0
            ->  Seq Scan on b | 50 0
    """
  expect verdicts(text) == [:inherited, :stopped_early, :inherited, :source]
}

test "a subplan may stop at a match, unless it's hashed or found nothing" {
  text = "Seq Scan on a | 5 5\n  Filter: (SubPlan 1)\n  SubPlan 1\n    ->  Seq Scan on b | 900 1"
  expect verdicts(text)[1] == :stopped_early
  expect verdicts(text.replace("(SubPlan", "(hashed SubPlan"))[1] == :source
  expect verdicts(text.replace("900 1", "900 0"))[1] == :source
  expect verdicts("Result | 1 1\n  InitPlan 1\n    ->  Seq Scan on b | 900 1")[1] == :stopped_early
}

test "a window function's run condition stops its input" {
  text = "WindowAgg | 5 5\n  Run Condition: (rank() <= 5)\n  ->  Index Scan using i on a | 900 6"
  expect verdicts(text) == [:close, :stopped_early]
}
