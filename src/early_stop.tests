import ./shorthand { verdicts }

test "a step that a Limit cut short isn't blamed" {
  text = "Limit | 10 10\n  ->  Unique | 5000 10\n    ->  Index Scan using i on a | 9000 12"
  expect verdicts(text) == [:close, :stopped_early, :stopped_early]
}

test "a step that ran out before the Limit was reached is blamed" {
  expect verdicts("Limit | 10 3\n  ->  Seq Scan on a | 9000 3") == [:close, :source]
}

test "a Limit whose count was a parameter may have been reached, whatever it expected" {
  scan = "\n  ->  Index Scan using i on a | {each(9000, 8996, 9004)} 20"
  expect verdicts("Limit | 900 20{scan}") == [:inherited, :stopped_early]
  expect verdicts("Limit | 901 20{scan}") == [:inherited, :source]
  expect verdicts("Limit | 900 0\n  ->  Index Scan using i on a | 9000 0") == [:inherited, :source]
}

test "too many rows are wrong even under a Limit" {
  expect verdicts("Limit | 2 100\n  ->  Seq Scan on a | 2 100") == [:inherited, :source]
}

test "a sort reads all of its input, whatever stops it" {
  text = "Limit | 10 10\n  ->  Sort | 9000 10\n    ->  Seq Scan on a | 9000 40"
  expect verdicts(text) == [:close, :stopped_early, :source]
}

test "a CTE is cut short only if all of its scans are" {
  text = """
    Append | 10 10
      CTE c
        ->  Seq Scan on a | 9000 5
      ->  Limit | 5 5
            ->  CTE Scan on c | 9000 5
    """
  expect verdicts(text)[1] == :stopped_early
  expect verdicts("{text}\n  ->  CTE Scan on c | 9000 5")[1] == :source
  expect verdicts("{text}\n  ->  CTE Scan on c | 9000 never")[1] == :stopped_early
}

test "a CTE that changes a table runs to its end, however little of it is read" {
  text = """
    Limit | 10 10
      CTE changed
        ->  {each("Insert", "Update", "Delete", "Merge")} on a | 50000 20
              ->  Seq Scan on a | 50000 20
      ->  CTE Scan on changed | 50000 10
    """
  expect verdicts(text) == [:close, :unknown, :source, :stopped_early]
}

test "a nested loop may stop at its first match" {
  join = each(
    "Nested Loop Semi Join | 50 50",
    "Nested Loop Anti Join | 50 50",
    "Nested Loop | 50 50\n  Inner Unique: true",
    "Nested Loop | 50 50\n  Join Filter: (a.id = b.id)",
  )
  inputs = "\n  ->  Seq Scan on a | 50 50\n  ->  Seq Scan on b | 400 1 1 50"
  expect verdicts("{join}{inputs}") == [:close, :close, :stopped_early]
  expect verdicts("Nested Loop | 50 50{inputs}") == [:close, :close, :source]
  expect verdicts("Nested Loop | 50 20\n  Join Filter: (a.x < b.x){inputs}")[2] == :source
}

test "a join filter only shows a stop if nine outer rows in ten were kept, and none twice" {
  rest =
    "\n  Join Filter: (a.x = b.x)\n  ->  Seq Scan on a | 50 50\n  ->  Seq Scan on b | 400 40 1 50"
  expect verdicts("Nested Loop | 50 {each(45, 49)}{rest}")[2] == :stopped_early
  expect verdicts("Nested Loop | 50 {each(44, 51)}{rest}")[2] == :source
}

test "a merge join may stop either side, unless it has to keep that side's rows" {
  inputs = " | 5 5\n  ->  Index Scan using i on a | 900 5\n  ->  Index Scan using j on b | 900 5"
  expect verdicts("Merge Join{inputs}") == [:close, :stopped_early, :stopped_early]
  expect verdicts("Merge Left Join{inputs}") == [:close, :source, :stopped_early]
  expect verdicts("Merge Right Join{inputs}") == [:close, :stopped_early, :source]
  expect verdicts("Merge Full Join{inputs}") == [:close, :source, :source]
}

test "a hash join gives up on its outer side if its table is empty" {
  text = """
    Hash Join | 5000 0
      ->  Seq Scan on a | 90000 1
      ->  Hash | 50 0
            ->  Seq Scan on b | 50 0
    """
  expect verdicts(text) == [:inherited, :stopped_early, :inherited, :source]
}

test "a hash join that never built its table didn't stop its outer side, in any of its loops" {
  text = """
    Hash Join | 50 0 1 3
      ->  Parallel Seq Scan on a | 50 0 1 3
      ->  Hash | 50 never
            ->  Seq Scan on b | 50 never
    """
  expect verdicts(text) == [:inherited, :source, :unknown, :unknown]
}

test "a hash table is built whole, whatever stops its join" {
  text = """
    Limit | 10 500
      ->  Hash Anti Join | 10 500
            ->  Seq Scan on a | 5000 500
            ->  Hash | 4990 5
                  ->  Seq Scan on b | 4990 5
    """
  expect verdicts(text) == [:inherited, :inherited, :stopped_early, :inherited, :source]
}

test "a right anti hash join searches all of its outer side before it returns a row" {
  text = """
    Limit | 10 500
      ->  Hash Right Anti Join | 10 500
            ->  Seq Scan on b | 4990 5
            ->  Hash | 5000 5000
                  ->  Seq Scan on a | 5000 5000
    """
  expect verdicts(text) == [:inherited, :inherited, :source, :close, :close]
}

test "a looped step with no rows is still blamed where nothing could have stopped it" {
  expect verdicts("Limit | 5 0 1 9\n  ->  Sort | 900 0 1 9\n    ->  Seq Scan on a | 900 0 1 9")
    == [:close, :stopped_early, :source]
  expect verdicts("Result | 1 1 1 9\n  InitPlan 1\n    ->  Seq Scan on b | 900 2 1 9")[1] == :source
}

test "a step that ran once was read to its end if any loop above it ran out" {
  stored = "\n  ->  Materialize | 9000 4 1 50\n    ->  Seq Scan on a | 9000 4"
  expect verdicts("Limit | 5 4 1 50{stored}") == [:close, :stopped_early, :source]
  expect verdicts("Limit | 4 4 1 50{stored}") == [:close, :stopped_early, :stopped_early]

  searched = """
    Nested Loop Semi Join | 5 5
      CTE c
        ->  Seq Scan on a | 9000 5
      ->  Seq Scan on b | 50 50
      ->  CTE Scan on c | 45 0 1 50
    """
  expect verdicts(searched) == [:close, :source, :close, :stopped_early]
}

test "a subplan may stop at a match, unless it's hashed or found nothing" {
  text = "Seq Scan on a | 5 5\n  Filter: (SubPlan 1)\n  SubPlan 1\n    ->  Seq Scan on b | 900 1"
  expect verdicts(text)[1] == :stopped_early
  expect verdicts(text.replace("(SubPlan", "(hashed SubPlan"))[1] == :source
  expect verdicts(text.replace("900 1", "900 0"))[1] == :source
  expect verdicts("Result | 1 1\n  InitPlan 1\n    ->  Seq Scan on b | 900 1")[1] == :stopped_early
}

test "a window function's run condition stops its input" {
  text = "WindowAgg | 5 5\n  Run Condition: (rank() <= 5)\n  ->  Index Scan using i on a | 900 6"
  expect verdicts(text) == [:close, :stopped_early]
}

// Where a step is only asked for its first few rows.
type Place = limit | semi_join | anti_join | unique_join | merge_join | sub_plan | init_plan

// The lines above a step in that place. `limit` is a Limit's expected and actual rows.
fn lines_above(place: Place, loops: Int, limit: Str) -> Text {
  outer = "  ->  Seq Scan on a | {loops} {loops}"
  match place {
    :limit => "Limit | {limit} 1 {loops}"
    :semi_join => "Nested Loop Semi Join | 1 1\n{outer}"
    :anti_join => "Nested Loop Anti Join | 1 1\n{outer}"
    :unique_join => "Nested Loop | 1 1\n  Inner Unique: true\n{outer}"
    :merge_join => "Merge Join | 1 1 1 {loops}\n  ->  Seq Scan on a | 1 1 1 {loops}"
    :sub_plan => "Seq Scan on a | 1 1\n  Filter: (SubPlan 1)\n  SubPlan 1"
    :init_plan => "Result | 1 1 1 {loops}\n  InitPlan 1"
  }
}

// Some loops have `size` rows to give, and the others have none.
data Loops { full: Count, bare: u8, size: Count }
type Count = Int where 1 <= it <= 2000

fn Loops.count(self) -> Int { @full + Int(@bare) * 100 }

// What a report prints if `rows` come from each full loop. PostgreSQL 18 added the decimals.
fn Loops.average(self, rows: Int, decimals: Size) -> Text {
  (F64(@full * rows) / F64(@count())).to_fixed(decimals)
}

test "a right estimate is never blamed, however many loops were stopped" (loops: Loops, depth: u8) {
  (place, decimals) = (each(Place.all), each(0, 2))
  wanted = if place is :limit { 5 } else { 1 }

  // The planner expects the true average, and the report shows only the rows that were asked for.
  expected = loops.average(loops.size, 0)
  shown = loops.average(min(loops.size, wanted), decimals)
  margin = if place is :sub_plan | :init_plan { 4 } else { 2 }
  var text = lines_above(place, loops.count(), "{wanted} {shown}")
  for level in 0..=Int(depth % 3) {
    text.add("\n{" ".repeat(margin + 6 * level)}->  Unique | {expected} {shown} 1 {loops.count()}")
  }

  expect not verdicts(text).has(:source)
}

test "a right estimate is never blamed if a hash table was sometimes empty" (loops: Loops) {
  // The join reads all of its outer side if the table has its one row, and otherwise one row of it.
  (count, decimals) = (loops.count(), each(0, 2))
  read = F64(loops.full * loops.size + count - loops.full) / F64(count)
  table_rows = "1 {loops.average(1, decimals)} 1 {count}"
  text = """
    Hash Join | {table_rows}
      ->  Seq Scan on a | {loops.size} {read.to_fixed(decimals)} 1 {count}
      ->  Hash | {table_rows}
            ->  Seq Scan on b | {table_rows}
    """
  expect not verdicts(text).has(:source)
}

// The table has `size` rows. A match is at row `found_at`, and other outer rows read them all.
data Lookups { matched: Count, unmatched: u8, size: Count, found_at: u8, filtered: u16 }

test "a right estimate is never blamed for stopping at a unique match" (lookups: Lookups) {
  Lookups { matched, size, .. } = lookups
  outer = matched + lookups.unmatched
  read = matched * min(Int(lookups.found_at) + 1, size) + lookups.unmatched * size
  average = (F64(read) / F64(outer)).to_fixed(each(0, 2))

  // A left join keeps every outer row, until a Filter takes some away.
  left = max(outer - lookups.filtered, 0)
  join = each(
    "Nested Loop | {matched} {matched}",
    "Nested Loop Left Join | {outer} {outer}",
    "Nested Loop Left Join | {left} {left}\n  Filter: (b.x IS NULL)",
  )
  text = """
    {join}
      Join Filter: (a.id = b.id)
      ->  Seq Scan on a | {outer} {outer}
      ->  Seq Scan on b | {size} {average} 1 {outer}
    """
  expect not verdicts(text).has(:source)
}
