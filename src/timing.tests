import ./analysis { Analysis }
import ./driver { down, selection_of }
import ./sharing
import ./shorthand { plan_of }

fn timings_of(found: Plan) -> List<Timing> { of(found, sharing.users(found)) }

fn own_times(text: Str) -> List<Micros> { timings_of(plan_of(text)).map(timing => timing.own()) }

test "a step's own time leaves out every loop of its inputs and subplans" {
  text = """
    Nested Loop | 1 1 100
      ->  Seq Scan on a | 1 1 10
      ->  Index Scan using i on b | 1 1 0.5 160
            SubPlan 1
              ->  Result | 1 1 0.1 320
      ->  Result | 1 never
    """
  expect own_times(text) == [10_000, 10_000, 48_000, 32_000, 0]
}

test "a Gather waits for its processes side by side" {
  text = """
    Gather | 1 1 110
      ->  Partial Aggregate | 1 1 100 3
            ->  Parallel Seq Scan on a | 1 1 80 3
    """
  expect own_times(text) == [10_000, 60_000, 240_000]
  expect own_times("Gather Merge | 1 1 110 2\n  ->  Sort | 1 1 100 6") == [20_000, 600_000]
}

test "a CTE's time comes off the scan that ran it, and only once" {
  text = """
    Hash Join | 1 1 130
      CTE totals
        ->  Seq Scan on a | 1 1 100
      ->  CTE Scan on totals t1 | 1 1 5
      ->  Hash | 1 1 115
            ->  CTE Scan on totals t2 | 1 1 110
    """
  expect own_times(text) == [10_000, 100_000, 5000, 5000, 10_000]
}

test "scans that each ran part of a CTE share its time" {
  text = """
    Nested Loop | 1 1 120
      CTE My Totals
        ->  Seq Scan on a | 1 1 100
      ->  CTE Scan on "My Totals" t1 | 1 1 60
      ->  CTE Scan on "My Totals" t2 | 1 1 50
    """
  expect own_times(text) == [10_000, 100_000, 0, 10_000]
  expect own_times(text.replace("1 1 50", "1 1 30")) == [30_000, 100_000, 0, -10_000]
}

test "a CTE is hidden by an inner one of the same name" {
  text = """
    CTE Scan on c | 1 1 100
      CTE c
        ->  CTE Scan on c c_1 | 1 1 70
              CTE c
                ->  Result | 1 1 30
    """
  expect own_times(text) == [30_000, 40_000, 30_000]
}

test "a CTE that changes a table and isn't read runs outside the other steps" {
  expect own_times("Result | 1 1 1\n  CTE gone\n    ->  Delete on a | 0 0 50") == [1000, 50_000]
}

test "an InitPlan's time comes off the first step that needs its value" {
  (heading, value) = each(("1 (returns $0)", "$0"), ("1", "(InitPlan 1).col1"))
  text = """
    Limit | 1 1 301
      InitPlan {heading}
        ->  Result | 1 1 50
      ->  Bitmap Heap Scan on a | 1 1 300
            Recheck Cond: (x > {value})
            ->  Bitmap Index Scan on i | 1 1 60
                  Index Cond: (x > {value})
    """
  expect own_times(text) == [1000, 50_000, 240_000, 10_000]
}

test "a step doesn't use an InitPlan just because it quotes something like its value" {
  text = """
    Nested Loop | 1 1 421
      InitPlan 1 (returns $0)
        ->  Aggregate | 1 1 100
      ->  Seq Scan on a | 1 1 300
            Filter: (price > '$0.00'::money)
      ->  Seq Scan on b | 1 1 120
            Filter: (x > $0)
    """
  expect own_times(text) == [1000, 100_000, 300_000, 20_000]
}

test "an InitPlan may have a name in place of a number" {
  text = """
    Limit | 1 1 121
      InitPlan expr_1
        ->  Aggregate | 1 1 100
      ->  Seq Scan on a | 1 1 120
            Filter: (x > (InitPlan expr_1).col1)
    """
  expect own_times(text) == [1000, 100_000, 20_000]
}

test "an InitPlan that no step mentions comes off the step that it's under" {
  text = """
    Result | 1 1 120
      InitPlan 1 (returns $1)
        ->  Result | 1 1 50
      ->  Seq Scan on a | 1 1 60
            Filter: (x > $10)
    """
  expect own_times(text) == [10_000, 50_000, 60_000]
}

test "an InitPlan that's only used in a column comes off the step that worked that column out" {
  // As for SELECT x / (SELECT sum(x) FROM a) FROM a ORDER BY 1.
  sort_time = each(5, 500)
  text = """
    Sort | 1 1 {115 + sort_time}
      Sort Key: {each("a.y", "((a.x / $0))")}
      InitPlan 1 (returns $0)
        ->  Aggregate | 1 1 100
      ->  Seq Scan on a | 1 1 115
    """
  expect own_times(text) == [1000 * sort_time, 100_000, 15_000]
}

test "an InitPlan that no one step took long enough for is flagged, and not spread around" {
  text = """
    Limit | 1 1 150
      InitPlan 1
        ->  Result | 1 1 100
      ->  Gather | 1 1 149
            ->  Parallel Seq Scan on a | 1 1 80 3
    """
  expect own_times(text) == [-99_000, 100_000, 69_000, 240_000]
}

test "a Gather runs an InitPlan for its workers" {
  text = """
    Limit | 1 1 156
      InitPlan 1
        ->  Result | 1 1 50
      ->  Gather | 1 1 155
            ->  Parallel Seq Scan on a | 1 1 100 3
                  Filter: (x > (InitPlan 1).col1)
    """
  expect own_times(text) == [1000, 50_000, 5000, 300_000]
}

test "a Gather doesn't run an InitPlan that only another of its InitPlans needs" {
  text = """
    Gather | 1 1 175
      InitPlan 1 (returns $0)
        ->  Result | 1 1 50
      InitPlan 2 (returns $1)
        ->  Seq Scan on b | 1 1 70
              Filter: (y > $0)
      ->  Parallel Seq Scan on a | 1 1 100 3
            Filter: (x > $1)
    """
  expect own_times(text) == [5000, 50_000, 20_000, 300_000]
}

// A report prints a SubPlan once, with the loops of all the steps that ran it.
const partitions = """
  Append | 1 1 346
    ->  Seq Scan on p1 | 1 500 115
          Filter: (SubPlan 1)
          SubPlan 1
            ->  Result | 1 1 0.1 3000
    ->  Seq Scan on p2 | 1 1000 230
          Filter: (SubPlan 1)
  """

test "a SubPlan that each partition ran comes off them all, as a filter or as a column" {
  text = partitions.replace("Filter: (SubPlan 1)", each("Filter: (SubPlan 1)", "Filter: (x > 1)"))
  expect own_times(text) == [1000, 15_000, 300_000, 30_000]
}

test "a SubPlan doesn't come off a partition that never ran" {
  text = partitions.replace("500 115", "never").replace("1000 230", "1000 345")
  expect own_times(text) == [1000, 0, 300_000, 45_000]
}

test "a SubPlan isn't shared with another branch if its own step can account for its loops" {
  owner = each(
    "Seq Scan on a | 1 3000 310",
    "Aggregate | 1 1 310",
    "Seq Scan on a | 1 1 310\n        Filter: (SubPlan 1)",
  )
  text = """
    Append | 1 1 541
      ->  {owner}
            SubPlan 1
              ->  Result | 1 1 0.1 3000
      ->  Seq Scan on b | 1 1000 230
            Filter: (note = 'SubPlan 1'::text)
    """
  expect own_times(text) == [1000, 10_000, 300_000, 230_000]
}

test "the inputs of an extension's Append don't share a SubPlan that none of them mentions" {
  text = """
    Custom Scan (ChunkAppend) on events | 3000 3000 0.010..346
      ->  Seq Scan on chunk_1 | 1000 1000 0.010..115
            SubPlan 1
              ->  Result | 1 1 0.010..0.100 3000
      ->  Seq Scan on chunk_2 | 2000 2000 0.010..230
    Execution Time: 347.000 ms
    """
  expect own_times(text) == [1000, -185_000, 300_000, 230_000]
  expect selection_of(text, "\r{down}").contains("chunk_1 -185.000 !")

  plain = text.replace("Custom Scan (ChunkAppend) on events", "Append")
  expect own_times(plain) == [1000, 15_000, 300_000, 30_000]
  expect not selection_of(plain, "").contains("!")
}

test "a SubPlan that took longer than all of its users is flagged" {
  expect own_times(partitions.replace("3000", "3500")) == [1000, 0, 350_000, -5000]
}

test "a SubPlan in a hash join's key is run by the Hash and by the join" {
  text = """
    Hash Join | 1 1 230
      Hash Cond: (a.x = (SubPlan 1))
      ->  Seq Scan on a | 1 1 5
      ->  Hash | 1 1 115
            ->  Seq Scan on b | 1 1 5
            SubPlan 1
              ->  Result | 1 1 0.1 2000
    """
  expect own_times(text) == [10_000, 5000, 10_000, 5000, 200_000]
}

test "timings that don't add up are flagged, and nothing is adjusted" {
  found = plan_of("Limit | 1 1 9\n  ->  Sort | 1 1 5\n    ->  Seq Scan on a | 1 1 7")
  timings = timings_of(found)
  expect timings.map(timing => timing.total) == [9000, 5000, 7000]
  expect timings.map(timing => timing.own()) == [4000, -2000, 7000]
  expect timings.map(timing => timing.adds_up()) == [true, false, true]
  expect not is_within_rounding(found, 1, timings[1])
}

test "a shortfall that rounding explains is flagged too" {
  found = plan_of("Nested Loop | 1 1 800\n  ->  Memoize | 1 1 0.001 1000000")
  expect not timings_of(found)[0].adds_up() and is_within_rounding(found, 0, timings_of(found)[0])
}

// A step that's printed `climb` levels above where a child of the step before it would be.
data Sketch { climb: u8, own_time: u16, loops: u8 }

test "own times are recovered from a report that was built from them" (sketches: List<Sketch>) {
  // Every loop count divides this, so that no average is rounded.
  unit = 12
  own = [0] + sketches.map(sketch => Int(sketch.own_time) * unit)
  loops = [1] + sketches.map(sketch => Int(sketch.loops) % 4 + 1)
  var depths: List<Int> = [0]
  for sketch in sketches {
    depths.push(max(depths[depths.size - 1] + 1 - sketch.climb % 3, 1))
  }

  var text = ""
  for at, depth in depths {
    below = depths[at + 1..].find_where(other => other <= depth) else (depths.size - at - 1)
    time = own[at..at + below + 1].sum() / loops[at]
    arrow = if depth == 0 { "" } else { "{" ".repeat(6 * depth - 4)}->  " }
    text.add("{arrow}Append | 1 1 {time / 1000}.{(time % 1000).zero_pad(3)} {loops[at]}\n")
  }

  expect own_times(text) == own.map(time => i128(time))
}

const pruned = """
  Append | 2000 1000 600.030..1300.100
    InitPlan 1 (returns $0)
      ->  Seq Scan on settings | 1 1 0.010..600
    ->  Seq Scan on events_1 | 1000 never
          Filter: (day = $0)
    ->  Seq Scan on events_2 | 1000 1000 0.010..700
          Filter: (day = $0)
  Execution Time: 1300.200 ms
  """

test "an InitPlan's time comes off the Append or the partition, whichever waited for it" {
  found = Analysis.new(
    "pruned",
    plan_of(pruned.replace("0.010..700", each("0.010..700", "600.020..1300"))),
  )
  expect found.timings.map(timing => timing.own()) == [100, 600_000, 0, 700_000]
  expect found.slowest_row() == :step(3) and found.adds_up()
}

test "an extension's Append can wait for an InitPlan too, but its other steps can't" {
  text = """
    Custom Scan (ChunkAppend) on events | 1000 1000 600.030..1300.100
      InitPlan 1 (returns $0)
        ->  Seq Scan on settings | 1 1 0.010..600
      ->  Seq Scan on chunk_2 | 1000 1000 0.010..700
            Filter: (day = $0)
    Execution Time: 1300.200 ms
    """
  expect own_times(text) == [100, 600_000, 700_000]
  expect selection_of(text, "s").contains("Seq Scan on chunk_2")
  expect own_times(text.replace("ChunkAppend", "Other")) == [600_100, 600_000, 100_000]
}

test "an Append may have waited though no partition ran, and isn't blamed for an empty one" {
  none_ran = """
    Aggregate | 1 1 1300..1300
      InitPlan 1 (returns $0)
        ->  Result | 1 1 600
      ->  Append | 1 0 601..601
            ->  Seq Scan on a | 1 never
                  Filter: (day = $0)
    """
  expect own_times(none_ran) == [699_000, 600_000, 1000, 0]

  first_is_empty = """
    Append | 1 1 605..2000
      InitPlan 1 (returns $0)
        ->  Result | 1 1 600
      ->  Seq Scan on a | 1 0 1..1
            Filter: (day = $0)
      ->  Seq Scan on b | 1 1 604..900
            Filter: (day = $0)
    """
  expect own_times(first_is_empty) == [1_099_000, 600_000, 1000, 300_000]
}

test "a scan may first need an InitPlan after its first row" {
  text = """
    Aggregate | 1 1 1400..1400
      InitPlan 1 (returns $0)
        ->  Result | 1 1 600
      ->  Seq Scan on a | 1 1 0.010..700
            Filter: (is_new OR (day = $0))
    """
  expect own_times(text) == [700_000, 600_000, 100_000]
}

const above_average = """
  CTE Scan on t | 30000 40000 932..940
    Filter: (total > $1)
    CTE t
      ->  HashAggregate | 100000 100000 900..920
            ->  Seq Scan on orders | 900000 900000 0.010..500
    InitPlan 2 (returns $1)
      ->  Aggregate | 1 1 32..32
            ->  CTE Scan on t t_1 | 100000 100000 0.010..27
  Execution Time: 941.000 ms
  """

test "a CTE that's read by both the query and its InitPlan is shared to fit, if it can be" {
  found = Analysis.new("shared", plan_of(above_average))
  own = found.timings.map(timing => timing.own())
  expect own[1..4] == [420_000, 500_000, 5000] and own[0] + own[4] == 15_000
  expect found.adds_up()

  too_quick = above_average.replace("932..940", "915..920")
  expect not Analysis.new("short", plan_of(too_quick)).adds_up()
}
