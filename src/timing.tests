import ./shorthand { plan_of }

fn own_times(text: Str) -> List<Micros> { of(plan_of(text)).map(timing => timing.own()) }

test "a step's own time leaves out every loop of its inputs and subplans" {
  text = """
    Nested Loop | 1 1 100
      ->  Seq Scan on a | 1 1 10
      ->  Index Scan using i on b | 1 1 0.5 160
            SubPlan 1
              ->  Result | 1 1 0.1 320
      ->  Result | 1 never
    """
  expect own_times(text) == [10_000, 10_000, 48_000, 32_000, 0]
}

test "a Gather waits for its processes side by side" {
  text = """
    Gather | 1 1 110
      ->  Partial Aggregate | 1 1 100 3
            ->  Parallel Seq Scan on a | 1 1 80 3
    """
  expect own_times(text) == [10_000, 60_000, 240_000]
  expect own_times("Gather Merge | 1 1 110 2\n  ->  Sort | 1 1 100 6") == [20_000, 600_000]
}

test "timings that don't add up are flagged, and nothing is adjusted" {
  found = plan_of("Limit | 1 1 9\n  ->  Sort | 1 1 5\n    ->  Seq Scan on a | 1 1 7")
  timings = of(found)
  expect timings.map(timing => timing.total) == [9000, 5000, 7000]
  expect timings.map(timing => timing.own()) == [4000, -2000, 7000]
  expect timings.map(timing => timing.adds_up()) == [true, false, true]
  expect not is_within_rounding(found, 1, timings[1])
}

test "a shortfall that rounding explains is flagged too" {
  found = plan_of("Nested Loop | 1 1 800\n  ->  Memoize | 1 1 0.001 1000000")
  expect not of(found)[0].adds_up() and is_within_rounding(found, 0, of(found)[0])
}

test "the query's time may be more or less than its steps report" {
  expect outside_steps(plan_of("Result | 1 1 5\nExecution Time: 7.000 ms")) == 2000
  expect outside_steps(plan_of("Result | 1 1 5\nExecution Time: 4.000 ms")) == -1000
  expect outside_steps(plan_of("Result | 1 1 5")) is none
}

// A step that's printed `climb` levels above where a child of the step before it would be.
data Sketch { climb: u8, own_time: u16, loops: u8 }

test "own times are recovered from a report that was built from them" (sketches: List<Sketch>) {
  // Every loop count divides this, so that no average is rounded.
  unit = 12
  own = [0] + sketches.map(sketch => Int(sketch.own_time) * unit)
  loops = [1] + sketches.map(sketch => Int(sketch.loops) % 4 + 1)
  var depths: List<Int> = [0]
  for sketch in sketches {
    depths.push(max(depths[depths.size - 1] + 1 - sketch.climb % 3, 1))
  }

  var text = ""
  for at, depth in depths {
    below = depths[at + 1..].find_where(other => other <= depth) else (depths.size - at - 1)
    time = own[at..at + below + 1].sum() / loops[at]
    arrow = if depth == 0 { "" } else { "{" ".repeat(6 * depth - 4)}->  " }
    text.add("{arrow}Append | 1 1 {time / 1000}.{(time % 1000).zero_pad(3)} {loops[at]}\n")
  }

  expect own_times(text) == own.map(time => i128(time))
}
