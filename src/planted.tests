// Plants one wrong guess in a drawn query, works out every other estimate from it as a planner
// would, and plays the query out. So the plan mixes loops, early stops, empty inputs and anti
// joins, and its true source is known.
import random { Rng }
import ./analysis { Analysis }
import ./drawn { Tree, pick }
import ./estimates
import ./shorthand { plan_of }

// A step, with its figures for one loop that runs to its end.
data Op {
  title: Text,
  expected: Int,
  rows: Int,
  inputs: List<Input> = [],
  details: List<Text> = [],
  is_planted: Bool = false,
  is_parameter: Bool = false,  // A Limit that had to guess its count. It's never a source.
}

data Input { op: Op, feed: Feed, heading: Text = "" }

// How a step asks an input for rows.
type Feed =
  | whole           // It reads them all before it returns one.
  | stream          // It reads as many as it needs.
  | workers         // The same, from three processes.
  | first(Int)      // It reads no more than this many.
  | limit           // The same, as a Limit.
  | per_row         // It runs it for each row of its first input, or for each of its own.
  | first_per_row   // The same, but it stops at the first match.
  | seldom_per_row  // The same, but most loops find none, so the average is less than one.
  | unused

fn scan(expected: Int, rows: Int) -> Op { Op { title: "Seq Scan on t", expected, rows } }

fn Op.fed(self, feed: Feed, heading: Str = "") -> Input { Input { op: self, feed, heading } }

// A step that turns each `per` of this one's rows into `times` rows, as the planner knows.
fn Op.under(self, title: Str, feed: Feed, times: Int = 1, per: Int = 1) -> Op {
  (expected, rows) = ((@expected * times).ceil_div(per), (@rows * times).ceil_div(per))
  Op { title, expected, rows, inputs: [@fed(feed)] }
}

// The errors of its two sides multiply.
fn hash_join(outer: Op, inner: Op, times: Int) -> Op {
  hash = inner.under("Hash", :whole)
  Op {
    title: "Hash Join",
    expected: outer.expected * times,
    rows: (outer.rows * times * inner.rows).ceil_div(inner.expected),
    inputs: [
      outer.fed(if inner.rows == 0 { :first(1) } else { :stream }),
      hash.fed(if outer.rows == 0 { :unused } else { :whole }),
    ],
  }
}

fn nested_loop(outer: Op, inner: Op) -> Op {
  (expected, rows) = (outer.expected * inner.expected, outer.rows * inner.rows)
  Op { title: "Nested Loop", expected, rows, inputs: [outer.fed(:stream), inner.fed(:per_row)] }
}

// It keeps the rows of another table that aren't in `searched`.
fn anti_join(searched: Op, is_right: Bool, spare: Int) -> Op {
  // NOTES.md has the join blamed for what a side that's less than ten times out does to it. So then
  // the other table is large enough that it does little.
  (few, many) = (min(searched.expected, searched.rows), max(searched.expected, searched.rows))
  total = many + if many >= 10 * max(few, 1) { spare } else { many }
  kept = scan(total, total)
  inputs: List<Input> = if is_right {
    [searched.fed(:whole), kept.under("Hash", :whole).fed(:whole)]
  } else {
    [kept.fed(:stream), searched.under("Hash", :whole).fed(:whole)]
  }

  title = if is_right { "Hash Right Anti Join" } else { "Hash Anti Join" }
  Op { title, expected: total - searched.expected, rows: total - searched.rows, inputs }
}

type Layer =
  | sort
  | materialize
  | hash_aggregate
  | aggregate
  | unique_rows
  | project_set
  | limit
  | append
  | gather
  | cte
  | hash_outer
  | hash_inner
  | loop_outer
  | loop_inner
  | loop_stored
  | merge_outer
  | semi_outer
  | semi_inner
  | anti_kept
  | anti_searched
  | sub_plan
  | hashed_sub_plan
  | init_plan

// NOTES.md has a nested loop blamed if a lookup expected fewer than ten rows and found none.
fn can_be_inner(op: Op) -> Bool {
  op.rows > 0 or op.expected >= 10 or op.title == "Materialize"
}

// Puts a step whose own guess is right above `main`. A join also takes `other`.
fn add_layer(edit rng: Rng, main: Op, other: Op) -> Op {
  n = pick(edit rng, [1, 2, 5, 10, 20])
  can_grow = max(main.expected, main.rows) <= 100_000 and other.expected <= 1000
  driver = scan(n, n)
  match pick(edit rng, Layer.all) {
    :materialize => main.under("Materialize", :stream)
    :hash_aggregate => main.under("HashAggregate", :whole, per: n)
    :aggregate => Op { ..main.under("Aggregate", :whole), expected: 1, rows: 1 }
    :unique_rows => main.under("Unique", :stream, per: n)
    :project_set if can_grow => main.under("ProjectSet", :stream, times: n)
    :limit => {
      count = n * n
      limit = main.under("Limit", :limit)
      is_parameter = rng.chance(0.3)
      expected = if is_parameter {
        max((main.expected + 5) / 10, 1)
      } else {
        min(main.expected, count)
      }

      Op { ..limit, is_parameter, expected, rows: min(main.rows, count) }
    }
    :append => Op {
      title: "Append",
      expected: main.expected + other.expected,
      rows: main.rows + other.rows,
      inputs: [main.fed(:stream), other.fed(:stream)],
    }
    :gather => main.under("Gather", :workers, times: 3)
    :cte => Op { ..main.under("CTE Scan on c", :stream), inputs: [main.fed(:stream, "CTE c")] }
    :hash_outer if can_grow => hash_join(main, other, n)
    :hash_inner if can_grow => hash_join(other, main, n)
    :loop_outer if can_grow and can_be_inner(other) => nested_loop(main, other)
    :loop_inner if can_grow and can_be_inner(main) => nested_loop(driver, main)
    :loop_stored if can_grow => nested_loop(driver, main.under("Materialize", :stream))
    :merge_outer if other.rows > 0 =>
      main.probing("Merge Left Join", other.under("Sort", :whole).fed(:first(n)))
    :semi_outer => main.probing("Nested Loop Semi Join", scan(10 * n, 10 * n).fed(:seldom_per_row))
    :semi_inner if can_be_inner(main) => {
      join = driver.probing("Nested Loop Semi Join", main.fed(:first_per_row))
      Op { ..join, rows: if main.rows == 0 { 0 } else { n } }
    }
    :anti_kept => main.probing("Nested Loop Anti Join", scan(10 * n, 10 * n).fed(:seldom_per_row))
    :anti_searched => anti_join(main, rng.chance(0.5), spare: n)
    :sub_plan => Op { ..driver, inputs: [main.fed(:first_per_row, "SubPlan 1")] }
    :hashed_sub_plan => Op {
      ..driver,
      details: ["Filter: (hashed SubPlan 1)"],
      inputs: [main.fed(:whole, "SubPlan 1")],
    }
    :init_plan => Op { ..driver, inputs: [main.fed(:first(1), "InitPlan 1")] }
    else => main.under("Sort", :whole)
  }
}

// A join that returns as many rows as this step does.
fn Op.probing(self, title: Str, inner: Input) -> Op {
  Op { ..@under(title, :stream), inputs: [@fed(:stream), inner] }
}

// A query with no bad guess in it. A lookup that expected one row may still find none.
fn draw_right(edit rng: Rng, layers: Int) -> Op {
  size = pick(edit rng, [1, 5, 20, 100])
  var op = if rng.chance(0.1) { scan(1, 0) } else { scan(size, size) }
  for _ in 0..rng.below(layers + 1) {
    other = draw_right(edit rng, 0)
    op = add_layer(edit rng, op, other)
  }

  op
}

fn draw_planted(edit rng: Rng) -> Op {
  table = scan(50, 50)
  var op = match rng.below(5) {
    0 => table.under("HashAggregate", :whole)
    1 => hash_join(table, table, 1)
    2 => nested_loop(table, scan(2, 2))
    else => table
  }

  few = pick(edit rng, [0, 1, 3, 40])
  many = max(few, 1) * pick(edit rng, [10, 30, 1000])
  (expected, rows) = if rng.chance(0.5) { (many, few) } else { (max(few, 1), many) }
  op = Op { ..op, expected, rows, is_planted: true }
  for _ in 0..rng.below(6) {
    other = draw_right(edit rng, 2)
    op = add_layer(edit rng, op, other)
  }

  op
}

// How a step was run.
data Run {
  loops: Int,
  rows: Int,       // For each loop.
  may_stop: Bool,  // Whether it's in a place where a reader has to allow for a stop.
  is_seldom: Bool = false,
}

data Played { op: Op, run: Run }

// Returns the report's lines for a step, and adds it and those under it to `steps`.
fn Op.play(self, run: Run, edit steps: List<Played>) -> Tree {
  // Nothing stops a step before its first row.
  may_stop = run.may_stop and (run.rows > 0 or run.loops > 1)
  steps.push(Played { op: Op { ..self, inputs: [] }, run: Run { ..run, may_stop } })

  rows = if run.is_seldom { ["0", "0.40"][steps.size % 2] } else { "{run.rows}" }
  figures = if run.loops == 0 { "never" } else { "{rows} 0 {run.loops}" }
  var tree = Tree { line: "{@title} | {@expected} {figures}", details: @details }
  var outer_rows = run.rows
  for at, input in @inputs {
    inner = @run_of(input, Run { ..run, may_stop }, outer_rows)
    if at == 0 { outer_rows = inner.rows }
    tree.children.push(Tree { ..input.op.play(inner, edit steps), heading: input.heading })
  }

  tree
}

fn Op.run_of(self, input: Input, run: Run, outer_rows: Int) -> Run {
  all = input.op.rows
  needed = if run.rows < @rows { (all * run.rows).ceil_div(@rows) } else { all }
  repeats = run.loops * outer_rows
  match input.feed {
    :whole => Run { loops: run.loops, rows: all, may_stop: false }
    :stream => Run { ..run, rows: needed }
    :workers => Run { ..run, loops: 3 * run.loops, rows: needed }
    :first(count) => Run { ..run, rows: min(all, count), may_stop: true }
    :limit => {
      may_be_parameter = (10 * @expected - input.op.expected).abs() <= 5
      Run {
        ..run,
        may_stop: run.may_stop or run.loops > 1 or run.rows >= @expected or may_be_parameter,
      }
    }
    :per_row => Run {
      ..run,
      loops: repeats,
      rows: if run.rows < @rows { min(all, run.rows) } else { all },
    }
    :first_per_row => Run { loops: repeats, rows: min(all, 1), may_stop: true }
    :seldom_per_row => Run { loops: repeats, rows: 1, may_stop: true, is_seldom: repeats > 1 }
    :unused => Run { loops: 0, rows: 0, may_stop: false }
  }
}

// What the planted step's verdict may be.
fn Played.allows(self, verdict: estimates.Verdict) -> Bool {
  if @run.loops == 0 { return verdict is :unknown }
  if @run.rows >= 10 * @op.expected { return verdict is :source }
  if @op.expected < 10 * max(@run.rows, 1) { return verdict is :close }
  if not @run.may_stop { return verdict is :source }

  // It ran out, but in a place where the report may not show that.
  verdict is :stopped_early or (verdict is :source and @run.rows == @op.rows)
}

data Planted { text: Text, steps: List<Played>, found: Analysis }

fn Planted.new(edit rng: Rng) -> Planted {
  op = draw_planted(edit rng)
  var steps = List<Played>()
  text = op.play(Run { loops: 1, rows: op.rows, may_stop: false }, edit steps).text()
  Planted { text, steps, found: Analysis.new("planted", plan_of(text)) }
}

// A failure shows the plan.
fn Planted.expect_of(self, at: Size, is_right: Bool) {
  misjudged: Text? = if is_right { none } else { "step {at + 1} of\n{@text}" }
  expect misjudged is none
}

test "the one wrong guess is marked, and no other step is" (seed: Int) {
  var rng = random.new(seed)
  for _ in 0..20 {
    plan = Planted(edit rng)
    for at, step in plan.steps {
      verdict = plan.found.estimates[at].verdict
      plan.expect_of(
        at,
        if step.op.is_planted { step.allows(verdict) } else { verdict is not :source },
      )
    }
  }
}

test "an inherited error is traced to the wrong guess, or to a step that was off itself" (
  seed: Int,
) {
  var rng = random.new(seed)
  for _ in 0..20 {
    plan = Planted(edit rng)
    judged = plan.found.estimates
    for at, estimate in judged {
      if estimate.verdict is not :inherited { continue }

      cause = estimates.root_cause(judged, at)
      Played { op, run } = plan.steps[cause]
      is_stopped = run.may_stop and judged[cause].verdict is :stopped_early

      // An empty lookup, or a stop, can add to what a Limit or a grouping left of the error.
      is_built_up = judged[cause].verdict is :close and judged[cause].miss != 0
      plan.expect_of(
        at,
        op.is_planted or op.is_parameter or op.rows == 0 or is_stopped or is_built_up,
      )
    }
  }
}

test "the drawn plans have marked guesses of both kinds, and stopped ones" {
  var rng = random.new(1), counts = Map<Text, Int>()
  for _ in 0..300 {
    plan = Planted(edit rng)
    at = plan.steps.find_where(step => step.op.is_planted) else panic("each has one")
    estimate = plan.found.estimates[at]
    counts.increment("{estimate.verdict.name} {estimate.miss.sign()}")
  }

  expect ["source 1", "source -1", "stopped_early -1"].all(kind => (counts.get(kind) else 0) >= 30)
}
