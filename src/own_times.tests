// Plays out drawn queries whose steps' own times are known, and expects to get those times back
// from the report.
import random { Rng }
import ./analysis { Analysis }
import ./drawn { Tree, ms, pick }
import ./shorthand { plan_of }

// Every own time is a multiple of this, so that no average over loops or processes is rounded.
const unit = 144

const quotations = ["'#.00'::money", "'it''s #'::text", `"#"`, `"it's"`, `'"#'`, "'two\n  # lines'"]

// A CTE or an InitPlan that's in scope.
data Shared {
  is_cte: Bool,
  name: Text,    // What a step that uses it says.
  waiting: Int,  // The time that it takes. This becomes 0 once some step has run it.
}

data Query {
  rng: Rng,
  own_times: List<Int> = [],  // In the order that the steps are printed.
  scope: List<Shared> = [],
  // What the current Gather spent on InitPlans before it started its workers.
  gather_time: Int = 0,
}

data Place {
  levels: Int,  // How many more there may be below it.
  loops: Int,
  // Under a Gather, this is how many of the names in scope come from outside its workers.
  outside: Int? = none,
}

// Returns a step, and the time that it took in all of its loops.
fn Query.step(edit self, place: Place) -> (Tree, Int) {
  own = pick(edit @rng, [0, 1, 7, 50, 3000]) * unit
  @own_times.push(own)

  var tree = Tree { line: "" }, time = own, title = "Result"
  inherited = @scope.size
  if place.levels > 0 {
    for _ in 0..pick(edit @rng, [0, 0, 1, 2]) { tree.children.push(@define(place)) }

    if place.outside is none and @rng.chance(0.4) {
      title = pick(edit @rng, ["Gather", "Gather Merge"])
      time += @run_workers(edit tree, place)
    } else {
      title = "Append"
      for _ in 0..@rng.below(3) { time += @run_child(edit tree, place, "") }
    }

    if @rng.chance(0.25) {
      time += @run_child(edit tree, place, "SubPlan {@own_times.size}")
    }
  }

  // To quote a name isn't to use it.
  if not @scope.is_empty() and @rng.chance(0.5) {
    quoted = pick(edit @rng, quotations).replace("#", pick(edit @rng, @scope).name)
    tree.details.push("Filter: (y = {quoted})")
  }

  if not @scope.is_empty() and @rng.chance(0.6) {
    used = @rng.below(@scope.size)
    is_outside = used < (place.outside else 0)
    if not @scope[used].is_cte {
      tree.details.push("Filter: (x > {@scope[used].name})")
      spent = replace(edit @scope[used].waiting, 0)
      if is_outside { @gather_time += spent } else { time += spent }
    } else if title == "Result" and not is_outside {
      title = "CTE Scan on {@scope[used].name}"
      time += replace(edit @scope[used].waiting, 0)
    }
  }

  // An InitPlan that no step mentions is for one of this step's columns. A CTE that's never read
  // runs after the rest of the query.
  time += @scope.split_off(inherited).sum(shared => if shared.is_cte { 0 } else { shared.waiting })
  tree.line = "{title} | 1 1 {ms(time / place.loops)} {place.loops}"
  (tree, time)
}

fn Query.below(edit self, place: Place) -> Place {
  Place { ..place, levels: @rng.below(place.levels), loops: 1 + @rng.below(4) }
}

// Puts a CTE or an InitPlan in scope. Its time is spent by the first step that needs it.
fn Query.define(edit self, place: Place) -> Tree {
  number = @own_times.size
  (heading, name): (Text, Text) = match @rng.below(4) {
    0 => ("CTE c{number}", "c{number}")
    1 => ("InitPlan {number} (returns ${number})", "${number}")
    2 => ("InitPlan expr_{number}", "(InitPlan expr_{number}).col1")
    else => ("InitPlan {number}", "(InitPlan {number}).col1")
  }

  inner = @below(place)
  (tree, time) = @step(inner)
  @scope.push(Shared { is_cte: heading.starts_with("CTE"), name, waiting: time })
  Tree { ..tree, heading }
}

fn Query.run_child(edit self, edit parent: Tree, place: Place, heading: Str) -> Int {
  inner = @below(place)
  (tree, time) = @step(inner)
  parent.children.push(Tree { ..tree, heading })
  time
}

// Returns how long the Gather waited. Its processes share the work evenly.
fn Query.run_workers(edit self, edit gather: Tree, place: Place) -> Int {
  processes = 1 + @rng.below(4)
  inner = Place { levels: place.levels - 1, loops: place.loops * processes, outside: @scope.size }
  (tree, time) = @step(inner)
  gather.children.push(tree)
  time / processes + replace(edit @gather_time, 0)
}

test "own times are recovered through Gathers, SubPlans, InitPlans and CTEs" (seed: Int) {
  for levels in 1..=5 {
    var query = Query { rng: random.stream(seed, levels) }
    (tree, _) = query.step(Place { levels, loops: 1 })
    found = Analysis.new("drawn", plan_of(tree.text()))
    expect found.timings.map(timing => Int(timing.own())) == query.own_times
    expect found.adds_up()
  }
}

// A scan's own time, and the time that the CTE spent on rows that this scan was the first to ask
// for.
data Scan { own: u8, pulled: u8 }

test "a CTE that several scans ran comes off those scans, and flags none" (scans: List<Scan>) {
  pulled = scans.sum(scan => Int(scan.pulled))
  own = scans.sum(scan => Int(scan.own))
  cte = Tree { heading: "CTE c", line: "Seq Scan on a | 1 1 {ms(pulled)}" }
  readers =
    scans.map(scan => Tree { line: "CTE Scan on c | 1 1 {ms(Int(scan.own) + scan.pulled)}" })
  tree = Tree { line: "Append | 1 1 {ms(5 + own + pulled)}", children: [cte] + readers }

  // The report doesn't say how they split it, so only their sum can be recovered.
  found = Analysis.new("drawn", plan_of(tree.text()))
  times = found.timings.map(timing => Int(timing.own()))
  expect times[..2] == [5, pulled] and times[2..].sum() == own and found.adds_up()
}

// A step above the one that ran an InitPlan. A Sort only moves rows, so it can't have run it,
// however long it took. The others are too quick to have.
data Above { kind: u8, own: u16 }

const init_plan_time = 1000

fn Above.title(self) -> Str {
  ["Sort", "Incremental Sort", "Materialize", "Unique", "Limit", "Nested Loop"][@kind % 6]
}

fn Above.own_time(self) -> Int {
  if @title() is "Limit" | "Nested Loop" { Int(@own) % init_plan_time } else { @own }
}

test "an InitPlan comes off the step that ran it, though that never mentions it" (
  drawn: List<Above>,
  own: u16,
) {
  // The step under it took long enough too, but a column is worked out as late as it can be.
  scan = Tree { line: "Seq Scan on a | 1 1 {ms(2 * init_plan_time)}" }
  var time = Int(own) + 3 * init_plan_time, own_times: List<Int> = [own, 2 * init_plan_time]
  var tree = Tree {
    line: "{each("Result", "Append", "Hash", "Gather")} | 1 1 {ms(time)}",
    children: [scan],
  }

  for above in drawn.first_items(6) {
    time += above.own_time()
    own_times.insert(0, above.own_time())
    details: List<Text> = if above.title().ends_with("Sort") { ["Sort Key: ($0)"] } else { [] }
    tree = Tree { line: "{above.title()} | 1 1 {ms(time)}", details, children: [tree] }
  }

  init_plan = Tree { heading: "InitPlan 1 (returns $0)", line: "Result | 1 1 {ms(init_plan_time)}" }
  tree.children.insert(0, init_plan)
  own_times.insert(1, init_plan_time)
  found = Analysis.new("drawn", plan_of(tree.text()))
  expect found.timings.map(timing => Int(timing.own())) == own_times and found.adds_up()
}

// `calls` is how often it runs the SubPlan, which takes a microsecond. If that's 0, it's pruned.
data Partition { own: u8, calls: u8 }

test "a SubPlan that several steps ran comes off those steps, and flags none" (
  first: Partition,
  others: List<Partition>,
) {
  details: List<Text> = each(
    ["Filter: (x > (SubPlan 1))"],
    ["Filter: (ANY (x = (hashed SubPlan 1).col1))"],
    ["Index Cond: (x = (SubPlan 1))"],
    ["Output: (SubPlan 1)"],
    [],
  )
  partitions = [first] + others
  calls = partitions.sum(each => Int(each.calls))
  own = partitions.sum(each => if each.calls == 0 { 0 } else { Int(each.own) })
  var scans = partitions.map(each => {
    figures = if each.calls == 0 {
      "never"
    } else {
      "{each.calls} {ms(Int(each.own) + each.calls)}"
    }

    Tree { line: "Seq Scan on p | 1 {figures}", details }
  })

  scans[0].children.push(Tree { heading: "SubPlan 1", line: "Result | 1 1 0.001 {calls}" })
  append = Tree {
    line: "{each("Append", "Parallel Append")} | 1 1 {ms(5 + own + calls)}",
    children: scans,
  }

  // The Sort only sorts by a column that the scans worked out.
  tree = Tree {
    line: "Sort | 1 1 {ms(905 + own + calls)}",
    details: ["Sort Key: ((SubPlan 1))"],
    children: [append],
  }

  // The report doesn't say how they split it, so only their sum can be recovered.
  found = Analysis.new("drawn", plan_of(tree.text()))
  times = found.timings.map(timing => Int(timing.own()))
  expect times[..2] == [900, 5] and times[3] == calls and times[2] + times[4..].sum() == own
  expect found.adds_up()
}

// A step's times as its report gives them, and each one's own from there down.
data Played { tree: Tree, first_row: Int, total: Int, own_times: List<Int> }

fn played(
  title: Str,
  details: [Text],
  first_row: Int,
  own: Int,
  waited: Int,
  inputs: [Played],
) -> Played {
  total = own + waited + inputs.sum(input => input.total)
  line = "{title} | 1 1 {ms(first_row)}..{ms(total)}"
  tree = Tree { line, details, children: inputs.map(input => input.tree) }
  own_times: List<Int> = [own]
  Played {
    tree,
    first_row,
    total,
    own_times: own_times + inputs.flat_map(input => input.own_times),
  }
}

// The step that first needs the InitPlan's value.
type Waiter = one_time_filter | append | partition

test "an InitPlan comes off the step whose first row waited for it" (seed: Int, waiter: Waiter) {
  var rng = random.new(seed), scans = List<Played>()
  (waits, spans) = (
    List.filled_by(3, at => if at == Int(waiter) { init_plan_time } else { 0 }),
    [0, 10, 900, 5000],
  )
  for at in 0..1 + rng.below(3) {
    // Under a One-Time Filter, a scan that's slow to find a row could pass for the one that waited.
    search = pick(edit rng, if waiter is :one_time_filter { spans[..3] } else { spans[..] })
    waited = if at == 0 { waits[2] } else { 0 }
    own = search + pick(edit rng, spans)
    scans.push(played("Seq Scan on p", ["Filter: (day = $0)"], waited + search, own, waited, []))
  }

  title = pick(edit rng, ["Append", "Merge Append"])
  read_first = if title == "Append" { scans[..1] } else { scans[..] }
  first_row = waits[1] + read_first.sum(scan => scan.first_row)
  var top = played(title, [], first_row, pick(edit rng, spans), waits[1], scans)
  if waiter is :one_time_filter {
    top = played("Result", ["One-Time Filter: ($0 > 0)"], waits[0] + top.first_row, 5, waits[0], [
      top,
    ])
  }

  for _ in 0..rng.below(3) {
    own = pick(edit rng, spans)
    top = played(pick(edit rng, ["Aggregate", "Sort"]), [], own + top.total, own, 0, [top])
  }

  init_plan = Tree { heading: "InitPlan 1 (returns $0)", line: "Result | 1 1 {ms(init_plan_time)}" }
  top.tree.children.insert(0, init_plan)
  top.own_times.insert(1, init_plan_time)
  found = Analysis.new("drawn", plan_of(top.tree.text()))
  expect found.timings.map(timing => Int(timing.own())) == top.own_times
}

test "a CTE's scans share its time to fit, whichever InitPlans they wait for" (seed: Int) {
  var rng = random.new(seed), init_plans = List<Tree>(), known = List<Int>()
  spans = [0, 10, 900, 5000]

  // The query's own scan is the first to ask for some of the CTE's rows, and each InitPlan's may be
  // for others.
  var pulled = pick(edit rng, spans), scans_own = pick(edit rng, spans)
  var time = pulled + scans_own, details = List<Text>()
  is_for_column = rng.chance(0.5)
  for number in 1..=1 + rng.below(3) {
    (own, scan_own, scan_pulled) =
      (pick(edit rng, spans), pick(edit rng, spans), pick(edit rng, spans))
    scan = Tree { line: "CTE Scan on c | 1 1 {ms(scan_own + scan_pulled)}" }
    total = own + scan_own + scan_pulled
    init_plans.push(Tree {
      heading: "InitPlan {number}",
      line: "Aggregate | 1 1 {ms(total)}",
      children: [scan],
    })

    if not is_for_column { details.push("Filter: (x > (InitPlan {number}).col1)") }
    known.push(own)
    pulled += scan_pulled
    scans_own += scan_own
    time += total
  }

  var tree = Tree { line: "CTE Scan on c | 1 1 {ms(time)}", details }
  known.insert(0, pulled)
  if rng.chance(0.5) {
    own = pick(edit rng, spans)
    title = if is_for_column { "Sort" } else { pick(edit rng, ["Sort", "Limit", "HashAggregate"]) }
    tree = Tree { line: "{title} | 1 1 {ms(time + own)}", children: [tree] }
    known.insert(0, own)
  }

  cte: List<Tree> = [Tree { heading: "CTE c", line: "Seq Scan on a | 1 1 {ms(pulled)}" }]
  tree.children = cte + init_plans + tree.children

  // Only the sum of the scans' own times can be recovered.
  found = Analysis.new("drawn", plan_of(tree.text()))
  times = found.timings.map(timing => Int(timing.own()))
  others =
    List.filled_by(times.size, at => at).filter(at => found.plan.nodes[at].step.target != "c")
  expect others.map(at => times[at]) == known and times.sum() == known.sum() + scans_own
  expect found.adds_up()
}
