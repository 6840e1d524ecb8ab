// Traces bad row estimates to the steps where they began.
import ./blame { Miss }
import ./early_stop
import ./plan { Plan }
import ./reread
import ./sharing
import ./source_rules
import ./step { Step }
import ./stop_rules

pub type Verdict =
  | unknown        // There are no two counts to compare.
  | close          // It's less than ten times out.
  | stopped_early  // It returned far fewer rows, but may not have been asked for them all.
  | reread         // It returned far more rows, but a merge join may have read them many times.
  | inherited      // It's bad, because of the steps that feed it.
  | source         // It went bad here.

pub data Estimate {
  verdict: Verdict,
  miss: Miss,          // It's 0 if the verdict is `unknown`.
  inputs: List<Size>,  // The steps whose estimates this one was worked out from.
  is_empty: Bool,
  empty_input: Size?,     // The input that left it short, by giving it nothing to work on.
  opposite_input: Size?,  // An anti join's searched side, if that's badly out the other way.
}

// Why a step isn't blamed, however far out it is.
table Excuse    | verdict: Verdict {
  stopped_early | :stopped_early
  reread        | :reread
  by_an_input   | :inherited
}

type Handling =
  | estimates    // It filters, joins, groups or makes rows, and the planner guesses how many.
  | passes_on    // It hands on its inputs' rows, so it has no guess of its own to get wrong.
  | buffers      // The same, but its count is of rows that were read from it, maybe many times.
  | hides_count  // The same, but it reports no rows, whatever it handled.

table handling(operation: Str) -> Handling {
  "Append" or "Merge Append" or "Parallel Append" => :passes_on
  "Gather" or "Gather Merge"                  => :passes_on
  "Hash" or "Parallel Hash" or "Memoize"      => :passes_on
  "Limit" or "LockRows"                       => :passes_on
  "Sort" or "Incremental Sort" or "Materialize" => :buffers
  "BitmapAnd" or "BitmapOr"                   => :hides_count
  "Insert" or "Update" or "Delete" or "Merge" => :hides_count
  else                                        => :estimates
}

spec fn is_more_than_inherited(all: [Estimate], estimate: Estimate) -> Bool {
  estimate.miss.abs() >= blame.tenfold and every input in estimate.inputs {
    input < all.size
      and if estimate.miss > 0 {
        all[input].miss < estimate.miss
      } else {
        all[input].miss > estimate.miss
      }
  }
}

// Returns an Estimate for each step. `users` comes from `sharing.users`.
pub fn of(plan: Plan, users: [List<Size>]) -> List<Estimate> {
  proved require sharing.only_scans_use_ctes(plan, users)

  claim result.size == plan.nodes.size

  // A step where a bad estimate began is named as a source.
  claim every at, estimate in result {
    if source_rules.begins_at(plan, at) { estimate.verdict is :source }
  }

  // The errors and the inputs that the next claims speak of are those in the report.
  claim every at, estimate in result {
    step = plan.nodes[at].step
    estimate.miss == source_rules.miss(step)
      and (source_rules.reads_elsewhere(step)
        or estimate.inputs == source_rules.counted_inputs(plan, at))
  }

  claim every cte, node in plan.nodes {
    if node.role is :cte(_) and not source_rules.is_looked_through(node.step) {
      every scan in users[cte] { result[scan].inputs.has(cte) }
    }
  }

  claim every estimate in result {
    if estimate.verdict is :source { is_more_than_inherited(result, estimate) }
  }

  claim every estimate in result {
    if estimate.verdict is :source {
      not blame.only_inherits(estimate.miss, estimate.inputs.map(input => result[input].miss))
    }
  }

  // Nor is a step that only passes rows on a source, or one that's short because it was given none.
  claim every at, estimate in result {
    step = plan.nodes[at].step
    if estimate.verdict is :source {
      not source_rules.only_passes_rows_on(step)
        and (estimate.miss > 0
          or source_rules.reads_elsewhere(step)
          or not source_rules.is_starved(plan, at))
    }
  }

  // Nor is an anti join whose searched side is badly out the other way, unless that was stopped.
  claim every at, estimate in result {
    if estimate.verdict is :source and source_rules.opposite_side(plan, at) is some(side) {
      side < result.size and result[side].verdict is :stopped_early
    }
  }

  // A step that may have been stopped early is never blamed for too few rows.
  claim every at, estimate in result {
    if estimate.verdict is :source and estimate.miss < 0 { not early_stop.of(plan, users)[at] }
  }

  claim every at, estimate in result {
    if estimate.verdict is :source and estimate.miss < 0 {
      not stop_rules.is_cut_short(plan, at) and not stop_rules.may_hide_a_stop(plan, at)
    }
  }

  // And one that had to run to its end is never let off as stopped.
  claim every at, estimate in result {
    if estimate.verdict is :stopped_early { stop_rules.could_be_stopped(plan, at) }
  }

  // A step is let off as reread, and so isn't a source, exactly where that could explain its rows.
  claim every at, estimate in result {
    if estimate.verdict is not :unknown {
      (estimate.verdict is :reread) == reread.explains(plan, at)
    }
  }

  misses = plan.nodes.map(node => miss_of(node.step))
  feeders = feeders_of(plan, users)
  may_have_stopped = early_stop.of(plan, users)
  all = List.filled_by(
    plan.nodes.size,
    at => estimate_of(plan, at, misses, feeders, may_have_stopped),
  )
  prove every estimate in all {
    estimate.inputs.map(input => all[input].miss) == source_rules.misses(plan, estimate.inputs)
  } by {
    has_same_misses(plan, all, estimate.inputs)
  }

  all
}

fn estimate_of(
  plan: Plan,
  at: Size,
  misses: [Miss?],
  feeders: [List<Size>],
  may_have_stopped: [Bool],
) -> Estimate {
  proved require at < plan.nodes.size and may_have_stopped.size == plan.nodes.size
  proved require are_misses(plan, misses) and are_inputs(plan, feeders)

  claim if source_rules.begins_at(plan, at) and stop_rules.are_stops(plan, may_have_stopped) {
    result.verdict is :source
  }

  claim result.miss == source_rules.miss(plan.nodes[at].step)
  claim every input in result.inputs { input < plan.nodes.size }
  claim if result.verdict is :source {
    not blame.only_inherits(result.miss, source_rules.misses(plan, result.inputs))
  }

  // An anti join's searched side can only put it out in the opposite direction.
  searched = searched_side(plan, at)
  inputs = looked_through(plan, feeders, feeders[at].filter(feeder => feeder != searched))
  input_misses: List<Miss> = inputs.map(input => misses[input] else 0)
  prove input_misses == source_rules.misses(plan, inputs)
  step = plan.nodes[at].step
  miss = misses[at] else 0

  // If several are empty, the worst is taken, and one that was only stopped comes last.
  empties = if miss > 0 { [] } else { empty_inputs(plan, at, feeders[at]) }
  empty_input = empties.min_by(input => (may_have_stopped[input], misses[input] else 0))
  opposite_input = opposite_input_of(plan, at, misses, feeders, may_have_stopped)

  excuse: Excuse? = if miss < 0 and may_have_stopped[at] {
    :stopped_early
  } else if reread.explains(plan, at) {
    :reread
  } else if empty_input is not none or opposite_input is not none {
    :by_an_input
  } else {
    none
  }

  verdict = judge(step, misses[at], input_misses, excuse)

  Estimate { verdict, miss, inputs, is_empty: step.is_empty(), empty_input, opposite_input }
}

proof fn has_same_misses(plan: Plan, all: [Estimate], steps: [Size]) {
  require all.size == plan.nodes.size and every at in steps { at < all.size }
  require every at, estimate in all { estimate.miss == source_rules.miss(plan.nodes[at].step) }
  claim steps.map(at => all[at].miss) == source_rules.misses(plan, steps)
}

spec fn are_misses(plan: Plan, misses: [Miss?]) -> Bool {
  misses.size == plan.nodes.size
    and every at, node in plan.nodes { (misses[at] else 0) == source_rules.miss(node.step) }
}

fn judge(step: Step, measured: Miss?, inputs: [Miss], excuse: Excuse?) -> Verdict {
  miss = measured else return :unknown
  if not blame.is_bad(miss) { return :close }
  if excuse is some(reason) { return reason.verdict }

  is_source = handling(step.operation) is :estimates and blame.is_source(miss, inputs)
  if is_source { :source } else { :inherited }
}

fn miss_of(step: Step) -> Miss? {
  claim (result else 0) == source_rules.miss(step)

  if not step.has_run() or handling(step.operation) is :hides_count { return none }
  blame.miss_of(try step.expected_rows, (try step.actual).rows)
}

// The empty inputs that excuse too few rows: any side of a join, or all of another step's inputs.
// Their misses can't do that, since they stop growing at one row.
fn empty_inputs(plan: Plan, at: Size, feeders: [Size]) -> List<Size> {
  claim if feeders == stop_rules.sides(plan, at) {
    (result.size > 0) == source_rules.is_starved(plan, at)
  }

  method = plan.nodes[at].step.join()?.method
  empties = feeders.filter(feeder => {
    is_inner = method == :nested_loop and feeder != feeders[0]
    counts_as_empty(plan.nodes[feeder].step, is_inner)
  })

  if method is not none or empties.size == feeders.size { empties } else { [] }
}

// A nested loop's inner side that expected fewer than ten rows can't look badly wrong, so only the
// join can show its error. But a Materialize is the same for every outer row, so if that's empty,
// there was nothing to join.
fn counts_as_empty(input: Step, is_inner: Bool) -> Bool {
  is_lookup = is_inner and input.operation != "Materialize"
  if is_lookup and input.expected_rows is some(rows) and rows < 10.0 { return false }
  input.is_empty() and handling(input.operation) is not :hides_count
}

// The more rows an anti join has to search for matches, the fewer it returns.
fn opposite_input_of(
  plan: Plan,
  at: Size,
  misses: [Miss?],
  feeders: [List<Size>],
  may_have_stopped: [Bool],
) -> Size? {
  proved require at < plan.nodes.size and may_have_stopped.size == plan.nodes.size
  proved require are_misses(plan, misses) and are_inputs(plan, feeders)

  claim if (misses[at] else 0) != 0 {
    if source_rules.opposite_side(plan, at) is some(side) {
      side < misses.size
        and (result is none) == ((misses[side] else 0) < 0 and may_have_stopped[side])
    } else {
      result is none
    }
  }

  searched = try looked_through(plan, feeders, [try searched_side(plan, at)]).first()
  miss = try misses[searched]
  if miss < 0 and may_have_stopped[searched] { return none }
  if blame.contribution(miss, -(try misses[at])) >= blame.tenfold { searched } else { none }
}

// The input that an anti join searches for matches.
fn searched_side(plan: Plan, at: Size) -> Size? {
  claim result == source_rules.searched_side(plan, at)

  kind = (try plan.nodes[at].step.join()).kind
  if kind is not :anti | :right_anti { return none }
  try plan.inputs(at).get(if kind is :right_anti { 0 } else { 1 })
}

// The steps that each step gets its rows from. A subplan only supplies a value, so it isn't one.
fn feeders_of(plan: Plan, users: [List<Size>]) -> List<List<Size>> {
  proved require sharing.only_scans_use_ctes(plan, users)

  claim are_inputs(plan, result) and has_ctes(plan, users, result, plan.nodes.size)

  var feeders = List.filled_by(plan.nodes.size, at => plan.inputs(at))
  for at, node in plan.nodes {
    invariant are_inputs(plan, feeders) and has_ctes(plan, users, feeders, at)

    if node.role is :cte(_) {
      for index, scan in users[at] {
        invariant every done in users[at][..index] { feeders[done].has(at) }

        feeders[scan].push(at)
      }
    }

    if node.step.operation == "WorkTable Scan" and recursion_start(plan, at) is some(start) {
      feeders[at].push(start)
    }
  }

  feeders
}

spec fn are_inputs(plan: Plan, feeders: [List<Size>]) -> Bool {
  feeders.size == plan.nodes.size and every at, node in plan.nodes {
    source_rules.reads_elsewhere(node.step) or feeders[at] == stop_rules.sides(plan, at)
  }
}

// Whether each CTE before `end` feeds its scans.
spec fn has_ctes(plan: Plan, users: [List<Size>], feeders: [List<Size>], end: Int) -> Bool {
  every cte, node in plan.nodes {
    if cte < min(end, users.size) and node.role is :cte(_) {
      every scan in users[cte] { scan < feeders.size and feeders[scan].has(cte) }
    }
  }
}

// A WorkTable Scan's estimate is a multiple of that for the first half of its Recursive Union.
fn recursion_start(plan: Plan, scan: Size) -> Size? {
  var at = scan
  loop {
    parent = try plan.nodes[at].parent
    if plan.nodes[parent].step.operation == "Recursive Union" {
      if plan.inputs(parent) is [start, recursive] and recursive == at { return start }
    }

    at = parent
  }
}

// Replaces each of the steps whose own count can't be trusted with its feeders.
fn looked_through(plan: Plan, feeders: [List<Size>], steps: [Size]) -> List<Size> {
  proved require are_inputs(plan, feeders)

  claim result == source_rules.counted(plan, steps)

  var inputs = List<Size>(), pending = steps.reversed()
  while pending.pop() is some(feeder) {
    invariant inputs + source_rules.counted(plan, pending.reversed())
      == source_rules.counted(plan, steps)

    spec rest = pending.reversed()
    prove (pending + [feeder]).reversed() == [feeder] + rest
    proof source_rules.counts_first(plan, feeder, rest)
    if handling(plan.nodes[feeder].step.operation) is :buffers | :hides_count {
      pending.append(feeders[feeder].reversed())
      prove pending.reversed() == stop_rules.sides(plan, feeder) + rest
    } else {
      inputs.push(feeder)
    }
  }

  inputs
}

// Follows an inherited error down to the first step that didn't inherit it. That's a source, unless
// the error built up from smaller ones, or began at an empty step that expected few rows.
pub fn root_cause(estimates: [Estimate], start: Size) -> Size {
  var at = start
  while estimates[at].verdict is :inherited { at = culprit(estimates, estimates[at]) else break }
  at
}

// The step below this one that did most to put it out.
fn culprit(estimates: [Estimate], estimate: Estimate) -> Size? {
  leaning =
    estimate.inputs.filter(input => blame.contribution(estimates[input].miss, estimate.miss) > 0)
  var empty =
    estimate.empty_input else return estimate.opposite_input else worst(estimates, leaning)

  // A join that returned rows despite an empty side may be short because of its other side.
  if not estimate.is_empty {
    bad = leaning.filter(input => estimates[input].verdict is :source | :inherited)
    if (estimate.opposite_input else worst(estimates, bad)) is some(input) { return input }
  }

  while estimates[empty].empty_input is some(deeper) { empty = deeper }
  empty
}

fn worst(estimates: [Estimate], steps: [Size]) -> Size? {
  steps.min_by(at => -estimates[at].known_error())
}

// A step that may have been reread isn't known to be ten times out, so it comes after those that
// are.
fn Estimate.known_error(self) -> Int {
  if @verdict is :reread { blame.largest_close_miss } else { @miss.abs() }
}

// The steps where bad estimates began, the deepest first, and the worst first at each depth.
pub fn sources(plan: Plan, estimates: [Estimate]) -> List<Size> {
  require estimates.size == plan.nodes.size

  claim every at in result { at < estimates.size and estimates[at].verdict is :source }
  claim every at, estimate in estimates {
    if estimate.verdict is :source { result.has(at) }
  }

  claim every at in result { plan.nodes[at].depth <= plan.nodes[result[0]].depth }

  var found = List<Size>()
  for at, estimate in estimates {
    if estimate.verdict is :source { found.push(at) }
  }

  found.sorted_by(at => (-plan.nodes[at].depth, -estimates[at].miss.abs()))
}
