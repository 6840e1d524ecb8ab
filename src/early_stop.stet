// An estimate is for a step that runs to its end. This module finds the steps that may not have,
// since their few rows say nothing against the planner.
import ./join { Join, Kind }
import ./plan { Node, Plan }
import ./step { Step }
import ./stop_rules

// Which of a step's loops may have been stopped, from fewest to most.
type Stop = no_loop | some_loops | every_loop

// Returns a flag for each step. `users` comes from `sharing.users`.
pub fn of(plan: Plan, users: [List<Size>]) -> List<Bool> {
  claim result.size == plan.nodes.size

  // It finds the steps that were cut short, and excuses none that had to run to its end.
  claim every at, may_have_stopped in result {
    if stop_rules.is_cut_short(plan, at) or stop_rules.may_hide_a_stop(plan, at) {
      may_have_stopped
    }
  }

  claim every at, may_have_stopped in result {
    if may_have_stopped { stop_rules.could_be_stopped(plan, at) }
  }

  var stops = List.filled(plan.nodes.size, Stop.no_loop)

  // Later children are visited first, so that a CTE comes after all of its scans.
  var pending = copy plan.nodes[0].children
  spec var is_done = List.filled(plan.nodes.size, false).with_item_at(0, true)
  while pending.pop() is some(at) {
    invariant every step, stop in stops {
      if is_done[step] { fits_rules(plan, step, stop) }
    }

    invariant every step in pending {
      step < plan.nodes.size and plan.nodes[step].parent is some(parent) and is_done[parent]
    }

    invariant every step, node in plan.nodes {
      if node.parent is some(parent) and is_done[parent] { is_done[step] or pending.has(step) }
    }

    pending.extend(plan.nodes[at].children)
    stops[at] = stop_of(plan, users, stops, at)
    spec is_done = is_done.with_item_at(at, true)
  }

  prove every at in 0..plan.nodes.size { is_done[at] } by { reaches_every_step(plan, is_done, at) }
  stops.map(stop => stop is not :no_loop)
}

spec fn fits_rules(plan: Plan, at: Size, stop: Stop) -> Bool {
  (if stop_rules.is_cut_short(plan, at) { stop is :every_loop })
    and (if stop_rules.may_hide_a_stop(plan, at) { stop is not :no_loop })
    and (if stop is not :no_loop { stop_rules.could_be_stopped(plan, at) })
}

fn stop_of(plan: Plan, users: [List<Size>], stops: [Stop], at: Size) -> Stop {
  proved require at < plan.nodes.size and stops.size == plan.nodes.size
  proved require plan.nodes[at].parent is some(above) and fits_rules(plan, above, stops[above])

  claim fits_rules(plan, at, result)

  node = plan.nodes[at]
  rows = node.step.actual?.rows else return :no_loop
  parent = node.parent else panic("it's a child")
  from_above: Stop = match node.role {
    :input if is_read_before_any_row(plan, parent, at) => input_stop(plan, parent, at, :no_loop)
    :input => input_stop(plan, parent, at, stops[parent])
    :cte(_) if node.step.changes_table() => :no_loop
    :cte(_) => cte_stop(plan, users[at], stops)

    // EXISTS and IN stop at the first match, unless the rows are hashed beforehand.
    :init_plan(_) if rows == 1.0 => :every_loop
    :init_plan(_) => if rows < 1.0 { :some_loops } else { :no_loop }
    :sub_plan(name) => if is_hashed(plan.nodes[parent], name) { :no_loop } else { :every_loop }
  }

  own_stop(from_above, node.step.is_repeated(), shows_rows: rows > 0.0)
}

// Nothing stops a step before its first row, but an average of none can hide loops that had one.
// A step that ran once for many loops above it was read to its end by any that wasn't stopped.
table own_stop(from_above: Stop, is_repeated: Bool, shows_rows: Bool) -> Stop {
  :no_loop    | _     | _    => :no_loop
  :every_loop | _     | true => :every_loop
  _           | true  | _    => :some_loops
  _           | false | _    => :no_loop
}

// A CTE that only reads runs for as long as any of its scans asks for rows.
fn cte_stop(plan: Plan, scans: [Size], stops: [Stop]) -> Stop {
  of_scans: List<Stop> =
    scans.map(scan => if plan.nodes[scan].step.has_run() { stops[scan] } else { :every_loop })
  of_scans.min_by(stop => Int(stop)) else :no_loop
}

// The operations that read all of their input before they return a row.
const blocking = [
  "Aggregate",
  "Bitmap Heap Scan",
  "Finalize Aggregate",
  "Finalize HashAggregate",
  "Hash",
  "HashAggregate",
  "Parallel Bitmap Heap Scan",
  "Parallel Hash",
  "Partial Aggregate",
  "Partial HashAggregate",
  "Sort",
]

fn input_stop(plan: Plan, at: Size, input: Size, was_stopped: Stop) -> Stop {
  proved require input < plan.nodes.size and plan.nodes[input].is_input_of(at)

  claim if stop_rules.reads_all_first(plan.nodes[at].step) {
    result is :no_loop
  } else {
    Int(result) >= Int(was_stopped)
      and (if stop_rules.stops_input(plan, at, input) { result is :every_loop })
      and (if stop_rules.may_stop_in_some_loop(plan, at, input) { result is not :no_loop })
      and (if result is not :no_loop {
        was_stopped is not :no_loop or stop_rules.could_stop_input(plan, at, input)
      })
  }

  node = plan.nodes[at]
  operation = node.step.operation
  if blocking.has(operation) or operation.starts_with("HashSetOp") { return :no_loop }
  if was_stopped is :every_loop { return :every_loop }

  caused: Stop = match operation {
    "Limit" => limit_stop(node.step, plan.nodes[input].step)
    "WindowAgg" => if has_detail(node, "Run Condition:") { :every_loop } else { :no_loop }
    else => join_stop(plan, at, input)
  }

  if caused is :no_loop { was_stopped } else { caused }
}

// A hash join builds all of its table first, so stopping the join doesn't stop that. A right anti
// one also has to get through its other side before it knows of a row with no match.
fn is_read_before_any_row(plan: Plan, at: Size, input: Size) -> Bool {
  plan.nodes[input].step.operation is "Hash" | "Parallel Hash"
    or plan.nodes[at].step.join() == Join { method: :hash, kind: :right_anti }
}

// One that returned fewer rows than it expected to has run out of them, in at least one loop.
fn limit_stop(limit: Step, input: Step) -> Stop {
  expected = limit.expected_rows else 0.0
  if (limit.actual?.rows else 0.0) >= expected { return :every_loop }

  // For a count that it doesn't know, as in LIMIT $1, the planner expects a tenth of the input.
  if input.expected_rows is some(all) and (10.0 * expected - all).abs() <= 5.0 {
    return :every_loop
  }

  if limit.is_repeated() { :some_loops } else { :no_loop }
}

fn join_stop(plan: Plan, at: Size, input: Size) -> Stop {
  proved require input < plan.nodes.size and plan.nodes[input].is_input_of(at)

  claim if stop_rules.join_stops(plan, at, input) { result is :every_loop }
  claim if stop_rules.has_small_table(plan, at, input) { result is not :no_loop }
  claim if result is not :no_loop { stop_rules.join_could_stop(plan, at, input) }

  node = plan.nodes[at]
  Join { method, kind } = node.step.join() else return :no_loop
  [outer, inner] = plan.inputs(at) else return :no_loop
  if method is :nested_loop {
    return if input == inner { stop_at_match(node, kind, plan.nodes[outer].step) } else { :no_loop }
  }

  keeps_unmatched_rows = if input == outer { kind.keeps_outer } else { kind.keeps_inner }
  if keeps_unmatched_rows { return :no_loop }

  // A merge ends when either side does.
  if method is :merge { return :every_loop }

  // A hash join gives up if its table is empty. If it never built one, its outer side ran out.
  hash = plan.nodes[inner].step
  if input == inner or (not hash.has_run() and node.step.is_repeated()) { return :no_loop }
  if hash.total_rows() == 0.0 { return :every_loop }
  if hash.is_empty() { :some_loops } else { :no_loop }
}

// A nested loop stops at a match if it only needs one, or its inner side is unique. Only a verbose
// report says that it is. In others, the sign is that no outer row was joined twice.
fn stop_at_match(join: Node, kind: Kind, outer: Step) -> Stop {
  if kind is :semi | :anti or has_detail(join, "Inner Unique: true") { return :every_loop }

  (kept, given) = (join.step.total_rows() else 0.0, outer.total_rows() else 0.0)
  if not has_detail(join, "Join Filter:") or kept > given { return :no_loop }

  // A left join's Filter hides how many matched.
  if kept == given or has_detail(join, "Filter:") { return :every_loop }

  // A row with no match reads the whole side, so stops can't make that ten times short unless nine
  // rows in ten had one.
  if 10.0 * kept >= 9.0 * given { :some_loops } else { :no_loop }
}

fn has_detail(node: Node, start: Str) -> Bool { node.details.any(line => line.starts_with(start)) }

fn is_hashed(owner: Node, name: Str) -> Bool {
  owner.details.any(line => line.contains("hashed SubPlan {name})"))
}

proof fn reaches_every_step(plan: Plan, is_done: [Bool], at: Size) {
  require is_done.size == plan.nodes.size and at < is_done.size and is_done[0]
  require every step, node in plan.nodes {
    if node.parent is some(parent) and is_done[parent] { is_done[step] }
  }

  claim is_done[at]
  decreases at

  if plan.nodes[at].parent is some(parent) { reaches_every_step(plan, is_done, parent) }
}
