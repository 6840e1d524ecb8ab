// An estimate is for a step that runs to its end. This module finds the steps that may not have,
// since their few rows say nothing against the planner.
import ./join { Join, Kind }
import ./plan { Node, Plan }
import ./step { Step }

// Which of a step's loops may have been stopped, from fewest to most.
type Stop = no_loop | some_loops | every_loop

// Returns a flag for each step. `users` comes from `sharing.users`.
pub fn of(plan: Plan, users: [List<Size>]) -> List<Bool> {
  var stops = List.filled(plan.nodes.size, Stop.no_loop)

  // Later children are visited first, so that a CTE comes after all of its scans.
  var pending = copy plan.nodes[0].children
  while pending.pop() is some(at) {
    node = plan.nodes[at]
    pending.extend(node.children)

    rows = node.step.actual?.rows else continue
    parent = node.parent else panic("it's a child")
    from_above: Stop = match node.role {
      :input => input_stop(plan, parent, at, stops[parent])
      :cte(_) => cte_stop(plan, users[at], stops)

      // EXISTS and IN stop at the first match, unless the rows are hashed beforehand.
      :init_plan(_) if rows == 1.0 => :every_loop
      :init_plan(_) => if rows < 1.0 { :some_loops } else { :no_loop }
      :sub_plan(name) => if is_hashed(plan.nodes[parent], name) { :no_loop } else { :every_loop }
    }

    stops[at] = own_stop(from_above, node.step.is_repeated(), shows_rows: rows > 0.0)
  }

  stops.map(stop => stop is not :no_loop)
}

// Nothing stops a step before its first row, but an average of none can hide loops that had one.
// A step that ran once for many loops above it was read to its end by any that wasn't stopped.
table own_stop(from_above: Stop, is_repeated: Bool, shows_rows: Bool) -> Stop {
  :no_loop    | _     | _    => :no_loop
  :every_loop | _     | true => :every_loop
  _           | true  | _    => :some_loops
  _           | false | _    => :no_loop
}

// A CTE runs for as long as any of its scans asks for rows.
fn cte_stop(plan: Plan, scans: [Size], stops: [Stop]) -> Stop {
  of_scans: List<Stop> =
    scans.map(scan => if plan.nodes[scan].step.has_run() { stops[scan] } else { :every_loop })
  of_scans.min_by(stop => Int(stop)) else :no_loop
}

// The operations that read all of their input before they return a row.
const blocking = [
  "Aggregate",
  "Bitmap Heap Scan",
  "Finalize Aggregate",
  "Finalize HashAggregate",
  "Hash",
  "HashAggregate",
  "Parallel Bitmap Heap Scan",
  "Parallel Hash",
  "Partial Aggregate",
  "Partial HashAggregate",
  "Sort",
]

fn input_stop(plan: Plan, at: Size, input: Size, was_stopped: Stop) -> Stop {
  node = plan.nodes[at]
  operation = node.step.operation
  if blocking.has(operation) or operation.starts_with("HashSetOp") { return :no_loop }
  if was_stopped is :every_loop { return :every_loop }

  caused: Stop = match operation {
    "Limit" => limit_stop(node.step)
    "WindowAgg" => if has_detail(node, "Run Condition:") { :every_loop } else { :no_loop }
    else => join_stop(plan, at, input)
  }

  if caused is :no_loop { was_stopped } else { caused }
}

// One that returned fewer rows than it expected to has run out of them, in at least one loop.
fn limit_stop(limit: Step) -> Stop {
  if (limit.actual?.rows else 0.0) >= (limit.expected_rows else 0.0) { return :every_loop }
  if limit.is_repeated() { :some_loops } else { :no_loop }
}

fn join_stop(plan: Plan, at: Size, input: Size) -> Stop {
  node = plan.nodes[at]
  Join { method, kind } = node.step.join() else return :no_loop
  [outer, inner] = plan.inputs(at) else return :no_loop
  if method is :nested_loop {
    is_stopped = input == inner and stops_at_first_match(node, kind, plan.nodes[outer])
    return if is_stopped { :every_loop } else { :no_loop }
  }

  keeps_unmatched_rows = if input == outer { kind.keeps_outer } else { kind.keeps_inner }
  if keeps_unmatched_rows { return :no_loop }

  // A merge ends when either side does.
  if method is :merge { return :every_loop }

  // A hash join gives up if its table is empty. If it never built one, its outer side ran out.
  hash = plan.nodes[inner].step
  if input == inner or (not hash.has_run() and node.step.is_repeated()) { return :no_loop }
  if hash.total_rows() == 0.0 { return :every_loop }
  if hash.is_empty() { :some_loops } else { :no_loop }
}

// Only a verbose report says that the inner side is unique. In others, the sign of it is that the
// join's filter kept one row for each outer row.
fn stops_at_first_match(node: Node, kind: Kind, outer: Node) -> Bool {
  kind is :semi | :anti
    or has_detail(node, "Inner Unique: true")
    or (has_detail(node, "Join Filter:") and node.step.total_rows() == outer.step.total_rows())
}

fn has_detail(node: Node, start: Str) -> Bool { node.details.any(line => line.starts_with(start)) }

fn is_hashed(owner: Node, name: Str) -> Bool {
  owner.details.any(line => line.contains("hashed SubPlan {name})"))
}
