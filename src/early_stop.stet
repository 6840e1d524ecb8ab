// An estimate is for a step that runs to its end. This module finds the steps that may not have,
// since their few rows say nothing against the planner.
import ./plan { Node, Plan }

// Returns a flag for each step. `users` comes from `sharing.users`.
pub fn of(plan: Plan, users: [List<Size>]) -> List<Bool> {
  var may_have_stopped = List.filled(plan.nodes.size, false)

  // Later children are visited first, so that a CTE comes after all of its scans.
  var pending = copy plan.nodes[0].children
  while pending.pop() is some(at) {
    node = plan.nodes[at]
    pending.extend(node.children)

    // Nothing stops a step before its first row.
    rows = node.step.actual?.rows else continue
    if rows == 0.0 { continue }

    parent = node.parent else panic("it's a child")
    may_have_stopped[at] = match node.role {
      :input => may_stop_input(plan, parent, at, may_have_stopped[parent])
      :cte(_) => not users[at].is_empty()
        and users[at].all(scan => may_have_stopped[scan] or not plan.nodes[scan].step.has_run())

      // EXISTS and IN stop at the first match, unless the rows are hashed beforehand.
      :init_plan(_) => rows == 1.0
      :sub_plan(name) => not is_hashed(plan.nodes[parent], name)
    }
  }

  may_have_stopped
}

// The operations that read all of their input before they return a row.
const blocking = [
  "Aggregate",
  "Bitmap Heap Scan",
  "Finalize Aggregate",
  "Finalize HashAggregate",
  "Hash",
  "HashAggregate",
  "Parallel Bitmap Heap Scan",
  "Parallel Hash",
  "Partial Aggregate",
  "Partial HashAggregate",
  "Sort",
]

fn may_stop_input(plan: Plan, at: Size, input: Size, was_stopped: Bool) -> Bool {
  node = plan.nodes[at]
  operation = node.step.operation
  if blocking.has(operation) or operation.starts_with("HashSetOp") { return false }
  if was_stopped { return true }

  match operation {
    // One that returned fewer rows than it expected to has run out of them.
    "Limit" => (node.step.actual?.rows else 0.0) >= (node.step.expected_rows else 0.0)
    "WindowAgg" => has_detail(node, "Run Condition:")
    _ if operation.contains("Join") or operation.starts_with("Nested Loop") =>
      plan.inputs(at) is [outer, inner] and join_may_stop(plan, node, outer, inner, input)
    else => false
  }
}

fn join_may_stop(plan: Plan, join: Node, outer: Size, inner: Size, input: Size) -> Bool {
  operation = join.step.operation
  if operation.starts_with("Nested Loop") {
    return input == inner and stops_at_first_match(join, plan.nodes[outer])
  }

  if keeps_unmatched_rows(operation, is_outer: input == outer) { return false }

  // A merge ends when either side does, and a hash join gives up if its table is empty.
  operation.starts_with("Merge") or (input == outer and plan.nodes[inner].step.total_rows() == 0.0)
}

fn keeps_unmatched_rows(operation: Str, is_outer: Bool) -> Bool {
  if operation.contains("Full") { return true }
  if operation.contains("Right") { return not is_outer and not operation.contains("Semi") }
  is_outer and (operation.contains("Left") or operation.contains("Anti"))
}

// Only a verbose report says that the inner side is unique. In others, the sign of it is that the
// join's filter kept one row for each outer row.
fn stops_at_first_match(join: Node, outer: Node) -> Bool {
  operation = join.step.operation
  operation.contains("Semi")
    or operation.contains("Anti")
    or has_detail(join, "Inner Unique: true")
    or (has_detail(join, "Join Filter:") and join.step.total_rows() == outer.step.total_rows())
}

fn has_detail(node: Node, start: Str) -> Bool { node.details.any(line => line.starts_with(start)) }

fn is_hashed(owner: Node, name: Str) -> Bool {
  owner.details.any(line => line.contains("hashed SubPlan {name})"))
}
