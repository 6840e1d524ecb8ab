// When a step is stopped early, in terms of the report alone. Only claims use these. They repeat
// some of early_stop's lists on purpose, so that one slip can't change both.
import ./join { Kind }
import ./plan { Node, Plan }
import ./step { Step }

// The flags take in each step that was cut short, and none that had to run to its end.
pub spec fn are_stops(plan: Plan, flags: [Bool]) -> Bool {
  flags.size == plan.nodes.size and every at, flag in flags {
    if flag {
      could_be_stopped(plan, at)
    } else {
      not is_cut_short(plan, at) and not may_hide_a_stop(plan, at)
    }
  }
}

// It returned rows, in a place where it's only asked for some of them.
pub spec fn is_cut_short(plan: Plan, at: Size) -> Bool {
  decreases at

  if at >= plan.nodes.size or rows(plan.nodes[at].step) == 0.0 { return false }
  parent = plan.nodes[at].parent else return false
  is_asked_for_some(plan, parent, at) or (streams(plan, parent, at) and is_cut_short(plan, parent))
}

// It ran many times, in a place where any one of its loops may have been stopped.
pub spec fn may_hide_a_stop(plan: Plan, at: Size) -> Bool {
  decreases at

  if at >= plan.nodes.size or loops(plan.nodes[at].step) <= 1 { return false }
  node = plan.nodes[at]
  parent = node.parent else return false
  is_asked_for_some(plan, parent, at)
    or (node.role is :init_plan(_) and rows(node.step) < 1.0)
    or (can_be_cut(plan, parent, at) and may_stop_in_some_loop(plan, parent, at))
    or (streams(plan, parent, at) and (is_cut_short(plan, parent) or may_hide_a_stop(plan, parent)))
}

// If this is false, the step ran to its end. Whether its scans stop a CTE that only reads is left
// open.
pub spec fn could_be_stopped(plan: Plan, at: Size) -> Bool {
  decreases at

  if at >= plan.nodes.size { return false }
  node = plan.nodes[at]
  if rows(node.step) == 0.0 and loops(node.step) <= 1 { return false }

  parent = node.parent else return false
  match node.role {
    :cte(_) => node.step.operation is not "Insert" | "Update" | "Delete" | "Merge"
    :init_plan(_) => rows(node.step) <= 1.0
    :sub_plan(name) => not is_hashed(plan.nodes[parent], name)
    :input => (can_be_cut(plan, parent, at) and could_stop_input(plan, parent, at))
      or (streams(plan, parent, at) and could_be_stopped(plan, parent))
  }
}

spec fn is_asked_for_some(plan: Plan, parent: Size, at: Size) -> Bool {
  if max(parent, at) >= plan.nodes.size { return false }
  match plan.nodes[at].role {
    :cte(_) => false
    :init_plan(_) => rows(plan.nodes[at].step) == 1.0
    :sub_plan(name) => not is_hashed(plan.nodes[parent], name)
    :input => can_be_cut(plan, parent, at) and stops_input(plan, parent, at)
  }
}

// Whether its parent only asks it for rows as they're needed, so that it stops when its parent
// does.
spec fn streams(plan: Plan, parent: Size, at: Size) -> Bool {
  can_be_cut(plan, parent, at)
    and plan.nodes[at].step.operation is not "Hash" | "Parallel Hash"
    and not (plan.nodes[parent].step.join() is some(join)
      and join.method is :hash
      and join.kind is :right_anti)
}

spec fn can_be_cut(plan: Plan, parent: Size, at: Size) -> Bool {
  max(parent, at) < plan.nodes.size
    and plan.nodes[at].role is :input
    and not reads_all_first(plan.nodes[parent].step)
}

pub spec fn reads_all_first(step: Step) -> Bool {
  match step.operation {
    "Sort" | "Hash" | "Parallel Hash" | "Bitmap Heap Scan" | "Parallel Bitmap Heap Scan" => true
    "Aggregate" | "Partial Aggregate" | "Finalize Aggregate" => true
    "HashAggregate" | "Partial HashAggregate" | "Finalize HashAggregate" => true
    else => step.operation.starts_with("HashSetOp")
  }
}

// Whether the step at `at` stops asking this input for rows once it has what it needs.
pub spec fn stops_input(plan: Plan, at: Size, input: Size) -> Bool {
  node = plan.nodes.get(at) else return false
  match node.step.operation {
    "Limit" => rows(node.step) >= (node.step.expected_rows else 0.0)
      or expects_a_tenth(node.step, plan, input)
    "WindowAgg" => says(node, "Run Condition:")
    else => join_stops(plan, at, input)
  }
}

// That's the planner's guess for a Limit whose count it doesn't know.
spec fn expects_a_tenth(limit: Step, plan: Plan, input: Size) -> Bool {
  node = plan.nodes.get(input) else return false
  node.step.expected_rows is some(all)
    and (10.0 * (limit.expected_rows else 0.0) - all).abs() <= 5.0
}

pub spec fn may_stop_in_some_loop(plan: Plan, at: Size, input: Size) -> Bool {
  node = plan.nodes.get(at) else return false
  match node.step.operation {
    "Limit" => loops(node.step) > 1
    "WindowAgg" => false
    else => has_small_table(plan, at, input)
  }
}

pub spec fn could_stop_input(plan: Plan, at: Size, input: Size) -> Bool {
  node = plan.nodes.get(at) else return false
  match node.step.operation {
    "Limit" | "WindowAgg" => stops_input(plan, at, input) or may_stop_in_some_loop(plan, at, input)
    else => join_could_stop(plan, at, input)
  }
}

pub spec fn join_stops(plan: Plan, at: Size, input: Size) -> Bool {
  [_, inner] = sides(plan, at) else return false
  node = plan.nodes[at]
  join = node.step.join() else return false
  match join.method {
    :nested_loop =>
      input == inner and (join.kind is :semi | :anti or says(node, "Inner Unique: true"))
    :merge => needs_match(join.kind, is_inner: input == inner)
    :hash => has_small_table(plan, at, input) and rows(plan.nodes[inner].step) == 0.0
  }
}

// Whether `input` is the outer side of a hash join whose table was empty in at least one loop.
pub spec fn has_small_table(plan: Plan, at: Size, input: Size) -> Bool {
  [_, inner] = sides(plan, at) else return false
  hash = plan.nodes[inner].step
  is_probing(plan, at, input) and loops(hash) > 0 and rows(hash) < 1.0
}

// A join filter can be the sign of a unique inner side, and a table that was never built is empty.
pub spec fn join_could_stop(plan: Plan, at: Size, input: Size) -> Bool {
  [_, inner] = sides(plan, at) else return false
  node = plan.nodes[at]
  hash = plan.nodes[inner].step
  join_stops(plan, at, input)
    or has_small_table(plan, at, input)
    or (is_probing(plan, at, input) and loops(hash) == 0 and loops(node.step) <= 1)
    or (node.step.join()?.method == :nested_loop and input == inner and says(node, "Join Filter:"))
}

// Whether `input` is the outer side of a hash join that only returns its rows if they match.
spec fn is_probing(plan: Plan, at: Size, input: Size) -> Bool {
  [outer, _] = sides(plan, at) else return false
  join = plan.nodes[at].step.join() else return false
  join.method is :hash and input == outer and needs_match(join.kind, is_inner: false)
}

spec fn needs_match(kind: Kind, is_inner: Bool) -> Bool {
  match kind {
    :inner | :semi | :right_semi => true
    :left | :anti => is_inner
    :right | :right_anti => not is_inner
    :full => false
  }
}

// A step's inputs, in order.
pub spec fn sides(plan: Plan, at: Size) -> [Size] {
  claim every side in result { at < side < plan.nodes.size }
  claim if result.size > 0 { at < plan.nodes.size }

  node = plan.nodes.get(at) else return []
  node.children.filter(child => plan.nodes[child].role is :input)
}

spec fn rows(step: Step) -> F64 { step.actual?.rows else 0.0 }

spec fn loops(step: Step) -> Int { step.actual?.loops else 0 }

spec fn says(node: Node, start: Str) -> Bool { node.details.any(line => line.starts_with(start)) }

spec fn is_hashed(owner: Node, name: Str) -> Bool {
  owner.details.any(line => line.contains("hashed SubPlan {name})"))
}
