// Where each step's time may go, in terms of the report alone. Only claims use these. They repeat
// some of the code on purpose, so that one slip can't change both.
import ./plan { Node, Plan }

pub spec fn reported(node: Node) -> Int {
  if node.step.actual is some(run) and run.time is some(time) { time * run.loops } else { 0 }
}

pub spec fn shared_part(plan: Plan, users: [List<Size>], at: Int) -> Int {
  node = plan.nodes.get(at) else return 0
  has_other_user = at < users.size and any user in users[at] { has_run(plan, user) }
  is_private = node.role is :input or (node.role is :sub_plan(_) and not has_other_user)
  if is_private { 0 } else { reported(node) }
}

pub spec fn nested_part(plan: Plan, users: [List<Size>], at: Int) -> Int {
  node = plan.nodes.get(at) else return 0
  if node.parent is none { 0 } else { reported(node) - shared_part(plan, users, at) }
}

// Each of a Gather's loops waits for one process. This is the time of the others.
pub spec fn side_by_side(plan: Plan, node: Node) -> Int {
  parent = node.parent else return 0
  if parent >= plan.nodes.size or node.role is not :input { return 0 }

  gather = plan.nodes[parent].step
  run = node.step.actual else return 0
  is_gather = gather.operation is "Gather" | "Gather Merge"
  if is_gather { (run.time else 0) * max(run.loops - gather.loops(), 0) } else { 0 }
}

// The time that a step waited for those before `end` that are directly under it.
pub spec fn waited_for(plan: Plan, users: [List<Size>], at: Int, end: Int) -> Int {
  range_list(0, end).sum(child => waited_for_one(plan, users, at, child))
}

spec fn waited_for_one(plan: Plan, users: [List<Size>], at: Int, child: Int) -> Int {
  node = plan.nodes.get(child) else return 0
  is_child = node.parent is some(parent) and parent == at
  if is_child { nested_part(plan, users, child) - side_by_side(plan, node) } else { 0 }
}

spec fn has_run(plan: Plan, at: Int) -> Bool {
  0 <= at < plan.nodes.size and plan.nodes[at].step.actual is some(run) and run.loops > 0
}

pub spec fn is_never_read(plan: Plan, users: [List<Size>], at: Int) -> Bool {
  0 <= at < min(plan.nodes.size, users.size)
    and plan.nodes[at].role is :cte(_)
    and every user in users[at] { not has_run(plan, user) }
}

pub spec fn never_read(plan: Plan, users: [List<Size>], at: Int) -> Int {
  if is_never_read(plan, users, at) { reported(plan.nodes[at]) } else { 0 }
}

pub spec fn all_never_read(plan: Plan, users: [List<Size>]) -> Int {
  range_list(0, plan.nodes.size).sum(at => never_read(plan, users, at))
}

// Whether the step at `at` is `top`, or its rows reach `top`.
pub spec fn feeds(plan: Plan, at: Size, top: Size) -> Bool {
  decreases at

  if at == top { return true }
  node = plan.nodes.get(at) else return false
  node.role is :input and node.parent is some(parent) and feeds(plan, parent, top)
}

// The time of the steps before `end` that could have run inside the one at `at`.
pub spec fn could_have_run(plan: Plan, users: [List<Size>], at: Size, end: Int) -> Int {
  range_list(0, end).sum(shared => if could_run(plan, users, at, shared) {
    shared_part(plan, users, shared)
  } else {
    0
  })
}

// A CTE runs in a scan of it that ran, and a SubPlan in its parent or another user. An InitPlan
// runs in a step that used it, in an Append that a user feeds, in a Gather, or in the step that
// it's printed under or one that feeds that.
pub spec fn could_run(plan: Plan, users: [List<Size>], at: Size, shared: Int) -> Bool {
  if not 0 <= shared < min(plan.nodes.size, users.size) or at >= plan.nodes.size { return false }

  is_user = users[shared].has(at) and has_run(plan, at)
  match plan.nodes[shared].role {
    :input => false
    :sub_plan(_) => is_user or plan.nodes[shared].parent == at
    :cte(_) => is_user
    :init_plan(_) => is_user
      or is_append_above(plan, users[shared], at)
      or plan.nodes[at].step.is_gather()
      or (plan.nodes[shared].parent is some(owner) and feeds(plan, at, owner))
  }
}

pub spec fn is_append_above(plan: Plan, users: [Size], at: Size) -> Bool {
  at < plan.nodes.size
    and plan.nodes[at].step.operation.contains("Append")
    and any user in users { feeds(plan, user, at) }
}

pub proof fn parts_cover_all_but_root(plan: Plan, users: [List<Size>], end: Int) {
  require 0 < end <= plan.nodes.size
  claim plan.nodes[..end].sum(reported)
      - range_list(0, end).sum(at => nested_part(plan, users, at))
      - range_list(0, end).sum(at => shared_part(plan, users, at))
    == reported(plan.nodes[0])
  decreases end

  if end > 1 { parts_cover_all_but_root(plan, users, end - 1) }
}

pub proof fn feeds_parent(plan: Plan, at: Size, top: Size) {
  require feeds(plan, at, top) and top < plan.nodes.size and plan.nodes[top].role is :input
  claim if plan.nodes[top].parent is some(parent) { feeds(plan, at, parent) }
  decreases at

  if at != top and plan.nodes[at].parent is some(parent) { feeds_parent(plan, parent, top) }
}

// Without a Gather, the first step waits for every step but a CTE that's never read.
pub proof fn none_is_side_by_side(plan: Plan) {
  require every node in plan.nodes { not node.step.is_gather() }
  claim plan.nodes.sum(node => side_by_side(plan, node)) == 0
}
