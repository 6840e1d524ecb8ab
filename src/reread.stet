// A merge join goes back over its inner side for each outer row with the same key, and the report
// counts those rows again.
import ./blame
import ./plan { Node, Plan }
import ./stop_rules { sides }

// Whether a step has ten times too many rows, but needn't have without those that were reread.
pub fn explains(plan: Plan, at: Size) -> Bool {
  // No other step is let off.
  claim if result { is_on_inner_side(plan, at) }
  claim if result {
    plan.nodes[at].step.actual is some(run)
      and plan.nodes[at].step.expected_rows is some(expected)
      and blame.is_ten_times(run.rows, expected)
  }

  step = plan.nodes[at].step
  rows = step.actual?.rows else return false
  bad_count = 10.0 * max(step.expected_rows else return false, 1.0)
  if rows < bad_count { return false }

  // PostgreSQL puts a Materialize over any other step that it has to go back over.
  if step.table_name() is none and step.operation != "Result" { return false }

  parent = plan.nodes[at].parent else return false
  side = if plan.nodes[parent].step.operation == "Result" { parent } else { at }
  join = plan.nodes[side].parent else return false
  if plan.nodes[at].role is not :input or plan.nodes[join].step.join()?.method != :merge {
    return false
  }

  [outer, inner] = plan.inputs(join) else return false
  outer_rows = max(plan.nodes[outer].step.actual?.rows else 0.0, 1.0)

  // At the most, all of the outer rows had one key, and each but the first reread its matches.
  matched = min(matches(plan.nodes[join]) else rows, rows)
  inner == side and rows - matched + matched / outer_rows < bad_count
}

// How many pairs of rows a merge join may have gone back for in one loop. It's none if the report
// doesn't show that.
fn matches(join: Node) -> F64? {
  kind = try join.step.join()?.kind
  rejected = removed(join, "Rows Removed by Join Filter: ")

  // One that stops at a match only has to go back if a Join Filter can reject it.
  if kind is :semi | :anti or join.details.has("Inner Unique: true") { return rejected }
  if kind is :right_anti { return none }
  (try join.step.actual).rows + rejected + removed(join, "Rows Removed by Filter: ")
}

// A report leaves the line out if no row was removed.
fn removed(join: Node, label: Str) -> F64 { join.detail(label)?.to_float() else 0.0 }

// Whether it's a merge join's second input, or feeds a Result that is.
pub spec fn is_on_inner_side(plan: Plan, at: Size) -> Bool {
  node = plan.nodes.get(at) else return false
  parent = node.parent else return false
  is_inner_side(plan, at)
    or (node.role is :input
      and plan.nodes[parent].step.operation == "Result"
      and is_inner_side(plan, parent))
}

spec fn is_inner_side(plan: Plan, at: Size) -> Bool {
  join = plan.nodes.get(at)?.parent else return false
  plan.nodes[join].step.join()?.method == :merge and sides(plan, join).get(1) == at
}
