// Where a bad estimate does and doesn't begin, in terms of the report alone. Only claims use these.
// They repeat the lists in estimates on purpose, so that one slip can't change both.
import ./blame { Miss }
import ./plan { Plan }
import ./reread
import ./step { Step }
import ./stop_rules { sides }

// The step made a bad estimate of its own, and nothing in the report could excuse it.
pub spec fn begins_at(plan: Plan, at: Size) -> Bool {
  node = plan.nodes.get(at) else return false
  step = node.step
  is_short = miss(step) < 0
  not only_passes_rows_on(step)
    and not reads_elsewhere(step)
    and blame.adds_own_error(miss(step), misses(plan, counted_inputs(plan, at)))
    and not (is_short and (stop_rules.could_be_stopped(plan, at) or is_starved(plan, at)))
    and not reread.explains(plan, at)
    and if opposite_side(plan, at) is some(side) {
      not is_short
        and (stop_rules.is_cut_short(plan, side) or stop_rules.may_hide_a_stop(plan, side))
    }
}

pub spec fn misses(plan: Plan, steps: [Size]) -> [Miss] {
  steps.map(at => if at < plan.nodes.size { miss(plan.nodes[at].step) } else { 0 })
}

// The steps that a step's estimate is compared with. No row comes from an anti join's searched
// side.
pub spec fn counted_inputs(plan: Plan, at: Size) -> [Size] {
  counted(plan, sides(plan, at).filter(side => side != searched_side(plan, at)))
}

// If a step's own count can't be trusted, its inputs stand in for it.
pub spec fn counted(plan: Plan, steps: [Size]) -> [Size] {
  claim every at in steps { is_replaced(plan, at) or result.has(at) }

  steps.flat_map(at => if is_replaced(plan, at) { stand_ins(plan, at, 0) } else { [at] })
}

spec fn is_replaced(plan: Plan, at: Size) -> Bool {
  at < plan.nodes.size and is_looked_through(plan.nodes[at].step)
}

// What's counted of a step's inputs, apart from the first `skipped` of them.
spec fn stand_ins(plan: Plan, at: Size, skipped: Int) -> [Size] {
  decreases (max(plan.nodes.size - at, 0), max(sides(plan, at).size - skipped, 0))

  side = sides(plan, at).get(skipped) else return []
  first = if is_replaced(plan, side) { stand_ins(plan, side, 0) } else { [side] }
  first + stand_ins(plan, at, skipped + 1)
}

pub proof fn counts_first(plan: Plan, at: Size, rest: [Size]) {
  claim counted(plan, [at] + rest)
    == if is_replaced(plan, at) {
      counted(plan, sides(plan, at) + rest)
    } else {
      [at] + counted(plan, rest)
    }

  stand_ins_are_counted(plan, at, 0)
}

proof fn stand_ins_are_counted(plan: Plan, at: Size, skipped: Int) {
  require 0 <= skipped <= sides(plan, at).size
  claim stand_ins(plan, at, skipped) == counted(plan, sides(plan, at)[skipped..])
  decreases sides(plan, at).size - skipped

  all = sides(plan, at)
  if skipped < all.size {
    stand_ins_are_counted(plan, at, skipped + 1)
    prove all[skipped..] == [all[skipped]] + all[skipped + 1..]
  }
}

// It had nothing to work on: one side of a join was empty, or all of another step's inputs.
pub spec fn is_starved(plan: Plan, at: Size) -> Bool {
  inputs = sides(plan, at)
  if inputs.size == 0 { return false }

  join = plan.nodes[at].step.join()
    else return every input in inputs { is_empty(plan.nodes[input].step) }
  any input in inputs {
    side = plan.nodes[input].step

    // A Materialize gives every outer row the same rows, so it looks nothing up.
    is_probe =
      join.method is :nested_loop and input != inputs[0] and side.operation != "Materialize"
    is_empty(side) and not (is_probe and side.expected_rows is some(rows) and rows < 10.0)
  }
}

spec fn is_empty(step: Step) -> Bool {
  step.actual is some(run) and run.loops > 0 and run.rows < 1.0 and not hides_count(step)
}

// The side that an anti join searches for matches.
pub spec fn searched_side(plan: Plan, at: Size) -> Size? {
  match (try (try plan.nodes.get(at)).step.join()).kind {
    :anti => sides(plan, at).get(1)
    :right_anti => sides(plan, at).get(0)
    else => none
  }
}

// The step that counts that side's rows, if it's ten times out in the opposite direction to the
// join.
pub spec fn opposite_side(plan: Plan, at: Size) -> Size? {
  node = try plan.nodes.get(at)
  searched = try counted(plan, [try searched_side(plan, at)]).get(0)
  theirs = miss((try plan.nodes.get(searched)).step)
  is_opposite = if miss(node.step) < 0 { theirs >= blame.tenfold } else { theirs <= -blame.tenfold }
  if is_opposite { searched } else { none }
}

// These get their rows from a step that isn't under them.
pub spec fn reads_elsewhere(step: Step) -> Bool { step.operation is "CTE Scan" | "WorkTable Scan" }

pub spec fn is_looked_through(step: Step) -> Bool {
  hides_count(step) or step.operation is "Sort" | "Incremental Sort" | "Materialize"
}

spec fn hides_count(step: Step) -> Bool {
  step.operation is "BitmapAnd" | "BitmapOr" | "Insert" | "Update" | "Delete" | "Merge"
}

pub spec fn only_passes_rows_on(step: Step) -> Bool {
  match step.operation {
    "Append" | "Merge Append" | "Parallel Append" | "Gather" | "Gather Merge" => true
    "Hash" | "Parallel Hash" | "Memoize" | "Limit" | "LockRows" => true
    else => is_looked_through(step)
  }
}

// How far out its estimate is, or 0 if there are no two counts to compare.
pub spec fn miss(step: Step) -> Miss {
  run = step.actual else return 0
  expected = step.expected_rows else return 0
  if run.loops == 0 or hides_count(step) { 0 } else { blame.miss_of(expected, run.rows) }
}
