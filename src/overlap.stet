// A BEFORE trigger runs inside the step that fires it, so a report has its time in both. The report
// doesn't say which triggers those are, but the steps and triggers then come to more than the
// query.
import ./plan { Node, Plan }
import ./query_time
import ./step { Micros }
import ./timing { Timing }
import ./timing_rules

// What accounts for that excess.
pub type Overlap =
  | in_step(Size, Micros)  // It comes off the one step that changes a table.
  | in_several(Micros)     // It can't be told which of those steps has it.
  // The triggers that could be in a step, or the steps, have too little time.
  | unexplained(Micros)

// It's none if there's no excess, or if the steps alone or the triggers alone outlast the query.
// `users` and `timings` come from `sharing.users` and `timing.of`.
pub fn of(plan: Plan, users: [List<Size>], timings: [Timing]) -> Overlap? {
  require users.size == plan.nodes.size and timings.size == plan.nodes.size

  // No step gives up more than it has, or any time that a constraint's trigger took.
  claim if result is some(:in_step(at, excess)) {
    at < plan.nodes.size
      and plan.nodes[at].step.changes_table()
      and 0 < excess <= timings[at].own()
      and excess
        <= plan.triggers.sum(each => if each.is_for_constraint() { 0 } else { each.total_time() })
  }

  // With one step that could have fired them, any other excess is unexplained.
  claim if result is not some(:unexplained(_))
      and has_one_changer_at_most(plan)
      and plan.trigger_time() > 0
      and query_time.triggers_fit(plan)
      and query_time.outside_steps(plan) is some(outside)
      and outside >= 0 {
    taken = if result is some(:in_step(_, excess)) { excess } else { 0 }
    plan.trigger_time() - taken <= outside - timing_rules.all_never_read(plan, users)
  }

  outside = try query_time.outside_steps(plan)
  if outside < 0 or plan.trigger_time() == 0 or not query_time.triggers_fit(plan) { return none }

  var changers = List<Size>()
  for at, node in plan.nodes {
    invariant changers.size == plan.nodes[..at].count(each => is_changer(each))

    if is_changer(node) { changers.push(at) }
  }

  excess = plan.trigger_time() - (outside - late_step_time(plan, users, changers))
  if excess <= 0 { return none }

  // A constraint's trigger always runs after the steps.
  in_triggers =
    plan.triggers.sum(each => if each.is_for_constraint() { 0 } else { each.total_time() })
  in_steps = changers.sum(at => max(timings[at].own(), 0))
  if excess > min(in_triggers, in_steps) { return :unexplained(excess) }
  if changers is [at] { :in_step(at, excess) } else { :in_several(excess) }
}

// How much of the time outside the first step is known to be another step's. A CTE that's never
// read runs then, and its time has to count if an exact excess is to come off it. With several
// steps that change tables nothing comes off, and the panels only say how much is counted twice
// at least, going by the first step's time.
fn late_step_time(plan: Plan, users: [List<Size>], changers: [Size]) -> Micros {
  if changers.size > 1 { 0 } else { never_read_time(plan, users) }
}

// The time of the CTEs that no step read.
fn never_read_time(plan: Plan, users: [List<Size>]) -> Micros {
  require users.size == plan.nodes.size

  claim result == timing_rules.all_never_read(plan, users)

  var time: Micros = 0
  for at, node in plan.nodes {
    invariant time == range_list(0, at).sum(each => timing_rules.never_read(plan, users, each))

    if node.role is :cte(_) and not users[at].any(user => plan.nodes[user].step.has_run()) {
      time += node.step.total_time()
    }
  }

  time
}

fn is_changer(node: Node) -> Bool { node.step.changes_table() and node.step.has_run() }

pub spec fn has_one_changer_at_most(plan: Plan) -> Bool {
  plan.nodes.count(each => is_changer(each)) <= 1
}
