// A saved plan, with all that has been worked out about it.
import ./blame
import ./estimates { Estimate }
import ./origin { Origin }
import ./overlap { Overlap }
import ./plan { Node, Plan, Row }
import ./query_time
import ./reread
import ./sharing
import ./source_rules
import ./step { Micros }
import ./timing { Timing }
import ./timing_rules

pub type Analysis {
  pub readonly name: Text,  // Its file, and its line if the file has several plans.
  pub readonly plan: Plan,
  pub readonly origin: Origin,
  pub readonly timings: List<Timing>,      // One for each step.
  pub readonly overlap: Overlap?,          // Of the steps' and the triggers' times.
  pub readonly estimates: List<Estimate>,  // One for each step.
  pub readonly sources: List<Size>,        // Where bad estimates began, the deepest first.
  // What a row's share is of: all the own times that aren't negative, and the triggers' times.
  pub readonly work: Micros,
}
  claim @timings.size == @plan.nodes.size and @estimates.size == @plan.nodes.size
  claim every at in @sources { at < @estimates.size and @estimates[at].verdict is :source }
  claim every at, estimate in @estimates {
    if estimate.verdict is :source { @sources.has(at) }
  }
  claim every at in @sources { @plan.nodes[at].depth <= @plan.nodes[@sources[0]].depth }
  // Each step where a bad estimate began is a source.
  claim every at, estimate in @estimates {
    if source_rules.begins_at(@plan, at) { estimate.verdict is :source }
  }

pub fn Analysis.new(name: Str, take plan: Plan, take origin: Origin = Origin {}) -> Analysis {
  claim identical(result.plan, old plan) and result.origin == old origin
  spec of_steps = timing.of(result.plan, sharing.users(result.plan))
  claim result.overlap == overlap.of(result.plan, sharing.users(result.plan), of_steps)
  claim result.timings
    == if result.overlap is some(:in_step(at, excess)) {
      of_steps.with_item_at(at, Timing { ..of_steps[at], in_triggers: excess })
    } else {
      of_steps
    }

  claim result.estimates == estimates.of(result.plan, sharing.users(result.plan))

  // The shares add up to the whole, so none is over 100%.
  claim if result.plan.is_timed() {
    result.work
      == result.timings.sum(each => max(each.own(), 0))
        + result.plan.triggers.sum(each => each.time else 0)
  }

  // Unless it's flagged, the rows of a plan with triggers come to no more than the query.
  claim if result.adds_up()
      and can_place_triggers(result.plan)
      and result.plan.execution_time is some(whole) {
    timing.sum_of_own(result.timings) + result.plan.trigger_time() <= whole
  }

  // By the report's own figures, a source is ten times out, and a scan that finds ten times too
  // many rows is a source wherever a merge join can't have reread it.
  claim every at in result.sources {
    step = result.plan.nodes[at].step
    step.actual is some(run)
      and step.expected_rows is some(expected)
      and run.loops > 0
      and (blame.is_ten_times(run.rows, expected) or blame.is_ten_times(expected, run.rows))
  }

  claim every at, node in result.plan.nodes {
    if is_underestimated_scan(node) and not reread.is_on_inner_side(result.plan, at) {
      result.sources.has(at)
    }
  }

  proof if can_place_triggers(plan) { timing_rules.none_is_side_by_side(plan) }
  users = sharing.users(plan)
  var timings = timing.of(plan, users)
  in_both = overlap.of(plan, users, timings)
  if in_both is some(:in_step(at, excess)) { timings[at].in_triggers = excess }

  judged = estimates.of(plan, users)
  sources = estimates.sources(plan, judged)
  work = if plan.is_timed() {
    timings.sum(each => max(each.own(), 0)) + plan.trigger_time()
  } else {
    0
  }

  Analysis { name, plan, origin, timings, overlap: in_both, estimates: judged, sources, work }
}

// It has triggers, no steps that ran side by side, and at most one that could have fired them.
spec fn can_place_triggers(plan: Plan) -> Bool {
  plan.is_timed()
    and plan.triggers.sum(each => each.time else 0) > 0
    and (every node in plan.nodes { not node.step.is_gather() })
    and overlap.has_one_changer_at_most(plan)
}

spec fn is_underestimated_scan(node: Node) -> Bool {
  node.step.operation is "Seq Scan" | "Parallel Seq Scan" | "Index Scan" | "Index Only Scan"
    and node.children.size == 0
    and node.step.actual is some(run)
    and node.step.expected_rows is some(expected)
    and run.loops > 0
    and blame.is_ten_times(run.rows, expected)
}

// Whether each step's timings add up, and both the steps and the triggers fit in the query's time.
pub fn Analysis.adds_up(self) -> Bool {
  claim result
    == (fits_in_query(@plan)
      and triggers_fit_in_query(@plan)
      and @overlap is not some(:unexplained(_))
      and every each in @timings { each.nested + each.shared + each.in_triggers <= each.total })

  @timings.all(each => each.adds_up())
    and (query_time.outside_steps(@plan) else 0) >= 0
    and @triggers_add_up()
}

pub fn Analysis.triggers_add_up(self) -> Bool {
  query_time.triggers_fit(@plan) and @overlap is not some(:unexplained(_))
}

spec fn fits_in_query(plan: Plan) -> Bool {
  whole = plan.execution_time else return true
  run = plan.nodes[0].step.actual else return true
  (run.time else 0) * run.loops <= whole
}

spec fn triggers_fit_in_query(plan: Plan) -> Bool {
  whole = plan.execution_time else return true
  plan.triggers.sum(each => each.time else 0) <= whole
}

// The step or trigger with the most time of its own, or the highest of those that tie. It's none if
// the steps weren't timed.
pub fn Analysis.slowest_row(self) -> Row? {
  claim (result is not none) == @plan.is_timed()
  claim if result is some(:step(at)) {
    at < @timings.size
      and (every each in @timings { each.own() <= @timings[at].own() })
      and (every each in @timings[..at] { each.own() < @timings[at].own() })
      and every each in @plan.triggers { each.total_time() <= @timings[at].own() }
  }

  claim if result is some(:trigger(at)) {
    at < @plan.triggers.size
      and (every each in @timings { each.own() < @plan.triggers[at].total_time() })
      and (every each in @plan.triggers { each.total_time() <= @plan.triggers[at].total_time() })
      and every each in @plan.triggers[..at] { each.total_time() < @plan.triggers[at].total_time() }
  }

  if not @plan.is_timed() { return none }

  step = try @timings.find_min_by(each => -each.own())
  if @plan.triggers.find_min_by(each => -each.total_time()) is some(at)
      and @plan.triggers[at].total_time() > @timings[step].own() {
    return :trigger(at)
  }

  :step(step)
}

pub fn Analysis.has_bad_estimate(self) -> Bool { not @sources.is_empty() }
