// A saved plan, with all that has been worked out about it.
import ./estimates { Estimate }
import ./plan { Plan }
import ./sharing
import ./step { Micros }
import ./timing { Timing }

pub type Analysis {
  pub readonly name: Text,  // Its file, and its line if the file has several plans.
  pub readonly plan: Plan,
  pub readonly timings: List<Timing>,  // One for each step.
  pub readonly estimates: List<Estimate>,  // One for each step.
  pub readonly sources: List<Size>,  // Where bad estimates began, the deepest first.
  pub readonly work: Micros,  // What a step's share is of: all the own times that aren't negative.
}
  claim @timings.size == @plan.nodes.size and @estimates.size == @plan.nodes.size
  claim every at in @sources { at < @estimates.size and @estimates[at].verdict is :source }
  claim every at, estimate in @estimates {
    if estimate.verdict is :source { @sources.has(at) }
  }
  claim every at in @sources { @plan.nodes[at].depth <= @plan.nodes[@sources[0]].depth }

pub fn Analysis.new(name: Str, take plan: Plan) -> Analysis {
  users = sharing.users(plan)
  timings = timing.of(plan, users)
  judged = estimates.of(plan, users)
  sources = estimates.sources(plan, judged)
  work = timings.sum(each => max(each.own(), 0))
  Analysis { name, plan, timings, estimates: judged, sources, work }
}

// Whether each step's timings add up, and the steps fit in the query's time.
pub fn Analysis.adds_up(self) -> Bool {
  @timings.all(each => each.adds_up()) and (timing.outside_steps(@plan) else 0) >= 0
}

// The step with the most time of its own. It's none if the steps weren't timed.
pub fn Analysis.slowest_step(self) -> Size? {
  if not @plan.is_timed() { return none }
  Size(try @timings.find_min_by(each => -each.own()))
}

pub fn Analysis.has_bad_estimate(self) -> Bool { not @sources.is_empty() }
