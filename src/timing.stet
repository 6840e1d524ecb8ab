// Separates each step's own time from that of the steps that ran inside it.
import ./plan { Node, Plan }
import ./step { Micros }

pub data Timing {
  total: Micros,   // As reported, for all of its loops.
  nested: Micros,  // What the steps directly under it report.
}

// It's negative if the timings don't add up.
pub fn Timing.own(self) -> Micros { @total - @nested }

pub fn Timing.adds_up(self) -> Bool { @own() >= 0 }

// Returns a Timing for each step.
pub fn of(plan: Plan) -> List<Timing> {
  var timings = plan.nodes.map(node => Timing { total: node.step.total_time(), nested: 0 })
  for node in plan.nodes {
    if node.parent is some(parent) { timings[parent].nested += time_in_parent(plan, node) }
  }

  timings
}

// How much of its parent's time a step accounts for.
fn time_in_parent(plan: Plan, node: Node) -> Micros {
  parent = plan.nodes[node.parent else return 0].step
  if not (parent.is_gather() and node.role is :input) { return node.step.total_time() }

  // Each process counts as a loop, but they ran side by side, so the Gather waited for just one.
  i128(node.step.actual?.time else 0) * min(node.step.loops(), parent.loops())
}

// Whether a step's shortfall could come from rounding. A report rounds the time for one loop to a
// microsecond, so the product can be out by half of one for each loop.
pub fn is_within_rounding(plan: Plan, at: Size, timing: Timing) -> Bool {
  node = plan.nodes[at]
  loops = node.children.sum(child => i128(plan.nodes[child].step.loops())) + node.step.loops()
  -2 * timing.own() <= loops
}

// The time that the query took outside its steps, as in triggers. It's negative if the steps
// report more than the whole query does.
pub fn outside_steps(plan: Plan) -> Micros? {
  if not plan.is_timed() { return none }
  i128(try plan.execution_time) - plan.root().total_time()
}
