// Separates each step's own time from that of the steps that ran inside it.
import ./plan { Node, Plan }
import ./shared_time
import ./step { Micros, Step }
import ./timing_rules {
  all_never_read, could_have_run, nested_part, reported, side_by_side, waited_for,
}

pub data Timing {
  total: Micros,            // As reported, for all of its loops.
  nested: Micros,           // What its inputs report, and the SubPlans that it alone ran.
  shared: Micros,           // Its part of the CTEs, InitPlans and other SubPlans that it uses.
  in_triggers: Micros = 0,  // What the triggers that it fired spent inside it.
}

// It's negative if the timings don't add up.
pub fn Timing.own(self) -> Micros {
  claim result + @nested + @shared + @in_triggers == @total

  @total - @nested - @shared - @in_triggers
}

pub fn Timing.adds_up(self) -> Bool {
  claim result == (@nested + @shared + @in_triggers <= @total)

  @own() >= 0
}

// Returns a Timing for each step, before any trigger's time comes off. `users` comes from
// `sharing.users`.
pub fn of(plan: Plan, users: [List<Size>]) -> List<Timing> {
  // No reported time is adjusted, and no step owns more time than it reported.
  claim result.size == plan.nodes.size
  claim every at, timing in result {
    timing.total == plan.nodes[at].step.total_time()
      and timing.nested >= 0
      and timing.shared >= 0
      and timing.in_triggers == 0
  }

  // No time is lost or counted twice. The own times add up to the first step's, and the work that
  // it didn't wait for.
  claim sum_of_own(result)
    == plan.root().total_time()
      + plan.nodes.sum(node => side_by_side(plan, node))
      + all_never_read(plan, users)

  // An input's time comes off its parent, and off no other step. So does that of a SubPlan that no
  // other step ran.
  claim every at, timing in result {
    timing.nested == waited_for(plan, users, at, plan.nodes.size)
  }

  // No more comes off a step than the time of the shared steps that it could have run.
  claim every at, timing in result {
    timing.shared <= could_have_run(plan, users, at, plan.nodes.size)
  }

  var timings = nested_timings(plan, users)
  shared = shared_time.of(plan, users, timings.map(timing => timing.own()))
  spec before = timings
  for at, time in shared {
    invariant sum_of_own(timings) == sum_of_own(before) - shared[..at].sum()

    timings[at].shared = time
  }

  proof timing_rules.parts_cover_all_but_root(plan, users, plan.nodes.size)
  timings
}

// Takes the time of each input, and of each SubPlan that isn't shared, off its parent.
fn nested_timings(plan: Plan, users: [List<Size>]) -> List<Timing> {
  claim is_nested(result, plan, users, plan.nodes.size)

  var timings =
    plan.nodes.map(node => Timing { total: node.step.total_time(), nested: 0, shared: 0 })
  prove sum_of_own(timings) == plan.nodes.sum(reported)
  for at, node in plan.nodes {
    invariant is_nested(timings, plan, users, at)

    if node.parent is some(parent) and not shared_time.is_shared(plan, users, at) {
      timings[parent].nested += time_in_parent(plan.nodes[parent].step, node)
    }
  }

  timings
}

// How much of its parent's time a step accounts for, if it isn't shared.
fn time_in_parent(parent: Step, child: Node) -> Micros {
  claim result >= 0

  if child.role is not :input or not parent.is_gather() { return child.step.total_time() }

  // Each process counts as a loop, but they ran side by side, so the Gather waited for just one.
  i128(child.step.actual?.time else 0) * min(child.step.loops(), parent.loops())
}

// Whether a step's shortfall could come from rounding. A report rounds the time for one loop to a
// microsecond, so the product can be out by half of one for each loop.
pub fn is_within_rounding(plan: Plan, at: Size, timing: Timing) -> Bool {
  node = plan.nodes[at]
  loops = node.children.sum(child => i128(plan.nodes[child].step.loops())) + node.step.loops()
  -2 * timing.own() <= loops
}

pub spec fn sum_of_own(timings: [Timing]) -> Int {
  timings.sum(timing => timing.total - timing.nested - timing.shared - timing.in_triggers)
}

// The steps before `end` have come off the parents that waited for them, and nothing else has.
spec fn is_nested(timings: [Timing], plan: Plan, users: [List<Size>], end: Size) -> Bool {
  timings.size == plan.nodes.size
    and end <= plan.nodes.size
    and sum_of_own(timings)
      == plan.nodes.sum(reported)
        - range_list(0, end).sum(at => nested_part(plan, users, at))
        + plan.nodes[..end].sum(node => side_by_side(plan, node))
    and every at, timing in timings {
      timing.total == plan.nodes[at].step.total_time()
        and timing.nested == waited_for(plan, users, at, end)
        and timing.nested >= 0
        and timing.shared == 0
        and timing.in_triggers == 0
    }
}
