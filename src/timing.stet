// Separates each step's own time from that of the steps that ran inside it.
import ./plan { Node, Plan }
import ./step { Micros, Step }
import ./timing_rules {
  all_never_read, could_have_run, could_run, feeds, feeds_parent, is_append_above, is_never_read,
  nested_part, never_read, parts_cover_all_but_root, reported, shared_part, side_by_side,
  waited_for,
}

pub data Timing {
  total: Micros,            // As reported, for all of its loops.
  nested: Micros,           // What its inputs report, and the SubPlans that it alone ran.
  shared: Micros,           // Its part of the CTEs, InitPlans and other SubPlans that it uses.
  in_triggers: Micros = 0,  // What the triggers that it fired spent inside it.
}

// It's negative if the timings don't add up.
pub fn Timing.own(self) -> Micros {
  claim result + @nested + @shared + @in_triggers == @total

  @total - @nested - @shared - @in_triggers
}

pub fn Timing.adds_up(self) -> Bool {
  claim result == (@nested + @shared + @in_triggers <= @total)

  @own() >= 0
}

// Returns a Timing for each step, before any trigger's time comes off. `users` comes from
// `sharing.users`.
pub fn of(plan: Plan, users: [List<Size>]) -> List<Timing> {
  // No reported time is adjusted, and no step owns more time than it reported.
  claim result.size == plan.nodes.size
  claim every at, timing in result {
    timing.total == plan.nodes[at].step.total_time()
      and timing.nested >= 0
      and timing.shared >= 0
      and timing.in_triggers == 0
  }

  // No time is lost or counted twice. The own times add up to the first step's, and the work that
  // it didn't wait for.
  claim sum_of_own(result)
    == plan.root().total_time()
      + plan.nodes.sum(node => side_by_side(plan, node))
      + all_never_read(plan, users)

  // An input's time comes off its parent, and off no other step. So does that of a SubPlan that no
  // other step ran.
  claim every at, timing in result {
    timing.nested == waited_for(plan, users, at, plan.nodes.size)
  }

  // No more comes off a step than the time of the shared steps that it could have run.
  claim every at, timing in result {
    timing.shared <= could_have_run(plan, users, at, plan.nodes.size)
  }

  var timings =
    plan.nodes.map(node => Timing { total: node.step.total_time(), nested: 0, shared: 0 })
  spec all = plan.nodes.sum(reported)
  prove sum_of_own(timings) == all
  for at, node in plan.nodes {
    invariant sum_of_own(timings)
      == all
        - range_list(0, at).sum(each => nested_part(plan, users, each))
        + plan.nodes[..at].sum(each => side_by_side(plan, each))
    invariant every step, timing in timings {
      timing.nested == waited_for(plan, users, step, at) and timing.shared == 0
    }

    if node.parent is some(parent) and not is_shared(plan, users, at) {
      timings[parent].nested += time_in_parent(plan.nodes[parent].step, node)
    }
  }

  // A CTE's time can be split among its scans, so it goes last, and fills in around the rest.
  share_out(edit timings, plan, users, reserved_for_ctes(plan, users, timings), are_ctes: false)
  share_out(edit timings, plan, users, List.filled(timings.size, Micros(0)), are_ctes: true)

  proof turns_cover_all(plan, users, plan.nodes.size)
  prove every at in 0..plan.nodes.size {
    could_have_run_in(plan, users, at, plan.nodes.size, false)
        + could_have_run_in(plan, users, at, plan.nodes.size, true)
      == could_have_run(plan, users, at, plan.nodes.size)
  } by {
    turns_cover_step(plan, users, at, plan.nodes.size)
  }

  proof parts_cover_all_but_root(plan, users, plan.nodes.size)
  timings
}

// How much of each step's time must have been a CTE's, since its other scans have too little.
fn reserved_for_ctes(plan: Plan, users: [List<Size>], timings: [Timing]) -> List<Micros> {
  var reserved = List.filled(timings.size, Micros(0))
  for at, node in plan.nodes {
    if node.role is not :cte(_) { continue }

    spare = users[at].sum(scan => max(timings[scan].own(), 0)) - node.step.total_time()
    for scan in users[at] { reserved[scan] = max(timings[scan].own() - spare, 0) }
  }

  reserved
}

// The time that a step could still have spent on a shared step.
fn room(timings: [Timing], reserved: [Micros], at: Size) -> Micros {
  timings[at].own() - reserved[at]
}

// Takes the time of each CTE, or else of each other shared step, off the steps that ran it.
fn share_out(
  edit timings: List<Timing>,
  plan: Plan,
  users: [List<Size>],
  reserved: [Micros],
  are_ctes: Bool,
) {
  require timings.size == plan.nodes.size

  claim is_shared_out(old timings, timings, plan, users, plan.nodes.size, are_ctes)

  delays = List.filled_by(plan.nodes.size, at => delay(plan, at))
  for at, node in plan.nodes {
    invariant is_shared_out(old timings, timings, plan, users, at, are_ctes)

    if (node.role is :cte(_)) != are_ctes or not is_shared(plan, users, at) { continue }

    steps = payers(plan, users, timings, reserved, delays, at)
    time = node.step.total_time()
    if node.role is :sub_plan(_) {
      spread(edit timings, reserved, steps, time)
    } else {
      charge(edit timings, reserved, steps, time)
    }
  }
}

// Whether a step may have run inside others than its parent.
fn is_shared(plan: Plan, users: [List<Size>], at: Size) -> Bool {
  match plan.nodes[at].role {
    :input => false
    :sub_plan(_) => users[at].any(user => plan.nodes[user].step.has_run())
    :cte(_) | :init_plan(_) => true
  }
}

// How much of its parent's time a step accounts for, if it isn't shared.
fn time_in_parent(parent: Step, child: Node) -> Micros {
  claim result >= 0

  if child.role is not :input or not parent.is_gather() { return child.step.total_time() }

  // Each process counts as a loop, but they ran side by side, so the Gather waited for just one.
  i128(child.step.actual?.time else 0) * min(child.step.loops(), parent.loops())
}

// The steps that a shared step may have run inside, the likeliest first. There are none for a CTE
// that changes a table and is never read, which runs after the rest of the plan.
fn payers(
  plan: Plan,
  users: [List<Size>],
  timings: [Timing],
  reserved: [Micros],
  delays: [Micros],
  shared: Size,
) -> List<Size> {
  require shared < plan.nodes.size and shared < users.size
  require plan.nodes[shared].role is not :input

  claim every payer in result { could_run(plan, users, payer, shared) }
  claim result.is_empty() == is_never_read(plan, users, shared)

  node = plan.nodes[shared]
  ran = users[shared].filter(at => plan.nodes[at].step.has_run())
  if node.role is :cte(_) { return ran }

  owner = node.parent else panic("the first step is an input")
  if node.role is :sub_plan(_) { return [owner] + ran }

  named = ran
    .filter(user => can_evaluate(plan.nodes[user].step))
    .map(user => evaluator(plan, user, owner))

  // An Append doesn't mention the value that it chose its partitions by.
  time = node.step.total_time()
  waiter = (appends_above(plan, users[shared], owner) + named).first_where(
    at => room(timings, reserved, at) >= time and delays[at] >= time
  )
  if waiter is some(step) { return [step] }

  // Its value may be for a column, which a report doesn't list.
  if named.all(at => room(timings, reserved, at) < time) {
    if first_long_enough(plan, timings, reserved, owner, time) is some(step) { return [step] }
  }

  named + [owner]
}

// The others only move rows, so a value that they mention was worked out under them.
fn can_evaluate(step: Step) -> Bool {
  step.operation is not "Sort" | "Incremental Sort" | "Materialize" | "Unique"
}

// The Appends that get rows from these users, as far up as the step that the InitPlan is under.
fn appends_above(plan: Plan, users: [Size], owner: Size) -> List<Size> {
  claim every at in result { is_append_above(plan, users, at) }

  var appends = List<Size>(), seen = Set<Size>()
  for user in users {
    if evaluator(plan, user, owner) != user { continue }

    var at = user
    while at != owner and plan.nodes[at].role is :input {
      invariant every append in appends { is_append_above(plan, users, append) }

      proof feeds_parent(plan, user, at)
      at = plan.nodes[at].parent else panic("a user is under the owner")
      if seen.has(at) { break }
      seen.add(at)
      if plan.nodes[at].step.operation.contains("Append") { appends.push(at) }
    }
  }

  appends
}

// The longest that a step can have waited for a value before its first row. An Append has to get
// that row from an input, and a Merge Append needs one from each.
fn delay(plan: Plan, at: Size) -> Micros {
  step = plan.nodes[at].step
  var left = step.startup_time()
  if not step.operation.contains("Append") { return left }

  for input in plan.inputs(at) {
    left -= plan.nodes[input].step.startup_time()
    if step.operation != "Merge Append" and (plan.nodes[input].step.total_rows() else 0.0) > 0.0 {
      break
    }
  }

  left
}

// The first step, from `top` down through its inputs, that could have spent `time` on a value.
fn first_long_enough(
  plan: Plan,
  timings: [Timing],
  reserved: [Micros],
  top: Size,
  time: Micros,
) -> Size? {
  claim if result is some(at) { feeds(plan, at, top) }

  var pending: List<Size> = [top]
  while pending.pop() is some(at) {
    invariant every step in pending { feeds(plan, step, top) }

    step = plan.nodes[at].step
    if can_evaluate(step) and room(timings, reserved, at) >= time { return at }
    if not step.is_gather() { pending.append(plan.inputs(at).reversed()) }
  }

  none
}

// A Gather works out an InitPlan's value for the steps in its workers, before it starts them. Its
// own subplans don't run there.
fn evaluator(plan: Plan, user: Size, owner: Size) -> Size {
  claim result == user or (result < plan.nodes.size and plan.nodes[result].step.is_gather())

  var at = user
  while at != owner {
    node = plan.nodes[at]
    at = node.parent else panic("a user is under the owner")
    if node.role is :input and plan.nodes[at].step.is_gather() { return at }
  }

  user
}

// The report doesn't say which payer did the work. The first that took long enough is charged for
// all of it. If none did, they take turns, and the last is charged for whatever is left.
fn charge(edit timings: List<Timing>, reserved: [Micros], payers: [Size], time: Micros) {
  require time >= 0

  claim is_charged(old timings, timings, payers, time)

  last = payers.last() else return
  if payers.first_where(at => room(timings, reserved, at) >= time) is some(payer) {
    timings[payer].shared += time
    return
  }

  var left = time
  for payer in payers {
    invariant 0 <= left <= time and is_charged(old timings, timings, payers, time - left)

    part = min(left, max(room(timings, reserved, payer), 0))
    timings[payer].shared += part
    left -= part
  }

  timings[last].shared += left
}

// Each of a SubPlan's users ran it, but the report doesn't say how often. They're charged in
// proportion to the time that they have left, and the last for any that none has.
fn spread(edit timings: List<Timing>, reserved: [Micros], payers: [Size], time: Micros) {
  require time >= 0

  claim is_charged(old timings, timings, payers, time)

  last = payers.last() else return
  var left = time, all_room = payers.sum(payer => max(room(timings, reserved, payer), 0))
  for payer in payers {
    invariant 0 <= left <= time and is_charged(old timings, timings, payers, time - left)

    own = max(room(timings, reserved, payer), 0)
    part = if left >= all_room { min(own, left) } else { min(left * own / all_room, left) }
    timings[payer].shared += part
    left -= part
    all_room -= own
  }

  timings[last].shared += left
}

// Whether a step's shortfall could come from rounding. A report rounds the time for one loop to a
// microsecond, so the product can be out by half of one for each loop.
pub fn is_within_rounding(plan: Plan, at: Size, timing: Timing) -> Bool {
  node = plan.nodes[at]
  loops = node.children.sum(child => i128(plan.nodes[child].step.loops())) + node.step.loops()
  -2 * timing.own() <= loops
}

// The rest is only for the claims above.

pub spec fn sum_of_own(timings: [Timing]) -> Int {
  timings.sum(timing => timing.total - timing.nested - timing.shared - timing.in_triggers)
}

// All of the time is charged, once, and nothing else changes.
spec fn is_charged(before: [Timing], after: [Timing], payers: [Size], time: Int) -> Bool {
  after.size == before.size
    and sum_of_own(after) == sum_of_own(before) - (if payers.size == 0 { 0 } else { time })
    and every at, timing in after {
      timing.total == before[at].total
        and timing.nested == before[at].nested
        and timing.in_triggers == before[at].in_triggers
        and before[at].shared <= timing.shared <= before[at].shared + time
        and (payers.has(at) or timing.shared == before[at].shared)
    }
}

// The same, for each CTE before `end`, or else for each other shared step.
spec fn is_shared_out(
  before: [Timing],
  after: [Timing],
  plan: Plan,
  users: [List<Size>],
  end: Int,
  are_ctes: Bool,
) -> Bool {
  after.size == before.size
    and sum_of_own(after)
      == sum_of_own(before) - range_list(0, end).sum(at => charged_in(plan, users, at, are_ctes))
    and every at, timing in after {
      timing.total == before[at].total
        and timing.nested == before[at].nested
        and timing.in_triggers == before[at].in_triggers
        and before[at].shared
          <= timing.shared
          <= before[at].shared + could_have_run_in(plan, users, at, end, are_ctes)
    }
}

spec fn is_cte(plan: Plan, at: Int) -> Bool {
  0 <= at < plan.nodes.size and plan.nodes[at].role is :cte(_)
}

spec fn charged_in(plan: Plan, users: [List<Size>], at: Int, are_ctes: Bool) -> Int {
  if is_cte(plan, at) == are_ctes {
    shared_part(plan, users, at) - never_read(plan, users, at)
  } else {
    0
  }
}

spec fn could_have_run_in(
  plan: Plan,
  users: [List<Size>],
  at: Size,
  end: Int,
  are_ctes: Bool,
) -> Int {
  range_list(0, end)
    .sum(shared => if is_cte(plan, shared) == are_ctes and could_run(plan, users, at, shared) {
      shared_part(plan, users, shared)
    } else {
      0
    })
}

proof fn turns_cover_all(plan: Plan, users: [List<Size>], end: Int) {
  require end >= 0
  claim range_list(0, end).sum(at => charged_in(plan, users, at, false))
      + range_list(0, end).sum(at => charged_in(plan, users, at, true))
    == range_list(0, end).sum(at => shared_part(plan, users, at))
      - range_list(0, end).sum(at => never_read(plan, users, at))
  decreases end

  if end > 0 { turns_cover_all(plan, users, end - 1) }
}

proof fn turns_cover_step(plan: Plan, users: [List<Size>], at: Size, end: Int) {
  require end >= 0
  claim could_have_run_in(plan, users, at, end, false)
      + could_have_run_in(plan, users, at, end, true)
    == could_have_run(plan, users, at, end)
  decreases end

  if end > 0 { turns_cover_step(plan, users, at, end - 1) }
}
