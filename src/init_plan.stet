// An InitPlan runs when some step first needs its value, and the report doesn't say which. This
// module guesses.
import ./ledger { Ledger }
import ./plan { Plan }
import ./step { Micros, Step }
import ./timing_rules { could_run, feeds, feeds_parent, is_append_above }

// The steps that an InitPlan may have run inside, the likeliest first. `delays` comes from the
// function of that name.
pub fn payers(
  plan: Plan,
  users: [List<Size>],
  ledger: Ledger,
  delays: [Micros],
  init_plan: Size,
) -> List<Size> {
  require init_plan < plan.nodes.size and init_plan < users.size
  require plan.nodes[init_plan].role is :init_plan(_)

  claim not result.is_empty() and every payer in result { could_run(plan, users, payer, init_plan) }

  node = plan.nodes[init_plan]
  owner = node.parent else panic("the first step is an input")
  named = plan.that_ran(users[init_plan])
    .filter(user => can_evaluate(plan.nodes[user].step))
    .map(user => evaluator(plan, user, owner))

  // An Append doesn't mention the value that it chose its partitions by.
  time = node.step.total_time()
  waiter = (appends_above(plan, users[init_plan], owner) + named).first_where(
    at => ledger.room(at) >= time and delays[at] >= time
  )
  if waiter is some(step) { return [step] }

  // Its value may be for a column, which a report doesn't list.
  if named.all(at => ledger.room(at) < time) {
    if first_long_enough(plan, ledger, owner, time) is some(step) { return [step] }
  }

  named + [owner]
}

// The others only move rows, so a value that they mention was worked out under them.
fn can_evaluate(step: Step) -> Bool {
  step.operation is not "Sort" | "Incremental Sort" | "Materialize" | "Unique"
}

// The Appends that get rows from these users, as far up as the step that the InitPlan is under.
// An extension's counts too, since one is only chosen if its own times show that it waited.
fn appends_above(plan: Plan, users: [Size], owner: Size) -> List<Size> {
  claim every at in result { is_append_above(plan, users, at) }

  var appends = List<Size>(), seen = Set<Size>()
  for user in users {
    if evaluator(plan, user, owner) != user { continue }

    var at = user
    while at != owner and plan.nodes[at].role is :input {
      invariant every append in appends { is_append_above(plan, users, append) }

      proof feeds_parent(plan, user, at)
      at = plan.nodes[at].parent else panic("a user is under the owner")
      if seen.has(at) { break }
      seen.add(at)
      if plan.nodes[at].step.is_any_append() { appends.push(at) }
    }
  }

  appends
}

pub fn delays(plan: Plan) -> List<Micros> { List.filled_by(plan.nodes.size, at => delay(plan, at)) }

// The longest that a step can have waited for a value before its first row. An Append has to get
// that row from an input, and a Merge Append needs one from each.
fn delay(plan: Plan, at: Size) -> Micros {
  step = plan.nodes[at].step
  var left = step.startup_time()
  if not step.is_any_append() { return left }

  for input in plan.inputs(at) {
    left -= plan.nodes[input].step.startup_time()
    if step.operation != "Merge Append" and (plan.nodes[input].step.total_rows() else 0.0) > 0.0 {
      break
    }
  }

  left
}

// The first step, from `top` down through its inputs, that could have spent `time` on a value.
fn first_long_enough(plan: Plan, ledger: Ledger, top: Size, time: Micros) -> Size? {
  claim if result is some(at) { feeds(plan, at, top) }

  var pending: List<Size> = [top]
  while pending.pop() is some(at) {
    invariant every step in pending { feeds(plan, step, top) }

    step = plan.nodes[at].step
    if can_evaluate(step) and ledger.room(at) >= time { return at }
    if not step.is_gather() { pending.append(plan.inputs(at).reversed()) }
  }

  none
}

// A Gather works out an InitPlan's value for the steps in its workers, before it starts them. Its
// own subplans don't run there.
fn evaluator(plan: Plan, user: Size, owner: Size) -> Size {
  claim result == user or (result < plan.nodes.size and plan.nodes[result].step.is_gather())

  var at = user
  while at != owner {
    node = plan.nodes[at]
    at = node.parent else panic("a user is under the owner")
    if node.role is :input and plan.nodes[at].step.is_gather() { return at }
  }

  user
}
