// Shares out the time of the CTEs, the InitPlans and the SubPlans that several steps ran.
import ./init_plan
import ./ledger { Ledger }
import ./plan { Plan }
import ./step { Micros }
import ./timing_rules { all_never_read, could_have_run, could_run, never_read, shared_part }

// Whether a step may have run inside others than its parent.
pub fn is_shared(plan: Plan, users: [List<Size>], at: Size) -> Bool {
  match plan.nodes[at].role {
    :input => false
    :sub_plan(_) => users[at].any(user => plan.nodes[user].step.has_run())
    :cte(_) | :init_plan(_) => true
  }
}

// Takes the time that each step has without its inputs', and returns how much of that it spent on
// shared steps. `users` comes from `sharing.users`.
pub fn of(plan: Plan, users: [List<Size>], take available: List<Micros>) -> List<Micros> {
  require available.size == plan.nodes.size

  // All of their time comes off once, and only off steps that could have run them.
  claim result.size == plan.nodes.size
  claim result.sum()
    == range_list(0, plan.nodes.size).sum(at => shared_part(plan, users, at))
      - all_never_read(plan, users)
  claim every at, time in result {
    0 <= time <= could_have_run(plan, users, at, plan.nodes.size)
  }

  // A CTE's time can be split among its scans, so it goes last, and fills in around the rest. Until
  // then, its scans keep back what they must have spent on it.
  var ledger = Ledger.new(available)
  for at, node in plan.nodes {
    if node.role is :cte(_) { ledger.reserve(users[at], node.step.total_time()) }
  }

  charge_for_subplans(edit ledger, plan, users)
  ledger.release_reserves()
  charge_for_ctes(edit ledger, plan, users)

  proof turns_cover_all(plan, users, plan.nodes.size)
  prove every at in 0..plan.nodes.size {
    could_have_run_in(:subplans, plan, users, at, plan.nodes.size)
        + could_have_run_in(:ctes, plan, users, at, plan.nodes.size)
      == could_have_run(plan, users, at, plan.nodes.size)
  } by {
    turns_cover_step(plan, users, at, plan.nodes.size)
  }

  ledger.charged
}

// An InitPlan ran once, in some one step. A shared SubPlan ran in its parent and in each user.
fn charge_for_subplans(edit ledger: Ledger, plan: Plan, users: [List<Size>]) {
  require ledger.charged.size == plan.nodes.size

  claim is_shared_out(:subplans, (old ledger).charged, ledger.charged, plan, users, plan.nodes.size)

  delays = init_plan.delays(plan)
  for at, node in plan.nodes {
    invariant is_shared_out(:subplans, (old ledger).charged, ledger.charged, plan, users, at)

    if node.role is :init_plan(_) {
      payers = init_plan.payers(plan, users, ledger, delays, at)
      ledger.charge(payers, node.step.total_time())
    } else if node.role is :sub_plan(_) and is_shared(plan, users, at) {
      owner = node.parent else panic("the first step is an input")
      ledger.spread([owner] + plan.that_ran(users[at]), node.step.total_time())
    }
  }
}

// No step pays for a CTE that changes a table and is never read, which runs after the rest.
fn charge_for_ctes(edit ledger: Ledger, plan: Plan, users: [List<Size>]) {
  require ledger.charged.size == plan.nodes.size

  claim is_shared_out(:ctes, (old ledger).charged, ledger.charged, plan, users, plan.nodes.size)

  for at, node in plan.nodes {
    invariant is_shared_out(:ctes, (old ledger).charged, ledger.charged, plan, users, at)

    if node.role is :cte(_) {
      ledger.charge(plan.that_ran(users[at]), node.step.total_time())
    }
  }
}

// The rest is only for the claims above.

// When a shared step's time comes off.
type Turn = subplans | ctes

spec fn turn_of(plan: Plan, at: Int) -> Turn {
  if 0 <= at < plan.nodes.size and plan.nodes[at].role is :cte(_) { :ctes } else { :subplans }
}

// Each of this turn's steps before `end` is charged in full, to steps that could have run it.
spec fn is_shared_out(
  turn: Turn,
  before: [Micros],
  after: [Micros],
  plan: Plan,
  users: [List<Size>],
  end: Int,
) -> Bool {
  after.size == before.size
    and after.sum()
      == before.sum() + range_list(0, end).sum(at => charged_in(turn, plan, users, at))
    and every at, paid in after {
      before[at] <= paid <= before[at] + could_have_run_in(turn, plan, users, at, end)
    }
}

spec fn charged_in(turn: Turn, plan: Plan, users: [List<Size>], at: Int) -> Int {
  if turn_of(plan, at) == turn {
    shared_part(plan, users, at) - never_read(plan, users, at)
  } else {
    0
  }
}

spec fn could_have_run_in(turn: Turn, plan: Plan, users: [List<Size>], at: Size, end: Int) -> Int {
  range_list(0, end)
    .sum(shared => if turn_of(plan, shared) == turn and could_run(plan, users, at, shared) {
      shared_part(plan, users, shared)
    } else {
      0
    })
}

proof fn turns_cover_all(plan: Plan, users: [List<Size>], end: Int) {
  require end >= 0
  claim range_list(0, end).sum(at => charged_in(:subplans, plan, users, at))
      + range_list(0, end).sum(at => charged_in(:ctes, plan, users, at))
    == range_list(0, end).sum(at => shared_part(plan, users, at))
      - range_list(0, end).sum(at => never_read(plan, users, at))
  decreases end

  if end > 0 { turns_cover_all(plan, users, end - 1) }
}

proof fn turns_cover_step(plan: Plan, users: [List<Size>], at: Size, end: Int) {
  require end >= 0
  claim could_have_run_in(:subplans, plan, users, at, end)
      + could_have_run_in(:ctes, plan, users, at, end)
    == could_have_run(plan, users, at, end)
  decreases end

  if end > 0 { turns_cover_step(plan, users, at, end - 1) }
}
