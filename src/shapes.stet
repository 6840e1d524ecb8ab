// Groups plans of the same shape, and ranks the groups by their total time.
import ./plan { Node, Plan }
import ./step { Micros }

// Two plans have the same shape if they do the same operations, nested in the same way, on the same
// tables and indexes. Aliases, conditions and numbers don't count.
type Outline = List<StepOutline>

type StepOutline { depth: Size, role: RoleKind, operation: Text, target: Text?, index: Text? }
type RoleKind = input | sub_plan | init_plan | cte

// The same rule, as it's seen in two plans.
pub spec fn are_alike(a: Plan, b: Plan) -> Bool {
  a.nodes.size == b.nodes.size and every at, node in a.nodes { steps_are_alike(node, b.nodes[at]) }
}

spec fn steps_are_alike(a: Node, b: Node) -> Bool {
  is_alias = a.step.operation == "Subquery Scan" or a.step.operation == "Values Scan"
  a.depth == b.depth
    and (a.role is :input) == (b.role is :input)
    and (a.role is :cte(_)) == (b.role is :cte(_))
    and (a.role is :init_plan(_)) == (b.role is :init_plan(_))
    and a.step.operation == b.step.operation
    and a.step.index == b.step.index
    and (is_alias or a.step.target == b.step.target)
}

// What grouping needs to know about a plan. One that wasn't timed counts as taking no time.
pub type Member { pub readonly position: Size, pub readonly time: Micros, shape: Outline }

pub type Group {
  shape: Outline,
  pub readonly members: List<Member>,  // The slowest is first.
  pub readonly total_time: Micros,
}

// `position` is the caller's number for the plan.
pub fn Member.new(position: Size, plan: Plan) -> Member {
  claim result.position == position and result.stands_for(plan)

  Member { position, time: plan.total_time() else 0, shape: plan.nodes.map(step_outline) }
}

pub spec fn Member.stands_for(self, plan: Plan) -> Bool {
  opaque
  @time == (plan.total_time() else 0)
    and @shape.size == plan.nodes.size
    and every at, node in plan.nodes { @shape[at] == step_outline(node) }
}

pub spec fn Member.is_like(self, other: Member) -> Bool { @shape == other.shape }

pub proof fn same_shape_means_alike(a: Member, of_a: Plan, b: Member, of_b: Plan) {
  require a.stands_for(of_a), b.stands_for(of_b)
  claim a.is_like(b) == are_alike(of_a, of_b)
}

fn step_outline(node: Node) -> StepOutline {
  role: RoleKind = match node.role {
    :input => :input
    :sub_plan(_) => :sub_plan
    :init_plan(_) => :init_plan
    :cte(_) => :cte
  }

  // A subquery or a VALUES list has no name but its alias.
  step = node.step
  target = if step.operation is "Subquery Scan" | "Values Scan" { none } else { step.target }
  StepOutline { depth: node.depth, role, operation: step.operation, target, index: step.index }
}

// Groups and members that tie stay in the order that they came in.
pub fn ranked(members: [Member]) -> List<Group> {
  // Each shape has one group, which holds the plans of that shape and no others.
  claim every member in members {
    any group in result { group.shape == member.shape }
  }

  claim every i in 0..result.size {
    every j in 0..i { result[i].shape != result[j].shape }
  }

  claim every group in result {
    is_permutation(group.members, members.filter(member => member.shape == group.shape))
  }

  claim every group in result { group.total_time == group.members.sum(member => member.time) }
  claim every i in 1..result.size { result[i - 1].total_time >= result[i].total_time }

  // So each plan is in a group, and two are in the same one exactly when they have the same shape.
  claim every member in members {
    any group in result { group.members.has(member) }
  }

  claim every group in result {
    group.members.size > 0 and every member in group.members { members.has(member) }
  }

  claim every i, group in result {
    every j, other in result {
      every a in group.members {
        every b in other.members { a.is_like(b) == (i == j) }
      }
    }
  }

  by_shape = members.group_by(member => member.shape).entry_list()
  var groups = by_shape.map(entry => group_of(entry.key, entry.value))
  groups.sort_by(group => -group.total_time)
  groups
}

fn group_of(shape: Outline, alike: [Member]) -> Group {
  claim result.shape == shape and is_permutation(result.members, alike)
  claim result.total_time == result.members.sum(member => member.time)

  members = alike.sorted_by(member => -member.time)
  Group { shape, members, total_time: members.sum(member => member.time) }
}
