// Groups plans of the same shape, and ranks the groups by their total time.
import ./plan { Node, Plan }
import ./step { Micros }

// Two plans have the same shape if they do the same operations, nested in the same way, on the same
// tables and indexes. Aliases, conditions and numbers don't count.
type Shape = List<Outline>

type Outline { depth: Size, role: RoleKind, operation: Text, target: Text?, index: Text? }
type RoleKind = input | sub_plan | init_plan | cte

// What grouping needs to know about a plan. One that wasn't timed counts as taking no time.
pub type Member { pub readonly position: Size, pub readonly time: Micros, shape: Shape }

pub data Group {
  members: List<Member>,  // The slowest is first.
  total_time: Micros,
}

// `position` is the caller's number for the plan.
pub fn Member.new(position: Size, plan: Plan) -> Member {
  Member { position, time: plan.total_time() else 0, shape: plan.nodes.map(outline) }
}

fn outline(node: Node) -> Outline {
  role: RoleKind = match node.role {
    :input => :input
    :sub_plan(_) => :sub_plan
    :init_plan(_) => :init_plan
    :cte(_) => :cte
  }

  // A subquery has no name but its alias.
  step = node.step
  target = if step.operation == "Subquery Scan" { none } else { step.target }
  Outline { depth: node.depth, role, operation: step.operation, target, index: step.index }
}

// Groups and members that tie stay in the order that they came in.
pub fn ranked(members: [Member]) -> List<Group> {
  var groups = List<Group>()
  for _, alike in members.group_by(member => member.shape) {
    groups.push(Group {
      members: alike.sorted_by(member => -member.time),
      total_time: alike.sum(member => member.time),
    })
  }

  groups.sort_by(group => -group.total_time)
  groups
}
