// A CTE or an InitPlan is printed under one step, but runs inside whichever steps use it. This
// module finds those.
import ./plan { Node, Plan }

// What a step calls a CTE or an InitPlan.
type Name = cte(Text) | init_plan(Text) | parameter(Text)

// Returns the users of each step, which only the first step of a CTE or an InitPlan has. They're in
// the order that they'd finish in, with each step after those under it.
pub fn users(plan: Plan) -> List<List<Size>> {
  ends = subtree_ends(plan)
  var definitions = Map<(Size, Name), Size>()
  for at, node in plan.nodes {
    owner = node.parent else continue
    for name in names_defined(node) { definitions[(owner, name)] = at }
  }

  var found = List.filled(plan.nodes.size, List<Size>())
  if definitions.is_empty() { return found }

  for at, node in plan.nodes {
    for name in names_used(node) {
      // The innermost definition wins, and one that's not yet complete is out of scope.
      var scope: Size? = at
      while scope is some(owner) {
        if definitions.get((owner, name)) is some(defined)
            and (owner == at or ends[defined] <= at) {
          if found[defined].last() != at { found[defined].push(at) }
          break
        }

        scope = plan.nodes[owner].parent
      }
    }
  }

  for edit list in found { list.sort_by(at => (ends[at], -at)) }
  found
}

// The position after the last step under each step.
fn subtree_ends(plan: Plan) -> List<Size> {
  var ends: List<Size> = List.filled_by(plan.nodes.size, at => at + 1)
  for at, node in reverse plan.nodes {
    if node.parent is some(parent) { ends[parent] = max(ends[parent], ends[at]) }
  }

  ends
}

fn names_defined(node: Node) -> List<Name> {
  match node.role {
    :input | :sub_plan(_) => []
    :cte(name) => [:cte(name)]  // A heading never quotes its name.
    :init_plan(heading) => value_names("InitPlan {heading}")
  }
}

fn names_used(node: Node) -> List<Name> {
  var names = node.details.flat_map(line => value_names(line))
  if node.step.operation == "CTE Scan" and node.step.target is some(name) { names.push(:cte(name)) }
  names
}

// An InitPlan's value is written as $0 up to PostgreSQL 16, and as (InitPlan 1).col1 after that.
fn value_names(line: Str) -> List<Name> {
  numbers_after(line, "$").map(number => Name.parameter(number))
    + numbers_after(line, "InitPlan ").map(number => Name.init_plan(number))
}

const digits = ascii_set("0123456789")

fn numbers_after(line: Str, mark: Str) -> List<Text> {
  var numbers = List<Text>(), rest = line
  while rest.cut_text(mark) is (_, some(after)) {
    number = after[..after.bytes.skip(0, digits)]
    if not number.is_empty() { numbers.push(number) }
    rest = after
  }

  numbers
}
