// A CTE, an InitPlan or a SubPlan is printed under one step, but runs inside whichever steps use
// it. This module finds those.
import ./plan { Node, Plan }

// What a step calls a CTE or an InitPlan.
type Name = cte(Text) | init_plan(Text) | parameter(Text)

// Returns the users of each step, which an input doesn't have. A SubPlan's leave out the step that
// it's under. The others' are in the order that they'd finish in, each after the steps under it.
pub fn users(plan: Plan) -> List<List<Size>> {
  claim only_scans_use_ctes(plan, result)

  ends = subtree_ends(plan)
  var definitions = Map<(Size, Name), Size>()
  for at, node in plan.nodes {
    invariant are_definitions(plan, definitions)

    owner = node.parent else continue
    for name in names_defined(node) { definitions[(owner, name)] = at }
  }

  conditions = sub_plans_in_conditions(plan)
  var found = List.filled_by(plan.nodes.size, at => sub_plan_users(plan, conditions, at))
  if definitions.is_empty() { return found }

  for at, node in plan.nodes {
    invariant only_scans_use_ctes(plan, found)

    for name in names_used(node) {
      // The innermost definition wins, and one that's not yet complete is out of scope.
      var scope: Size? = at
      while scope is some(owner) {
        if definitions.get((owner, name)) is some(defined)
            and (owner == at or ends[defined] <= at) {
          if found[defined].last() != at { found[defined].push(at) }
          break
        }

        scope = plan.nodes[owner].parent
      }
    }
  }

  found.map(list => list.sorted_by(at => (ends[at], -at)))
}

// A report prints a SubPlan once, under the first step that has it, with the loops of all of them.
fn sub_plan_users(plan: Plan, conditions: Map<Text, List<Size>>, at: Size) -> List<Size> {
  claim if plan.nodes[at].role is not :sub_plan(_) { result.is_empty() }

  node = plan.nodes[at]
  :sub_plan(name) = node.role else return []
  owner = node.parent else panic("the first step isn't a SubPlan")
  above = plan.nodes[owner].parent else return []

  // A join works out its Hash's key again, to compare it.
  named: List<Size> = conditions.get(name) else []
  if plan.nodes[owner].step.operation is "Hash" | "Parallel Hash" {
    return named.filter(user => user == above or user > at)
  }

  if not named.is_empty() { return named.filter(user => user > at) }

  // So it's for a column, which a scan works out once for each row. Any more loops than that were
  // for the other partitions. Nothing in the report can confirm that, so it's only assumed under
  // PostgreSQL's own Appends.
  scan = plan.nodes[owner].step
  most_rows = ((scan.actual?.rows else 0.0) + 0.5) * F64(scan.loops())
  is_partition = scan.table_name() is not none and plan.nodes[above].step.is_built_in_append()
  if not is_partition or F64(node.step.loops()) <= most_rows { return [] }
  plan.inputs(above).filter(user => user > owner)
}

// Other details, such as a Sort Key, may only refer to a value that some other step worked out.
const condition_labels = ["Filter", "Join Filter", "One-Time Filter", "Index Cond", "Hash Cond"]

// For each SubPlan's name, the steps that have it in a condition.
fn sub_plans_in_conditions(plan: Plan) -> Map<Text, List<Size>> {
  var found = Map<Text, List<Size>>()
  for at, node in plan.nodes {
    if not node.details.any(line => line.contains("SubPlan ")) { continue }

    for line in unquoted_details(node).lines() {
      if not condition_labels.has(line.cut(':').0) { continue }

      for name in words_after(line, "SubPlan ") {
        edit steps = found.get_or_insert(name, [])
        if steps.last() != at { steps.push(at) }
      }
    }
  }

  found
}

pub spec fn only_scans_use_ctes(plan: Plan, users: [List<Size>]) -> Bool {
  users.size == plan.nodes.size and every at, node in plan.nodes {
    if node.role is :cte(name) {
      every user in users[at] {
        user < plan.nodes.size and is_scan_of(plan.nodes[user], name)
      }
    }
  }
}

spec fn are_definitions(plan: Plan, definitions: Map<(Size, Name), Size>) -> Bool {
  every key, at in definitions {
    at < plan.nodes.size and if plan.nodes[at].role is :cte(name) { key.1 == :cte(name) }
  }
}

spec fn is_scan_of(node: Node, name: Text) -> Bool {
  node.step.operation == "CTE Scan" and node.step.target == name
}

// The position after the last step under each step.
fn subtree_ends(plan: Plan) -> List<Size> {
  var ends: List<Size> = List.filled_by(plan.nodes.size, at => at + 1)
  for at, node in reverse plan.nodes {
    if node.parent is some(parent) { ends[parent] = max(ends[parent], ends[at]) }
  }

  ends
}

fn names_defined(node: Node) -> List<Name> {
  claim if node.role is :cte(name) { result == [:cte(name)] }

  match node.role {
    :input | :sub_plan(_) => []
    :cte(name) => [:cte(name)]  // A heading never quotes its name.
    :init_plan(heading) => value_names("InitPlan {heading}")
  }
}

fn names_used(node: Node) -> List<Name> {
  claim every used in result {
    if used is :cte(name) { is_scan_of(node, name) }
  }

  var names = value_names(unquoted_details(node))
  if node.step.operation == "CTE Scan" and node.step.target is some(name) { names.push(:cte(name)) }
  names
}

// A string or a quoted name can hold anything, as '$0.00'::money does.
fn unquoted_details(node: Node) -> Text {
  var kept = "", open_quote: Char? = none
  for char in node.details.join("\n").chars {
    if open_quote is some(quote) {
      if char == quote { open_quote = none }
    } else if char is '\'' | '"' {
      open_quote = char
    } else {
      kept.push_char(char)
    }
  }

  kept
}

// An InitPlan's value is written as $0 up to PostgreSQL 16, then as (InitPlan 1).col1, and from 19
// as (InitPlan expr_1).col1.
fn value_names(text: Str) -> List<Name> {
  claim every name in result { name is not :cte(_) }

  words_after(text, "$").map(number => Name.parameter(number))
    + words_after(text, "InitPlan ").map(word => Name.init_plan(word))
}

const word_bytes = ascii_set_where(byte => byte is 'a'..='z' | '0'..='9' | '_')

fn words_after(text: Str, mark: Str) -> List<Text> {
  var words = List<Text>(), rest = text
  while rest.cut_text(mark) is (_, some(after)) {
    word = after[..after.bytes.skip(0, word_bytes)]
    if not word.is_empty() { words.push(word) }
    rest = after
  }

  words
}
