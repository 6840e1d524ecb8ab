// A CTE or an InitPlan is printed under one step, but runs inside whichever steps use it. This
// module finds those.
import ./plan { Node, Plan }

// What a step calls a CTE or an InitPlan.
type Name = cte(Text) | init_plan(Text) | parameter(Text)

// Returns the users of each step, which only the first step of a CTE or an InitPlan has. They're in
// the order that they'd finish in, with each step after those under it.
pub fn users(plan: Plan) -> List<List<Size>> {
  claim only_scans_use_ctes(plan, result)

  ends = subtree_ends(plan)
  var definitions = Map<(Size, Name), Size>()
  for at, node in plan.nodes {
    invariant are_definitions(plan, definitions)

    owner = node.parent else continue
    for name in names_defined(node) { definitions[(owner, name)] = at }
  }

  var found = List.filled(plan.nodes.size, List<Size>())
  if definitions.is_empty() { return found }

  for at, node in plan.nodes {
    invariant only_scans_use_ctes(plan, found)

    for name in names_used(node) {
      // The innermost definition wins, and one that's not yet complete is out of scope.
      var scope: Size? = at
      while scope is some(owner) {
        if definitions.get((owner, name)) is some(defined)
            and (owner == at or ends[defined] <= at) {
          if found[defined].last() != at { found[defined].push(at) }
          break
        }

        scope = plan.nodes[owner].parent
      }
    }
  }

  found.map(list => list.sorted_by(at => (ends[at], -at)))
}

pub spec fn only_scans_use_ctes(plan: Plan, users: [List<Size>]) -> Bool {
  users.size == plan.nodes.size and every at, node in plan.nodes {
    if node.role is :cte(name) {
      every user in users[at] {
        user < plan.nodes.size and is_scan_of(plan.nodes[user], name)
      }
    }
  }
}

spec fn are_definitions(plan: Plan, definitions: Map<(Size, Name), Size>) -> Bool {
  every key, at in definitions {
    at < plan.nodes.size and if plan.nodes[at].role is :cte(name) { key.1 == :cte(name) }
  }
}

spec fn is_scan_of(node: Node, name: Text) -> Bool {
  node.step.operation == "CTE Scan" and node.step.target == name
}

// The position after the last step under each step.
fn subtree_ends(plan: Plan) -> List<Size> {
  var ends: List<Size> = List.filled_by(plan.nodes.size, at => at + 1)
  for at, node in reverse plan.nodes {
    if node.parent is some(parent) { ends[parent] = max(ends[parent], ends[at]) }
  }

  ends
}

fn names_defined(node: Node) -> List<Name> {
  claim if node.role is :cte(name) { result == [:cte(name)] }

  match node.role {
    :input | :sub_plan(_) => []
    :cte(name) => [:cte(name)]  // A heading never quotes its name.
    :init_plan(heading) => value_names("InitPlan {heading}")
  }
}

fn names_used(node: Node) -> List<Name> {
  claim every used in result {
    if used is :cte(name) { is_scan_of(node, name) }
  }

  var names = value_names(without_quoted(node.details.join("\n")))
  if node.step.operation == "CTE Scan" and node.step.target is some(name) { names.push(:cte(name)) }
  names
}

// A string or a quoted name can hold anything, as '$0.00'::money does.
fn without_quoted(text: Str) -> Text {
  var kept = "", open_quote: Char? = none
  for char in text.chars {
    if open_quote is some(quote) {
      if char == quote { open_quote = none }
    } else if char is '\'' | '"' {
      open_quote = char
    } else {
      kept.push_char(char)
    }
  }

  kept
}

// An InitPlan's value is written as $0 up to PostgreSQL 16, then as (InitPlan 1).col1, and from 19
// as (InitPlan expr_1).col1.
fn value_names(text: Str) -> List<Name> {
  claim every name in result { name is not :cte(_) }

  words_after(text, "$").map(number => Name.parameter(number))
    + words_after(text, "InitPlan ").map(word => Name.init_plan(word))
}

const word_bytes = ascii_set_where(byte => byte is 'a'..='z' | '0'..='9' | '_')

fn words_after(text: Str, mark: Str) -> List<Text> {
  var words = List<Text>(), rest = text
  while rest.cut_text(mark) is (_, some(after)) {
    word = after[..after.bytes.skip(0, word_bytes)]
    if not word.is_empty() { words.push(word) }
    rest = after
  }

  words
}
