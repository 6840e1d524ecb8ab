// A plan: its steps in the order that they're printed, how they nest, and the triggers that it ran.
import ./step { Micros, Step }
import ./trigger { Trigger }

// How a step serves the one that it's printed under. The last three hold what follows the word in
// their heading, such as "1 (returns $0)".
pub type Role =
  | input            // It feeds rows to that step.
  | sub_plan(Text)   // That step runs it to work out an expression.
  | init_plan(Text)  // It runs once, when some step first needs its value.
  | cte(Text)        // It runs once, as the CTE Scans with its name ask for rows.

// The line that a report prints above a step that isn't an input.
pub fn Role.heading(self) -> Text? {
  match self {
    :input => none
    :sub_plan(name) => "SubPlan {name}"
    :init_plan(name) => "InitPlan {name}"
    :cte(name) => "CTE {name}"
  }
}

pub data Node {
  step: Step,
  role: Role,
  parent: Size?,
  depth: Size,
  children: List<Size> = [],
  details: List<Text> = [],  // The lines under it, such as "Filter: (id > 5)".
}

// What its first detail with this label says, as "2" is for "Workers Planned: ".
pub fn Node.detail(self, label: Str) -> Str? {
  (try @details.first_where(line => line.starts_with(label))).trim_prefix(label)
}

pub spec fn Node.is_input_of(self, at: Int) -> Bool {
  @role is :input and @parent is some(parent) and parent == at
}

pub type Plan {
  pub readonly nodes: List<Node>,
  pub triggers: List<Trigger> = [],
  // The time for the whole query, which also covers triggers and starting up.
  pub execution_time: Size? = none,
  // A log gives that time first, so there only a later line shows that no step is missing.
  pub ends_log: Bool = false,
}
  claim @nodes.size > 0 and @nodes[0].role is :input
  // Only the first step has no parent, and every other comes after its parent.
  claim every at, node in @nodes {
    if node.parent is some(parent) { parent < at } else { at == 0 }
  }
  // A step's depth is the number of steps above it.
  claim every node in @nodes {
    node.depth == if node.parent is some(parent) { @nodes[parent].depth + 1 } else { 0 }
  }
  // A step's children are the steps that have it as their parent, in order.
  claim every at, node in @nodes {
    every child in node.children { child < @nodes.size and @nodes[child].parent == at }
  }
  claim every at, node in @nodes {
    if node.parent is some(parent) { @nodes[parent].children.has(at) }
  }
  claim every node in @nodes { is_ascending(node.children) }

pub spec fn is_ascending(steps: [Size]) -> Bool {
  every i in 0..steps.size {
    every j in 0..i { steps[j] < steps[i] }
  }
}

// Whether no step shows that another is missing.
pub spec fn Plan.has_all_inputs(self) -> Bool {
  every node in @nodes {
    node.children.count(child => @nodes[child].role is :input) >= node.step.min_inputs()
  }
}

pub fn Plan.new(take root: Step) -> Plan {
  Plan { nodes: [Node { step: root, role: :input, parent: none, depth: 0 }] }
}

// Returns the new step's position.
pub fn Plan.add_step(edit self, parent: Size, take role: Role, take step: Step) -> Size {
  require parent < @nodes.size

  at = @nodes.size
  @nodes[parent].children.push(at)
  @nodes.push(Node { step, role, parent, depth: @nodes[parent].depth + 1 })
  at
}

// Adds a line to the last step.
pub fn Plan.add_detail(edit self, line: Str) { @nodes[@nodes.size - 1].details.push(line) }

pub fn Plan.root(self) -> read Step { @nodes[0].step }

pub fn Plan.is_timed(self) -> Bool { @root().actual?.time is not none }

// A position in a plan's steps, or in its triggers. They're shown in that order.
pub type Row = step(Size) | trigger(Size)

pub fn Plan.row_count(self) -> Size { @nodes.size + @triggers.size }

spec fn Plan.has_row(self, row: Row) -> Bool {
  match row {
    :step(at) => at < @nodes.size
    :trigger(at) => at < @triggers.size
  }
}

pub fn Plan.row_at(self, position: Size) -> Row {
  claim @position_of(result) == position and @has_row(result) == (position < @row_count())

  if position < @nodes.size { :step(position) } else { :trigger(position - @nodes.size) }
}

pub fn Plan.position_of(self, row: Row) -> Size {
  match row {
    :step(at) => at
    :trigger(at) => @nodes.size + at
  }
}

pub fn Plan.short_title(self, row: Row) -> Text {
  match row {
    :step(at) => @nodes[at].step.short_title()
    :trigger(at) => @triggers[at].name
  }
}

// The row that a plan of the same shape has in place of this one's. It has the same steps, but it
// may have run other triggers.
pub fn Plan.counterpart(self, row: Row, other: Plan) -> Row {
  // It's never a row that the other plan lacks.
  claim if @has_row(row) and other.nodes.size == @nodes.size { other.has_row(result) }
  claim if row is :step(_) { result == row }
  claim if row is :trigger(at) and @has_row(row) {
    name = @triggers[at].name
    match result {
      :trigger(found) => other.triggers[found].name == name
        and every each in other.triggers[..found] { each.name != name }
      :step(found) => found == 0 and every each in other.triggers { each.name != name }
    }
  }

  :trigger(at) = row else return row
  :trigger(other.triggers.find_where(each => each.name == @triggers[at].name) else return :step(0))
}

// It's none for a plan that wasn't run.
pub fn Plan.total_time(self) -> Micros? {
  if @execution_time is some(time) { return i128(time) }
  if @is_timed() { @root().total_time() } else { none }
}

pub fn Plan.trigger_time(self) -> Micros { @triggers.sum(each => each.total_time()) }

// The steps directly under this one that feed it rows. A join's outer side is first.
pub fn Plan.inputs(self, at: Size) -> List<Size> {
  claim every input in result { input < @nodes.size and @nodes[input].is_input_of(at) }
  claim every input, node in @nodes {
    if node.is_input_of(at) { result.has(input) }
  }

  claim is_ascending(result)

  @nodes[at].children.filter(child => @nodes[child].role is :input)
}

// Those of these steps that ran, in the same order.
pub fn Plan.that_ran(self, steps: [Size]) -> List<Size> {
  steps.filter(at => @nodes[at].step.has_run())
}

// The first step that has too few inputs, which shows that a step has been lost.
pub fn Plan.step_lacking_input(self) -> Size? {
  claim (result is none) == @has_all_inputs()

  try @nodes.find_where(
    node => node.children.count(child => @nodes[child].role is :input) < node.step.min_inputs()
  )
}
