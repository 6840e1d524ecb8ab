// A plan whose lines are still being read.
import ./footer { Footer, Position }
import ./origin { Origin }
import ./plan { Plan, Role }
import ./step { Step }
import ./step_line

// A plan that was read, and where each of its steps is in the file.
pub data Found { plan: Plan, step_lines: List<Size>, origin: Origin }

pub fn Found.line_number(self) -> Size { @step_lines[0] }

pub type Draft {
  pub readonly found: Found,
  pub readonly footer: Footer,
  pub readonly is_in_footer: Bool = false,
  margin: Size,  // The first line's indentation.
  ancestors: List<(Size, Size)> = [],  // The column and position of each step that's still open.
  heading: (Size, Role)? = none,  // The column and role of one that's waiting for its step.
  open_quote: u8? = none,  // Set if the last detail ended inside a string or a quoted name.
}

// Takes a plan that has just its first step, and that step's line and column.
pub fn Draft.new(take plan: Plan, take origin: Origin, line_number: Size, column: Size) -> Draft {
  footer = Footer.new(has_run: plan.root().actual is not none)
  Draft { found: Found { plan, step_lines: [line_number], origin }, footer, margin: column }
}

pub fn Draft.is_in_string(self) -> Bool { @open_quote is not none }

// Returns false if it can't be one of this plan's steps.
pub fn Draft.add_step(edit self, line_number: Size, column: Size, take step: Step) -> Bool {
  if not @accepts(column, step) { return false }

  (heading_column, role) = @heading.take() else (column, Role.input)
  @close_steps(min(heading_column, column))
  parent = if @ancestors.last() is some((_, at)) { at } else { 0 }
  at = @found.plan.add_step(parent, role, step)
  @found.step_lines.push(line_number)
  @ancestors.push((column, at))
  @footer.add_step()

  // What seemed to be the footer was the rest of a detail that had been wrapped.
  @is_in_footer = false
  @open_quote = none
  true
}

// A step that lacks a measurement that the first one has was cut short.
fn Draft.accepts(self, column: Size, step: Step) -> Bool {
  root = @found.plan.root()
  column > @margin
    and (step.expected_rows is none) == (root.expected_rows is none)
    and (step.actual is none) == (root.actual is none)
    and (not step.has_run() or (step.actual?.time is not none) == @found.plan.is_timed())
}

fn Draft.close_steps(edit self, column: Size) {
  while @ancestors.last() is some((open_column, _)) and open_column >= column {
    _ = @ancestors.pop()
  }
}

// What a plan makes of a line that isn't a step.
pub type Fit =
  | kept        // It's a heading, a trigger or a detail.
  | lost_arrow  // It's where a detail would be, but has a step's figures.
  | outside     // It isn't under the steps, so it may begin something else.

pub fn Draft.add_text(edit self, column: Size, line: Str) -> Fit {
  if @is_indented(column) and heading(line) is some(role) {
    @heading = (column, role)

    // Inside a string it's only a heading if that was cut short, and so is never closed.
    if @is_in_string() { @add_detail(line) }
    return :kept
  }

  if @footer.add_line(line, column, @position(column)) {
    @is_in_footer = true
    return :kept
  }

  if @is_in_footer or not @is_indented(column) { return :outside }
  if step_line.has_own_measurements(line) { return :lost_arrow }

  @add_detail(line)
  :kept
}

// Takes a line that was outside the steps, and turned out to begin nothing. The rest of a string
// with a line break in it needn't be indented.
pub fn Draft.add_stray_text(edit self, line: Str) {
  if @is_in_string() { @add_detail(line) } else { @is_in_footer = true }
}

fn Draft.add_detail(edit self, line: Str) {
  @found.plan.add_detail(line)
  for byte in line.bytes {
    if byte is not '\'' | '"' { continue }
    if @open_quote is none {
      @open_quote = byte
    } else if @open_quote == byte {
      @open_quote = none
      @heading = none
    }
  }
}

// A client's frame can add one space, which isn't enough to put a line under the first step.
fn Draft.is_indented(self, column: Size) -> Bool { column >= @margin + 2 }

fn Draft.position(self, column: Size) -> Position {
  if @is_in_string() { return :in_string }
  if column + 1 < @margin { return :outside }
  if not @is_indented(column) { return :at_margin }
  if @ancestors.first() is some((arrow, _)) and column < arrow { :indented } else { :under_step }
}

fn heading(line: Str) -> Role? {
  match line.cut(' ') {
    ("SubPlan", some(name)) => :sub_plan(name)
    ("InitPlan", some(name)) => :init_plan(name)
    ("CTE", some(name)) if not step_line.has_measurements(name) => :cte(name)
    else => none
  }
}

pub fn Draft.set_execution_time(edit self, time: Size) { @found.plan.execution_time = time }

// If the plan already has its time, that came from a log, and no line has shown that it's whole.
pub fn Draft.note_end_of_file(edit self) {
  if not @is_in_footer {
    @found.plan.ends_log = @found.plan.execution_time is not none
  }
}

pub fn Draft.finish(take self) -> Found {
  @found.plan.triggers = @footer.triggers
  @found
}
