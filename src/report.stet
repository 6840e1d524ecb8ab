// Finds the plans in a saved report, which may also hold SQL, psql's framing or a server's log.
import ./csv_log
import ./footer { Footer, Position }
import ./log_entry
import ./origin { Origin }
import ./plan { Plan, Role }
import ./preamble { Preamble }
import ./step { Step }
import ./step_line

pub data Found { plan: Plan, step_lines: List<Size>, origin: Origin }

pub fn Found.line_number(self) -> Size { @step_lines[0] }

pub data Report {
  plans: List<Found> = [],
  // The first bad line of each plan that couldn't be read. Such a plan is left out whole, since a
  // missing step's time would be put down to its parent.
  damaged_lines: List<Size> = [],
  // A line of each other plan that was left out, such as the header of one in JSON.
  unread_lines: List<Size> = [],
  // Whether a plan in JSON, YAML or XML was seen. They're only looked for until a plan is read.
  has_other_format: Bool = false,
}

// A plan whose lines are still being read.
type Draft {
  found: Found,
  footer: Footer,
  margin: Size,                        // The first line's indentation.
  ancestors: List<(Size, Size)> = [],  // The column and position of each step that's still open.
  heading: (Size, Role)? = none,       // The column and role of one that's waiting for its step.
  is_in_footer: Bool = false,
  open_quote: u8? = none,  // Set if the last detail ended inside a string or a quoted name.
}

type State =
  | between_plans
  | reading(Draft)
  | skipping_damage
  // The same, but a step was cut before its figures. If its line was wrapped, they come next, and
  // could pass for the first step of a new plan, as "Left Join  (cost=…)" would.
  | skipping_cut_step

// The quoted field of a CSV log that the lines are coming from. Once they're unquoted, they're read
// as an ordinary log's are.
type Message =
  | open(line_number: Size, plans_before: Size)
  | closed  // Its plan ends at the next line, as it does in an ordinary log.

pub type Reader {
  report: Report = Report {},
  line_count: Size = 0,
  state: State = :between_plans,
  preamble: Preamble = Preamble.new(),
  message: Message? = none,
}

pub fn parse(text: Str) -> Report {
  var reader = Reader.new()
  reader.add_lines(text)
  reader.finish()
}

pub fn Reader.new() -> Reader { Reader {} }

// Takes the next lines, with an LF between each two and none after the last.
pub fn Reader.add_lines(edit self, lines: Str) {
  var text = lines
  while @line_count == 0 and text.strip_prefix("\u{feff}") is some(rest) { text = rest }

  for framed in text.split('\n') {
    @line_count += 1
    if @add_to_message(framed) { continue }

    line = framed.trim_end()
    if log_entry.duration_line(line)?.is_quoted() == true {
      @message = :open(@line_count, @report.plans.size)
    }

    match inside(line, "\"") {
      // pgAdmin quotes each line.
      some(quoted) => @add_unframed(framed, quoted.replace("\"\"", "\""))
      none => @add_unframed(framed, without_frame(line))
    }
  }

  if @report.plans.is_empty() and ["Node Type", "Node-Type"].any(key => text.contains(key)) {
    @report.has_other_format = true
  }
}

// Returns false if the line isn't part of a CSV log's message.
fn Reader.add_to_message(edit self, framed: Str) -> Bool {
  if @message is some(:open(_, _))
      and csv_log.unquote(framed) is some(line)
      and not announces_plan(line.text.trim()) {
    @add_unframed(line.text, line.text.trim_end())
    if line.is_last { @message = :closed }
    return true
  }

  if @message is not none and not framed.is_blank() { @end_message() }
  false
}

// What was read from a message that never closed may be only part of a plan, or another's.
fn Reader.end_message(edit self) {
  @end_report()
  @drop_preamble()
  if @message.take() is some(:open(line_number, plans_before)) {
    for at, found in @report.plans.split_off(plans_before) {
      @report.unread_lines.push(if at == 0 { line_number } else { found.line_number() })
    }
  }
}

fn Reader.add_unframed(edit self, framed: Str, line: Str) {
  is_blank = line.is_blank()
  if is_blank and not @preamble.is_following() { return }

  (column, text) = (indentation(line), line.trim())
  if not is_blank { @add_line(@line_count, column, text) }

  saved = framed.trim_suffix("\r")
  if @state is :reading(draft) and not draft.is_in_footer {
    if draft.found.step_lines.last() == @line_count { return @drop_preamble() }
    @preamble.add_detail(saved)
  } else {
    @list_unread(@preamble.add_line(saved, column, is_header: text == "QUERY PLAN"))
  }
}

fn Reader.drop_preamble(edit self) { @preamble = Preamble.new() }

fn Reader.list_unread(edit self, line_number: Size?) {
  if line_number is some(number) { @report.unread_lines.push(number) }
}

pub fn Reader.finish(take self) -> Report {
  if edit @state is :reading(draft) and not draft.is_in_footer {
    draft.found.plan.ends_log = draft.found.plan.execution_time is not none
  }

  @end_message()
  @report
}

// The number of steps in the plan that's being read, if there is one.
spec fn Reader.open_steps(self) -> Int {
  if @state is :reading(draft) { draft.found.plan.nodes.size } else { 0 }
}

spec fn Reader.open_triggers(self) -> Int {
  if @state is :reading(draft) { draft.footer.triggers.size } else { 0 }
}

fn Reader.add_line(edit self, line_number: Size, column: Size, line: Str) {
  // No trigger goes to a plan that has ended, or is carried over to one that begins.
  claim every at, found in old @report.plans {
    @report.plans[at].plan.triggers == found.plan.triggers
  }

  claim if (old self).open_steps() == 0 or @report.plans.size > old @report.plans.size {
    @open_triggers() == 0
  }

  // A plan that's being read goes on, or is kept with all the steps that it had, or is reported.
  claim if (old self).open_steps() > 0 {
    (@report.plans.size == old @report.plans.size and @open_steps() >= (old self).open_steps())
      or (@report.plans.size == old @report.plans.size + 1
        and @report.plans[@report.plans.size - 1].plan.nodes.size == (old self).open_steps())
      or @report.damaged_lines == old @report.damaged_lines + [line_number]
  }

  // A line with an arrow and figures becomes a step of that plan, or else the plan isn't kept.
  claim if line.starts_with("-> ") and step_line.has_measurements(line) {
    @report.plans.size == old @report.plans.size
      and (@open_steps() == (old self).open_steps() + 1 or @state is :skipping_damage)
  }

  if line.strip_prefix("-> ") is some(rest) and @add_step(line_number, column, rest.trim()) {
    return
  }

  if @is_damaged_step(line) {
    @reject_plan(line_number)
    if not step_line.has_measurements(line) { @state = :skipping_cut_step }
    return
  }

  if line == "QUERY PLAN" {
    @end_report()
    return @preamble.add_header(line_number)
  }

  if is_row_count(line) { return @end_report() }
  if execution_time(line) is some(time) {
    if edit @state is :reading(draft) { draft.found.plan.execution_time = time }
    if @state is :between_plans { @list_unread(@preamble.give_up() else line_number) }
    return @end_report()
  }

  if edit @state is :reading(draft) and draft.is_indented(column) and heading(line) is some(role) {
    draft.heading = (column, role)

    // Inside a string it's only a heading if that was cut short, and so is never closed.
    if draft.open_quote is not none { draft.add_detail(line) }
    return
  }

  if edit @state is :reading(draft)
      and draft.footer.add_line(line, column, draft.position(column)) {
    draft.is_in_footer = true
    return
  }

  if edit @state is :reading(draft) and not draft.is_in_footer and draft.is_indented(column) {
    // This is a step that has lost its arrow.
    if has_step_figures(line) { return @reject_plan(line_number) }
    return draft.add_detail(line)
  }

  if step_line.parse(line) is some(root) {
    is_whole = @state is not :skipping_cut_step
    @end_plan()
    if is_whole { @start_plan(line_number, column, root) } else { @reject_plan(line_number) }
  } else if log_entry.duration_line(line)?.duration() is some(time) {
    @end_report()
    @preamble = Preamble.of_log_entry(line_number, time)
  } else if step_line.has_measurements(line) {
    // It's either the damaged first step of the next plan, or a piece of this one.
    if step_line.starts_like_step(line) and has_step_figures(line) { @end_plan() }

    // After a line that isn't this plan's it could be either, so both are reported.
    if @state is :reading(draft) and draft.is_in_footer {
      @report.unread_lines.push(draft.found.line_number())
    }

    @reject_plan(line_number)
  } else if edit @state is :reading(draft) {
    // The rest of a string with a line break in it needn't be indented.
    if draft.open_quote is none { draft.is_in_footer = true } else { draft.add_detail(line) }
  }
}

// Takes a line that couldn't be added as a step.
fn Reader.is_damaged_step(self, line: Str) -> Bool {
  is_past_steps = @state is :between_plans or (@state is :reading(draft) and draft.is_in_footer)
  if line == "-" or line == "->" { return not is_past_steps }
  if not line.starts_with("-> ") { return false }
  if step_line.has_measurements(line) { return true }
  if line.strip_prefix("->  ") is some(title) and step_line.starts_like_step(title) { return true }

  // Outside a plan's steps, or inside a string, any other arrow may be SQL's.
  @state is :reading(draft) and not draft.is_in_footer and draft.open_quote is none
}

fn Reader.start_plan(edit self, line_number: Size, column: Size, take root: Step) {
  @list_unread(@preamble.drop_unless_owner(column))
  preamble = replace(edit @preamble, Preamble.new())
  var plan = Plan.new(root)
  plan.execution_time = preamble.duration()
  footer = Footer.new(has_run: plan.root().actual is not none)
  found = Found { plan, step_lines: [line_number], origin: preamble.origin() }
  @state = :reading(Draft { found, footer, margin: column })
}

// Returns false if the line isn't a step of the plan that's being read.
fn Reader.add_step(edit self, line_number: Size, column: Size, line: Str) -> Bool {
  if edit @state is :reading(draft) and step_line.parse(line) is some(step) {
    if draft.accepts(column, step) {
      draft.add_step(line_number, column, step)
      return true
    }
  }

  false
}

fn Reader.end_plan(edit self) {
  if replace(edit @state, :between_plans) is :reading(draft) { @report.plans.push(draft.finish()) }
}

// Ends one query's output, whether or not it had a plan.
fn Reader.end_report(edit self) {
  @end_plan()
  @list_unread(@preamble.give_up())
}

fn Reader.reject_plan(edit self, line_number: Size) {
  if @state is :between_plans | :reading(_) { @report.damaged_lines.push(line_number) }
  @state = :skipping_damage
  @drop_preamble()
}

// A client's frame can add one space, which isn't enough to put a line under the first step.
fn Draft.is_indented(self, column: Size) -> Bool { column >= @margin + 2 }

fn Draft.position(self, column: Size) -> Position {
  if @open_quote is not none { return :in_string }
  if column + 1 < @margin { return :outside }
  if not @is_indented(column) { return :at_margin }
  if @ancestors.first() is some((arrow, _)) and column < arrow { :indented } else { :under_step }
}

fn Draft.finish(take self) -> Found {
  @found.plan.triggers = @footer.triggers
  @found
}

// A step that lacks a measurement that the first one has was cut short.
fn Draft.accepts(self, column: Size, step: Step) -> Bool {
  root = @found.plan.root()
  column > @margin
    and (step.expected_rows is none) == (root.expected_rows is none)
    and (step.actual is none) == (root.actual is none)
    and (not step.has_run() or (step.actual?.time is not none) == @found.plan.is_timed())
}

fn Draft.add_step(edit self, line_number: Size, column: Size, take step: Step) {
  (heading_column, role) = @heading.take() else (column, Role.input)
  @close_steps(min(heading_column, column))
  parent = if @ancestors.last() is some((_, at)) { at } else { 0 }
  at = @found.plan.add_step(parent, role, step)
  @found.step_lines.push(line_number)
  @ancestors.push((column, at))
  @footer.add_step()

  // What seemed to be the footer was the rest of a detail that had been wrapped.
  @is_in_footer = false
  @open_quote = none
}

fn Draft.add_detail(edit self, line: Str) {
  @found.plan.add_detail(line)
  for byte in line.bytes {
    if byte is not '\'' | '"' { continue }
    if @open_quote is none {
      @open_quote = byte
    } else if @open_quote == byte {
      @open_quote = none
      @heading = none
    }
  }
}

fn Draft.close_steps(edit self, column: Size) {
  while @ancestors.last() is some((open_column, _)) and open_column >= column {
    _ = @ancestors.pop()
  }
}

fn heading(line: Str) -> Role? {
  match line.cut(' ') {
    ("SubPlan", some(name)) => :sub_plan(name)
    ("InitPlan", some(name)) => :init_plan(name)
    ("CTE", some(name)) if not step_line.has_measurements(name) => :cte(name)
    else => none
  }
}

// A detail starts with a label, and may quote anything after that.
fn has_step_figures(line: Str) -> Bool { step_line.has_measurements(line.cut_text(": ").0) }

fn announces_plan(line: Str) -> Bool {
  line == "QUERY PLAN" or log_entry.duration_line(line)?.duration() is not none
}

// psql ends its output with a line such as "(14 rows)".
fn is_row_count(line: Str) -> Bool {
  (count, word) = (line.strip_prefix("(") else return false).cut(' ')
  count.parse_digits(10) is not none and (word == "rows)" or word == "row)")
}

fn execution_time(line: Str) -> Size? {
  (label, value) = line.cut_text(": ")
  if not ["Execution Time", "Execution time", "Total runtime"].has(label) { return none }

  step_line.parse_time(try (try value).strip_suffix(" ms"))
}

// Removes psql's borders and labels.
fn without_frame(line: Str) -> Str {
  if line.starts_with("-[ RECORD ") { return "" }

  inside(line, "|") else inside(line, "│") else line.trim_prefix("QUERY PLAN |")
}

// A line that was cut short has only the opening mark.
fn inside(line: Str, mark: Str) -> Str? { (try line.strip_prefix(mark)).trim_suffix(mark) }

fn indentation(line: Str) -> Size {
  var column = 0
  for byte in line.bytes {
    match byte {
      ' ' => column += 1
      '\t' => column = (column + 1).round_up(8)
      else => break
    }
  }

  column
}
