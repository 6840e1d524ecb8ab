// Finds the plans in a saved report, which may also hold SQL, psql's framing or a server's log.
import ./csv_log
import ./draft { Draft, Fit, Found }
import ./log_entry
import ./plan { Plan }
import ./preamble { Preamble }
import ./step { Step }
import ./step_line

pub data Report {
  plans: List<Found> = [],
  // The first bad line of each plan that couldn't be read. Such a plan is left out whole, since a
  // missing step's time would be put down to its parent.
  damaged_lines: List<Size> = [],
  // A line of each other plan that was left out, such as the header of one in JSON.
  unread_lines: List<Size> = [],
  // Whether a plan in JSON, YAML or XML was seen. They're only looked for until a plan is read.
  has_other_format: Bool = false,
}

type State =
  | between_plans
  | reading(Draft)
  | skipping_damage
  // The same, but a step was cut before its figures. If its line was wrapped, they come next, and
  // could pass for the first step of a new plan, as "Left Join  (cost=…)" would.
  | skipping_cut_step

// The quoted field of a CSV log that the lines are coming from. Once they're unquoted, they're read
// as an ordinary log's are.
type Message =
  | open(line_number: Size, plans_before: Size)
  | closed  // Its plan ends at the next line, as it does in an ordinary log.

pub type Reader {
  report: Report = Report {},
  line_count: Size = 0,
  state: State = :between_plans,
  preamble: Preamble = Preamble.new(),
  message: Message? = none,
}

pub fn parse(text: Str) -> Report {
  var reader = Reader.new()
  reader.add_lines(text)
  reader.finish()
}

pub fn Reader.new() -> Reader { Reader {} }

// Takes the next lines, with an LF between each two and none after the last.
pub fn Reader.add_lines(edit self, lines: Str) {
  var text = lines
  while @line_count == 0 and text.strip_prefix("\u{feff}") is some(rest) { text = rest }

  for framed in text.split('\n') {
    @line_count += 1
    if @add_to_message(framed) { continue }

    line = framed.trim_end()
    if csv_log.begins_message(line) { @message = :open(@line_count, @report.plans.size) }
    match inside(line, "\"") {
      // pgAdmin quotes each line.
      some(quoted) => @add_unframed(framed, quoted.replace("\"\"", "\""))
      none => @add_unframed(framed, without_frame(line))
    }
  }

  if @report.plans.is_empty() and ["Node Type", "Node-Type"].any(key => text.contains(key)) {
    @report.has_other_format = true
  }
}

// Returns false if the line isn't part of a CSV log's message.
fn Reader.add_to_message(edit self, framed: Str) -> Bool {
  if @message is some(:open(_, _))
      and csv_log.unquote(framed) is some(line)
      and not announces_plan(line.text.trim()) {
    @add_unframed(line.text, line.text.trim_end())
    if line.is_last { @message = :closed }
    return true
  }

  if @message is not none and not framed.is_blank() { @end_message() }
  false
}

// What was read from a message that never closed may be only part of a plan, or another's.
fn Reader.end_message(edit self) {
  @end_report()
  @drop_preamble()
  if @message.take() is some(:open(line_number, plans_before)) {
    for at, found in @report.plans.split_off(plans_before) {
      @report.unread_lines.push(if at == 0 { line_number } else { found.line_number() })
    }
  }
}

fn Reader.add_unframed(edit self, framed: Str, line: Str) {
  is_blank = line.is_blank()
  if is_blank and not @preamble.is_following() { return }

  (column, text) = (indentation(line), line.trim())
  if not is_blank { @add_line(@line_count, column, text) }

  saved = framed.trim_suffix("\r")
  if @state is :reading(draft) and not draft.is_in_footer {
    if draft.found.step_lines.last() == @line_count { return @drop_preamble() }
    @preamble.add_detail(saved)
  } else {
    @list_unread(@preamble.add_line(saved, column, is_header: text == "QUERY PLAN"))
  }
}

fn Reader.drop_preamble(edit self) { @preamble = Preamble.new() }

fn Reader.list_unread(edit self, line_number: Size?) {
  if line_number is some(number) { @report.unread_lines.push(number) }
}

pub fn Reader.finish(take self) -> Report {
  if edit @state is :reading(draft) { draft.note_end_of_file() }
  @end_message()
  @report
}

// The number of steps in the plan that's being read, if there is one.
spec fn Reader.open_steps(self) -> Int {
  if @state is :reading(draft) { draft.found.plan.nodes.size } else { 0 }
}

spec fn Reader.open_triggers(self) -> Int {
  if @state is :reading(draft) { draft.footer.triggers.size } else { 0 }
}

fn Reader.add_line(edit self, line_number: Size, column: Size, line: Str) {
  // No trigger goes to a plan that has ended, or is carried over to one that begins.
  claim every at, found in old @report.plans {
    @report.plans[at].plan.triggers == found.plan.triggers
  }

  claim if (old self).open_steps() == 0 or @report.plans.size > old @report.plans.size {
    @open_triggers() == 0
  }

  // A plan that's being read goes on, or is kept with all the steps that it had, or is reported.
  claim if (old self).open_steps() > 0 {
    (@report.plans.size == old @report.plans.size and @open_steps() >= (old self).open_steps())
      or (@report.plans.size == old @report.plans.size + 1
        and @report.plans[@report.plans.size - 1].plan.nodes.size == (old self).open_steps())
      or @report.damaged_lines == old @report.damaged_lines + [line_number]
  }

  // A line with an arrow and figures becomes a step of that plan, or else the plan isn't kept.
  claim if line.starts_with("-> ") and step_line.has_measurements(line) {
    @report.plans.size == old @report.plans.size
      and (@open_steps() == (old self).open_steps() + 1 or @state is :skipping_damage)
  }

  match kind_of(line) {
    :arrow => @add_arrow(line_number, column, line)
    :header => {
      @end_report()
      @preamble.add_header(line_number)
    }
    :execution_time(time) => @add_execution_time(line_number, time)
    :row_count => @end_report()
    :text => @add_text(line_number, column, line)
  }
}

// No line is of two kinds. What an arrow or other text means depends on where it is.
type Kind = arrow | header | execution_time(Size) | row_count | text

fn kind_of(line: Str) -> Kind {
  if line.starts_with("-> ") or line is "-" | "->" { return :arrow }
  if line == "QUERY PLAN" { return :header }
  if is_row_count(line) { return :row_count }
  if execution_time(line) is some(time) { :execution_time(time) } else { :text }
}

fn Reader.add_arrow(edit self, line_number: Size, column: Size, line: Str) {
  if edit @state is :reading(draft)
      and line.strip_prefix("-> ") is some(rest)
      and step_line.parse(rest.trim()) is some(step) {
    if draft.add_step(line_number, column, step) { return }
  }

  if not @is_damaged_step(line) { return @add_text(line_number, column, line) }

  @reject_plan(line_number)
  if not step_line.has_measurements(line) { @state = :skipping_cut_step }
}

// Takes a line with an arrow, or the start of one, that couldn't be added as a step.
fn Reader.is_damaged_step(self, line: Str) -> Bool {
  is_past_steps = @state is :between_plans or (@state is :reading(draft) and draft.is_in_footer)
  if line is "-" | "->" { return not is_past_steps }
  if step_line.has_measurements(line) { return true }
  if line.strip_prefix("->  ") is some(title) and step_line.starts_like_step(title) { return true }

  // Outside a plan's steps, or inside a string, any other arrow may be SQL's.
  @state is :reading(draft) and not draft.is_in_footer and not draft.is_in_string()
}

fn Reader.add_execution_time(edit self, line_number: Size, time: Size) {
  if edit @state is :reading(draft) { draft.set_execution_time(time) }
  if @state is :between_plans { @list_unread(@preamble.give_up() else line_number) }
  @end_report()
}

// The plan that's being read has the first say, since its details can quote anything.
fn Reader.add_text(edit self, line_number: Size, column: Size, line: Str) {
  fit: Fit = if edit @state is :reading(draft) { draft.add_text(column, line) } else { :outside }
  match fit {
    :kept => {}
    :lost_arrow => @reject_plan(line_number)
    :outside => @add_outside_steps(line_number, column, line)
  }
}

fn Reader.add_outside_steps(edit self, line_number: Size, column: Size, line: Str) {
  if step_line.parse(line) is some(root) {
    is_whole = @state is not :skipping_cut_step
    @end_plan()
    if is_whole { @start_plan(line_number, column, root) } else { @reject_plan(line_number) }
  } else if duration(line) is some(time) {
    @end_report()
    @preamble = Preamble.of_log_entry(line_number, time)
  } else if step_line.has_measurements(line) {
    @add_stray_figures(line_number, line)
  } else if edit @state is :reading(draft) {
    draft.add_stray_text(line)
  }
}

// The line is either the damaged first step of the next plan, or a piece of this one.
fn Reader.add_stray_figures(edit self, line_number: Size, line: Str) {
  if step_line.starts_like_step(line) and step_line.has_own_measurements(line) { @end_plan() }

  // After a line that isn't this plan's it could be either, so both are reported.
  if @state is :reading(draft) and draft.is_in_footer { @list_unread(draft.found.line_number()) }
  @reject_plan(line_number)
}

fn Reader.start_plan(edit self, line_number: Size, column: Size, take root: Step) {
  @list_unread(@preamble.drop_unless_owner(column))
  preamble = replace(edit @preamble, Preamble.new())
  var plan = Plan.new(root)
  plan.execution_time = preamble.duration()
  @state = :reading(Draft.new(plan, preamble.origin(), line_number, column))
}

fn Reader.end_plan(edit self) {
  if replace(edit @state, :between_plans) is :reading(draft) { @report.plans.push(draft.finish()) }
}

// Ends one query's output, whether or not it had a plan.
fn Reader.end_report(edit self) {
  @end_plan()
  @list_unread(@preamble.give_up())
}

fn Reader.reject_plan(edit self, line_number: Size) {
  if @state is :between_plans | :reading(_) { @report.damaged_lines.push(line_number) }
  @state = :skipping_damage
  @drop_preamble()
}

fn announces_plan(line: Str) -> Bool { line == "QUERY PLAN" or duration(line) is not none }

fn duration(line: Str) -> Size? { log_entry.duration_line(line)?.duration() }

// psql ends its output with a line such as "(14 rows)".
fn is_row_count(line: Str) -> Bool {
  (count, word) = (line.strip_prefix("(") else return false).cut(' ')
  count.parse_digits(10) is not none and (word == "rows)" or word == "row)")
}

fn execution_time(line: Str) -> Size? {
  (label, value) = line.cut_text(": ")
  if not ["Execution Time", "Execution time", "Total runtime"].has(label) { return none }

  step_line.parse_time(try (try value).strip_suffix(" ms"))
}

// Removes psql's borders and labels.
fn without_frame(line: Str) -> Str {
  if line.starts_with("-[ RECORD ") { return "" }

  inside(line, "|") else inside(line, "│") else line.trim_prefix("QUERY PLAN |")
}

// A line that was cut short has only the opening mark.
fn inside(line: Str, mark: Str) -> Str? { (try line.strip_prefix(mark)).trim_suffix(mark) }

fn indentation(line: Str) -> Size {
  var column = 0
  for byte in line.bytes {
    match byte {
      ' ' => column += 1
      '\t' => column = (column + 1).round_up(8)
      else => break
    }
  }

  column
}
