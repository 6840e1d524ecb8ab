// Puts the findings about one step or trigger into words, with the arithmetic behind each figure.
import ./analysis { Analysis }
import ./blame
import ./estimates
import ./numbers { count, ms }
import ./plan { Plan }
import ./query_time
import ./step { Step }
import ./timing

pub type Tone = plain | source | inherited | mismatch | aside

// A line with no label adds to the one before it.
pub data Line { label: Text = "", text: Text, tone: Tone = :plain }

const shown_as_reported = "These timings don't add up, and are shown as reported."

pub fn lines(found: Analysis, at: Size) -> List<Line> {
  require at < found.plan.nodes.size

  node = found.plan.nodes[at]
  var all = [Line { label: "Step", text: node.step.title }] + findings(found, at)
  for index, detail in node.details {
    all.push(Line { label: if index == 0 { "Plan" } else { "" }, text: detail })
  }

  all
}

pub fn trigger_lines(found: Analysis, at: Size) -> List<Line> {
  plan = found.plan
  ran = plan.triggers[at]
  name = Line { label: "Name", text: ran.name }
  calls = "{ran.calls.with_commas()} {if ran.calls == 1 { "call" } else { "calls" }}"
  time = ran.time else return [name, Line { label: "Time", text: "{calls}, with TIMING OFF" }]

  var text = "{ms(time)} ms in {calls}"
  if ran.time_per_call() is some(average) { text.add(", or {ms(average)} ms for each") }

  var all = [name, Line { label: "Time", text }] + overlap_lines(found)
  if not query_time.triggers_fit(plan) {
    excess = "The triggers took {ms(plan.trigger_time())} ms, more than the whole query."
    all.push(Line { text: "{excess} {shown_as_reported}", tone: :mismatch })
  }

  all
}

fn overlap_lines(found: Analysis) -> List<Line> {
  (finding, comment): (Text, Str) = match found.overlap {
    none | some(:in_step(_, _)) => return []
    some(:in_several(twice)) => (
      "At least {ms(twice)} ms is counted in both the steps and the triggers.",
      "A BEFORE trigger runs inside the step that fires it.",
    )
    some(:unexplained(excess)) => (
      "The steps and the triggers took {ms(excess)} ms more than the whole query.",
      shown_as_reported,
    )
  }

  [Line { text: "{finding} {comment}", tone: :mismatch }]
}

fn findings(found: Analysis, at: Size) -> List<Line> {
  step = found.plan.nodes[at].step
  about_query = if at == 0 { query_lines(found.plan) } else { [] }
  if step.actual is none {
    return [aside("This plan wasn't run. Save it with EXPLAIN ANALYZE.")] + about_query
  }

  if not step.has_run() { return never_run_lines(found, at) + about_query }

  var all = time_lines(found, at)
  if step.changes_table() { all.append(overlap_lines(found)) }
  all.append(about_query)
  all.push(Line { label: "Rows", text: rows_text(step) })
  if workers_line(found.plan, at) is some(line) { all.push(line) }
  if verdict_line(found, at) is some(line) { all.push(line) }
  all
}

fn aside(text: Str) -> Line { Line { text, tone: :aside } }

fn never_run_lines(found: Analysis, at: Size) -> List<Line> {
  times = found.timings[at]
  if times.adds_up() { return [aside("This step was never run.")] }

  text = "This step was never run, but {ms(-times.own())} ms was spent in steps under it."
  [aside(text), mismatch_line(found, at)]
}

fn time_lines(found: Analysis, at: Size) -> List<Line> {
  step = found.plan.nodes[at].step
  loop_time = step.actual?.time else return [aside("This plan was run with TIMING OFF.")]
  times = found.timings[at]

  var text = "{ms(times.total)} ms"
  if step.loops() > 1 {
    text = "{ms(loop_time)} ms × {step.loops().with_commas()} loops = {text}"
  }

  if times.nested > 0 { text.add(" − {ms(times.nested)} in steps under it") }
  if times.shared > 0 { text.add(" − {ms(times.shared)} in CTEs and subplans") }
  if times.in_triggers > 0 { text.add(" − {ms(times.in_triggers)} in triggers") }
  text.add(
    if times.own() == times.total { ", all its own" } else { " = {ms(times.own())} its own" }
  )

  var all: List<Line> = [Line { label: "Time", text }]
  if not times.adds_up() { all.push(mismatch_line(found, at)) }
  if step.is_gather() {
    all.push(aside("The steps under it ran side by side, so one process's time is taken off."))
  } else if gather_above(found.plan, at) is not none {
    all.push(aside("It ran in parallel, so its time is the sum over all its processes."))
  }

  all
}

// The Gather in whose processes a step runs, if there is one.
fn gather_above(plan: Plan, start: Size) -> Size? {
  var at = start
  while plan.nodes[at].parent is some(parent) {
    if plan.nodes[at].role is :cte(_) | :init_plan(_) { return none }
    if plan.nodes[at].role is :input and plan.nodes[parent].step.is_gather() { return parent }
    at = parent
  }

  none
}

// The planner shares out its estimates among all the workers that it planned.
fn workers_line(plan: Plan, at: Size) -> Line? {
  gather = plan.nodes[try gather_above(plan, at)]
  planned = try gather.detail("Workers Planned: ")?.to_int()
  launched = try gather.detail("Workers Launched: ")?.to_int()
  if not gather.step.has_run() or launched >= planned { return none }

  shortfall = match (launched, planned) {
    (0, 1) => "The 1 planned worker wasn't launched"
    (0, _) => "None of the {planned} planned workers were launched"
    else => "Only {launched} of {planned} planned workers were launched"
  }

  Line { text: "{shortfall}, so each process may have had more rows than expected." }
}

fn mismatch_line(found: Analysis, at: Size) -> Line {
  var text: Text = shown_as_reported
  if timing.is_within_rounding(found.plan, at, found.timings[at]) {
    text.add(" Rounding each loop's time could explain it.")
  }

  Line { text, tone: :mismatch }
}

fn query_lines(plan: Plan) -> List<Line> {
  var all = List<Line>()
  if query_time_line(plan) is some(line) { all.push(line) }

  // A report that ends between two lines looks whole in every other way.
  if plan.execution_time is none or plan.ends_log {
    reason = if plan.ends_log { "The log ends here" } else { "There's no Execution Time line" }
    text = "{reason}, so the report may have lost its last steps."
    all.push(Line { label: if all.is_empty() { "Query" } else { "" }, text, tone: :aside })
  }

  all
}

fn query_time_line(plan: Plan) -> Line? {
  outside = try query_time.outside_steps(plan)
  whole = "{ms(try plan.total_time())} ms"
  if outside >= 0 {
    return Line { label: "Query", text: "{whole}, of which {ms(outside)} was outside the steps" }
  }

  text = "{whole}, less than this step took. {shown_as_reported}"
  Line { label: "Query", text, tone: :mismatch }
}

fn rows_text(step: Step) -> Text {
  actual = step.actual else panic("the step has run")
  got = "got {for_all_loops(step, actual.rows, step.total_rows())}"
  expected = step.expected_rows else return "{got}, and there's no estimate with COSTS OFF"
  "expected {for_all_loops(step, expected, step.total_expected_rows())}, {got}"
}

fn for_all_loops(step: Step, rows: F64, total: F64?) -> Text {
  if step.loops() > 1 and total is some(all) {
    return "{count(rows)} × {step.loops().with_commas()} loops = {count(all)}"
  }

  count(rows)
}

fn verdict_line(found: Analysis, at: Size) -> Line? {
  step = found.plan.nodes[at].step
  estimate = found.estimates[at]
  error = "{numbers.factor(estimate.miss)} {if estimate.miss > 0 { "more" } else { "fewer" }} rows"
  match estimate.verdict {
    :unknown if step.expected_rows is none => none
    :unknown => aside("This kind of step doesn't report all the rows that it handles.")
    :close if step.loops() > 1 and (step.actual?.rows else 1.0) < 1.0 =>
      aside("The planner never expects less than one row for each loop.")
    :close => none
    :stopped_early => aside("It may have been stopped early, so its estimate isn't judged.")
    :reread => Line {
      text: "{error}. The merge join may have reread them, so this step isn't blamed.",
      tone: :inherited,
    }
    :inherited => Line { text: "{error}. {inheritance(found, at)}", tone: :inherited }
    :source => Line { text: "{error}. {beginning(found, at)}", tone: :source }
  }
}

fn beginning(found: Analysis, at: Size) -> Str {
  estimate = found.estimates[at]
  had_error = estimate.inputs.any(
    input => blame.contribution(found.estimates[input].miss, estimate.miss) >= blame.twofold
  )
  if had_error {
    "Its inputs were off too, but a bad estimate of its own began here."
  } else {
    "The bad estimate began here."
  }
}

fn inheritance(found: Analysis, at: Size) -> Text {
  cause = estimates.root_cause(found.estimates, at)
  if cause == at {
    return "It only passes rows on, so it has no estimate of its own."
  }

  name = "step {cause + 1}, {found.plan.nodes[cause].step.short_title()}"
  match found.estimates[cause].verdict {
    :source => "Inherited from {name}."
    :stopped_early => "Inherited from {name}, which may have been stopped early."
    :reread => "Inherited from {name}, which may only have been reread."
    :inherited => "Inherited from {name}, which only passes rows on."
    :close if found.estimates.any(estimate => estimate.empty_input == cause) =>
      "Inherited from {name}, which came up empty."
    :close | :unknown => "Built up from smaller errors, the largest at {name}."
  }
}
