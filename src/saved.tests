// Draws plans, saves them as each client would, and reads back files that hold several.
import random { Rng }
import ./drawn { Tree, ms, pick }
import ./plan { Plan }
import ./report
import ./trigger { Trigger }

pub type Client = bare | psql | bordered | boxed | expanded | pg_admin | auto_explain

// EXPLAIN's options.
type Options = everything | timing_off | costs_off | not_run

// One plan in a file, with what its client put around it.
pub data Entry {
  client: Client,
  tree: Tree,
  time: Int?,  // The query's, if it's given.
  triggers: List<Trigger>,
  before: List<Text>,
  lines: List<Text>,  // The steps, with their details and headings.
  after: List<Text>,
}

const titles = [
  "Append",
  "Hash Left Join",
  "Nested Loop Anti Join",
  "CTE Scan on c",
  "Seq Scan on orders o",
  `Index Scan using "Say ""hi""" on "Städte"`,
]

const details = [
  "Filter: ((doc -> 'a'::text) = $0)",
  "Filter: (note = '(cost=1..2)'::text)",
  "Filter: (note = 'two\nlines'::text)",
  "Filter: (note = 'see\nCTE c'::text)",
  "Filter: (note = 'see\nSubPlan 2\nInitPlan 1\nbelow'::text)",
  "Filter: (note = 'see\nTrigger x: time=5.000 calls=1\nbelow'::text)",
  "Buffers: shared hit=4",
]

const headings = ["", "", "", "", "CTE c", "InitPlan 1 (returns $0)", "SubPlan 2"]

fn draw_tree(edit rng: Rng, options: Options, levels: Int, is_root: Bool) -> Tree {
  var line = "{pick(edit rng, titles)} "
  if options is not :costs_off {
    line.add(" (cost=0.00..1.00 rows={rng.below(999)} width=4) ")
  }

  if options is not :not_run {
    time = if options is :timing_off { "" } else { "time=0.001..{ms(rng.below(9999))} " }
    counts = "(actual {time}rows={rng.below(999)} loops={1 + rng.below(20)})"
    line.add(if not is_root and rng.chance(0.1) { "(never executed)" } else { counts })
  }

  var tree = Tree {
    line: line.trim(),
    heading: if is_root { "" } else { pick(edit rng, headings) },
  }

  for _ in 0..rng.below(3) { tree.details.push(pick(edit rng, details)) }
  for _ in 0..min(rng.below(3), levels * 2) {
    tree.children.push(draw_tree(edit rng, options, levels - 1, is_root: false))
  }

  tree
}

const trigger_names = ["audit", "for constraint a_fkey on a", "it's: time=1.000 calls=1"]

fn draw_triggers(edit rng: Rng, options: Options) -> List<Trigger> {
  count = if options is :not_run { 0 } else { rng.below(3) }
  List.filled_by(count, _ => Trigger {
    name: "Trigger {pick(edit rng, trigger_names)}",
    time: if options is :timing_off { none } else { Size(rng.below(99_999)) },
    calls: 1 + rng.below(999),
  })
}

fn line_of(ran: Trigger) -> Text {
  "{ran.name}: {ran.time.map(time => "time={ms(time)} ") else ""}calls={ran.calls}\n"
}

// What the client prints for one line of a report.
fn framed(client: Client, line: Str) -> Text {
  match client {
    :bare => line
    :psql => " {line}"
    :bordered => "| {line}   |"
    :boxed => "│ {line}   │"
    :expanded => "-[ RECORD 1 ]---\nQUERY PLAN | {line}"
    :pg_admin => "\"{line.replace("\"", "\"\"")}\""
    :auto_explain => "\t{line}"
  }
}

fn all_framed(client: Client, text: Str) -> List<Text> {
  text.lines().flat_map(line => framed(client, line).lines().map(each => "{each}"))
}

pub fn draw_entry(edit rng: Rng, client: Client) -> Entry {
  options = pick(edit rng, Options.all)
  levels = rng.below(4)
  tree = draw_tree(edit rng, options, levels, is_root: true)
  time: Int? = if options is :not_run and client is not :auto_explain {
    none
  } else {
    rng.below(99_999)
  }

  header = framed(client, "   QUERY PLAN")
  before: List<Text> = match client {
    :bare | :expanded => []
    :psql => ["db=> explain select doc", "  -> 'a';", header, "--------"]
    :bordered => ["+--------+", header, "+--------+"]
    :boxed => ["┌────────┐", header, "├────────┤"]
    :pg_admin => [framed(client, "QUERY PLAN")]
    :auto_explain => [
      "10:00 UTC [7] LOG:  duration: {ms(time else 0)} ms  plan:",
      "\tQuery Text: select doc",
      "\t  -> 'a'",
    ]
  }

  triggers = draw_triggers(edit rng, options)
  var footer = triggers.map(line_of).join("")
  if time is some(micros) and client is not :auto_explain {
    footer =
      "Planning Time: 0.100 ms\n{footer}JIT:\n  Functions: 4\nExecution Time: {ms(micros)} ms"
  }

  var after = all_framed(client, footer)
  if client is :psql | :bordered | :boxed { after.push("(9 rows)") }
  if rng.chance(0.5) { after.push("") }

  // A string's second line needn't be indented.
  text = tree.text().lines().map(line => if line.contains("lines'") { line.trim() } else { line })
  Entry { client, tree, time, triggers, before, lines: all_framed(client, text.join("\n")), after }
}

pub fn draw_file(edit rng: Rng) -> List<Entry> {
  count = 1 + rng.below(4)
  List.filled_by(count, _ => {
    client = pick(edit rng, Client.all)
    draw_entry(edit rng, client)
  })
}

pub fn Entry.all_lines(self) -> List<Text> { @before + @lines + @after }

// Its position in `lines`.
pub fn Entry.first_step(self) -> Size {
  if @client is :expanded { 1 } else { 0 }
}

pub fn Entry.has_header(self) -> Bool { not @before.is_empty() }

pub fn Entry.has_footer(self) -> Bool { @after.any(line => line.contains("Execution Time")) }

// Each step's depth, heading and title, in order.
pub fn Entry.outline(self) -> List<Text> { outline_of(@tree, 0) }

fn outline_of(tree: Tree, depth: Int) -> List<Text> {
  own: List<Text> = ["{depth} {tree.heading}: {tree.line.cut_text(" (").0.trim()}"]
  own + tree.children.flat_map(child => outline_of(child, depth + 1))
}

fn details_of(tree: Tree) -> List<Text> {
  own: List<Text> = [tree.details.join("\n")]
  own + tree.children.flat_map(child => details_of(child))
}

pub fn outline(plan: Plan) -> List<Text> {
  plan.nodes.map(node => "{node.depth} {node.role.heading() else ""}: {node.step.title}")
}

test "every plan in a file is read whole, with its own time and line number" (seed: Int) {
  var rng = random.new(seed)
  entries = draw_file(edit rng)
  lines = entries.flat_map(entry => entry.all_lines())
  found = report.parse(lines.join(pick(edit rng, ["\n", "\r\n"])))

  expect found.damaged_lines.is_empty() and found.unread_lines.is_empty()
  expect found.plans.map(each => outline(each.plan)) == entries.map(entry => entry.outline())
  expect found.plans.map(each => each.plan.execution_time.map(time => Int(time)))
    == entries.map(entry => entry.time)
  for at, each in found.plans {
    expect each.plan.triggers == entries[at].triggers
    expect each.plan.nodes.map(node => node.details.join("\n")) == details_of(entries[at].tree)
    expect lines[each.line_number() - 1].contains(entries[at].tree.line.cut('"').0)
  }
}

// Pieces of SQL that look a little like a step.
const sql_pieces = [
  " where (cost=5)",
  " where (cost=0.25 and actual=1)",
  " where (cost='n/a')",
  " where (cost=price)",
  "\n\t  -\n\t  b",
  "\n\t  ->\n\t  'b'",
  "\n\t  -> 'b'",
  "\n\t  -- It's the cost.\n\t",
  ", '\n\tTrigger x: time=5.000 calls=1\n\t'",
]

fn draw_sql(edit rng: Rng) -> Text {
  count = rng.below(4)
  "select a" + List.filled_by(count, _ => "{pick(edit rng, sql_pieces)}").join("")
}

test "every plan in a log is read with its time, whatever SQL is around it" (seed: Int) {
  var rng = random.new(seed), log = "", outlines = List<List<Text>>()
  for time in 0..3 {
    tree = draw_tree(edit rng, :everything, 2, is_root: true)
    outlines.push(outline_of(tree, 0))
    log.add("LOG:  duration: {ms(time)} ms  plan:\n\tQuery Text: {draw_sql(edit rng)}\n")
    log.add("{all_framed(:auto_explain, tree.text()).join("\n")}\n")
    if rng.chance(0.7) { log.add("LOG:  statement: {draw_sql(edit rng)}\n") }
  }

  found = report.parse(log)
  expect found.damaged_lines.is_empty() and found.unread_lines.is_empty()
  expect found.plans.map(each => outline(each.plan)) == outlines
  expect found.plans.map(each => each.plan.execution_time) == [0, 1, 2]
  expect found.plans.all(each => each.plan.triggers.is_empty())
}

fn read_plans(entries: [Entry]) -> List<Plan> {
  report.parse(entries.flat_map(entry => entry.all_lines()).join("\n")).plans.map(each => each.plan)
}

test "every plan has the same steps and time without its triggers" (seed: Int) {
  var rng = random.new(seed)
  entries = draw_file(edit rng)
  bare = entries.map(entry => Entry {
    ..entry,
    after: entry.after.filter(line => not line.contains("calls=")),
  })

  expect read_plans(entries).map(plan => (plan.nodes, plan.total_time()))
    == read_plans(bare).map(plan => (plan.nodes, plan.total_time()))
}
