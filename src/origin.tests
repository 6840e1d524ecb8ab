// Whatever is in a file, a plan has its own SQL, parameters and time, or none.
import random { Rng }
import ./draft { Found }
import ./drawn { pick }
import ./report
import ./shorthand { contents_of, expand, logged }

const json_entry = """
  2027-01-05 09:05:00 UTC LOG:  duration: 4.000 ms  plan:
  \t\{
  \t  "Query Text": "select 'b' from users",
  \t  "Plan": \{ "Node Type": "Seq Scan" }
  \t}
  """

test "a plan takes nothing from the skipped plans before it" {
  text = """
    2027-01-05 09:00:00 UTC LOG:  duration: 2.000 ms  plan:
    \tQuery Text: select 'a' from orders
    \tSort | 1 1
    {json_entry}
    {each("  QUERY PLAN\n------\n", "")} Seq Scan on orders | 1 1 0.5
    """
  contents = contents_of(expand(text))
  expect contents.skipped.map(each => each.name).sorted() == ["plan:3", "plan:4"]
  expect contents.plans.map(found => (found.origin, found.plan.total_time())) == [(Origin {}, 500)]
}

// One plan in a file. Its number is in its table's name, and in all that's said about it.
data Saved { above: List<Text>, steps: List<Text>, below: List<Text>, origin: Origin }

const endings = [
  "", " -- it's\n", "\n\n  -> 'a'", ", 'b;\nexplain c'", "\n\"d\"", " where (cost=5)",
]

fn draw_saved(edit rng: Rng, number: Int) -> Saved {
  steps = expand("Unique | 1 1\n  ->  Seq Scan on t{number} | 1 1\n        Filter: (a = 'b')")
  sql = "select {number}{pick(edit rng, endings)};"
  if rng.chance(0.5) {
    draw_logged(edit rng, number, sql, steps)
  } else {
    draw_typed(edit rng, sql, steps)
  }
}

fn draw_logged(edit rng: Rng, number: Int, sql: Str, steps: Str) -> Saved {
  time_of_day = "09:00:0{number}"
  var origin = Origin { sql, logged_at: "2027-01-05 {time_of_day}" }, body = "Query Text: {sql}"
  if rng.chance(0.5) {
    origin.parameters = Excerpt.new("$1 = '{number}'")
    body.add("\nQuery Parameters: $1 = '{number}'")
  }

  above = indented("", logged("1.000", body, time_of_day))
  below: List<Text> = if rng.chance(0.3) { ["LOG:  statement: explain select 9;"] } else { [] }
  Saved { above, steps: indented("\t", steps), below, origin }
}

fn draw_typed(edit rng: Rng, sql: Str, steps: Str) -> Saved {
  var saved = Saved { above: [], steps: indented(" ", steps), below: [], origin: Origin {} }
  if rng.chance(0.6) {
    saved.origin.sql = "explain {sql}"
    (first, later) = pick(edit rng, [("", ""), ("shop=# ", "shop-# "), ("db=> ", "db-> ")])
    saved.above = indented("", "{first}explain {sql}".replace("\n", "\n{later}"))
  }

  if rng.chance(0.6) { saved.above.append(["  QUERY PLAN", "------"]) }
  if rng.chance(0.5) { saved.below.push(" Execution Time: 1.000 ms") }
  if rng.chance(0.5) { saved.below.append(["(3 rows)", ""]) }
  saved
}

fn indented(margin: Str, text: Str) -> List<Text> { text.lines().map(line => "{margin}{line}") }

fn draw_file(edit rng: Rng) -> List<Saved> {
  List.filled_by(6, number => draw_saved(edit rng, number))
}

fn Saved.lines(self) -> List<Text> { @above + @steps + @below }

fn read_file(file: [Saved]) -> List<Found> {
  report.parse(file.flat_map(saved => saved.lines()).join("\n")).plans
}

test "every plan in a file has just what was saved with it" (seed: Int) {
  var rng = random.new(seed)
  file = draw_file(edit rng)
  expect read_file(file).map(found => found.origin) == file.map(saved => saved.origin)
}

test "every plan is the same without its SQL" (seed: Int) {
  var rng = random.new(seed)
  file = draw_file(edit rng)
  bare = file.map(saved => Saved {
    ..saved,
    above: saved.above.filter(line => line.ends_with("plan:") or line.ends_with("QUERY PLAN")),
  })

  expect read_file(file).map(found => (found.plan.nodes, found.plan.total_time()))
    == read_file(bare).map(found => (found.plan.nodes, found.plan.total_time()))
}

test "wherever a log entry is cut off, no other plan takes anything from it" (seed: Int) {
  var rng = random.new(seed)
  file = draw_file(edit rng)
  for at, saved in file {
    if saved.origin.logged_at is none { continue }

    text = saved.lines().join("\n")
    for size in 0..text.size {
      var changed = copy file
      changed[at] = Saved { ..saved, above: [text[..size]], steps: [], below: [] }
      for found in read_file(changed) {
        table_name = found.plan.nodes.last()?.step.target else "t{at}"
        own = file[table_name.trim_prefix("t").to_int() else panic("it's numbered")].origin
        expect found.origin == own or found.origin == Origin {}
      }
    }
  }
}

// Draws what's pasted into psql at once, and then what psql prints for it. Each EXPLAIN has the
// number of its plan, and one that fails has none.
data Session { rng: Rng, text: Text = "", sql: List<Text> = [], is_alone: List<Bool> = [] }

const typed_endings = ["", "\n  from t", ", 'it''s;'", ", 'b;\nexplain c'", ", '\nERROR: d'"]

fn Session.paste(edit self) {
  count = pick(edit @rng, [1, 1, 2, 3])
  @text.add(pick(edit @rng, ["shop=# ", "shop=#\n", "shop=# -- Why it's slow\n"]))

  var replies = ""
  for _ in 0..count {
    sql = "explain select {@sql.size}{pick(edit @rng, typed_endings)}"
    before = pick(edit @rng, ["", "", "", "\n", "set a = 1;\n", "set a = 1; "])
    after = pick(edit @rng, [";", ";", ";", "; -- it's this one", " \\g"])
    @text.add("{before}{sql}{after}\n")
    if before.starts_with("set") { replies.add("SET\n") }
    if @rng.chance(0.2) {
      replies.add("ERROR:  syntax error at or near \";\"\nLINE 1: explain select;\n")
      continue
    }

    replies.add(expand("  QUERY PLAN\n------\n Result | 1 1\n(1 row)") + "\n\n")
    @sql.push("{sql};")
    @is_alone.push(count == 1 and after == ";" and before.trim().is_empty())
  }

  @text.add(replies)
}

test "however statements are pasted into psql, a plan has its own SQL or none" (seed: Int) {
  var session = Session { rng: random.new(seed) }
  for _ in 0..8 { session.paste() }

  found = report.parse(session.text).plans.map(each => each.origin.sql)
  expect found.size == session.sql.size
  for at, sql in found {
    expect sql == session.sql[at] or (sql is none and not session.is_alone[at])
  }
}

const yaml_entry = """
  2027-01-05 09:01:00.000 UTC [1] LOG:  duration: 77.000 ms  plan:
  \tQuery Text: "select 1 from users"
  \tPlan:
  \t  Node Type: "Seq Scan"
  \t  Relation Name: "users"
  """

test "an entry in YAML is listed, and gives nothing to the next plan" {
  cut_off = yaml_entry.lines()[..2].join("\n")
  before = each("{yaml_entry}\n", "{yaml_entry}\n\n", "{yaml_entry}\n\n\t", "{cut_off}\n")
  contents = contents_of(expand("{before}Seq Scan on orders | 20 20 5"))
  expect contents.skipped.map(each => each.name) == ["plan:1"]
  expect contents.plans.map(found => (found.origin, found.plan.total_time())) == [(Origin {}, 5000)]
}

// What auto_explain prints below its duration line, in each format but text.
const other_formats = [
  "\{\n  \"Query Text\": \"select 1\",\n  \"Plan\": \{\n    \"Node Type\": \"Result\"\n  }\n}",
  "Query Text: \"select 'a'\"\nQuery Parameters: \"$1 = '8'\"\nPlan: \n  Node Type: \"Result\"",
  "Plan: \n  Node Type: \"Result\"",
  "<explain>\n  <Query-Text>\nexplain select 1;\n</Query-Text>\n  <Plan>\n  </Plan>\n</explain>",
]

const unread_duration = "2027-01-05 09:01:00 UTC LOG:  duration: 77.000 ms  plan:"

// The plans that follow an entry with none of its own have to read as they do without it.
fn expect_only_listed(entry: Str, after: [Text]) {
  found = report.parse("{entry}\n{after.join("\n")}")
  alone = report.parse(after.join("\n")).plans
  expect found.unread_lines == [1] and found.damaged_lines.is_empty()
  expect found.plans.map(each => (each.plan, each.origin))
    == alone.map(each => (each.plan, each.origin))
}

test "an entry in any other format is listed, and changes no plan after it" (seed: Int) {
  var rng = random.new(seed)
  body = indented("\t", each(other_formats))
  next = draw_saved(edit rng, 0)
  gap = pick(edit rng, ["", "\n"])
  for count in 1..=body.size {
    expect_only_listed(
      "{unread_duration}\n{body[..count].join("\n")}{gap}",
      each(next.lines(), next.steps),
    )
  }
}

// A plan that has the log's indentation, and nothing above it, can't be told from the entry's own.
test "so is an entry that's cut off anywhere before its first step" (seed: Int) {
  var rng = random.new(seed)
  body = "\n\tQuery Text: select 'a'\n\t  from b;\n\tQuery Parameters: $1 = '8'"
  next = draw_saved(edit rng, 0).lines()
  message = indented("", expand("LOG:  checkpoint starting\n\tResult | 1 1"))
  for size in 0..=body.size {
    expect_only_listed("{unread_duration}{body[..size]}", next)
    expect_only_listed("{unread_duration}{body[..size]}", message)
  }
}
