import random { Rng }
import ./drawn { pick }
import ./driver { library_of, screen_of, selection_of }
import ./origin { Origin }
import ./plan { Plan }
import ./report
import ./saved
import ./shorthand { contents_of, expand, log_message, update }

// `fields` are those after the message.
fn record(minute: Int, message: Str, fields: Str = `,,,,,,,,,"psql","client backend",,0`) -> Text {
  session = `"app","shop",41,"[local]",5f.29,1,"UPDATE",2027-01-05 08:00:00 UTC,3/4,0`
  quoted = expand(message).replace("\"", "\"\"")
  "2027-01-05 09:0{minute}:00.031 UTC,{session},LOG,00000,\"{quoted}\"{fields}\n"
}

const users = `select * from "Users" where b = 2`
const slow_trigger = "Trigger for constraint fk: time=90950.000 calls=4"

const sample = record(
  0,
  "duration: 91000.000 ms  plan:\nQuery Text: update orders set a=1\n{update}\n{slow_trigger}",
)
  + record(1, "duration: 31.000 ms  plan:\nQuery Text: update orders set a=2\n{update}")
  + record(
    2,
    "duration: 5.000 ms  plan:\nQuery Text: {users}\nSeq Scan on \"Users\" | 10 10 4\n  Filter: (b = 2)",
  )

test "a CSV log's entries open with their triggers, SQL and details" {
  expect library_of(sample).skipped.is_empty()
  expect screen_of(sample, "").contains("3 plans in 2 shapes, 91,036.000 ms")
  expect selection_of(sample, "s") == "3 Trigger for constraint fk 90,950.000"

  queries = screen_of(sample, "v")
  expect queries.contains("2 1 update orders set a=?")
  expect queries.contains(`1 1 select * from "Users" where b = ?`)

  last = report.parse(sample).plans[2].plan.nodes[0]
  expect last.step.table_name() == "Users" and last.details == ["Filter: (b = 2)"]
}

test "an entry whose message never closes is listed" {
  library = library_of(sample.cut_text("(b = 2)\"").0 + "(b = 2)" + each("", "\n"))
  expect library.plan_count() == 2 and library.skipped.map(each => each.name) == ["plan:10"]
}

test "an entry in JSON is listed, and the next one opens with just what's its own" {
  json =
    "\{\n  \"Query Text\": \"select 1\",\n  \"Plan\": \{\n    \"Node Type\": \"Result\"\n  }\n}"
  text = "Query Text: select * from orders\nSeq Scan on orders | 10 10 4"
  log = record(0, "duration: 77.000 ms  plan:\n{json}")
    + record(1, "duration: 5.000 ms  plan:\n{text}")

  found = contents_of(log)
  expect found.plans.map(each => (each.plan.total_time(), each.origin))
    == [(5000, Origin { sql: "select * from orders", logged_at: "2027-01-05 09:01:00" })]
  expect found.skipped.size == 1
  expect screen_of(log, "x").contains("plan:1: this plan can't be read, so it's left out")
  expect screen_of(log, "v\r").lines()[0].ends_with("plan 1 of 1 in shape 1 for this query")
}

const sql_pieces = [
  "",
  ` "a""b",`,
  "\n\"c\", '\",'",
  "\n\n|d|",
  "\nLOG:  e",
  "\nQuery Parameters: $1 = '\"'",
]

fn draw_message(edit rng: Rng, number: Int) -> Text {
  entry = saved.draw_entry(edit rng, :auto_explain)
  plan = (entry.lines + entry.after)
    .filter(line => not line.is_empty())
    .map(line => line[1..])
    .join("\n")
  "duration: {number}.000 ms  plan:\nQuery Text: select {number}{pick(edit rng, sql_pieces)}\n{plan}"
}

fn contents(found: report.Report) -> List<(Plan, Origin)> {
  found.plans.map(each => (each.plan, each.origin))
}

test "any entry reads the same from a CSV log as from an ordinary one" (seed: Int) {
  var rng = random.new(seed), csv = "", plain = ""
  for number in 0..4 {
    message = if rng.chance(0.3) {
      "statement: select \"a\",\n  -> 'b'"
    } else {
      draw_message(edit rng, number)
    }

    plain.add(log_message(message, "09:0{number}:00") + "\n")
    if rng.chance(0.3) {
      csv.add(record(number, message, ",,,,,\"SQL statement \"\"select\n   a\"\"\",,,,\"psql\""))
      plain.add("CONTEXT:  SQL statement \"select\n\t   a\"\n")
    } else {
      csv.add(record(number, message))
    }
  }

  found = report.parse(csv.replace("\n", each("\n", "\r\n")))
  expect found.damaged_lines.is_empty() and found.unread_lines.is_empty()
  expect contents(found) == contents(report.parse(plain))
}

test "wherever a message is cut off, it's listed, and the plans around it are as they were" (
  seed: Int,
) {
  var rng = random.new(seed)
  (before, cut) = (record(0, draw_message(edit rng, 0)), record(1, draw_message(edit rng, 1), ""))
  message = draw_message(edit rng, 2)
  after: Text =
    each("", record(2, message), log_message(message) + "\n", expand("QUERY PLAN\n{update}"))
  others = contents(report.parse("{before}LOG:  checkpoint starting\n{after}"))
  for _ in 0..10 {
    start = cut.cut('\n').0.size
    found = report.parse("{before}{cut.first_bytes(start + rng.below(cut.size - start))}\n{after}")
    expect contents(found) == others and (found.damaged_lines + found.unread_lines).size == 1
  }
}
