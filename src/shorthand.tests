// Lets a test write a step as `Seq Scan on a | 10 7 2.5 3`, which gives its expected rows, actual
// rows, milliseconds and loops. The last two may be left out, and are then 1. The first row comes
// at once, unless the time is written as `0.5..2.5`.
import ./estimates { Estimate, Verdict }
import ./folder { Contents }
import ./plan { Plan }
import ./report
import ./sharing

pub fn expand(text: Str) -> Text { text.lines().map(expand_line).join("\n") }

pub fn plan_of(text: Str) -> Plan {
  [found] = report.parse(expand(text)).plans else panic("the test has one valid plan")
  found.plan
}

// What a folder holds if this is its one file, which is named "plan". It isn't in shorthand.
pub fn contents_of(saved: Str) -> Contents {
  var contents = Contents {}
  contents.add_file("plan", report.parse(saved))
  contents
}

pub fn estimates_of(text: Str) -> List<Estimate> {
  plan = plan_of(text)
  estimates.of(plan, sharing.users(plan))
}

pub fn verdicts(text: Str) -> List<Verdict> { estimates_of(text).map(estimate => estimate.verdict) }

fn expand_line(line: Str) -> Text {
  (title, some(rest)) = line.cut_text(" | ") else return line
  numbers = rest.words().list()
  estimated = "{title}  (cost=0.00..1.00 rows={numbers[0]} width=4)"
  if numbers[1] == "never" { return "{estimated} (never executed)" }

  time = numbers.get(2) else "1"
  times: Text = if time.contains("..") { time } else { "0.000..{time}" }
  "{estimated} (actual time={times} rows={numbers[1]} loops={numbers.get(3) else "1"})"
}

pub type ByteOrder = little_endian | big_endian

// The text as Windows PowerShell saves it, with a byte order mark.
pub fn utf16(text: Str, order: ByteOrder) -> List<u8> {
  var units: List<u16> = [0xfeff], bytes = List<u8>()
  units.extend_utf16(text)
  for unit in units {
    if order is :big_endian { bytes.put_be16(unit) } else { bytes.put_le16(unit) }
  }

  bytes
}

// A message as an ordinary log has it, with a tab before each of its later lines.
pub fn log_message(message: Str, time_of_day: Str = "09:00:00") -> Text {
  "2027-01-05 {time_of_day}.031 UTC [7] LOG:  {message.replace("\n", "\n\t")}"
}

// An entry of auto_explain's, with `body` below its duration line.
pub fn logged(ms: Str, body: Str, time_of_day: Str = "09:00:00") -> Text {
  log_message("duration: {ms} ms  plan:\n{body}", time_of_day)
}

// The first steps that tests of queries use.
pub const index_scan = "Index Scan using orders_customer_idx on orders"
pub const seq_scan = "Seq Scan on orders"

// The lines of an entry with one step, whose estimate is right and whose timings add up.
pub fn query_run(ms: Str, title: Str, sql: Str, time_of_day: Str = "09:00:00") -> Text {
  logged(ms, "Query Text: {sql}\n{title} | 1 1 {ms}", time_of_day) + "\n"
}

// The plan and the lines that tests of triggers use.
pub const update = "Update on orders | 0 0 30\n  ->  Seq Scan on orders | 4 4 20"
pub const audit = "Trigger audit_orders: time=50.000 calls=4"
pub const foreign_key = "Trigger for constraint orders_customer_fkey on orders: time=20.000 calls=4"
