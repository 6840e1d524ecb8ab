// Runs the built program on one plan, and then on a great many.
import io
import ./player { play }

const saved_plan: [u8] = embed "../examples/revenue-lisbon.txt"
const saved_log: [u8] = embed "../examples/auto_explain.log"

fn measured(actual_rows: Int) -> Text {
  "  (cost=0.00..1.00 rows=1 width=4) (actual time=0.000..1.000 rows={actual_rows} loops=1)\n"
}

// A scan of 50,000 partitions, of which the last was underestimated.
fn wide_plan() -> Text {
  var text = "Append{measured(1)}"
  for part in 1..50_000 { text.add("  ->  Seq Scan on part_{part}{measured(1)}") }
  text + "  ->  Seq Scan on last_part{measured(50)}"
}

fn deep_plan() -> Text {
  var text = ""
  for depth in 1..=3000 { text.add("Unique{measured(50)}{" ".repeat(depth)}->  ") }
  text + "Seq Scan on bottom{measured(50)}"
}

// A log of 50 queries, of which the last flips.
fn check_busy_log() {
  var log = ""
  for number in 0..100_000 {
    (query, is_late) = (number % 50, number >= 50_000)
    (ms, step) = if query == 49 and is_late { (400, "Seq Scan") } else { (2, "Sample Scan") }
    log.add("2027-01-05 {if is_late { 12 } else { 11 }}:00:00.031 UTC [7] LOG:  ")
    log.add("duration: {ms}.000 ms  plan:\n\tQuery Text: select total_{query} from orders ")
    log.add("where customer_id = {number} limit 20\n\t{step} on orders{measured(1)}")
  }

  io.make_folders("plans")
  io.save("plans/busy.log", log)
  _ = play([
    ("", "100,000 plans in 2 shapes"),
    ("v", "its highest median is 200× its lowest"),
    ("\r]", "plan 2 of 1000 in shape 1"),
    ("t", "where customer_id = 50099 limit 20"),
    ("\r/orders\r", "50 of 50 queries"),
  ])
  io.remove_tree("plans")
}

// Two plans of 50,000 triggers, as with a foreign key to each of many partitions.
fn check_many_triggers() {
  var text = "Delete on users{measured(1)}  ->  Seq Scan on users{measured(1)}"
  for part in 1..50_000 {
    text.add("Trigger for constraint part_{part}: time=1.000 calls=1\n")
  }

  text.add("Trigger last_one: time=12.000 calls=4\n")

  io.make_folders("plans")
  io.save("plans/a.txt", "{text}Execution Time: 60000.000 ms")
  io.save("plans/b.txt", "{text.replace("12.000", "8.000")}Execution Time: 55000.000 ms")
  _ = play([("", "Trigger last_one"), ("s", "3.000 ms for each"), ("]", "2.000 ms for each")])
  io.remove_tree("plans")
}

// A CSV log of 100,000 entries, and one more that's cut off.
fn check_csv_log() {
  start = `2027-01-05 09:00:00.031 UTC,"app",41,LOG,00000,"duration: 9.000 ms  plan:`
  entry = "{start}\nQuery Text: delete from \"\"T\"\"\nDelete on \"\"T\"\"{measured(1)}"
  record = "{entry}Trigger audit: time=7.000 calls=1\",,,\"psql\"\n"
  io.make_folders("plans")
  io.save("plans/log.csv", record.repeat(100_000) + entry)
  _ = play([
    ("", "100,000 plans in 1 shape"),
    ("s", "7.000 ms in 1 call"),
    ("x", "log.csv:400001"),
    ("\r", "q quit"),
  ])
  io.remove_tree("plans")
}

// A session of 100,000 pasted statements, and an Append that chose one of 50,000 partitions.
fn check_pruned_partitions() {
  cost = "  (cost=0.00..1.00 rows=1 width=4)"
  var text = "explain select 'it''s';\n".repeat(100_000)
  text.add("Append{cost} (actual time=1.000..3.500 rows=1 loops=1)\n")
  text.add("  InitPlan 1 (returns $0)\n    ->  Result{measured(1)}")
  scan = "  ->  Seq Scan on part{cost} (never executed)\n        Filter: (day = $0)\n"
  text.add(scan.repeat(49_999))
  text.add(scan.replace("never executed", "actual time=0.000..2.000 rows=1 loops=1"))
  io.make_folders("plans")
  io.save("plans/session.txt", text)
  _ = play([("v", "(no SQL)"), ("s", "2.000 ms, all its own")])
  io.remove_tree("plans")
}

fn main() {
  check_csv_log()
  check_pruned_partitions()
  check_busy_log()
  check_many_triggers()
  io.make_folders("plans")
  io.save("plans/revenue.txt", saved_plan)
  _ = play([("", "1 plan in 1 shape"), ("e", "The bad estimate began here.")])

  for number in 1..2000 { io.save("plans/{number}.txt", saved_plan, durable: false) }
  io.save("plans/server.log", saved_log.utf8_lossy().repeat(10_000))
  io.save("plans/wide.txt", wide_plan())
  io.save("plans/deep.txt", deep_plan())
  _ = play([
    ("", "32,002 plans in 4 shapes"),
    ("/last_part\re", "Step 50001"),
    ("/\x15bottom\r\r", "Inherited from step 3001"),
  ])
}
