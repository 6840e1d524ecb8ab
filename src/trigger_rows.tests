// Triggers on the screen.
import ./driver { down, end_key, escape, left, right, screen_of, selection_of, up }
import ./shorthand { audit, foreign_key, logged, update }

const wide = (150, 24)

const with_both = "{update}\n{audit}\n{foreign_key}\nExecution Time: 100.500 ms"
const with_one = "{update}\n{foreign_key}\nExecution Time: 50.500 ms"
const with_none = "{update}\nExecution Time: 30.500 ms"

// The open plan's rows on a wide screen, without the shares' bars.
fn rows(text: Str, keys: Str = "\r") -> List<Text> {
  inside = screen_of(text, keys, wide).cut_text("Off by").1 else panic("a plan is open")
  framed = inside.lines()[1..].split_where(line => not line.starts_with("│")).first() else []
  framed
    .map(line => line.words().filter(word => not word.chars.all(is_drawing)).join(" "))
    .filter(line => not line.is_empty())
}

fn is_drawing(char: Char) -> Bool { char is '\u{2500}'..='\u{259f}' }

test "each trigger has a row below the steps, with its calls in place of loops" {
  expect rows(with_both) == [
    "1 Update on orders 10.000 10% 30.000 1 0 0",
    "2 Seq Scan on orders 20.000 20% 20.000 1 4 4",
    "3 Trigger audit_orders 50.000 50% 50.000 4",
    "4 Trigger for constraint orders_customer_fkey on orders 20.000 20% 20.000 4",
  ]
  expect selection_of(with_both, "s") == "3 Trigger audit_orders 50.000"
}

const slow_delete = """
  Delete on users  (cost=0.00..2890.00 rows=0 width=0) (actual time=48.100..48.101 rows=0 loops=1)
    ->  Seq Scan on users  (cost=0.00..2890.00 rows=900 width=6) (actual time=9.020..41.000 rows=1000 loops=1)
  Planning Time: 0.100 ms
  Trigger RI_ConstraintTrigger_a_16500 for constraint events_user_id_fkey: time=91000.250 calls=1000
  JIT:
    Functions: 3
  Execution Time: 91049.000 ms
  """

test "a trigger that took nearly all of the time is the slowest row" {
  name = "Trigger RI_ConstraintTrigger_a_16500 for constraint events_user_id_fkey"
  expect rows(slow_delete) == [
    "1 Delete on users 7.101 0% 48.101 1 0 0",
    "2 Seq Scan on users 41.000 0% 41.000 1 900 1,000",
    "3 {name} 91,000.250 100% 91,000.250 1,000",
  ]
  expect screen_of(slow_delete, "", wide)
    .contains("91,049.000 plan Trigger RI_ConstraintTrigger_a_16500")

  opened = screen_of(slow_delete, each("s", "\rs"), wide)
  expect opened.contains("plan 91,049.000 ms") and opened.contains("Name {name} │")
  expect opened.contains("91,000.250 ms in 1,000 calls, or 91.000 ms for each")
}

test "a tie for the slowest goes to the row that's higher up" {
  expect rows(with_one).map(row => row.cut('%').0.last_bytes(2).to_int()) == [20, 40, 40]
  expect selection_of(with_one, "s").starts_with("2 └ Seq Scan")
  expect selection_of("{update}\n{foreign_key}\n{audit}\n{audit}", "s").starts_with("4 ")
}

test "the arrows reach a trigger, and its panel gives the average for one call" {
  keys = "\r{down}{down}{each("", left, right, "{down}{up}")}"
  expect selection_of(with_both, keys) == "3 Trigger audit_orders 50.000"
  expect screen_of(with_both, keys).contains("Time 50.000 ms in 4 calls, or 12.500 ms for each")
}

test "a trigger is no bad estimate, and the filter doesn't look at it" {
  expect screen_of(with_both, "\r{end_key}{each("e", "n")}")
    .contains("No estimate in this plan went")
  expect screen_of(with_both, "/{each("audit", "customer")}").contains("No plan uses such a table.")
}

test "e and n leave a trigger for a step" {
  text = "Update on orders | 0 0 30\n  ->  Seq Scan on orders | 4 400 20\n{audit}"
  expect selection_of(text, "\r{end_key}{each("e", "n")}").starts_with("2 └ Seq Scan")
}

test "the brackets go to the trigger of that name, or else to the first step" {
  folder = "{with_none}\n{with_both}\n{with_one}"
  expect screen_of(folder, "").contains("3 plans in 1 shape, 181.500 ms")

  keys = "{each("", "v")}\r{end_key}]"
  expect selection_of(folder, keys).starts_with("3 Trigger for constraint orders_customer_f…")
  expect selection_of(folder, "{keys}[").starts_with("4 Trigger for constraint orders_customer_f…")
  expect selection_of(folder, "{keys}]").starts_with("1 Update")
  expect selection_of(folder, "\r{down}{down}]").starts_with("1 Update")
  expect rows(folder, "{keys}]") == [
    "1 Update on orders 10.000 33% 30.000 1 0 0",
    "2 Seq Scan on orders 20.000 67% 20.000 1 4 4",
  ]
}

test "of two triggers with one name they go to the first, unless there's no other plan" {
  twice = "{update}\n{audit}\n{audit}\nExecution Time: 131.000 ms\n"
  expect selection_of(twice.repeat(2), "\r{end_key}]").starts_with("3 ")
  expect selection_of(twice.repeat(2), "\r{end_key}[").starts_with("4 ")
}

test "a logged plan has its triggers, and none from the next entry's SQL" {
  entries = [
    ("100.500", "Query Text: update orders set a = 1\n{update}\n{audit}\n{foreign_key}"),
    ("30.500", "Query Text: update orders set a = 'a\nTrigger x: time=5.000 calls=1\nb'\n{update}"),
  ]
  log = entries.map(((ms, body)) => logged(ms, body)).join("\n")
  expect rows(log) == rows(with_both) and rows(log, "\r]") == rows(with_none)
  expect screen_of(log, "\r]t").contains("Trigger x: time=5.000 calls=1")
}

const untimed = """
  Update on orders  (cost=0.00..90.00 rows=0 width=0) (actual rows=0 loops=1)
    ->  Seq Scan on orders  (cost=0.00..90.00 rows=4 width=6) (actual rows=4 loops=1)
  """

test "with TIMING OFF a trigger has its calls, and a dash for its time" {
  text = "{untimed}\nTrigger audit_orders: calls=4"
  expect rows(text)[2] == "3 Trigger audit_orders – – 4"
  expect screen_of(text, "\r{end_key}").contains("4 calls, with TIMING OFF")
  expect screen_of(text, "s").contains("This plan's steps weren't timed.")
}

test "untimed steps get no shares from a trigger that has a time" {
  expect rows("{untimed}\n{audit}").all(row => not row.contains("%"))
}

test "a skipped plan's triggers are skipped with it" {
  text = "Sort | 1 1\n{audit}\nExecution Time: 51.500 ms\n{update}"
  expect screen_of(text, "x").contains("plan:1: this step lacks an input")
  expect rows(text, "x{escape}\r") == rows(with_none)
}

test "End reaches the last of many triggers, and its panel has its whole name" {
  var names = List.filled_by(30, at => "orders_fkey_{at}")
  names[29] = "long_".repeat(12) + "end"
  lines = names.map(name => "Trigger for constraint {name}: time=1.000 calls=4\n").join("")
  text = "{update}\n{lines}Execution Time: 60.500 ms"
  expect selection_of(text, "\r{end_key}").starts_with("32 Trigger for constraint long_")
  expect screen_of(text, "\r{end_key}").contains("Name Trigger for constraint │\n│ {names[29]} │")
}

test "if several steps could have fired a trigger, its time is in both, and the panels say so" {
  text = """
    Insert on archive | 0 0 30
      CTE moved
        ->  Delete on orders | 4 4 19
      ->  CTE Scan on moved | 4 4 20
    Trigger set_updated_at: time=18.000 calls=4
    Execution Time: 30.500 ms
    """
  expect rows(text) == [
    "1 Insert on archive 10.000 21% 30.000 1 0 0",
    "2 CTE moved: Delete on orders 19.000 40% 19.000 1 4 4",
    "3 CTE Scan on moved 1.000 2% 20.000 1 4 4",
    "4 Trigger set_updated_at 18.000 38% 18.000 4",
  ]

  keys = each("\r", "\r{down}", "\r{end_key}")
  expect screen_of(text, keys).contains("At least 17.500 ms is counted in both")
  expect not screen_of(with_both.replace("100.500", "100.000"), keys).contains("counted in both")
  expect not selection_of(text, "").contains("!")

  too_little = each(("18.000", "29.501"), ("set_updated_at", "for constraint fk"))
  expect selection_of(text.replace(too_little.0, too_little.1), "").contains("!")
}

test "if several steps change tables, what's counted twice goes by the first step's time alone" {
  steps = "Update on a | 0 0 30\n  CTE unread\n    ->  Delete on b | 0 0 10"
  expect screen_of("{steps}\n{audit}\nExecution Time: 75.000 ms", "s")
    .contains("At least 5.000 ms is counted in both")
}

test "triggers that took longer than the query are flagged, and shown as reported" {
  text = with_both.replace("100.500", "69.999")
  expect selection_of(text, "").contains(" ! orders")
  expect selection_of(text, "s") == "3 Trigger audit_orders 50.000 !"
  expect screen_of(text, "s").contains("The triggers took 70.000 ms, more than the whole query.")

  just_fit = "Update on orders | 0 0 30\n{audit}\n{foreign_key}\nExecution Time: 70.000 ms"
  expect not selection_of(just_fit, each("", "s")).contains("!")
}

const with_before = """
  Update on orders | 0 0 900
    ->  Seq Scan on orders | 400 400 60
  Planning Time: 0.100 ms
  Trigger for constraint orders_customer_fkey: time=100.000 calls=400
  Trigger set_search_vector: time=800.000 calls=400
  Execution Time: 1000.400 ms
  """

test "the time that a BEFORE trigger spent inside a step comes off that step" {
  expect rows(with_before) == [
    "1 Update on orders 40.400 4% 900.000 1 0 0",
    "2 Seq Scan on orders 60.000 6% 60.000 1 400 400",
    "3 Trigger for constraint orders_customer_fkey 100.000 10% 100.000 400",
    "4 Trigger set_search_vector 800.000 80% 800.000 400",
  ]
  expect selection_of(with_before, "s") == "4 Trigger set_search_vector 800.000"
  expect not selection_of(with_before, "").contains("!")
  expect screen_of(with_before, "\r", wide)
    .contains("900.000 ms − 60.000 in steps under it − 799.600 in triggers = 40.400 its own")
  expect not screen_of(with_before, each("\r", "s")).contains("counted in both")
}

test "an excess that the other triggers or the step can't cover is flagged, and left as it is" {
  (text, own) = each(
    (with_before.replace("set_search_vector", "for constraint fk2"), "840.000"),
    (with_before.replace("set_search_vector", "RI_a_1 for constraint fk2"), "840.000"),
    (with_before.replace("400 400 60", "400 400 100.401"), "799.599"),
    (with_before.replace("Update on", "LockRows on"), "840.000"),
  )
  expect selection_of(text, "").contains(" ! orders") and rows(text)[0].contains("orders {own} ")
  expect selection_of(text, "\r{end_key}").ends_with("800.000 !")
  expect screen_of(text, "\r{end_key}", wide).contains("took 799.600 ms more than the whole query")
}

test "a trigger's time also comes off a CTE that ran after the other steps" {
  text = "Result | 1 1 1\n  CTE d\n    ->  Delete on a | 0 0 90\n{audit}\nExecution Time: 92.000 ms"
  expect rows(text)[1].starts_with("2 CTE d: Delete on a 41.000 45%")
}
