// Runs the built program beside large files that hold few plans or none, and checks its memory.
import io
import random
import ./player { play }

const saved_plan: [u8] = embed "../examples/revenue-lisbon.txt"
const megabyte = 1_000_000

// Saves `filler` again and again, so that this script stays small itself.
fn save_large(path: Path, megabytes: Int, before: [u8], filler: [u8], after: [u8]) {
  io.save_with(path, durable: false, add => {
    add(before)
    for _ in 0..(megabytes * megabyte).ceil_div(filler.size) { add(filler) }
    add(after)
  })
}

fn expect_under(megabytes: Int, what: Str, exchanges: [(Str, Str)]) {
  peak = play(exchanges)
  if peak >= megabytes * megabyte { panic("{what} took {peak / megabyte} MB") }
}

fn check_exports() {
  var rng = random.new(1)
  rows = "1042,Lisbon,19.99\n".repeat(10_000)
  io.make_folders("plans")
  io.save("plans/plan.txt", saved_plan)
  save_large("plans/export.csv", 300, "", rows, "")
  save_large("plans/noise.bin", 300, "", rng.bytes(megabyte), "")
  expect_under(100, "a folder with two exports", [
    ("", "1 plan in 1 shape"),
    ("x", "export.csv: no plan found"),
    ("", "noise.bin: no plan found"),
    ("\r", "q quit"),
  ])

  io.append_lines("plans/export.csv", concat(["\n", saved_plan]))
  expect_under(100, "a plan at the end of an export", [("", "2 plans in 1 shape")])
  io.remove_tree("plans")
}

const step = "Result  (cost=0.00..1.00 rows=1 width=4)\n"

// What begins as a plan's SQL may never end.
fn check_endless_sql() {
  rows = "1042,Lisbon,19.99\n".repeat(10_000)
  io.make_folders("plans")
  save_large("plans/export", 300, "EXPLAIN select\n", rows, "\n{step}")
  expect_under(100, "an export after EXPLAIN", [("", "1 plan in 1 shape"), ("v", "(no SQL)")])

  starts = [
    "explain select 1;\n",
    "Query Text: select 1\n",
    "Query Text: a\nQuery Parameters: $1\n",
  ]
  for start in starts {
    for filler in [rows, "{" ".repeat(60)}\n".repeat(1000), "explain select 'a\n".repeat(1000)] {
      save_large("plans/export", 40, start, filler, step)
      expect_under(20, "what follows {start}", [("", "1 plan in 1 shape")])
    }
  }

  io.remove_tree("plans")
}

fn utf16(ascii: Str) -> List<u8> { ascii.bytes.flat_map(byte => [byte, 0]) }

// Each is twice as large as the memory that's allowed, so no large part of it can be kept. The
// reader meets it after a whole plan, after one with no footer, and after a damaged one.
fn check_fillers() {
  fillers: List<(Str, Text)> = [
    ("empty lines", "\r\n"),
    ("quoted rows", "\"it's\",\"a \"\"row\"\"\"\n"),
    ("a table", " id | name\n     7 | Lisbon\n"),
    ("a log", "LOG:  statement: select a\n\t  -> 'b' where (cost=5)\n"),
    ("stray triggers", "Trigger audit: time=1.000 calls=1\n"),
    ("JSON", "\{\n  \"Node Type\": \"Result\"\n}\n"),
    ("long lines", "x".repeat(megabyte) + "\n"),
  ]
  io.make_folders("plans")
  for (what, filler) in fillers {
    piece = filler.repeat(megabyte.ceil_div(filler.size))
    save_large("plans/whole", 40, saved_plan, piece, saved_plan)
    save_large("plans/bare", 40, step, piece, saved_plan)
    save_large("plans/damaged", 40, "{step}  ->  Seq Sc\n", piece, saved_plan)
    expect_under(20, what, [("", "5 plans in 2 shapes")])
  }

  rows = utf16("1042,Lisbon,19.99\r\n".repeat(10_000))
  save_large("plans/utf16", 40, [0xff, 0xfe], rows, utf16(step))
  expect_under(20, "UTF-16", [("", "6 plans in 2 shapes")])
  io.remove_tree("plans")
}

fn main() {
  check_fillers()
  check_exports()
  check_endless_sql()
}
