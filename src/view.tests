import ./driver { down, escape, example_library, render }
import ./driver { screen_after, screen_of, selection_after, selection_of }

const two_sources = """
  Hash Join | 1 100
    ->  Seq Scan on a | 5000 1
    ->  Hash | 1 100
          ->  Seq Scan on b | 1 100
  """

fn last_line(text: Str, keys: Str) -> Text {
  screen_of(text, keys).lines().last() else panic("there's a screen")
}

test "e jumps to where the bad estimate began, from either screen" {
  expect selection_after(each("e", "\re", "\r{down.repeat(6)}e")).contains("Seq Scan on orders")
}

test "e always goes to the deepest source, and n goes round the others" {
  expect selection_of(two_sources, each("e", "ee", "ene", "enn", "n")).contains("Seq Scan on b")
  expect selection_of(two_sources, "en").contains("Seq Scan on a")
  expect last_line(two_sources, "en").starts_with("Bad estimate 2 of 2")
}

test "e says why it has nowhere to go, until the next key" {
  expect last_line("Result | 1 1", "e").starts_with("No estimate in this plan went badly wrong.")
  expect last_line("Result | 1 1", "e{down}").contains("q quit")
  expect last_line("Result  (cost=0.00..0.01 rows=5 width=4)", "e").contains("doesn't have both")
  expect last_line("Unique | 1 11\n  ->  Result | 1 9", "e").contains("no one step is the source")
}

test "s jumps to the step with the most time of its own" {
  expect selection_after("s").contains("4,531.740")
  expect last_line("Result (actual rows=1 loops=1)", "s").contains("weren't timed")
}

test "the list follows the filter as it's typed, in any case, and keeps its ranks" {
  screen = screen_after("/CUSTOM")
  expect screen.contains("2 of 7 shapes") and not screen.contains("events")
  expect screen.contains("3 1,033.497 7% ▍ 1 ◆ customers, shipments")
}

test "keys that are shortcuts elsewhere are just letters in the filter" {
  expect screen_after("/esq").contains("Table: esq")
}

test "aliases, indexes and CTEs don't match the filter" {
  expect screen_after("/{each("late", "pkey", "orders o")}\r")
    .contains("No plan uses such a table.")
}

test "an empty list has nothing to open" {
  expect screen_after("/nothing\r\res{down}").contains("No plan uses such a table.")
}

test "Enter keeps the filter, and the list takes the keys again" {
  expect screen_after("/customers\r{down}\r").contains("CTE late: Seq Scan on shipments")
  expect screen_after("\r/events\r\r").contains("Parallel Seq Scan")
  expect selection_after("/nothing\r{escape}{down}").starts_with("2 ")
}

test "Escape clears the filter, and the selected shape stays selected" {
  keys = each("/shipments{escape}", "/shipments\r{escape}")
  expect screen_after(keys).contains("Shapes, by total time")
  expect selection_after(keys).starts_with("3 1,033.497")
}

test "the arrows move through the shapes while the filter is being typed" {
  expect screen_after("/cust\t{down}omers\r\r").contains("CTE late: Seq Scan on shipments")
}

test "? lists the keys, and closing it leaves the plan open" {
  expect screen_after("?").contains("Filter by table.")
  expect selection_after("e?{escape}{down}").starts_with("6 ")
}

test "skipped plans are counted, and x lists them" {
  damaged = "Result | 1 1\nSort | 1 1\n  ->  Seq"
  expect screen_of(damaged, "").contains("1 skipped (x)")
  expect screen_of(damaged, "x").contains("plan:3: not a whole PostgreSQL step")
  expect screen_after("x").contains("Nothing was skipped.")
}

test "no keys or clicks break the screen, at any size" (choices: List<u8>, columns: u8, rows: u8) {
  examples = example_library()
  var state = State.new(examples), session = ui.Session.new((Int(columns), Int(rows) / 4))
  _ = render(edit session, edit state, examples)
  for choice in choices.first_items(40) {
    events = session.active_events()
    session.send_event(events[choice % events.size])
    _ = render(edit session, edit state, examples)
    if state.app.step() is some(step) {
      expect state.app.plan(examples) is some(found) and step < found.plan.nodes.size
    }
  }
}
