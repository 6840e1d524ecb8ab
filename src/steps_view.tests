import ./driver {
  down, escape, left, right, screen_after, screen_of, selection_after, selection_of,
}

test "each step shows its own time and its rows, for all of its loops" {
  screen = screen_after("\r")
  expect screen.contains("revenue-lisbon.txt 5,784.142 ms plan 1 of 2 in shape 1")
  expect screen.contains("├ Seq Scan on orders 412.907 11 48,210 ◆ ↑4,380×")
  expect screen.contains("└ Nested Loop 101.241 44 192,840 ↑4,380×")
  expect screen.contains(" 4,531.740 192,840 192,840 │")
}

test "a wide screen adds the share, the total time and the loops" {
  wide = screen_of("Sort | 2 3 4\n  ->  Result | 2 3 0.5 6", "\r", (130, 24))
  expect wide.contains("2 └ Result 3.000 75% ██████ 3.000 6 12 18")
}

test "each column comes in at its own width, and not at one less" {
  (width, titles) = each(
    (59, "Off by"),
    (60, "Expected Actual Off by"),
    (99, "Expected Actual Off by"),
    (100, "Share Expected Actual Off by"),
    (109, "Share Expected Actual Off by"),
    (110, "Share Loops Expected Actual Off by"),
    (119, "Share Loops Expected Actual Off by"),
    (120, "Share Total ms Loops Expected Actual Off by"),
  )
  expect screen_of("Result | 1 1", "\r", (width, 24)).contains("│ # Step Own ms {titles} │")
}

test "right goes into the slowest input, and left comes back out" {
  expect selection_after("\r{right.repeat(9)}").starts_with("7 ")
  expect selection_after("\r{down.repeat(4)}{left}").starts_with("4 ")
  expect selection_after("\r{left}").starts_with("1 Sort")
}

test "the brackets show the same step in the shape's other plans" {
  expect selection_after("\r{down.repeat(4)}]]").contains("Seq Scan on orders 398.152")
  expect selection_after("\r{down.repeat(4)}][[").contains("Seq Scan on orders 412.907")
}

test "Escape goes back to the shape that was open" {
  expect selection_after("{down}\r{escape}").starts_with("2 2,211.722")
}

test "timings that don't add up are flagged on their step" {
  expect selection_after("{down.repeat(4)}\r").starts_with("1 Nested Loop -125.088 ! ")
}

test "a number that the report doesn't have isn't made up" {
  not_run = "Result  (cost=0.00..0.01 rows=5 width=4)"
  expect screen_of(not_run, "\r").contains("1 Result – 5 –")
  skipped = "Append | 1 1\n  ->  Result | 5 never"
  expect screen_of(skipped, "\r").contains("2 └ Result – 5 not run")
}

test "the selected step's name stays on the screen in a deep plan" {
  var text = ""
  for depth in 1..=60 { text.add("Sort | 1 1\n{" ".repeat(depth)}->  ") }
  selection = selection_of("{text}Seq Scan on far | 1 1", "\r{right.repeat(60)}")
  expect selection.contains("└ Seq Scan on far")
}

test "the selected step is explained below the tree" {
  expect screen_after("\r").contains("Inherited from step 5, Seq Scan on orders.")
  expect screen_after("\r{down.repeat(4)}").contains("Rows Removed by Filter: 1951790")
}

test "Tab reaches details that don't fit" {
  wordy = "Result | 1 1\n{"  Output: a\n".repeat(30)}  Filter: last"
  expect not screen_of(wordy, "\r").contains("Filter: last")
  expect screen_of(wordy, "\r\t{down.repeat(40)}").contains("Filter: last")
}
