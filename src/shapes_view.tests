import ./driver { down, screen_after, screen_of, selection_after }

test "shapes are ranked by total time, with their tables and flags" {
  screen = screen_after("")
  expect screen.contains("13 plans in 7 shapes")
  expect selection_after("").starts_with("1 8,475.217 59%")
  expect screen.contains("2 ◆ orders, customers, order_items · Sort")
  expect screen.contains("1 ! order_items, products · Nested Loop")
}

test "the selected shape's plans are listed, the slowest first" {
  expect screen_after("").contains("◆ revenue-lisbon.txt Index Scan on order_items")
  expect selection_after("{down.repeat(3)}\t", (120, 24))
    == "342.691 auto_explain.log:15 Index Scan Backward on orders select * from orders where customer_id = 127 ord…"
}

test "a list of plans shows how each one's SQL begins" {
  expect selection_after("{down.repeat(3)}\t")
    == "342.691 auto_explain.log:15 Index Scan Back… select * from orders whe…"

  screen = screen_of("EXPLAIN (analyze) select\n  7;\nResult | 1 1\nResult | 1 1", "")
  expect screen.contains("plan:3 Result select 7; │") and screen.contains("plan:4 Result – │")
}

test "a shape that was never timed has no time or share" {
  mixed = "Result | 1 1\nAppend  (cost=0.00..0.01 rows=5 width=4)"
  expect screen_of(mixed, "").contains("2 – 1 no table · Append")
}
