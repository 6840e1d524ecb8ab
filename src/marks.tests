// Whole plans, as the user sees them: which steps are marked, and where `e` lands.
import ./driver { down, panel_of, screen_of, selection_of }
import ./shorthand { plan_of }

fn is_mark(word: Str) -> Bool { word == "◆" or word == "stopped" or word.ends_with("×") }

// Each step's "Off by" column.
fn marks(text: Str) -> List<Text> {
  List.filled_by(plan_of(text).nodes.size, at => {
    selection_of(text, "\r{down.repeat(at)}").words().filter(word => is_mark(word)).join(" ")
  })
}

// The number of the step that `e` selects.
fn landing(text: Str) -> Int? { selection_of(text, "e").cut(' ').0.to_int() }

test "an EXISTS that seldom matched was only stopped" {
  text = """
    Nested Loop Semi Join | 20 4000
      ->  Seq Scan on customers | 50 10000
      ->  Index Only Scan using i on orders | 20 {each("0", "0.40")} 1 10000
    """
  expect marks(text) == ["↑200×", "◆ ↑200×", "stopped"] and landing(text) == 2
}

test "a Limit that ran many times may have stopped its input, whatever its average" {
  text = """
    Nested Loop | 250 43000
      ->  Seq Scan on customers | 50 10000
      ->  Limit | 5 4 1 10000
            ->  Index Scan using i on orders | 200 4 1 10000
    """
  expect marks(text) == ["↑172×", "◆ ↑200×", "", "stopped"] and landing(text) == 2
  expect marks("Limit | 10 3\n  ->  Seq Scan on orders | 9000 3") == ["", "◆ ↓3,000×"]
}

test "an anti join is blamed if the side that it searches was only stopped" {
  text = """
    Nested Loop Anti Join | 1 6000
      ->  Seq Scan on customers | 10000 10000
      ->  Index Only Scan using i on orders | 20 0 1 10000
    """
  expect marks(text) == ["◆ ↑6,000×", "", "stopped"] and landing(text) == 1
}

test "a join with nothing to join inherits from the scan that found nothing" {
  text = """
    Nested Loop | 2400 0
      ->  Seq Scan on campaigns | 60 0
      ->  Index Scan using i on sends | 40 never
    """
  expect marks(text) == ["↓2,400×", "◆ ↓60×", ""] and landing(text) == 2
  expect panel_of(text, 1).contains("Inherited from step 2, Seq Scan on campaigns.")
}

test "a shortfall that began at a step that's less than ten times out has no source" {
  text = """
    Nested Loop | 400 0
      ->  Index Scan using i on campaigns | 1 0
      ->  Index Scan using j on sends | 400 never
    """
  expect marks(text) == ["↓400×", "", ""] and not selection_of(text, "").contains("◆")
  expect panel_of(text, 1).contains("step 2, Index Scan on campaigns, which came up empty.")
  expect screen_of(text, "e").contains("Step 1 is badly off, but no one step is the source.")
}

test "a nested loop's lookup is only empty if it expected ten rows or more" {
  loop_over = "\n  ->  Seq Scan on a | 1000 1000\n  ->  Index Scan using i on b |"
  expect marks("Nested Loop | 50000 0{loop_over} 50 0 1 1000") == ["↓50,000×", "", "◆ ↓50×"]
  expect marks("Nested Loop | 10000 0{loop_over} 10 0 1 1000") == ["↓10,000×", "", "◆ ↓10×"]
  expect marks("Nested Loop | 9000 0{loop_over} 9 0 1 1000") == ["◆ ↓9,000×", "", ""]
  expect marks("Nested Loop | 1000 0{loop_over} 1 0 1 1000") == ["◆ ↓1,000×", "", ""]
}

test "a step that never reports its rows isn't empty" {
  text = """
    Bitmap Heap Scan on a | 5000 20
      ->  BitmapAnd | 5000 0
            ->  Bitmap Index Scan on i | 50000 50000
            ->  Bitmap Index Scan on j | 50000 50000
    """
  expect marks(text) == ["◆ ↓250×", "", "", ""]
}

fn not_exists(sends: Str) -> Text {
  """
    Hash Anti Join | 99990 1000
      ->  Seq Scan on customers | 100000 100000
      ->  Hash | {sends}
            ->  Seq Scan on sends | {sends}
    """
}

test "an anti join inherits too few rows from too many on the side that it searches" {
  text = not_exists("10 99000")
  expect marks(text) == ["↓100×", "", "↑9,900×", "◆ ↑9,900×"] and landing(text) == 4
  expect panel_of(text, 1).contains("100× fewer rows. Inherited from step 4, Seq Scan on sends.")
  expect marks(not_exists("99000 99000")) == ["◆ ↓100×", "", "", ""]
}

test "an anti join inherits from a scan that it searches through a Sort or a Materialize" {
  sorted = """
    Merge Anti Join | 10 5000
      ->  Index Scan using i on customers | 5005 5005
      ->  Sort | 4995 5
            ->  Seq Scan on sends | 4995 5
    """
  expect marks(sorted) == ["↑500×", "", "stopped", "◆ ↓999×"]
  expect panel_of(sorted, 1).contains("Inherited from step 4, Seq Scan on sends.")

  stored = """
    Nested Loop Anti Join | 995 3
      ->  Seq Scan on customers | 1000 1000
      ->  Materialize | 5 40 1 1000
            ->  Seq Scan on sends | 5 5000
    """
  expect marks(stored) == ["↓332×", "", "", "◆ ↑1,000×"]
}

test "an anti join doesn't inherit from its searched side in the same direction" {
  // Nearly every customer has an order, and the planner thought that few had.
  matched = """
    Nested Loop Anti Join | 9000 10
      ->  Seq Scan on customers | 10000 10000
      ->  Index Only Scan using i on orders | 1000 1 1 10000
    """
  expect marks(matched) == ["◆ ↓900×", "", "stopped"] and landing(matched) == 1
  expect marks(not_exists("5000 10")) == ["◆ ↓100×", "", "↓500×", "◆ ↓500×"]
}

test "a lookup that stopped at each match isn't blamed because a few rows had none" {
  text = """
    Nested Loop | 10 495
      Join Filter: (orders.country_id = countries.id)
      ->  Seq Scan on orders | 10 500
      ->  Seq Scan on countries | 1000 15 1 500
    """
  expect marks(text)[1..] == ["◆ ↑50×", "stopped"] and landing(text) == 2
}

// The stores were to be paired with five promotions.
fn promotions(found: Int) -> Text {
  """
    Nested Loop | 5000 0
      ->  Seq Scan on stores | 1000 1000
      ->  Materialize | 5 {found} 0 1000
            ->  Seq Scan on promotions | 5 {found}
    """
}

test "a nested loop over an empty Materialize only inherits, however few rows that expected" {
  text = promotions(0)
  expect marks(text) == ["↓5,000×", "", "", ""] and not selection_of(text, "").contains("◆")
  expect panel_of(text, 1)
    .contains("Inherited from step 4, Seq Scan on promotions, which came up empty.")
  expect screen_of(text, "e").contains("Step 1 is badly off, but no one step is the source.")
}

test "a nested loop is blamed if its Materialize had rows, or its lookups found none" {
  memoized = """
    Nested Loop | 1000 0
      ->  Seq Scan on stores | 1000 1000
      ->  Memoize | 1 0 0 1000
            ->  Index Scan using i on promotions | 1 0 0 50
    """
  expect marks(promotions(5)) == ["◆ ↓5,000×", "", "", ""]
  expect marks(memoized) == ["◆ ↓1,000×", "", "", ""]
}

fn gathered(gather: Str, launched: Int, scan: Str) -> Text {
  """
    Gather | 40000 {gather}
      Workers Planned: 4
      Workers Launched: {launched}
      ->  Parallel Seq Scan on a | 10000 {scan}
    """
}

test "a step goes by its own figures if workers weren't launched, and its panel says so" {
  alone = gathered("120000", 0, "120000")
  expect marks(alone) == ["", "◆ ↑12×"] and not panel_of(alone, 1).contains("planned workers")
  expect screen_of(alone, "e")
    .contains("None of the 4 planned workers were launched, so each process")

  helped = gathered("120000", 1, "60000 1 2")
  expect marks(helped) == ["", ""]
  expect panel_of(helped, 2).contains("Only 1 of 4 planned workers were launched")
}

test "no panel speaks of workers if all were launched, or the Gather never ran" {
  text = each(gathered("120000", 4, "24000 1 5"), gathered("never", 0, "never"))
  expect not panel_of(text, each(1, 2)).contains("planned workers")
}

// There are 1,000 stores, just as expected.
fn by_region(join: Str, orders: Str) -> Text {
  """
    Merge Join | {join} 400
      ->  Index Scan using o_region on orders | {orders} 40
      ->  Index Scan using s_region on stores | 1000 2000000 200
    """
}

test "a scan that a merge join reread isn't blamed, and nor is the join" {
  text = each(by_region("800 2000000", "40 100000"), by_region("2000 2000000", "100 100000"))
  expect marks(text).map(mark => mark.contains("◆")) == [false, true, false] and landing(text) == 2
  expect panel_of(text, 3).contains("may have reread")
  expect panel_of(text, 1).contains("Inherited from step 2, Index Scan on orders.")
}

test "a merge join's inner side is blamed for more rows than rereading could explain" {
  expect marks(by_region("800 800", "40 40")) == ["", "", "◆ ↑2,000×"]
}

test "a semi join only rereads as many rows as its Join Filter removed" {
  text = """
    Merge Semi Join | 50 50 9
      Rows Removed by Join Filter: 817
      ->  Index Scan using a_k on a | 50 50 1
      ->  Index Scan using b_k on b | 10 900 2
    Execution Time: 10.000 ms
    """

  // So b could have had 900 − 817 + 817 ÷ 50 rows, which is just under ten times too many.
  expect marks(text) == ["", "", "↑90×"]
  expect panel_of(text, 3)
    .contains("90× more rows. The merge join may have reread them, so this step isn't blamed.")

  one_fewer = text.replace("817", "816")
  expect marks(one_fewer) == ["", "", "◆ ↑90×"] and landing(one_fewer) == 3
}

test "a join isn't blamed in place of a side that may have been reread" {
  text = by_region("1000 2000000", "100000 100000")
  expect marks(text) == ["↑2,000×", "", "↑2,000×"]
  expect panel_of(text, 1)
    .contains("step 3, Index Scan on stores, which may only have been reread.")
  expect screen_of(text, "e").contains("no one step is the source.")
}

test "a join that's exactly ten times further out than its inputs account for is a source" {
  rows = each(16_810, 16_809)
  text = """
    Hash Join | 3 {rows} 9
      ->  Seq Scan on a | 3 123
      ->  Hash | 3 41
            ->  Seq Scan on b | 3 41 0.5
    """
  expect marks(text).map(mark => mark.contains("◆")) == [rows == 16_810, true, false, true]
}
