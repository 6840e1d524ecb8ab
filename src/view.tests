import ./driver { down, frame_after, library_of, screen_after, selection_after, squeezed }

const two_sources = """
  Hash Join | 1 100
    ->  Seq Scan on a | 5000 1
    ->  Hash | 1 100
          ->  Seq Scan on b | 1 100
  """

fn selection_in(text: Str, keys: Str) -> Text {
  squeezed(ui.highlighted_text(frame_after(library_of(text), keys)))
}

fn last_line(text: Str, keys: Str) -> Text {
  frame_after(library_of(text), keys).text().lines().last() else panic("there's a screen")
}

test "e jumps to where the bad estimate began, from either screen" {
  expect selection_after(each("e", "\re", "\r{down.repeat(6)}e")).contains("Seq Scan on orders")
}

test "e always goes to the deepest source, and n goes round the others" {
  expect selection_in(two_sources, each("e", "ee", "ene", "enn", "n")).contains("Seq Scan on b")
  expect selection_in(two_sources, "en").contains("Seq Scan on a")
  expect last_line(two_sources, "en").starts_with("Bad estimate 2 of 2")
}

test "e says why it has nowhere to go, until the next key" {
  expect last_line("Result | 1 1", "e").starts_with("No estimate in this plan went badly wrong.")
  expect last_line("Result | 1 1", "e{down}").contains("q quit")
  expect last_line("Result  (cost=0.00..0.01 rows=5 width=4)", "e").contains("doesn't have both")
  expect last_line("Unique | 1 11\n  ->  Result | 1 9", "e").contains("no one step is the source")
}

test "s jumps to the step with the most time of its own" {
  expect selection_after("s").contains("4,531.740")
  expect last_line("Result (actual rows=1 loops=1)", "s").contains("weren't timed")
}
