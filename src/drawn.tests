// What the tests that draw whole plans have in common.
import random { Rng }

// A step and those under it. `line` may be in shorthand.
pub data Tree {
  line: Text,
  heading: Text = "",  // Such as "SubPlan 1". An input has none.
  details: List<Text> = [],
  children: List<Tree> = [],
}

// A step that has this one as its only input.
pub fn Tree.under(self, line: Str) -> Tree { Tree { line, children: [self] } }

// Lays it out as PostgreSQL does.
pub fn Tree.text(self) -> Text {
  var text = @line + @details.map(detail => "\n  {detail}").join("")
  for child in @children {
    arrow = if child.heading.is_empty() { "\n  ->  " } else { "\n  {child.heading}\n    ->  " }
    margin = if child.heading.is_empty() { 6 } else { 8 }
    text.add(arrow + child.text().replace("\n", "\n{" ".repeat(margin)}"))
  }

  text
}

pub fn pick<T: Copy>(edit rng: Rng, items: [T]) -> T { items[rng.below(items.size)] }

// A time as a report prints it.
pub fn ms(micros: Int) -> Text { "{micros / 1000}.{(micros % 1000).zero_pad(3)}" }

test "a tree is laid out as a report is" {
  scan = Tree { line: "Seq Scan on a", details: ["Filter: (x = 1)"] }
  tree = Tree {
    line: "Sort",
    children: [Tree { ..scan, heading: "InitPlan 1" }, Tree { line: "Unique", children: [scan] }],
  }

  expect tree.text() == """
    Sort
      InitPlan 1
        ->  Seq Scan on a
              Filter: (x = 1)
      ->  Unique
            ->  Seq Scan on a
                  Filter: (x = 1)
    """
}
