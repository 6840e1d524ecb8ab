// Draws folders of plans whose shapes and tables are known, and checks the groups and the filter.
import random { Rng }
import ./drawn { Tree, ms, pick }
import ./driver { library_of }

// All that counts towards a shape. There's little to choose from, so that plans often agree.
data Form { heading: Text, title: Text, children: List<Form> }

// Each # is a name that doesn't count. Some titles differ in only one part.
const titles = [
  "Append",
  "Seq Scan on orders #",
  "Seq Scan on public.orders #",
  "Seq Scan on \"ΚΟΣΤΟΣ\" #",
  "Sample Scan on orders #",
  "Index Scan using sales on orders #",
  "Index Scan using orders_pkey on orders #",
  "Index Scan using sales on \"Städte\" #",
  "Bitmap Index Scan on sales",
  "CTE Scan on sales #",
  "Function Scan on sales #",
  "Subquery Scan on #",
  "Values Scan on #",
]

const headings = ["", "", "", "CTE #", "InitPlan #", "SubPlan #"]

fn draw_form(edit rng: Rng, levels: Int, heading: Str) -> Form {
  var form = Form { heading, title: pick(edit rng, titles), children: [] }
  for _ in 0..min(rng.below(3), 2 * levels) {
    below = pick(edit rng, headings)
    form.children.push(draw_form(edit rng, levels - 1, below))
  }

  form
}

// Changes one thing about it, or happens to change nothing.
fn Form.vary(edit self, edit rng: Rng) {
  if @children.is_empty() or rng.chance(0.25) {
    @title = pick(edit rng, titles)
    return
  }

  at = rng.below(@children.size)
  match rng.below(4) {
    0 => @children[at].heading = pick(edit rng, headings)
    1 => @children.reverse()
    2 if at > 0 => {
      // The steps stay in the same order, and only their nesting changes.
      moved = @children.remove(at)
      @children[at - 1].children.push(moved)
    }
    else => @children[at].vary(edit rng)
  }
}

// Fills in the aliases, conditions and numbers.
fn Form.tree(self, edit rng: Rng) -> Tree {
  name = pick(edit rng, ["sales", "o", "orders_1"])
  numbers = "{rng.below(99)} {rng.below(99)} {ms(rng.below(99))} {1 + rng.below(3)}"
  Tree {
    line: "{@title.replace("#", name)} | {numbers}",
    heading: @heading.replace("#", name),
    details: if rng.chance(0.5) { ["Filter: (sales = {rng.below(9)})"] } else { [] },
    children: @children.map(child => child.tree(edit rng)),
  }
}

data Saved { form: Form, time: Int }

// The plans are in one file, and each has a different time, by which it can be told.
fn draw_library(seed: Int) -> (List<Saved>, Library) {
  var rng = random.new(seed), plans = List<Saved>(), text = ""
  first = draw_form(edit rng, 2, "")
  for number in 0..12 {
    var form = if plans.is_empty() { first } else { pick(edit rng, plans).form }
    if rng.chance(0.6) { form.vary(edit rng) }

    time = 100 * rng.below(50) + number
    text.add("{form.tree(edit rng).text()}\nExecution Time: {ms(time)} ms\n")
    plans.push(Saved { form, time })
  }

  (plans, library_of(text))
}

// The times of the plans that the user finds under a shape.
fn times_in(found: Library, shape: Size) -> List<Int> {
  List.filled_by(found.shapes[shape].group.members.size, member => {
    Int(found.plan(shape, member).plan.total_time() else panic("it has an Execution Time"))
  })
}

test "plans are grouped if they differ only in aliases, conditions and numbers" (seed: Int) {
  (plans, found) = draw_library(seed)
  groups = List.filled_by(found.shapes.size, shape => times_in(found, shape))
  expect groups.sum(group => group.size) == plans.size
  for plan in plans {
    alike = plans.filter(other => other.form == plan.form).map(other => other.time)
    expect groups.has(alike.sorted().reversed())
  }

  expect groups.map(group => -group.sum()).is_sorted()
}

// A filter, and the part of a title that a shape has to have to be kept.
const filters = [
  ("", ""),
  ("  ", ""),
  ("orders", "orders #"),
  (" DER ", "orders #"),
  ("Public.", "public.orders"),
  ("STÄ", "Städte"),
  ("ΚΟΣ", "ΚΟΣΤΟΣ"),
  ("κοστος", "ΚΟΣΤΟΣ"),
  // These are in the plans too, but not in any table's name.
  ("sales", "no title"),
  ("orders_", "no title"),
  ("orders o", "no title"),
  ("scan", "no title"),
]

fn Form.has(self, part: Str) -> Bool {
  @title.contains(part) or @children.any(child => child.has(part))
}

test "the filter keeps the shapes that have a table with that in its name" (seed: Int) {
  (plans, found) = draw_library(seed)
  for (filter, part) in filters {
    kept = found.shapes_matching(filter)
    wanted = plans.filter(plan => plan.form.has(part)).map(plan => plan.time)
    expect kept.flat_map(shape => times_in(found, shape)).sorted() == wanted.sorted()
    expect kept.is_sorted()
  }
}
