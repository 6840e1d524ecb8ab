import ./drawn { Tree }
import ./shorthand { plan_of }

fn texts(text: Str, at: Size) -> List<Text> {
  lines(Analysis.new("plan", plan_of(text)), at).map(line => line.text)
}

const looped = """
  Nested Loop | 20 4000 900
    ->  Seq Scan on a x | 10 2000 100
          Filter: (n = 1)
    ->  Index Scan using i on b | 2 2 0.25 2000
  Execution Time: 950.000 ms
  """

test "a step's arithmetic is spelled out" {
  expect texts(looped, 2) == [
    "Index Scan using i on b",
    "0.250 ms × 2,000 loops = 500.000 ms, all its own",
    "expected 2 × 2,000 loops = 4,000, got 2 × 2,000 loops = 4,000",
  ]
}

test "a source says so, and a step that inherits names it" {
  expect texts(looped, 1)[3..]
    == ["200× more rows. The bad estimate began here.", "Filter: (n = 1)"]
  expect texts(looped, 0)[1..] == [
    "900.000 ms − 600.000 in steps under it = 300.000 its own",
    "950.000 ms, of which 50.000 was outside the steps",
    "expected 20, got 4,000",
    "200× more rows. Inherited from step 2, Seq Scan on a.",
  ]
}

test "an error with no source isn't pinned on a step" {
  text = "Hash Join | 250 10\n  ->  Seq Scan on a | 40 10 0\n  ->  Seq Scan on b | 60 10 0"
  expect texts(text, 0).last()
    == "25× fewer rows. Built up from smaller errors, the largest at step 3, Seq Scan on b."
}

test "a step that may have been stopped says so, and so does one that inherits from it" {
  text = "Limit | 900 20\n  ->  Index Scan using i on a | 9000 20"
  expect texts(text, 0).last()
    == "45× fewer rows. Inherited from step 2, Index Scan on a, which may have been stopped early."
  expect texts(text, 1).last() == "It may have been stopped early, so its estimate isn't judged."
}

test "a step that only passes rows on says so, and so does one that inherits from it" {
  text = """
    Sort | 9010 10
      ->  Append | 9010 10
            ->  Seq Scan on a | 9000 never
            ->  Seq Scan on b | 10 10
    """
  expect texts(text, 0).last()
    == "901× fewer rows. Inherited from step 2, Append, which only passes rows on."
  expect texts(text, 1).last()
    == "901× fewer rows. It only passes rows on, so it has no estimate of its own."
}

test "a count that can't be compared with its estimate says why" {
  expect texts("Seq Scan on a | 1 0.90 1 1000", 0).last()
    == "The planner never expects less than one row for each loop."
  expect texts("Update on a | 0 0", 0).last()
    == "This kind of step doesn't report all the rows that it handles."
}

test "a source whose inputs were off too says so" {
  text = "Hash Join | 3 16810\n  ->  Seq Scan on a | 3 123\n  ->  Seq Scan on b | 3 41"
  expect texts(text, 0).last()
    == "5,600× more rows. Its inputs were off too, but a bad estimate of its own began here."
}

test "timings that don't add up are given as they were reported" {
  expect texts("Sort | 1 1 5\n  ->  Result | 1 1 7\nExecution Time: 4.000 ms", 0)[1..4] == [
    "5.000 ms − 7.000 in steps under it = -2.000 its own",
    "These timings don't add up, and are shown as reported.",
    "4.000 ms, less than this step took. These timings don't add up, and are shown as reported.",
  ]
  expect texts("Sort | 1 1 5\n  ->  Result | 1 1 0.001 7000", 0)[2].contains("Rounding")
}

test "a step that's flagged says why, even if it never ran" {
  expect texts("Append | 1 1\n  ->  Sort | 5 never\n        ->  Result | 1 1 7", 1)[1..] == [
    "This step was never run, but 7.000 ms was spent in steps under it.",
    "These timings don't add up, and are shown as reported.",
  ]
}

test "parallel and shared time are explained" {
  parallel = "Gather | 1 1 110\n  ->  Parallel Seq Scan on a | 1 1 100 3"
  expect texts(parallel, 0)[2].contains("side by side") and texts(parallel, 1)[2].contains("sum")
  expect texts("CTE Scan on c | 1 1 9\n  CTE c\n    ->  Result | 1 1 7", 0)[1]
    == "9.000 ms − 7.000 in CTEs and subplans = 2.000 its own"
}

test "a Gather's own SubPlan didn't run in its workers" {
  text = """
    Gather | 9 9 130
      ->  Parallel Seq Scan on a | 3 3 100 3
      SubPlan 1
        ->  Result | 1 1 2 9
    """
  expect not texts(text, 2).any(line => line.contains("in parallel"))
}

// Each step is under the one before it, with this heading or as an input.
type Link = input | sub_plan | init_plan | cte

// A Gather, with these details, over a step for each link.
fn gather_over(links: [Link], details: [Text]) -> Text {
  var below = List<Tree>()
  for link in links.reversed() {
    heading = ["", "SubPlan 1", "InitPlan 2", "CTE c"][Int(link)]
    below = [Tree { line: "Result | 1 1", heading, children: below }]
  }

  Tree { line: "{each("Gather", "Gather Merge")} | 1 1", details, children: below }.text()
}

// The workers run a Gather's input, and the inputs and SubPlans of the steps that they run.
fn is_in_workers(links: [Link]) -> Bool {
  links.first() == :input and links.all(link => link is :input | :sub_plan)
}

test "just the steps that a Gather's workers run are said to have run in parallel" {
  links = [each(Link.all), each(Link.all), each(Link.all)]
  text = gather_over(links, [])
  for at in 0..=links.size {
    expect texts(text, at).any(line => line.contains("in parallel")) == is_in_workers(links[..at])
  }
}

test "those same steps say if workers weren't launched" {
  links = [each(Link.all), each(Link.all)]
  launched = each(0..=3)
  text = gather_over(links, ["Workers Planned: 2", "Workers Launched: {launched}"])
  for at in 0..=links.size {
    expect texts(text, at).any(line => line.contains("planned workers"))
      == (launched < 2 and is_in_workers(links[..at]))
  }
}

const short_of_workers = "\n  Workers Planned: 12\n  Workers Launched: 3\n  ->  "

test "workers that weren't launched are told of after the rows, even with TIMING OFF" {
  text = "Gather (actual rows=8 loops=1){short_of_workers}Result (actual rows=2 loops=4)"
  expect texts(text, 1)[2..] == [
    "got 2 × 4 loops = 8, and there's no estimate with COSTS OFF",
    "Only 3 of 12 planned workers were launched, so each process may have had more rows than expected.",
  ]
}

test "one worker that wasn't launched is told of in the singular" {
  text = "Gather | 1 1\n  Workers Planned: 1\n  Workers Launched: 0\n  ->  Result | 1 1"
  expect texts(text, 1).has(
    "The 1 planned worker wasn't launched, so each process may have had more rows than expected."
  )
}

test "nothing is said of workers unless both the Gather and the step ran" {
  text = each(
    "Gather | 1 1{short_of_workers}Result | 1 never",
    "Append | 1 1\n ->  Gather | 1 never{short_of_workers}Result | 1 1",
    "Gather | 1 1\n  Workers Planned: 2\n  ->  Result | 1 1",
  )
  for at in 0..plan_of(text).nodes.size {
    expect not texts(text, at).any(line => line.contains("planned workers"))
  }
}

test "each step goes by its own Gather's workers" {
  text = """
    Append | 2 2
      ->  Gather | 1 1
            Workers Planned: 2
            Workers Launched: 2
            InitPlan 1
              ->  Gather | 1 1
                    Workers Planned: 3
                    Workers Launched: 1
                    ->  Parallel Seq Scan on a | 1 1 1 2
            ->  Parallel Seq Scan on b | 1 1 1 3
      ->  Seq Scan on c | 1 1
    """
  told = List.filled_by(6, at => texts(text, at).any(line => line.contains("planned workers")))
  expect told == [false, false, false, true, false, false]
}

test "what a report leaves out is explained" {
  expect texts("Result | 1 1", 0)[2].contains("may have lost its last steps")
  expect texts("Result  (cost=0.00..0.01 rows=5 width=4)", 0)[1].contains("EXPLAIN ANALYZE")
  expect texts("Append | 1 1\n  ->  Result | 5 never", 1)[1..] == ["This step was never run."]
  expect texts("Result (actual rows=3 loops=1)\nExecution Time: 1.000 ms", 0)[1..]
    == ["This plan was run with TIMING OFF.", "got 3, and there's no estimate with COSTS OFF"]
}

test "a log's plan may have lost its last steps, unless the log goes on" {
  logged = "LOG:  duration: 7.000 ms  plan:\n\tResult | 1 1 5"
  expect texts(logged, 0)[2..4] == [
    "7.000 ms, of which 2.000 was outside the steps",
    "The log ends here, so the report may have lost its last steps.",
  ]
  expect not texts("{logged}\nLOG:  checkpoint starting", 0).any(text => text.contains("lost"))
}

const odd_titles = [
  "Seq Scan on a",
  "CTE Scan on c",
  "WorkTable Scan on c",
  "Recursive Union",
  "Gather",
  "Sort",
  "Limit",
  "Hash Join",
  "Merge Join",
  "Nested Loop",
  "Nested Loop Anti Join",
  "Hash Right Anti Join",
  "BitmapOr",
]

const odd_headings = ["", "", "", "CTE c", "InitPlan 1 (returns $0)", "SubPlan 1"]

data OddStep { title: u8, heading: u8, column: u8, expected: u16, actual: u16, time: u8, loops: u8 }

// No database would make these, but a file could hold them.
fn odd_analysis(steps: [OddStep]) -> Analysis {
  var text = "CTE Scan on c | 1 1000\n"
  for odd in steps {
    margin = " ".repeat(2 + 4 * Int(odd.column % 4))
    text.add("{margin}{odd_headings[odd.heading % odd_headings.size]}\n")
    text.add("{margin}  ->  {odd_titles[odd.title % odd_titles.size]}")
    text.add(" | {odd.expected} {odd.actual} {odd.time} {odd.loops % 4}\n")
    text.add("{margin}        Filter: (x = $0)\n")
  }

  Analysis.new("odd", plan_of(text))
}

test "every step of any tree can be explained, and only sources are blamed" (steps: List<OddStep>) {
  found = odd_analysis(steps)
  expect found.plan.nodes.size == steps.size + 1
  for at, estimate in found.estimates {
    said = lines(found, at)
    expect said.any(line => line.text.contains("began here")) == found.sources.has(at)
    if estimate.verdict is :source { expect found.plan.nodes[at].step.has_run() }
  }
}

test "the panel says that timings don't add up at just the steps that are flagged" (
  steps: List<OddStep>,
) {
  found = odd_analysis(steps)
  for at, times in found.timings {
    expect lines(found, at).any(line => line.tone is :mismatch) == (not times.adds_up())
  }
}
