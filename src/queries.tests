import random
import ./drawn { ms, pick }
import ./driver { library_of }
import ./library { Library }
import ./shorthand { index_scan, query_run, seq_scan }

fn runs(title: Str, times: [Str]) -> Text {
  times.map(time => query_run(time, title, "select {time}")).join("")
}

fn flip_between(index_times: [Str], seq_times: [Str]) -> Flip? {
  [query] = library_of(runs(index_scan, index_times) + runs(seq_scan, seq_times)).queries else {
    panic("they're one query")
  }

  query.flip
}

test "a query flips if one shape's median is above zero and ten times another's" {
  expect flip_between(["2"], ["20"]) == Flip { highest: 20_000, lowest: 2000 }
  expect flip_between(["2"], ["19.999"]) is none
  expect flip_between(["2", "2", "900"], ["10"]) is none
  expect flip_between(["1", "900"], []) is none
  expect flip_between(["0"], ["0.001"]) == Flip { highest: 1, lowest: 0 }
  expect flip_between(["0"], ["0"]) is none
}

test "plans without SQL share a row, which never flips" {
  [query] = library_of("Result | 1 1 1\nAppend | 1 1 900").queries else panic("there's one row")
  expect query.pattern is none and query.parts.size == 2 and query.flip is none
}

// One plan of a drawn file. Query 0 stands for no SQL.
data Drawn { query: Int, table_name: Text, micros: Int?, hour: Int?, is_off: Bool, is_odd: Bool }

fn draw_plans(seed: Int) -> List<Drawn> {
  var rng = random.new(seed)
  count = 1 + rng.below(14)
  List.filled_by(count, _ => {
    micros: Int? = if rng.chance(0.2) { none } else { pick(edit rng, [0, 1, 9, 10, 10, 100]) }
    Drawn {
      query: rng.below(4),
      table_name: pick(edit rng, ["a", "b", "c"]),
      micros,
      hour: if micros is none or rng.chance(0.2) { none } else { 10 + rng.below(9) },
      is_off: micros is not none and rng.chance(0.1),
      is_odd: micros is not none and rng.chance(0.1),
    }
  })
}

// Its position is its constant.
fn Drawn.text(self, position: Int) -> Text {
  sql = "select q{@query} = {position}"
  step = "Seq Scan on {@table_name}"
  micros = @micros else {
    statement = if @query == 0 { "" } else { "explain {sql};" }
    return "{statement}\nQUERY PLAN\n{step}  (cost=0.00..1.00 rows=1 width=4)\n"
  }

  prefix = if @hour is some(hour) { "2027-01-05 {hour}:00:00 " } else { "" }
  figures = "1 {if @is_off { 50 } else { 1 }} {ms(if @is_odd { micros + 1 } else { micros })}"
  query_text = if @query == 0 { "" } else { "\tQuery Text: {sql}" }
  "{prefix}LOG:  duration: {ms(micros)} ms  plan:\n{query_text}\n\t{step} | {figures}\n"
}

fn drawn_library(plans: [Drawn]) -> Library {
  library_of(List.filled_by(plans.size, at => plans[at].text(at)).join(""))
}

// The rest of this file is a slow model of the rules for queries, on the plans' positions.
fn total(plans: [Drawn], group: [Int]) -> Int { group.sum(at => plans[at].micros else 0) }

fn ranked_groups(
  plans: [Drawn],
  all: [Int],
  are_together: fn(Drawn, Drawn) -> Bool,
) -> List<List<Int>> {
  var groups = List<List<Int>>()
  for at in all {
    groups.push_unique(all.filter(other => are_together(plans[at], plans[other])))
  }

  groups.sorted_by(group => (-total(plans, group), group[0]))
}

fn middle(plans: [Drawn], group: [Int]) -> Int? {
  times = group.filter_map(at => plans[at].micros)
  times.filter(time => 2 * times.count(other => other <= time) >= times.size).min()
}

fn expect_part(found: Library, part: Part, plans: [Drawn], group: [Int]) {
  expect part.members.map(member => Int(member.position))
    == group.sorted_by(at => (-(plans[at].micros else 0), at))
  expect found.shapes[part.shape].tables == [plans[group[0]].table_name]
  expect part.total_time == total(plans, group)
  expect part.median.map(time => Int(time)) == middle(plans, group)

  times = group.filter_map(at => plans[at].hour).sorted().map(hour => "2027-01-05 {hour}:00:00")
  expect part.logged?.0 == times.first() and part.logged?.1 == times.last()
}

test "each query has its own plans and figures, in order" (seed: Int) {
  plans = draw_plans(seed)
  found = drawn_library(plans)
  groups = ranked_groups(plans, List.filled_by(plans.size, at => at), (a, b) => a.query == b.query)
  expect found.queries.size == groups.size
  expect found.queries.sum(query => query.total_time) == found.total_time
  for at, group in groups {
    (query, number) = (found.queries[at], plans[group[0]].query)
    expect (query.pattern else "select q0 = ?") == "select q{number} = ?"
    expect query.total_time == total(plans, group) and query.plan_count == group.size
    expect query.has_bad_estimate == group.any(member => plans[member].is_off)
    expect query.adds_up != group.any(member => plans[member].is_odd)

    parts = ranked_groups(plans, group, (a, b) => a.table_name == b.table_name)
    expect query.parts.size == parts.size
    for rank, part in parts { expect_part(found, query.parts[rank], plans, part) }

    medians = parts.filter_map(part => middle(plans, part))
    expect (query.flip is not none)
      == (number != 0 and medians.any(high => high > 0 and medians.any(low => high >= 10 * low)))
    for name in ["a", "b", "c", "q1", ""] {
      expect found.queries_matching(name).has(at)
        == group.any(member => plans[member].table_name.contains(name))
    }
  }
}
