# Notes

## Open questions about the spec
None.

## Rules that must always hold
The owner has accepted the limits on these that README.md lists.
1. A step that ran many times shows its rows and its time multiplied by its loop count.
2. A step's own time leaves out the steps that ran inside it, and no time is counted twice or lost.
3. Timings that don't add up are flagged and shown as reported. They're never adjusted to fit.
4. A step that only inherits a bad estimate is never named as its source.
5. A step that may have been stopped early is never blamed for too few rows.
6. The jump key lands on the deepest step where a bad estimate began.
7. Every plan is under exactly one shape and one row of the queries. Both lists add up to the same time,
   and have the costliest first.
8. No plan is left out silently, and no whole plan is skipped.
9. A plan whose steps show that one is missing is never shown.
10. A plan is never shown with another plan's SQL, parameters, duration, time logged or triggers.
11. The user's files are never changed.

## Other rules
Files
- Subfolders are read, and hidden names are ignored. A link that leaves the folder is listed as skipped, and
  so is a file that holds no text plan. With no plans at all, the program says why and exits with 1.
- A file is only read as UTF-16 if it begins with a byte order mark, in either order.
- A file that's rewritten as it's read is read again, and is listed if that happens three times.
- Memory doesn't grow with the parts of a file that hold no plan, beyond its longest line and a few
  MB of what may be the next plan's SQL. Until a plan's footer, the lines that are indented under it,
  or follow a string that's never closed, are its details, and are kept.
- Plans saved without ANALYZE, TIMING or COSTS open, with a dash for each missing figure.
- A plan with a damaged step is skipped whole. One that was cut off between two lines may look
  whole, so its first step says so if it has no time for the query, or is the last thing in a log.
- A Nested Loop, Hash Join or Merge Join of any kind needs two inputs. A Hash, Sort, Incremental Sort,
  Materialize, Memoize, Limit, Gather or Gather Merge needs one, and Parallel forms count too. A SubPlan, an
  InitPlan or a CTE isn't an input, and a step that never ran is one. A plan is listed at the first step
  that has too few, even if it was trimmed by hand.
- A step that lost both its arrow and its indentation starts a new plan. A first step that lost all of
  its figures is only noticed by a header, an Execution Time or later steps that can't be another plan's.
- A QUERY PLAN header, a logged duration or an Execution Time with no plan that can be read is listed,
  even if the rest of its file is read. So are steps that have no figures at all.
- If a piece of a broken line could belong to either of two plans, both may be skipped, and each is
  listed. One plan can be listed at several lines.

Logs
- An entry's SQL runs from "Query Text:" to the first step, without the log's own indentation. From a line
  that begins "Query Parameters:", the rest is its parameters. Inside a string, that line has to go on
  with `$`, and "Query Text:" is just text. An entry whose Query Text begins with `"` is taken for YAML.
- A time logged is the first `YYYY-MM-DD HH:MM:SS` on auto_explain's duration line.
- An entry's duration, SQL, parameters and time only go to a plan whose first step is indented as far as
  its "Query Text:", or, if it has none, is indented and follows its duration line. Another log message, a
  second "Query Text:", a QUERY PLAN header or a damaged step before that ends the entry, and it's listed.
- A CSV log's entry begins at a line that ends `,"duration: … ms  plan:`, and its message closes at a quote
  that isn't doubled and has a comma after it. It never closes if the file ends first, or any other lone quote,
  a QUERY PLAN header or another entry comes. Then it's listed, and so is any other plan that began inside it.

SQL
- Outside a log, a plan's SQL is a statement that begins a line with EXPLAIN, in any case, after any prompt
  or indentation. It ends at its first semicolon outside strings and comments. Only blank lines and one
  header from psql may come between that and the plan, so not even a comment.
- A statement with no semicolon is given up at a prompt for a new one, or at the next unindented
  EXPLAIN outside its strings and comments.
- If an earlier EXPLAIN was finished, and no plan, `ERROR:` line or fresh prompt has come since, the plan has
  no SQL. That one may also follow a semicolon or a comment on its line, or end in `\g`. One over 1 MB
  counts as finished.
- psql's prompts are dropped. One that ends in `>` could be SQL, as in `doc-> 'a'`, so it has to come
  before EXPLAIN, or have the same name as the one that did.
- Blank SQL counts as none, and a plan with no SQL has no parameters. Once parameters have passed 1 MB,
  their later lines aren't kept, and `t` says so.
- `t` draws a control character as `?`. A list of plans leaves a leading EXPLAIN and its options out.

Triggers
- A trigger is a line after the steps that begins "Trigger " and ends `: time=… calls=…`, or `: calls=…`
  with TIMING OFF. Its name is all that comes before the last ": ". It has to be outside any string, as far
  in as the first step, and not under a step. A plan that wasn't run has none.
- PostgreSQL's own lines, which may come above a trigger, are blank lines, Settings, Query Identifier,
  Planning, JIT and other triggers. Other text straight after a detail may be the rest of it, wrapped,
  so the triggers still count if a step or the Planning Time comes next. If a step comes after a trigger,
  or the end of a string (`'::`) does, it can't be told whose they are, and the plan has none.
- Triggers are in the report's order. They have no rows or estimates, and ← and → do nothing there. The
  average for one call is rounded to 0.001 ms.
- The triggers' excess comes off a step that ran. If that step is a CTE that's never read, its time isn't
  outside the steps. If several steps change tables, the excess goes by the first step's time alone, and is
  only flagged if it's unexplained.
- An excess is unexplained if it's more than the own time of the steps that change tables, or than the time of
  the triggers without " for constraint " in their names. Nothing then comes off, each trigger has `!`, and
  its panel and those steps' give the excess.

Queries
- Constants are numbers, strings (also `E'…'` and dollar-quoted) and parameters such as `$1`. A list's length
  is only ignored in `IN (…)` or `ARRAY[…]`. A quoted name that's never closed runs to the end of its SQL.
- Queries that tie, and a query's shapes that tie, go by the file and line of their first plans.
- A query's row has the SQL of its first plan, without comments or EXPLAIN, and with `?` for each constant.
- A median leaves out plans with no time. For a flip, the panel gives the highest over the lowest, unless
  that's zero, with a decimal place under 100.
- The panel gives a query's date once if all its times were logged on one day, and otherwise with each.

Shapes and lists
- A shape's tables and indexes count as printed, so `orders` and `public.orders` differ. The name of a CTE
  or a function that's scanned counts too.
- A plan's time is its Execution Time, or else auto_explain's duration, or else its first step's time.
- The two lists share one filter. It matches any part of a table's name, in any case, and never an alias,
  an index, a CTE or SQL. A query that it keeps still has all of its plans and figures.
- `v` works in the lists, and each keeps its own selection. Among the queries, the selected plan is always
  the slowest in the selected shape until it's opened.

Time
- Under a Gather each process is a loop, so those steps' times are sums over processes, and can pass
  the query's time. The Gather's own time takes off one process's average.
- The report doesn't say which step ran an InitPlan, so its time comes off the first of these to have taken
  long enough:
  1. an Append above a user, and then a user, whose first row came late enough to have waited for it. For an
     Append, that's without the time that its inputs took to give it that row.
  2. any other user.
  3. a step from the one that it's under down through the inputs, as far as a Gather, since it may be for a
     column, which a report doesn't list.

  If none did, its users and the step that it's under share it. A Sort, a Materialize or a Unique only moves
  rows, so it's passed over. Up to PostgreSQL 16, a prepared query's `$1` can't be told from an InitPlan's,
  so it counts as a use.
- A SubPlan that several steps ran, as partitions do, is split among them in proportion to the time
  that they have left, so only the sum of their own times is exact. They're the steps that have it in
  a condition. If none has, and it ran more often than the scan that it's under returned rows, they're
  that scan and the later inputs of its Append, which has to be one of PostgreSQL's own. Other sharing can't
  be seen, and may get a false `!`.
- A CTE's time comes off last, and off its first scan that took long enough. If none did, its scans share it.
  Until then a scan has all of its time but what the CTE's other scans are too quick to have spent on it.
- Timings that don't add up are flagged even when rounding could explain it, and a step's panel then says so.
- If the steps weren't timed, no row has a share, and `s` and "Slowest step" choose nothing.

Estimates
- Expected rows are multiplied by loops too. They're judged for one loop, where less than one row counts as one,
  since the planner never expects less. A step that never ran isn't judged.
- A step inherits the product of its inputs' errors in the same direction. It's a source if it's ten
  times out and at least doubles that. If an input was already ten times out, it has to add ten times more.
  An error that builds up from smaller ones has no source, and `e` says so.
- A CTE Scan inherits from its CTE. Nothing inherits from a SubPlan or an InitPlan.
- Depth is as printed. Of two sources at one depth, the worse comes first.
- An input is empty if it ran and shows less than one row for each loop. A join with an empty side,
  or another step whose inputs are all empty, only inherits too few rows. Two things don't count as
  empty: a step that never reports its rows, and a nested loop's inner side that expected fewer than
  ten, unless it's a Materialize, which is the same for every outer row.
- The panel follows empty inputs down to where the shortfall began, even if that step isn't ten times
  out. Of several it takes the worst, and a stopped one last. But if the join still returned rows,
  an input that's badly out and wasn't stopped comes first.
- An anti join also inherits if the side that it searches is ten times out in the opposite direction,
  unless that side says "stopped". That's its second input, or its first in a right anti join. If
  it's a Sort or a Materialize, the step under it stands in for it. The panel names the step where
  that side's error began, unless the join had no rows to keep. An error there in the same direction
  isn't inherited.
- A table scan that's a merge join's inner side, or under a Result that is, isn't blamed for too many rows if it
  could be less than ten times out without those that were reread, and its panel says so. Each reread row is one
  that the join returned or removed by a filter, and the first outer row rereads none. A semi join, an anti join
  or one with a unique inner side only rereads as many as its Join Filter removed. A right anti join may have
  reread any number. The join still inherits that side's error, and its panel names the other side if that's
  ten times out too.
- If a Gather or a Gather Merge ran and launched fewer workers than it planned, each step that ran in parallel
  under it says so after its rows. With one planned, that begins "The 1 planned worker wasn't launched". An
  InitPlan, a CTE and the Gather's own SubPlan don't count as running in parallel.

Stopping early
- A Limit, a merge join or an EXISTS may stop a step early. Nothing stops a CTE that changes a table.
- An average can't show that no loop was stopped. So a Limit that ran more than once may have stopped
  its input, and a step that ran more than once and shows no rows may have been stopped wherever one
  that shows some may. Neither excuses a step further down that ran once, such as a CTE.
- A nested loop with a Join Filter may have stopped its inner side at a unique match, if it returned
  from 90% to 100% as many rows as its outer side did, or fewer and has a Filter too.
- Stopping a hash join doesn't stop its Hash, or either side of a right anti one. A looped hash join whose
  table was never built didn't stop its outer side.
