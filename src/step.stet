// One step of a plan, as its line in PostgreSQL's report describes it.
import ./join { Join }

// Reports give times to the microsecond, so whole numbers hold them exactly. The type is wide
// enough that no sum over steps or plans can overflow.
pub type Micros = i128

// A float, because the planner's estimates go up to 1e100 and newer reports have fractions.
pub type Rows = F64 where 0.0 <= it <= 1e100

// What happened when the query ran. The rows and the times are averages for one loop, and the times
// include the steps that ran inside this one. A step that never ran has no loops.
pub data Actual { rows: Rows, time: Size?, loops: Size, first_row_time: Size? = none }

pub data Step {
  title: Text,           // "Index Scan using users_pkey on users u"
  operation: Text,       // "Index Scan"
  target: Text?,         // "users"
  index: Text?,          // "users_pkey"
  expected_rows: Rows?,  // For one loop. It's none with COSTS OFF.
  actual: Actual?,       // It's none without ANALYZE.
}

pub fn Step.loops(self) -> Size { @actual?.loops else 0 }

pub fn Step.has_run(self) -> Bool { @loops() > 0 }

// Whether its figures are averages, which can't show what happened in any one loop.
pub fn Step.is_repeated(self) -> Bool { @loops() > 1 }

// Whether it ran, and shows less than one row for each loop.
pub fn Step.is_empty(self) -> Bool { @actual is some(run) and run.loops > 0 and run.rows < 1.0 }

// The time of all of its loops, or 0 if it wasn't timed.
pub fn Step.total_time(self) -> Micros {
  claim result == if @actual is some(run) and run.time is some(time) { time * run.loops } else { 0 }

  run = @actual else return 0
  i128(run.time else 0) * run.loops
}

// The part of that time that came before each loop's first row.
pub fn Step.startup_time(self) -> Micros { i128(@actual?.first_row_time else 0) * @loops() }

pub fn Step.total_rows(self) -> F64? {
  claim (result is none) == (@actual is none)
  claim if @actual is some(run) { identical(result, run.rows * F64(run.loops)) }

  run = try @actual
  run.rows * F64(run.loops)
}

// The estimate is multiplied too, or every step in a loop would look underestimated. One that never
// ran keeps its estimate for one loop.
pub fn Step.total_expected_rows(self) -> F64? {
  claim (result is none) == (@expected_rows is none)
  claim if @expected_rows is some(rows) and @has_run() { identical(result, rows * F64(@loops())) }

  rows = try @expected_rows
  if @has_run() { rows * F64(@loops()) } else { rows }
}

// The operations whose target is something other than a table.
const not_on_tables = [
  "Bitmap Index Scan",
  "CTE Scan",
  "Function Scan",
  "Named Tuplestore Scan",
  "Subquery Scan",
  "Table Function Scan",
  "Values Scan",
  "WorkTable Scan",
]

// The table that this step reads or changes.
pub fn Step.table_name(self) -> Str? {
  if not_on_tables.has(@operation) { return none }
  try @target
}

pub fn Step.join(self) -> Join? { join.parse(@operation) }

// With fewer inputs than this, its plan has lost a step. A join goes by its whole name, since an
// extension's, such as "Custom Scan (GpuJoin)", needn't have two.
pub fn Step.min_inputs(self) -> Size {
  match @operation.trim_prefix("Parallel ") {
    "Hash" | "Sort" | "Incremental Sort" | "Materialize" | "Memoize" => 1
    "Limit" | "Gather" | "Gather Merge" => 1
    name if name == "Nested Loop" or name.ends_with(" Join") => 2
    else => 0
  }
}

// Such a step always runs to its end, even if nothing reads its rows.
pub fn Step.changes_table(self) -> Bool { @operation is "Insert" | "Update" | "Delete" | "Merge" }

// Whether its input runs in several processes at once.
pub fn Step.is_gather(self) -> Bool { @operation == "Gather" or @operation == "Gather Merge" }

// Whether it's one of PostgreSQL's own Appends.
pub fn Step.is_built_in_append(self) -> Bool { @operation.ends_with("Append") }

// This also takes in an extension's, such as "Custom Scan (ChunkAppend)".
pub fn Step.is_any_append(self) -> Bool { @operation.contains("Append") }

// The title without its index and alias.
pub fn Step.short_title(self) -> Text {
  if @target is some(target) { "{@operation} on {target}" } else { @operation }
}
