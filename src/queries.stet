// Groups plans by their SQL, ranks the queries by their total time, and finds those that flip.
import ./analysis { Analysis }
import ./sql
import ./step { Micros }

// A plan's position among all the plans, and its shape's among the shapes. One that wasn't timed
// counts as taking no time.
pub data Member { position: Size, shape: Size, time: Micros }

// A query's plans of one shape.
pub data Part {
  shape: Size,
  members: List<Member>,  // The slowest is first.
  total_time: Micros,
  median: Micros?,        // It's none if none of them was timed.
  logged: (Text, Text)?,  // The earliest and the latest time.
}

pub data Query {
  pattern: Text?,     // It's none for the row of the plans that have no SQL.
  parts: List<Part>,  // The costliest is first.
  total_time: Micros,
  plan_count: Size,
  has_bad_estimate: Bool,  // In any of its plans.
  adds_up: Bool,           // In all of its plans.
  flip: Flip?,
}

// The highest and the lowest median of a query's shapes.
pub data Flip { highest: Micros, lowest: Micros }

// Queries, parts and members that tie stay in the order that they came in.
pub fn ranked(members: [Member], plans: [Analysis]) -> List<Query> {
  by_key = members.group_by(member => key_of(plans[member.position])).entry_list()
  var all = by_key.map(entry => query_of(entry.value, plans))
  all.sort_by(query => -query.total_time)
  all
}

// Two plans are under one row exactly when they have the same key.
pub fn key_of(found: Analysis) -> Text? { sql.key(try found.origin.sql) }

fn query_of(members: [Member], plans: [Analysis]) -> Query {
  by_shape = members.group_by(member => member.shape).entry_list()
  var parts = by_shape.map(entry => part_of(entry.key, entry.value, plans))
  parts.sort_by(part => -part.total_time)

  pattern = plans[members[0].position].origin.sql.map(text => sql.pattern(text))
  Query {
    pattern,
    total_time: members.sum(member => member.time),
    plan_count: members.size,
    has_bad_estimate: members.any(member => plans[member.position].has_bad_estimate()),
    adds_up: members.all(member => plans[member.position].adds_up()),
    flip: if pattern is none { none } else { flip_of(parts.filter_map(part => part.median)) },
    parts,
  }
}

fn part_of(shape: Size, members: [Member], plans: [Analysis]) -> Part {
  Part {
    shape,
    members: members.sorted_by(member => -member.time),
    total_time: members.sum(member => member.time),
    median: median(members.filter_map(member => plans[member.position].plan.total_time())),
    logged: first_and_last(members.filter_map(member => plans[member.position].origin.logged_at)),
  }
}

// Of two middle values, it's the lower.
fn median(take times: List<Micros>) -> Micros? {
  if times.is_empty() { return none }

  times.sort()
  times[(times.size - 1) / 2]
}

fn first_and_last(times: [Text]) -> (Text, Text)? { (try times.min(), try times.max()) }

fn flip_of(medians: [Micros]) -> Flip? {
  (highest, lowest) = (try medians.max(), try medians.min())
  if highest > 0 and highest >= 10 * lowest { Flip { highest, lowest } } else { none }
}

// Whether any of its plans has a time.
pub fn Query.is_timed(self) -> Bool { @parts.any(part => part.median is not none) }
