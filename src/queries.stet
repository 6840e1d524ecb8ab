// Groups plans by their SQL, ranks the queries by their total time, and finds those that flip.
import ./analysis { Analysis }
import ./sql
import ./step { Micros }

// A plan's position among all the plans, and its shape's among the shapes. One that wasn't timed
// counts as taking no time.
pub data ShapedPlan { position: Size, shape: Size, time: Micros }

// A query's plans of one shape.
pub data Part {
  shape: Size,
  members: List<ShapedPlan>,  // The slowest is first.
  total_time: Micros,
  median: Micros?,        // It's none if none of them was timed.
  logged: (Text, Text)?,  // The earliest and the latest time.
}

pub data Query {
  // These two are none for the row of the plans that have no SQL.
  key: Text?,
  pattern: Text?,
  parts: List<Part>,  // The costliest is first.
  total_time: Micros,
  plan_count: Size,
  has_bad_estimate: Bool,  // In any of its plans.
  adds_up: Bool,           // In all of its plans.
  flip: Flip?,
}

// The highest and the lowest median of a query's shapes.
pub data Flip { highest: Micros, lowest: Micros }

pub spec fn Query.has_plan(self, position: Int) -> Bool {
  any part in @parts { part.members.any(member => member.position == position) }
}

spec fn Query.holds_only(self, members: [ShapedPlan], plans: [Analysis]) -> Bool {
  every part in @parts {
    every member in part.members {
      members.has(member)
        and member.shape == part.shape
        and member.position < plans.size
        and key_of(plans[member.position]) == @key
    }
  }
}

// Queries, parts and members that tie stay in the order that they came in.
pub fn ranked(members: [ShapedPlan], plans: [Analysis]) -> List<Query> {
  proved require every member in members { member.position < plans.size }

  // Each plan is under the row that has its key, and no two rows have the same one.
  claim every member in members {
    any query in result { query.has_plan(member.position) }
  }

  claim every query in result { query.holds_only(members, plans) }
  claim every i in 0..result.size {
    every j in 0..i { result[i].key != result[j].key }
  }

  // No time is lost or counted twice, and the costliest is first.
  claim result.sum(query => query.total_time) == members.sum(member => member.time)
  claim every i in 1..result.size { result[i - 1].total_time >= result[i].total_time }

  // Every position is in range, but the lemma needs a key that can't panic.
  keys = plans.map(key_of)
  by_key = members.group_by(member => keys.get(member.position))
  proof sum_by_groups(members, member => keys.get(member.position), by_key, member => member.time)
  var all =
    by_key.entry_list().map(entry => query_of(keys[entry.value[0].position], entry.value, plans))
  prove all.sum(query => query.total_time)
    == by_key.entry_list().sum(entry => entry.value.sum(member => member.time))
  prove all.sum(query => query.total_time) == members.sum(member => member.time)
  all.sort_by(query => -query.total_time)
  all
}

pub fn key_of(found: Analysis) -> Text? { sql.key(try found.origin.sql) }

fn query_of(key: Text?, members: [ShapedPlan], plans: [Analysis]) -> Query {
  claim result.key == key and every member in members { result.has_plan(member.position) }
  claim every part in result.parts {
    every member in part.members { members.has(member) and member.shape == part.shape }
  }

  claim result.total_time == members.sum(member => member.time)
  claim every i in 1..result.parts.size {
    result.parts[i - 1].total_time >= result.parts[i].total_time
  }

  claim if key is none { result.flip is none }

  by_shape = members.group_by(member => member.shape).entry_list()
  var parts = by_shape.map(entry => part_of(entry.key, entry.value, plans))
  parts.sort_by(part => -part.total_time)

  Query {
    key,
    pattern: plans[members[0].position].origin.sql.map(text => sql.pattern(text)),
    total_time: members.sum(member => member.time),
    plan_count: members.size,
    has_bad_estimate: members.any(member => plans[member.position].has_bad_estimate()),
    adds_up: members.all(member => plans[member.position].adds_up()),
    flip: if key is none { none } else { flip_of(parts.filter_map(part => part.median)) },
    parts,
  }
}

fn part_of(shape: Size, members: [ShapedPlan], plans: [Analysis]) -> Part {
  claim result.shape == shape and is_permutation(result.members, members)
  claim result.total_time == result.members.sum(member => member.time)
  claim every member in result.members { member.time <= result.members[0].time }

  Part {
    shape,
    members: members.sorted_by(member => -member.time),
    total_time: members.sum(member => member.time),
    median: median(members.filter_map(member => plans[member.position].plan.total_time())),
    logged: first_and_last(members.filter_map(member => plans[member.position].origin.logged_at)),
  }
}

// Of two middle values, it's the lower.
fn median(take times: List<Micros>) -> Micros? {
  claim (result is none) == (old times).is_empty()
  claim if result is some(middle) {
    2 * (old times).count(time => time < middle) < (old times).size
      and 2 * (old times).count(time => time <= middle) >= (old times).size
  }

  if times.is_empty() { return none }

  times.sort()
  times[(times.size - 1) / 2]
}

fn first_and_last(times: [Text]) -> (Text, Text)? { (try times.min(), try times.max()) }

fn flip_of(medians: [Micros]) -> Flip? {
  claim (result is not none) == any high in medians {
    any low in medians { high > 0 and high >= 10 * low }
  }

  claim if result is some(flip) {
    medians.has(flip.highest)
      and medians.has(flip.lowest)
      and every each in medians { flip.lowest <= each <= flip.highest }
  }

  (highest, lowest) = (try medians.max(), try medians.min())
  if highest > 0 and highest >= 10 * lowest { Flip { highest, lowest } } else { none }
}

// Whether any of its plans has a time.
pub fn Query.is_timed(self) -> Bool { @parts.any(part => part.median is not none) }
