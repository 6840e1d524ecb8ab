// All that was read from the folder, grouped and ranked. It doesn't change while the program runs.
import unicode
import ./analysis { Analysis }
import ./folder { Contents, Skipped }
import ./plan { Plan, is_ascending }
import ./queries { Query, ShapedPlan }
import ./shapes { Group, Member }
import ./step { Micros }

pub data Shape {
  group: Group,
  tables: List<Text>,
  has_bad_estimate: Bool,  // In any of its plans.
  adds_up: Bool,           // In all of its plans.
  has_sql: Bool,           // In any of them.
}

pub type Library {
  plans: List<Analysis>,
  pub readonly shapes: List<Shape>,   // The costliest is first.
  pub readonly queries: List<Query>,  // The costliest is first.
  pub readonly skipped: List<Skipped>,
  pub readonly total_time: Micros,
}
  // Each shape's members are plans that were read, and every plan is a member of one.
  claim every shape in @shapes { are_members(shape.group, @plans) }
  claim every at in 0..@plans.size {
    any shape in @shapes { shape.group.members.any(member => member.position == at) }
  }
  // Two plans are listed under the same shape exactly when they're alike.
  claim every i, shape in @shapes {
    every j, other in @shapes { are_all_alike(shape.group, other.group, @plans, i == j) }
  }
  // A shape's tables are those of each of its plans.
  claim every shape in @shapes {
    every member in shape.group.members {
      member.position < @plans.size and are_tables_of(shape.tables, @plans[member.position].plan)
    }
  }
  // It's flagged if any of them is.
  claim every shape in @shapes { has_flags_of_plans(shape, @plans) }
  // The costliest is first.
  claim every shape in @shapes {
    shape.group.total_time == shape.group.members.sum(member => member.time)
  }
  claim every i in 1..@shapes.size {
    @shapes[i - 1].group.total_time >= @shapes[i].group.total_time
  }
  // Every plan is under the query that has its key, and no two queries have the same one.
  claim every at in 0..@plans.size {
    any query in @queries { query.has_plan(at) }
  }
  claim every query in @queries {
    every part in query.parts {
      every member in part.members {
        member.position < @plans.size and queries.key_of(@plans[member.position]) == query.key
      }
    }
  }
  claim every i in 0..@queries.size {
    every j in 0..i { @queries[i].key != @queries[j].key }
  }
  // Both lists add up to the same time, and the costliest query is first.
  claim @total_time == @shapes.sum(shape => shape.group.total_time)
  claim @total_time == @queries.sum(query => query.total_time)
  claim every i in 1..@queries.size { @queries[i - 1].total_time >= @queries[i].total_time }

spec fn are_members(group: Group, plans: [Analysis]) -> Bool {
  group.members.size > 0 and every member in group.members {
    member.position < plans.size and member.stands_for(plans[member.position].plan)
  }
}

spec fn are_all_alike(group: Group, other: Group, plans: [Analysis], answer: Bool) -> Bool {
  every a in group.members {
    every b in other.members {
      a.position < plans.size
        and b.position < plans.size
        and shapes.are_alike(plans[a.position].plan, plans[b.position].plan) == answer
    }
  }
}

spec fn has_flags_of_plans(shape: Shape, plans: [Analysis]) -> Bool {
  members = shape.group.members
  (every member in members { member.position < plans.size })
    and shape.has_bad_estimate
      == (any member in members { plans[member.position].sources.size > 0 })
    and shape.adds_up == (every member in members { plans[member.position].adds_up() })
}

spec fn are_tables_of(tables: [Text], plan: Plan) -> Bool {
  (every node in plan.nodes {
    if node.step.table_name() is some(name) { tables.has(name) }
  })
    and every name in tables {
      any node in plan.nodes { node.step.table_name() == name }
    }
}

proof fn alike_plans_share_tables(tables: [Text], a: Plan, b: Plan) {
  require are_tables_of(tables, a), shapes.are_alike(a, b)
  claim are_tables_of(tables, b)
}

pub fn Library.new(take contents: Contents) -> Library {
  claim identical(result.plans, (old contents).plans) and result.skipped == (old contents).skipped

  Contents { plans, skipped } = take contents
  groups = shapes.ranked(List.filled_by(plans.size, at => Member.new(at, plans[at].plan)))
  prove every group in groups { are_members(group, plans) }
  prove every i, group in groups {
    every j, other in groups { are_all_alike(group, other, plans, i == j) }
  } by {
    prove every a in group.members {
      every b in other.members {
        shapes.are_alike(plans[a.position].plan, plans[b.position].plan) == (i == j)
      }
    } by {
      shapes.same_shape_means_alike(a, plans[a.position].plan, b, plans[b.position].plan)
    }
  }

  total_time = groups.sum(group => group.total_time)
  described = groups.map(group => describe(group, plans))
  members = shaped_plans(groups)
  by_query = queries.ranked(members, plans)
  prove every at in 0..plans.size {
    any query in by_query { query.has_plan(at) }
  } by {
    prove any group in groups { group.members.any(member => member.position == at) }
    prove any member in members { member.position == at }
  }

  Library { plans, shapes: described, queries: by_query, skipped, total_time }
}

// The shapes' plans, back in order of file and line.
fn shaped_plans(groups: [Group]) -> List<ShapedPlan> {
  claim every at, group in groups {
    every member in group.members { result.has(shaped_plan(member, at)) }
  }

  claim every each in result {
    each.shape < groups.size
      and any member in groups[each.shape].members { each == shaped_plan(member, each.shape) }
  }

  claim result.sum(each => each.time)
    == groups.sum(group => group.members.sum(member => member.time))

  var all = List<ShapedPlan>()
  for at, group in groups {
    all.append(group.members.map(member => shaped_plan(member, at)))
  }

  all.sort_by_int(each => each.position)
  all
}

fn shaped_plan(member: Member, shape: Size) -> ShapedPlan {
  ShapedPlan { position: member.position, shape, time: member.time }
}

fn describe(group: Group, plans: [Analysis]) -> Shape {
  proved require are_members(group, plans) and are_all_alike(group, group, plans, true)

  claim result.group == group and has_flags_of_plans(result, plans)
  claim every member in group.members {
    are_tables_of(result.tables, plans[member.position].plan)
  } by {
    alike_plans_share_tables(
      result.tables,
      plans[group.members[0].position].plan,
      plans[member.position].plan,
    )
  }

  Shape {
    group,
    tables: tables_of(plans[group.members[0].position].plan),
    has_bad_estimate: group.members.any(member => plans[member.position].has_bad_estimate()),
    adds_up: group.members.all(member => plans[member.position].adds_up()),
    has_sql: group.members.any(member => plans[member.position].origin.sql is not none),
  }
}

fn tables_of(plan: Plan) -> List<Text> {
  claim are_tables_of(result, plan)

  var tables = Set<Text>()
  for at, node in plan.nodes {
    invariant every done in plan.nodes[..at] {
      if done.step.table_name() is some(name) { tables.has(name) }
    }

    invariant every name in tables {
      any done in plan.nodes { done.step.table_name() == name }
    }

    if node.step.table_name() is some(name) { tables.add(name) }
  }

  tables.keys()
}

pub fn Library.plan_count(self) -> Size { @plans.size }

// A shape's plans are numbered from its slowest.
pub fn Library.plan(self, shape: Size, member: Size) -> read Analysis {
  @plans[@shapes[shape].group.members[member].position]
}

// And so are a query's plans of one shape.
pub fn Library.query_plan(self, query: Size, part: Size, member: Size) -> read Analysis {
  @plans[@queries[query].parts[part].members[member].position]
}

// The shapes that use a table that matches the filter, in order. An empty filter keeps them all.
pub fn Library.shapes_matching(self, filter: Str) -> List<Size> {
  claim is_ascending(result) and every at in result { at < @shapes.size }
  claim every at, shape in @shapes {
    every member in shape.group.members {
      result.has(at) == (filter.is_blank() or has_match(@plans[member.position].plan, filter))
    }
  }

  var found = List<Size>()
  for at, shape in @shapes {
    if filter.is_blank() or shape.tables.any(name => matches(name, filter)) { found.push(at) }
  }

  found
}

// The queries that have any plan with such a table, in order.
pub fn Library.queries_matching(self, filter: Str) -> List<Size> {
  claim is_ascending(result) and every at in result { at < @queries.size }
  claim every at, query in @queries {
    result.has(at) == any part in query.parts { @shapes_matching(filter).has(part.shape) }
  }

  kept_shapes = Set.of(@shapes_matching(filter))
  var found = List<Size>()
  for at, query in @queries {
    if query.parts.any(part => kept_shapes.has(part.shape)) { found.push(at) }
  }

  found
}

spec fn has_match(plan: Plan, filter: Str) -> Bool {
  any node in plan.nodes {
    node.step.table_name() is some(name) and matches(name, filter)
  }
}

// Part of a name is enough, so that "orders" finds public.orders and the partition orders_2026.
pub fn matches(table_name: Str, filter: Str) -> Bool {
  not filter.is_blank()
    and unicode.fold_simple(table_name).contains(unicode.fold_simple(filter.trim()))
}

// In lower case, a sigma at the end of the filter would differ from one in the middle of a name.
expect matches("ΚΟΣΤΟΣ", "ΚΟΣ")
