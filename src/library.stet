// All that was read from the folder, grouped and ranked. It doesn't change while the program runs.
import unicode
import ./analysis { Analysis }
import ./folder { Contents, Skipped }
import ./shapes { Group, Member }
import ./step { Micros }

pub data Shape {
  group: Group,
  tables: List<Text>,
  has_bad_estimate: Bool,  // In any of its plans.
  adds_up: Bool,           // In all of its plans.
}

pub type Library {
  plans: List<Analysis>,
  pub readonly shapes: List<Shape>,  // The costliest is first.
  pub readonly skipped: List<Skipped>,
  pub readonly total_time: Micros,
}

pub fn Library.new(take contents: Contents) -> Library {
  Contents { plans, skipped } = take contents
  groups = shapes.ranked(List.filled_by(plans.size, at => Member.new(at, plans[at].plan)))
  total_time = groups.sum(group => group.total_time)
  described = groups.map(group => describe(group, plans))
  Library { plans, shapes: described, skipped, total_time }
}

fn describe(group: Group, plans: [Analysis]) -> Shape {
  var tables = Set<Text>()
  for node in plans[group.members[0].position].plan.nodes {
    if node.step.table_name() is some(name) { tables.add(name) }
  }

  Shape {
    group,
    tables: tables.keys(),
    has_bad_estimate: group.members.any(member => plans[member.position].has_bad_estimate()),
    adds_up: group.members.all(member => plans[member.position].adds_up()),
  }
}

pub fn Library.plan_count(self) -> Size { @plans.size }

// A shape's plans are numbered from its slowest.
pub fn Library.plan(self, shape: Size, member: Size) -> read Analysis {
  @plans[@shapes[shape].group.members[member].position]
}

// The shapes that use a table that matches the filter, in order. An empty filter keeps them all.
pub fn Library.shapes_matching(self, filter: Str) -> List<Size> {
  var found = List<Size>()
  for at, shape in @shapes {
    if filter.is_blank() or shape.tables.any(name => matches(name, filter)) { found.push(at) }
  }

  found
}

// Part of a name is enough, so that "orders" finds public.orders and the partition orders_2026.
pub fn matches(table_name: Str, filter: Str) -> Bool {
  not filter.is_blank()
    and unicode.fold_simple(table_name).contains(unicode.fold_simple(filter.trim()))
}

// In lower case, a sigma at the end of the filter would differ from one in the middle of a name.
expect matches("ΚΟΣΤΟΣ", "ΚΟΣ")
