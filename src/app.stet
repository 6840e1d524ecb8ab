// Where the user is in the library, and how they move. This module knows nothing about the screen.
import ./analysis { Analysis }
import ./library { Library }
import ./plan { Row }
import ./source_rules

// The two lists.
pub type Ranking = shapes | queries

pub type App {
  pub readonly ranking: Ranking = :shapes,
  pub readonly filter: Text = "",
  pub readonly listed: List<Size>,   // The shapes, or the queries, that match the filter.
  pub readonly row: Size = 0,        // The selected one, as a position in `listed`.
  pub readonly part: Size = 0,       // Which of a query's shapes is selected.
  pub readonly member: Size = 0,     // The selected plan of that shape.
  pub readonly cursor: Row? = none,  // The selected step or trigger, while that plan is open.
  in_other_list: Selection? = none,
}

type Selection { item: Size, part: Size, member: Size }

pub fn App.new(library: Library) -> App { App { listed: library.shapes_matching("") } }

pub fn App.set_filter(edit self, library: Library, filter: Str) {
  claim @filter == filter and @ranking == old @ranking
  claim @listed == match @ranking {
    :shapes => library.shapes_matching(filter)
    :queries => library.queries_matching(filter)
  }

  @filter = filter
  @relist(library, @selection())
}

// Each list keeps its own selection.
pub fn App.switch_list(edit self, library: Library) {
  claim @filter == old @filter and @ranking != old @ranking
  claim @listed == match @ranking {
    :shapes => library.shapes_matching(@filter)
    :queries => library.queries_matching(@filter)
  }

  earlier = replace(edit @in_other_list, @selection())
  @ranking = if @ranking is :shapes { :queries } else { :shapes }
  @cursor = none
  @relist(library, earlier)
}

// What was selected stays selected if it matches the filter.
fn App.relist(edit self, library: Library, selection: Selection?) {
  @listed = match @ranking {
    :shapes => library.shapes_matching(@filter)
    :queries => library.queries_matching(@filter)
  }

  if selection is some(kept) and @listed.find(kept.item) is some(row) {
    (@row, @part, @member) = (row, kept.part, kept.member)
  } else {
    (@row, @part, @member, @cursor) = (0, 0, 0, none)
  }
}

fn App.selection(self) -> Selection? {
  Selection { item: try @item(), part: @part, member: @member }
}

// The selected shape or query. It's none if the list is empty.
pub fn App.item(self) -> Size? { try @listed.get(@row) }

// The selected plan's shape.
pub fn App.shape(self, library: Library) -> Size? {
  match @ranking {
    :shapes => try @item()
    :queries => library.queries[try @item()].parts[@part].shape
  }
}

// How many plans there are to choose from. Among the queries, they're just the selected one's.
pub fn App.member_count(self, library: Library) -> Size {
  item = @item() else return 0
  match @ranking {
    :shapes => library.shapes[item].group.members.size
    :queries => library.queries[item].parts[@part].members.size
  }
}

// This does nothing past either end of the list, and nor do the other ways to select.
pub fn App.select_row(edit self, row: Int) {
  if row == @row or not 0 <= row < @listed.size { return }
  (@row, @part, @member, @cursor) = (row, 0, 0, none)
}

pub fn App.select_part(edit self, library: Library, part: Int) {
  require @ranking is :queries

  query = @item() else return
  if part == @part or not 0 <= part < library.queries[query].parts.size { return }
  (@part, @member, @cursor) = (part, 0, none)
}

// An open plan stays at the same step, or at a trigger of the same name if there is one.
pub fn App.select_member(edit self, library: Library, member: Int) {
  if member == @member or not 0 <= member < @member_count(library) { return }

  before = @plan(library)
  @member = member
  if @cursor is some(row) and before is some(left) and @plan(library) is some(found) {
    @cursor = left.plan.counterpart(row, found.plan)
  }
}

pub fn App.plan(self, library: Library) -> read Analysis? {
  from library

  match @ranking {
    :shapes => library.plan(try @item(), @member)
    :queries => library.query_plan(try @item(), @part, @member)
  }
}

// Opens the selected plan at this position among its rows.
pub fn App.open_at(edit self, library: Library, position: Int) {
  found = @plan(library) else return
  if 0 <= position < found.plan.row_count() { @cursor = found.plan.row_at(position) }
}

// The queries' screen doesn't list plans, so there the selected one is always the slowest.
pub fn App.close_plan(edit self) {
  @cursor = none
  if @ranking is :queries { @member = 0 }
}

// The selected step. It's none if a trigger is selected, or no plan is open.
pub fn App.step(self) -> Size? {
  if @cursor is some(:step(at)) { at } else { none }
}

// Goes to the step under the selected one that took the longest.
pub fn App.descend(edit self, library: Library) {
  found = @plan(library) else return
  children = found.plan.nodes[@step() else return].children
  if children.min_by(child => -found.timings[child].total) is some(child) { @cursor = :step(child) }
}

pub fn App.ascend(edit self, library: Library) {
  found = @plan(library) else return
  if found.plan.nodes[@step() else return].parent is some(parent) { @cursor = :step(parent) }
}

// The jumps open the selected plan if need be. They do nothing if it has no such step.
pub fn App.jump_to_deepest_source(edit self, library: Library) {
  claim @ranking == old @ranking and @selection() == (old self).selection()
  claim @member == old @member
  claim if @plan(library) is some(opened) {
    every at, estimate in opened.estimates {
      if estimate.verdict is :source or source_rules.begins_at(opened.plan, at) {
        @cursor is some(:step(step))
          and step < opened.estimates.size
          and opened.estimates[step].verdict is :source
          and opened.plan.nodes[step].depth >= opened.plan.nodes[at].depth
      }
    }
  }

  found = @plan(library) else return
  @cursor = :step(found.sources.first() else return)
}

// Goes round the sources, from the deepest up.
pub fn App.jump_to_next_source(edit self, library: Library) {
  found = @plan(library) else return
  current = found.sources.find_where(source => source == @step())
    else return @jump_to_deepest_source(library)
  @cursor = :step(found.sources[(current + 1) % found.sources.size])
}

pub fn App.jump_to_slowest_row(edit self, library: Library) {
  found = @plan(library) else return
  @cursor = found.slowest_row() else return
}
