// Where the user is in the library, and how they move. This module knows nothing about the screen.
import ./analysis { Analysis }
import ./library { Library }
import ./source_rules

pub type App {
  pub readonly filter: Text = "",
  pub readonly listed: List<Size>,  // The shapes that match the filter.
  pub readonly row: Size = 0,       // The selected one, as a position in `listed`.
  pub readonly member: Size = 0,    // The selected plan of that shape.
  pub readonly step: Size? = none,  // The selected step of that plan, while the plan is open.
}

pub fn App.new(library: Library) -> App { App { listed: library.shapes_matching("") } }

// The selected shape stays selected if it still matches.
pub fn App.set_filter(edit self, library: Library, filter: Str) {
  claim @filter == filter and @listed == library.shapes_matching(filter)

  listed = library.shapes_matching(filter)
  if @shape() is some(shape) and listed.find(shape) is some(row) {
    self = App { ..self, filter, listed, row }
  } else {
    self = App { filter, listed }
  }
}

// The selected shape. It's none if the list is empty.
pub fn App.shape(self) -> Size? { try @listed.get(@row) }

// This does nothing past either end of the list, and nor do the other ways to select.
pub fn App.select_row(edit self, row: Int) {
  if row == @row or not 0 <= row < @listed.size { return }
  @row = row
  @member = 0
  @step = none
}

// An open plan stays at the same step, which every plan of its shape has.
pub fn App.select_member(edit self, library: Library, member: Int) {
  shape = @shape() else return
  if 0 <= member < library.shapes[shape].group.members.size { @member = member }
}

pub fn App.plan(self, library: Library) -> read Analysis? { library.plan(try @shape(), @member) }

// Opens the selected plan at this step.
pub fn App.select_step(edit self, library: Library, step: Int) {
  found = @plan(library) else return
  if 0 <= step < found.plan.nodes.size { @step = step }
}

pub fn App.close_plan(edit self) { @step = none }

// Goes to the step under the selected one that took the longest.
pub fn App.descend(edit self, library: Library) {
  found = @plan(library) else return
  children = found.plan.nodes[@step else return].children
  if children.min_by(child => -found.timings[child].total) is some(child) { @step = child }
}

pub fn App.ascend(edit self, library: Library) {
  found = @plan(library) else return
  if found.plan.nodes[@step else return].parent is some(parent) { @step = parent }
}

// The jumps open the selected plan if need be. They do nothing if it has no such step.
pub fn App.jump_to_deepest_source(edit self, library: Library) {
  claim @shape() == (old self).shape() and @member == old @member
  claim if @plan(library) is some(opened) {
    every at, estimate in opened.estimates {
      if estimate.verdict is :source or source_rules.begins_at(opened.plan, at) {
        @step is some(step)
          and step < opened.estimates.size
          and opened.estimates[step].verdict is :source
          and opened.plan.nodes[step].depth >= opened.plan.nodes[at].depth
      }
    }
  }

  found = @plan(library) else return
  @step = found.sources.first() else return
}

// Goes round the sources, from the deepest up.
pub fn App.jump_to_next_source(edit self, library: Library) {
  found = @plan(library) else return
  current =
    found.sources.find_where(source => source == @step) else return @jump_to_deepest_source(library)
  @step = found.sources[(current + 1) % found.sources.size]
}

pub fn App.jump_to_slowest_step(edit self, library: Library) {
  found = @plan(library) else return
  @step = found.slowest_step() else return
}
