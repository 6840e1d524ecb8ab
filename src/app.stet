// Where the user is in the library, and how they move. This module knows nothing about the screen.
import ./library { Library }

pub type App {
  pub readonly listed: List<Size>,  // The shapes that are on the list.
  pub readonly row: Size = 0,       // The selected one, as a position in `listed`.
  pub readonly member: Size = 0,    // The selected plan of that shape.
}

pub fn App.new(library: Library) -> App {
  App { listed: List.filled_by(library.shapes.size, at => at) }
}

// The selected shape. It's none if the list is empty.
pub fn App.shape(self) -> Size? { try @listed.get(@row) }

// This does nothing past either end of the list, and nor do the other ways to select.
pub fn App.select_row(edit self, row: Int) {
  if row == @row or not 0 <= row < @listed.size { return }
  @row = row
  @member = 0
}

pub fn App.select_member(edit self, library: Library, member: Int) {
  shape = @shape() else return
  if 0 <= member < library.shapes[shape].group.members.size { @member = member }
}
