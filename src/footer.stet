// Collects the triggers below a plan's steps. In a log nothing marks a plan's end, and the text
// after it may look like a trigger, so they only count until a line comes that isn't the plan's.
import ./log_entry
import ./trigger { Trigger }

pub type Footer { place: Place, pub readonly triggers: List<Trigger> = [] }

type Place =
  | after_step
  | after_detail
  | in_doubt    // Other text came after a detail, and may be the rest of it.
  | past_steps  // The Planning Time or a trigger has come.
  | ended

type Kind = step | detail | planning_time | trigger | log_message | other

table next(place: Place, kind: Kind) -> Place {
  :ended        | _                   => :ended
  _             | :log_message        => :ended
  :past_steps   | :detail or :trigger => :past_steps
  :past_steps   | _                   => :ended
  _             | :step               => :after_step
  _             | :planning_time      => :past_steps
  :in_doubt     | _                   => :in_doubt
  _             | :trigger            => :past_steps
  _             | :detail             => :after_detail
  :after_detail | :other              => :in_doubt
  :after_step   | :other              => :ended
}

// Where a line is, compared with the plan's steps.
pub type Position =
  | in_string  // One that a detail began.
  | under_step
  | indented  // But not that far, as in a paste that lost its first line's indentation.
  | at_margin
  | outside

pub fn Footer.new(has_run: Bool) -> Footer {
  Footer { place: if has_run { :after_step } else { :ended } }
}

// What came before a step wasn't below the steps.
pub fn Footer.add_step(edit self) {
  @place = next(@place, :step)
  @triggers.clear()
}

// Takes any other line, without its indentation. Returns whether it's one of the plan's triggers.
pub fn Footer.add_line(edit self, line: Str, column: Size, position: Position) -> Bool {
  // A trigger is this line's, and never comes from a string or after the plan's end.
  claim if result {
    trigger.parse(line) is some(found)
      and @triggers == old @triggers + [found]
      and position is not :in_string
      and old @place is not :ended
  } else {
    @triggers == old @triggers or @triggers.is_empty()
  }

  claim if old @place is :ended { @place is :ended and @triggers == old @triggers }

  if @place is :ended { return false }

  if position is :indented | :at_margin and trigger.parse(line) is some(found) {
    @place = next(@place, :trigger)
    if @place is :past_steps { @triggers.push(found) }
    return @place is :past_steps
  }

  // They were inside a string, whose start was lost when a detail was cut short.
  if not @triggers.is_empty() and ends_string(line) { @triggers.clear() }

  @place = next(@place, kind_of(line, column, position))
  false
}

// As "below'::text)" does.
fn ends_string(line: Str) -> Bool {
  line.count("'") % 2 == 1 and line.cut('\'').1?.starts_with("::") == true
}

// A trigger's line that was cut short doesn't cost the plan its others.
const labels = ["Settings: ", "Query Identifier: ", "Planning:", "JIT:", "Trigger "]

fn kind_of(line: Str, column: Size, position: Position) -> Kind {
  if log_entry.is_log_message(line, column) { return :log_message }

  match position {
    :in_string | :under_step => :detail
    :outside => :other
    _ if line.starts_with("Planning Time: ") or line.starts_with("Planning time: ") =>
      :planning_time
    :indented => :detail
    :at_margin => if labels.any(label => line.starts_with(label)) { :detail } else { :other }
  }
}
