// Damages drawn files. However that turns out, no plan may be left out silently, or shown with a
// step missing, or with a trigger that isn't its own.
import random
import ./analysis { Analysis }
import ./explain
import ./report
import ./saved { Entry, draw_file, outline }

// The plan in the entry at `damaged` has to be shown with all of its steps, or else be listed. The
// others have to be read as usual.
fn expect_no_loss(entries: [Entry], damaged: Size) {
  text = entries.flat_map(entry => entry.all_lines()).join("\n")
  found = report.parse(text)
  var last = 0
  for at, entry in entries {
    first = last + 1
    last += entry.all_lines().size
    shown = found.plans.filter(each => first <= each.line_number() <= last)
    is_listed = (found.damaged_lines + found.unread_lines).any(line => first <= line <= last)

    // With nothing between two plans, a piece of a broken line could belong to either.
    is_adjacent = (at - damaged).abs() == 1
      and not entries[max(at, damaged)].has_header()
      and not entries[min(at, damaged)].has_footer()
    is_right = if at != damaged and not (is_adjacent and is_listed) {
      shown.map(each => outline(each.plan)) == [entry.outline()] and not is_listed
    } else if shown.is_empty() {
      is_listed
    } else {
      shown.map(each => each.plan.nodes.size) == [entry.outline().size]
    }

    misread: Text? = if is_right { none } else { "lines {first} to {last} of\n{text}" }
    expect misread is none
    expect shown.all(each => each.plan.triggers.all(ran => entry.triggers.has(ran)))
  }
}

// The places where a line can be split and leave some of its own text before the split. To lose all
// of that is to lose the line, which leaves no trace.
fn splits(line: Str) -> List<Size> {
  text = line.trim_prefix("QUERY PLAN").trim_prefix("│").trim_prefix("-[ RECORD 1 ]---")
  start = line.size - text.size + text.bytes.skip(0, frame)
  var found = List<Size>()
  for at in start + 1..line.size {
    if line.first_bytes(at).size == at { found.push(at) }
  }

  found
}

const frame = ascii_set(" \t|\"")

fn has_figures(line: Str) -> Bool {
  ["(cost=", "(actual time=", "(actual rows="].any(mark => line.contains(mark))
}

fn has_arrow_and_title(line: Str) -> Bool {
  line.cut_text("->  ").1 is some(title) and title.get(0) is some('A'..='Z')
}

// A first step that has lost all of its figures is just text. Nothing shows that it began a plan if
// the steps under it could belong to the plan before, or if none can be made out and its header
// could belong to the plan after. `first_step` has the pieces that are left of it.
fn leaves_no_trace(entries: [Entry], damaged: Size, first_step: [Text]) -> Bool {
  if first_step.any(piece => has_figures(piece)) { return false }

  entry = entries[damaged]
  if not entry.has_header() and damaged > 0 and not entries[damaged - 1].has_footer() {
    return true
  }

  keeps_header =
    entry.has_header() and (entries.get(damaged + 1).map(next => next.has_header()) else true)
  not keeps_header
    and not entry.has_footer()
    and not entry.lines.any(line => has_arrow_and_title(line))
}

// A drawn file, and one line of one of its plans.
data Target { entries: List<Entry>, damaged: Size, at: Size }

fn Target.new(seed: Int) -> Target {
  var rng = random.new(seed)
  entries = draw_file(edit rng)
  damaged = rng.below(entries.size)
  Target { entries, damaged, at: rng.below(entries[damaged].lines.size) }
}

fn Target.line(self) -> Str { @entries[@damaged].lines[@at] }

// Puts these lines in its place.
fn Target.expect_no_loss_with(self, lines: [Text]) {
  var changed = copy @entries
  before = @entries[@damaged].lines
  changed[@damaged].lines = (copy before[..@at]) + lines + before[@at + 1..]
  if @at == changed[@damaged].first_step() and leaves_no_trace(changed, @damaged, lines) { return }

  expect_no_loss(changed, @damaged)
}

test "a line that's cut short never loses a plan or a step unnoticed" (seed: Int) {
  target = Target.new(seed)
  line = target.line()
  for split in splits(line) { target.expect_no_loss_with([line[..split]]) }
}

test "nor does a line that's broken in two" (seed: Int) {
  target = Target.new(seed)
  line = target.line()
  for split in splits(line) { target.expect_no_loss_with([line[..split], line[split..]]) }
}

test "nor does a step that has lost its arrow" (seed: Int) {
  target = Target.new(seed)
  target.expect_no_loss_with([target.line().replace("->  ", each("    ", "", ">  ", "-  "))])
}

fn wrapped(line: Str, width: Size) -> List<Text> {
  line.char_list().chunks(width).map(piece => piece.map(char => "{char}").join(""))
}

test "nor does a terminal that wraps every line" (seed: Int) {
  Target { entries, damaged, .. } = Target.new(seed)
  entry = entries[damaged]
  for width in 20..=160 by 7 {
    var changed = copy entries
    changed[damaged].lines = entry.lines.flat_map(line => wrapped(line, width))
    first_step = wrapped(entry.lines[entry.first_step()], width)
    if not leaves_no_trace(changed, damaged, first_step) { expect_no_loss(changed, damaged) }
  }
}

test "a file that ends early never shows part of a plan without saying so" (seed: Int) {
  target = Target.new(seed)
  entry = target.entries[target.damaged]
  above = target.entries[..target.damaged].flat_map(each => each.all_lines()) + entry.before
  kept = (above + entry.lines[..target.at]).map(line => "{line}\n").join("")
  for size in 0..=target.line().size {
    found = report.parse(kept + target.line().first_bytes(size))
    for shown in found.plans.filter(each => each.line_number() > above.size) {
      said = explain.lines(Analysis.new("cut", shown.plan), 0)
      expect said.any(line => line.text.ends_with("may have lost its last steps."))
    }
  }
}
