// Damages drawn files. However that turns out, no plan may be left out silently, or shown with a
// step missing.
import random
import ./report
import ./saved { Entry, draw_file, outline }

// The plan in the entry at `damaged` has to be shown with all of its steps, or else be listed. The
// others have to be read as usual.
fn expect_no_loss(entries: [Entry], damaged: Size) {
  text = entries.flat_map(entry => entry.all_lines()).join("\n")
  found = report.parse(text)
  var last = 0
  for at, entry in entries {
    first = last + 1
    last += entry.all_lines().size
    shown = found.plans.filter(each => first <= each.line_number <= last)
    is_listed = (found.damaged_lines + found.unread_lines).any(line => first <= line <= last)
    is_right = if at != damaged {
      shown.map(each => outline(each.plan)) == [entry.outline()] and not is_listed
    } else if shown.is_empty() {
      is_listed
    } else {
      shown.map(each => each.plan.nodes.size) == [entry.outline().size]
    }

    misread: Text? = if is_right { none } else { "lines {first} to {last} of\n{text}" }
    expect misread is none
  }
}

fn with_lines(entries: [Entry], damaged: Size, at: Size, lines: [Text]) -> List<Entry> {
  var changed = copy entries
  before = entries[damaged].lines
  changed[damaged].lines = (copy before[..at]) + lines + before[at + 1..]
  changed
}

// The places where a line can be split and leave some of its own text before the split. To lose all
// of that is to lose the line, which leaves no trace.
fn splits(line: Str) -> List<Size> {
  text = line.trim_prefix("QUERY PLAN").trim_prefix("│").trim_prefix("-[ RECORD 1 ]---")
  start = line.size - text.size + text.bytes.skip(0, frame)
  var found = List<Size>()
  for at in start + 1..line.size {
    if line.first_bytes(at).size == at { found.push(at) }
  }

  found
}

const frame = ascii_set(" \t|\"")

// A first step that has lost all of its figures is just a line of text. Nothing shows that it began
// a plan if the steps under it could belong to the plan before, or if there are none and its header
// could belong to the plan after.
fn leaves_no_trace(entries: [Entry], damaged: Size, first_line: Str) -> Bool {
  if ["(cost=", "(actual time=", "(actual rows="].any(mark => first_line.contains(mark)) {
    return false
  }

  entry = entries[damaged]
  if not entry.has_header() and damaged > 0 and not entries[damaged - 1].has_footer() {
    return true
  }

  keeps_header =
    entry.has_header() and (entries.get(damaged + 1).map(next => next.has_header()) else true)
  entry.tree.children.is_empty() and not entry.has_footer() and not keeps_header
}

test "a line that's cut short never loses a plan or a step unnoticed" (seed: Int) {
  var rng = random.new(seed)
  entries = draw_file(edit rng)
  damaged = rng.below(entries.size)
  at = rng.below(entries[damaged].lines.size)
  line = entries[damaged].lines[at]
  for split in splits(line) {
    if at == entries[damaged].first_step() and leaves_no_trace(entries, damaged, line[..split]) {
      continue
    }

    expect_no_loss(with_lines(entries, damaged, at, [line[..split]]), damaged)
  }
}
