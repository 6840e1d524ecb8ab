// Reads the saved plans. This is the only module that touches files.
import io
import ./analysis { Analysis }
import ./decoder { Decoder }
import ./draft { Found }
import ./report { Report }

// A file, or a part of one, that gave no plan.
pub data Skipped { name: Text, reason: Text }

pub data Contents { plans: List<Analysis> = [], skipped: List<Skipped> = [] }

spec fn Contents.has_only_whole_plans(self) -> Bool {
  every found in @plans { found.plan.has_all_inputs() }
}

// Reads a folder and those below it, or else one file. It fails only if `path` itself can't be
// read.
pub fn load(path: Path) -> Contents {
  claim if succeeds { result.has_only_whole_plans() }

  var contents = Contents {}
  if io.stat(path)?.kind != :folder {
    contents.add_file(path.display(), read_report(path))
    return contents
  }

  entries = io.walk(
    path,
    enter: below => not is_hidden(below),
    on_failure: (below, e) => contents.skip(below, "{e.reason}"),
  )
  for entry in entries {
    if is_hidden(entry.name) or entry.stat.kind is :folder { continue }
    contents.add_entry(entry) catch e { contents.skip(entry.name, "{e.reason}") }
  }

  contents
}

fn is_hidden(name: Str) -> Bool { name.starts_with(".") or name.contains("/.") }

fn Contents.add_entry(edit self, entry: io.WalkEntry) {
  // Reading a pipe or a device could wait for ever. A link counts as what it leads to.
  is_file = entry.stat.kind is :file or io.stat(entry.path)?.kind == :file
  if not is_file { return @skip(entry.name, "not a regular file") }
  @add_file(entry.name, read_report(entry.path))
}

const tries_if_rewritten = 3

// A file that's rewritten meanwhile is read again, or it could give parts of two plans as one. One
// that only grows is taken for a log.
fn read_report(path: Path) -> Report {
  file = io.open(path)
  for _ in 0..tries_if_rewritten {
    before = file.stat()
    if before.kind is not :file { return read_in_pieces(file) }  // A pipe can only be read once.

    found = read_in_pieces(file) catch e {
      if file.stat() == before { fail e }
      continue
    }

    after = file.stat()
    if after == before or after.size > before.size { return found }
  }

  fail file.error(:changed)
}

fn read_in_pieces(file: io.File) -> Report {
  var decoder = Decoder.new(), reader = report.Reader.new()
  file.read_with(bytes => decoder.add(bytes, lines => reader.add_lines(lines)))
  decoder.finish(lines => reader.add_lines(lines))
  reader.finish()
}

pub fn Contents.add_file(edit self, name: Str, take found: Report) {
  claim if (old self).has_only_whole_plans() { @has_only_whole_plans() }

  // Every whole plan is kept, and every other is listed.
  spec whole_count = (old found).plans.count(each => each.plan.has_all_inputs())
  claim @plans.size == old @plans.size + whole_count
  claim @skipped.size >= old @skipped.size + (old found).plans.size - whole_count

  if found.plans.is_empty() and found.damaged_lines.is_empty() {
    return @skip(name, why_no_plan(found))
  }

  for line in found.damaged_lines {
    @skip("{name}:{line}", "not a whole PostgreSQL step, so its plan is left out")
  }

  for line in found.unread_lines {
    @skip("{name}:{line}", "this plan can't be read, so it's left out")
  }

  has_several = found.plans.size + found.damaged_lines.size + found.unread_lines.size > 1
  for each in take found.plans { @add_plan(name, has_several, each) }
}

fn Contents.add_plan(edit self, name: Str, has_several: Bool, take found: Found) {
  // A whole plan is kept, and any other is listed.
  claim if (old found).plan.has_all_inputs() {
    @plans.size == old @plans.size + 1 and @skipped == old @skipped
  } else {
    @plans.size == old @plans.size and @skipped.size == old @skipped.size + 1
  }

  if found.plan.step_lacking_input() is some(at) {
    line = found.step_lines[at]
    return @skip("{name}:{line}", "this step lacks an input, so its plan is left out")
  }

  label = if has_several { "{name}:{found.line_number()}" } else { name }
  @plans.push(Analysis.new(label, found.plan, found.origin))
}

fn Contents.skip(edit self, name: Str, reason: Str) { @skipped.push(Skipped { name, reason }) }

fn why_no_plan(found: Report) -> Str {
  if not found.has_other_format { return "no plan found" }
  "save it with FORMAT TEXT, not as JSON, YAML or XML"
}
