import file_details
import random
import system { FakeDisk }
import ./library { Library }
import ./lost_steps
import ./saved
import ./shorthand { ByteOrder, expand, utf16 }

with Fs, Disk, FileInfo, FileControl = FakeDisk.new()

fn write(name: Str, text: Str) { Fs.files[name] = copy expand(text).bytes }

fn names(contents: Contents) -> List<Text> { contents.plans.map(found => found.name) }

test "plans are read from a folder and those below it, apart from hidden ones" {
  for name in ["b.txt", "a/c.plan", ".git/d", "a/.e.swp"] { write("plans/{name}", "Result | 1 1") }
  write("plans/log", "Result | 1 1\n\nAppend | 1 1")
  contents = load("plans")
  expect names(contents) == ["a/c.plan", "b.txt", "log:1", "log:3"] and contents.skipped.is_empty()
}

test "one file can be opened, even with bytes that aren't UTF-8" {
  Fs.files["one"] = concat([expand("Result | 1 1\n  Filter: (a = '"), [0xe9], "')"])
  expect names(load("one")) == ["one"]
}

test "a plan that was saved as UTF-16 has the same shape as in UTF-8" {
  text = lost_steps.whole.replace("customers", "clientès")
  write("plans/plain", text)
  Fs.files["plans/little"] = utf16(text.replace("\n", "\r\n"), :little_endian)
  Fs.files["plans/big"] = utf16(text, :big_endian)
  found = Library.new(load("plans"))
  expect found.skipped.is_empty() and found.plan_count() == 3
  expect found.shapes.map(shape => shape.group.total_time) == [1_383_000]
  expect found.shapes_matching("entè") == [0]
}

test "any file gives the same plans and the same skipped lines in UTF-16 as in UTF-8" (seed: Int) {
  var rng = random.new(seed)
  lines = saved.draw_file(edit rng).flat_map(entry => entry.all_lines()).join("\r\n")
  text = each(lines, lines.first_bytes(rng.below(lines.size)), `[{"Node Type": "Result"}]`)
  Fs.files["plans/a"] = copy text.bytes
  plain = load("plans")
  Fs.files["plans/a"] = utf16(text, each(ByteOrder.all))
  wide = load("plans")
  expect wide.skipped == plain.skipped and names(wide) == names(plain)
  expect wide.plans.map(found => found.plan) == plain.plans.map(found => found.plan)
}

test "a file that's read in many pieces gives every plan, at its own line" {
  write("log", "Result | 1 1\n  Filter: (a = 'è')\r\n\n".repeat(3000))
  contents = load("log")
  expect names(contents) == List.filled_by(3000, at => "log:{3 * at + 1}")
  expect contents.plans.all(found => found.plan.nodes[0].details == ["Filter: (a = 'è')"])
}

test "every file that gives no plan is listed, with the reason" {
  write("plans/cut", "Result | 1 1\nSort | 1 1\n  ->  Seq Sc")
  write("plans/json", `[{"Plan": {"Node Type": "Result"}}]`)
  write("plans/notes", "Ask Sam about this.")
  contents = load("plans")
  expect names(contents) == ["cut:1"]
  expect contents.skipped.map(each => "{each.name}: {each.reason}") == [
    "cut:3: not a whole PostgreSQL step, so its plan is left out",
    "json: save it with FORMAT TEXT, not as JSON, YAML or XML",
    "notes: no plan found",
  ]
}

test "a plan in another format is listed, even in a file with others that can be read" {
  json = "QUERY PLAN\n" + `[{"Plan": {"Node Type": "Result"}}]`
  write("plans/json", json)
  write("plans/mixed", "Result | 1 1\n{json}")
  contents = load("plans")
  expect names(contents) == ["mixed:1"]
  expect contents.skipped.map(each => "{each.name}: {each.reason}") == [
    "json: save it with FORMAT TEXT, not as JSON, YAML or XML",
    "mixed:2: this plan can't be read, so it's left out",
  ]
}

test "a file that can't be read doesn't stop the others" {
  for name in ["a", "b"] { write("plans/{name}", "Result | 1 1") }
  file_details.chmod("plans/a", 0)
  contents = load("plans")
  expect names(contents) == ["b"]
  expect contents.skipped == [Skipped { name: "a", reason: "access is denied" }]
}

test "a folder that can't be read is listed, and so is each name that isn't a plan's file" {
  for name in ["plans/a", "plans/locked/b", "plans/open/c", "outside"] {
    write(name, "Result | 1 1")
  }

  file_details.make_symlink("../outside", "plans/leaves")
  file_details.make_symlink("nowhere", "plans/broken")
  file_details.make_symlink("open", "plans/shortcut")
  file_details.make_pipe("plans/pipe", 0o600)
  file_details.chmod("plans/locked", 0)
  contents = load("plans")
  expect names(contents) == ["a", "open/c"]
  expect contents.skipped.map(each => each.name).sorted()
    == ["broken", "leaves", "locked", "pipe", "shortcut"]
}

test "however the disk fails, each file is read or listed, and none is changed" {
  files = ["a", "b", "sub/c"]
  for name in files { write("plans/{name}", "Result | 1 1") }
  before = copy Fs.files
  simulate(() => {
    contents = load("plans") catch _ { return }
    for name in files {
      is_listed = contents.skipped.any(each => name.starts_with(each.name))
      expect names(contents).has(name) != is_listed
    }
  })

  expect Fs.files == before
}

test "a missing folder is a failure" {
  expect load("nowhere") fails io.Error { reason: :missing, .. }
}

test "a file that's rewritten as it's read is read again" {
  write("plan", "Seq Scan on a | 1 1")
  earlier = io.open("plan").stat()
  Fs.write_file("plan", expand("Seq Scan on b | 1 1"))

  // The first try starts before the change, and finds the file emptied, or gets only zeros.
  Disk.stat_file.answer_next(:ok(earlier))
  Disk.read_at_yielding.answer_next(:ok(each(0, earlier.size)))
  expect load("plan").plans.map(found => found.plan.root().title) == ["Seq Scan on b"]
}

test "a log that grows as it's read is only read once" {
  write("log", "Result | 1 1\n")
  earlier = io.open("log").stat()
  io.append_lines("log", "LOG:  checkpoint starting\n")
  Disk.stat_file.answer_next(:ok(earlier))
  reads_before = Disk.read_at_yielding.calls.size
  expect names(load("log")) == ["log"]
  expect Disk.read_at_yielding.calls[reads_before..].count(call => call.args.at == 0) == 1
}

test "a file that keeps changing is listed" {
  var versions = List<system.Stat>()
  for _ in 0..3 * tries_if_rewritten {
    Fs.time += 1_000_000_000
    Fs.write_file("plans/a", expand("Result | 1 1"))
    versions.push(io.open("plans/a").stat())
  }

  for version in versions { Disk.stat_file.answer_next(:ok(version)) }
  expect load("plans").skipped
    == [Skipped { name: "a", reason: "it has changed since it was read" }]
}

test "a file that fails as it's read is listed, and none of its plans is shown" {
  write("plans/a", "Result | 1 1\n\nResult | 1 1")
  Disk.read_at_yielding.answer_next(:failed(:denied))
  contents = load("plans")
  expect contents.plans.is_empty()
  expect contents.skipped == [Skipped { name: "a", reason: "access is denied" }]
}
