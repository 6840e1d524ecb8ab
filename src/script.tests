fn script_of(text: Str) -> Script {
  var script = Script.new()
  for line in text.lines() { script.add_line(line) }
  script
}

test "a statement is finished, given up or left open" {
  (text, statement, ending): (Str, Str, Ending) = each(
    ("explain a; -- b", "explain a;", :finished),
    ("explain c\nexplain d;", "explain c\n", :given_up),
    ("explain 'e;\nexplain f;", "explain 'e;\nexplain f;", :open),
  )
  expect span_at(text, 0) == Span { start: 0, end: statement.size, ending }
}

test "a statement that an apostrophe in prose hides can still be the last, or be finished" {
  (prose, first) = ("Explain why it's slow.\n", "explain a;")
  text = "{prose}{first}\nexplain b;"
  (script, start) = (script_of(text), prose.size + first.size + 1)
  expect script.start_of_final(text.size) == start
  expect script.last_finished(start) == start - 1 and script.last_finished(prose.size) is none
}
