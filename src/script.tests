fn pieces(text: Str) -> List<(Text, Ending)> {
  split(text).map(span => (copy text[span.start..span.end], span.ending))
}

test "a statement is finished, given up or left open" {
  expect pieces("begin; explain a; -- b\nexplain c\nexplain 'd;\nexplain e;")
    == [("explain a;", :finished), ("explain c\n", :given_up), ("explain 'd;\nexplain e;", :open)]
}

test "a statement that an apostrophe in prose hides can still be the last, or be finished" {
  (prose, first) = ("Explain why it's slow.\n", "explain a;")
  text = "{prose}{first}\nexplain b;"
  start = prose.size + first.size + 1
  expect final_start(text, split(text)) == start and last_start(text) == start
  expect last_finished(text, split(text), start) == start - 1
  expect last_finished(text, split(text), prose.size) is none
}
