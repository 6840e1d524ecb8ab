import extra/term_ui as ui
import ./driver { frame_after, library_of, squeezed }
import ./report
import ./shorthand { expand, update }

// `fields` are those after the message.
fn record(minute: Int, message: Str, fields: Str = `,,,,,,,,,"psql","client backend",,0`) -> Text {
  session = `"app","shop",41,"[local]",5f.29,1,"UPDATE",2027-01-05 08:00:00 UTC,3/4,0`
  quoted = expand(message).replace("\"", "\"\"")
  "2027-01-05 09:0{minute}:00.031 UTC,{session},LOG,00000,\"{quoted}\"{fields}\n"
}

const users = `select * from "Users" where b = 2`
const slow_trigger = "Trigger for constraint fk: time=90950.000 calls=4"

const sample = record(
  0,
  "duration: 91000.000 ms  plan:\nQuery Text: update orders set a=1\n{update}\n{slow_trigger}",
)
  + record(1, "duration: 31.000 ms  plan:\nQuery Text: update orders set a=2\n{update}")
  + record(
    2,
    "duration: 5.000 ms  plan:\nQuery Text: {users}\nSeq Scan on \"Users\" | 10 10 4\n  Filter: (b = 2)",
  )

test "a CSV log's entries open with their triggers, SQL and details" {
  library = library_of(sample)
  expect library.skipped.is_empty()
  expect frame_after(library, "").text().contains("3 plans in 2 shapes, 91,036.000 ms")
  expect squeezed(ui.highlighted_text(frame_after(library, "s")))
    == "3 Trigger for constraint fk 90,950.000"

  queries = squeezed(frame_after(library, "v").text())
  expect queries.contains("2 1 update orders set a=?")
  expect queries.contains(`1 1 select * from "Users" where b = ?`)

  last = report.parse(sample).plans[2].plan.nodes[0]
  expect last.step.table_name() == "Users" and last.details == ["Filter: (b = 2)"]
}

test "an entry whose message never closes is listed" {
  library = library_of(sample.cut_text("(b = 2)\"").0 + "(b = 2)" + each("", "\n"))
  expect library.plan_count() == 2 and library.skipped.map(each => each.name) == ["plan:10"]
}
