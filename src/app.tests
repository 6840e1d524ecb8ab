import ./driver { library_of }
import ./shorthand { index_scan, query_run, seq_scan }

// Each plan has its own time. Shapes: orders by Seq Scan, by Index Scan, and users.
const log = query_run("2", index_scan, "select a")
  + query_run("400", seq_scan, "select a")
  + query_run("500", seq_scan, "select a")
  + query_run("600", seq_scan, "select b")
  + query_run("1", "Seq Scan on users", "select b")

fn App.ms(self, library: Library) -> Int? { Int((try @plan(library)?.plan.total_time()) / 1000) }

test "among the queries, a plan's neighbors are that query's plans of that shape" {
  library = library_of(log)
  var app = App.new(library)
  app.switch_list(library)
  app.open_at(library, 0)
  for (member, ms) in [(-1, 500), (1, 400), (2, 400)] {
    app.select_member(library, member)
    expect app.ms(library) == ms and app.shape(library) == 0
  }

  app.close_plan()
  expect app.ms(library) == 500
  app.select_part(library, 1)
  expect app.ms(library) == 2 and app.shape(library) == 1
  app.select_row(1)
  expect app.ms(library) == 600
}

test "each list keeps its own selection" {
  library = library_of(log)
  var app = App.new(library)
  app.select_member(library, 2)
  app.switch_list(library)
  app.select_row(1)
  app.select_part(library, 1)
  for ms in [400, 1, 400] {
    app.switch_list(library)
    expect app.ms(library) == ms
  }
}

test "the filter carries over, and a selection that it hides is given up" {
  library = library_of(log)
  var app = App.new(library)
  app.select_member(library, 2)
  app.switch_list(library)
  app.select_part(library, 1)
  app.set_filter(library, "users")
  expect app.listed == [1] and app.ms(library) == 600
  app.switch_list(library)
  expect app.listed == [2] and app.ms(library) == 1
  app.set_filter(library, "nothing")
  app.switch_list(library)
  expect app.listed.is_empty() and app.plan(library) is none
}
