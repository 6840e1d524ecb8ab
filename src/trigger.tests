test "a trigger's name is all that comes before the last colon" {
  name = each(
    "Trigger audit_orders",
    "Trigger for constraint orders_customer_fkey on orders",
    "Trigger it's: time=1.000 calls=2",
  )
  expect parse("{name}: time=91000.250 calls=1000")
    == Trigger { name, time: 91_000_250, calls: 1000 }
  expect parse("{name}: calls=4") == Trigger { name, time: none, calls: 4 }
}

test "a line with other figures isn't a trigger's" {
  line = each(
    "Triggers: time=5.000 calls=1",
    "Trigger a",
    "Trigger a: time=5.000",
    "Trigger a: time=5.000 calls=",
    "Trigger a: time=-5.000 calls=1",
    "Trigger a: time=5.000 calls=1'::text)",
    "Trigger a: time=5.000 calls=99999999999999999999",
  )
  expect parse(line) is none
}

test "the average for one call is rounded to the nearest microsecond" {
  averages = [(10, 3), (11, 3), (5, 2), (5, 0)].map(
    ((time, calls)) => Trigger { name: "Trigger a", time, calls }.time_per_call()
  )
  expect averages == [3, 4, 3, none]
}
