import ./shorthand { plan_of }

test "the query's time may be more or less than its steps report" {
  expect outside_steps(plan_of("Result | 1 1 5\nExecution Time: 7.000 ms")) == 2000
  expect outside_steps(plan_of("Result | 1 1 5\nExecution Time: 4.000 ms")) == -1000
  expect outside_steps(plan_of("Result | 1 1 5")) is none
}
