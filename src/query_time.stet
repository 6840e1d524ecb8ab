// Compares a query's own time with what its steps and its triggers report.
import ./plan { Plan }
import ./step { Micros }

// The time that the query took outside its steps, as in triggers. It's negative if the steps
// report more than the whole query does.
pub fn outside_steps(plan: Plan) -> Micros? {
  if not plan.is_timed() { return none }
  i128(try plan.execution_time) - plan.root().total_time()
}

// Whether the triggers together took no longer than the query.
pub fn triggers_fit(plan: Plan) -> Bool {
  plan.trigger_time() <= (plan.execution_time else return true)
}
