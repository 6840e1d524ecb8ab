// A trigger that a query ran, as a line after its steps describes it:
//
//     Trigger for constraint orders_customer_fkey on orders: time=20.000 calls=4
import ./step { Micros }
import ./step_line

pub data Trigger {
  name: Text,   // "Trigger for constraint orders_customer_fkey on orders"
  time: Size?,  // In microseconds, for all of its calls. It's none with TIMING OFF.
  calls: Size,
}

// The time of all of its calls, or 0 if it wasn't timed.
pub fn Trigger.total_time(self) -> Micros {
  claim result == (@time else 0)

  @time else 0
}

pub fn Trigger.is_for_constraint(self) -> Bool { @name.contains(" for constraint ") }

// The average for one call, to the nearest microsecond.
pub fn Trigger.time_per_call(self) -> Size? {
  if @calls == 0 { return none }
  ((try @time) + @calls / 2) / @calls
}

// Takes a line without its indentation. It's read from the right, since a name can hold anything.
pub fn parse(line: Str) -> Trigger? {
  if not line.starts_with("Trigger ") { return none }

  (name, figures) = line.cut_last_text(": ")
  match (try figures).words().list() {
    [calls] => Trigger { name, time: none, calls: try parse_calls(calls) }
    [time, calls] => Trigger {
      name,
      time: try step_line.parse_time(try time.strip_prefix("time=")),
      calls: try parse_calls(calls),
    }
    else => none
  }
}

fn parse_calls(field: Str) -> Size? {
  Size.of(try (try field.strip_prefix("calls=")).parse_digits(10))
}
