// Decides whether a step is to blame for a bad row estimate.
import ./step { Rows }

// How far an estimate was out, as the logarithm of actual over expected rows, to 13 places. So
// it's positive if there were more rows than expected, and errors that multiply have misses that
// add up.
pub type Miss = Int where -1_000_000_000_000_000 <= it <= 1_000_000_000_000_000

pub const tenfold = 10_000_000_000_000
pub const twofold = 3_010_299_956_639

// Any more than this is a bad estimate.
pub const largest_close_miss = tenfold - 1

// Each Miss is rounded, so a sum of them can be this far out. One row in 100 billion is more.
const rounding = 10

// Takes the rows for one loop, so that a step isn't blamed for how often it was run. The planner
// never expects less than one row, so fewer count as one.
pub fn miss_of(expected: Rows, actual: Rows) -> Miss {
  claim (result >= tenfold) == is_ten_times(actual, expected)
  claim (result <= -tenfold) == is_ten_times(expected, actual)
  claim if result > 0 { actual > max(expected, 1.0) }
  claim if result < 0 { expected > max(actual, 1.0) }

  (planned, got) = (max(expected, 1.0), max(actual, 1.0))
  prove 10.0 * planned > planned and 10.0 * got > got
  if got == planned { return 0 }
  if got > planned { distance(planned, got) } else { -distance(got, planned) }
}

pub spec fn is_ten_times(more: F64, fewer: F64) -> Bool { more >= 10.0 * max(fewer, 1.0) }

// It's never rounded across the line between close and bad.
fn distance(fewer: F64, more: F64) -> Miss {
  claim result >= 0 and (result >= tenfold) == (more >= 10.0 * fewer)

  miss = ((more / fewer).log10() * F64(tenfold)).round().to_int() else panic("the ratio is finite")
  Miss(if more >= 10.0 * fewer { max(miss, tenfold) } else { miss.clamp(0, largest_close_miss) })
}

// It's only for showing, so it goes by six places.
pub fn factor(miss: Miss) -> F64 {
  (10.0).pow((F64(miss.abs()) / F64(tenfold) * 1e6).round() / 1e6)
}

pub fn is_bad(miss: Miss) -> Bool { miss.abs() >= tenfold }

// How much of an input's error is in the same direction as `miss`.
pub fn contribution(input: Miss, miss: Miss) -> Int {
  max(if miss > 0 { input } else { -input }, 0)
}

// Whether the inputs' errors in one direction, multiplied together, cover all of a step's error.
pub spec fn only_inherits(miss: Int, inputs: [Miss]) -> Bool {
  if miss > 0 {
    miss <= inputs.sum(input => max(input, 0))
  } else {
    -miss <= inputs.sum(input => max(-input, 0))
  }
}

// Whether a step is ten times further out than its inputs account for. If it's the first to be ten
// times out in that direction, twice is enough.
pub spec fn adds_own_error(miss: Int, inputs: [Miss]) -> Bool {
  if miss > 0 {
    own = miss - inputs.sum(input => max(input, 0)) + rounding
    miss >= tenfold
      and (own >= tenfold or (own >= twofold and inputs.all(input => input < tenfold)))
  } else {
    own = -miss - inputs.sum(input => max(-input, 0)) + rounding
    -miss >= tenfold
      and (own >= tenfold or (own >= twofold and inputs.all(input => -input < tenfold)))
  }
}

// Whether a bad estimate began at a step, given the misses of the steps that feed it.
//
// A join multiplies its inputs' errors, so they're taken together. If one was already bad, the step
// has to add a bad error of its own. Otherwise it's where the estimate first went badly wrong, and
// it's enough that it doubled the error.
pub fn is_source(miss: Miss, inputs: [Miss]) -> Bool {
  // A source is badly off, and by more than all of its inputs can account for.
  claim if result { miss.abs() >= tenfold and not only_inherits(miss, inputs) }
  claim if result {
    every input in inputs {
      if miss > 0 { input < miss } else { input > miss }
    }
  }

  // A bad estimate that no input leans towards is always named.
  claim if miss >= tenfold and inputs.all(input => input <= 0) { result }
  claim if miss <= -tenfold and inputs.all(input => input >= 0) { result }

  // So is one that's mostly the step's own.
  claim if adds_own_error(miss, inputs) { result }

  inherited = inputs.sum(input => i128(contribution(input, miss)))
  was_bad = inputs.any(input => contribution(input, miss) >= tenfold)
  is_bad(miss) and miss.abs() - inherited + rounding >= if was_bad { tenfold } else { twofold }
}

test "ten times too many or too few rows is bad" {
  expect is_bad(miss_of(7.0, 70.0)) and is_bad(miss_of(70.0, 7.0)) and is_bad(miss_of(1e100, 0.0))
  expect not is_bad(miss_of(100.0, 999.0)) and not is_bad(miss_of(999.0, 100.0))
  expect not is_bad(miss_of(1e6, 9_999_999.0)) and not is_bad(miss_of(9_999_999.0, 1e6))
  expect miss_of(1.0, 0.0) == 0 and miss_of(0.0, 0.25) == 0
  expect factor(miss_of(500.0, 2.0)).round() == 250.0
}

test "errors that multiply have misses that add up" (rows: u32, first: u16, second: u16) {
  low = F64(rows) + 1.0
  middle = low * (F64(first) + 1.0)
  high = middle * (F64(second) + 1.0)
  expect (miss_of(low, middle) + miss_of(middle, high) - miss_of(low, high)).abs() <= 1
  expect miss_of(high, low) == -miss_of(low, high)
  expect factor(miss_of(low, middle)).round() == F64(first) + 1.0
}

test "a step is a source only if it adds to what it was given" {
  (exact, five, hundred) = (miss_of(1.0, 1.0), miss_of(1.0, 5.0), miss_of(1.0, 100.0))
  expect is_source(hundred, []) and is_source(hundred, [exact, five])
  expect is_source(hundred, [-hundred]) and is_source(-hundred, [hundred])
  expect is_source(miss_of(1.0, 1000.0), [hundred])

  expect not is_source(five, []) and not is_source(hundred, [hundred, -hundred])
  expect not is_source(miss_of(1.0, 900.0), [hundred])
  expect not is_source(miss_of(1.0, 25.0), [five, five])
  expect not is_source(miss_of(1.0, 11.0), [miss_of(1.0, 9.0)])
}
