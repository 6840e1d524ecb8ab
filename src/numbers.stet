// How numbers are written on the screen.
import ./blame { Miss }
import ./step { Micros }

// Milliseconds, with every digit that a report has.
pub fn ms(time: Micros) -> Text {
  sign = if time < 0 { "-" } else { "" }
  "{sign}{"{time.abs() / 1000}".with_commas()}.{Int(time.abs() % 1000).zero_pad(3)}"
}

// A count of rows, which may be a fraction or astronomical.
pub fn count(value: F64) -> Text {
  if value < 1e12 {
    return value.to_fixed(2).without_trailing_zeros().with_commas()
  }

  digits = value.to_fixed(0)
  "{digits[..1]}.{digits[1..2]}e{digits.size - 1}"
}

// How many times too many or too few rows there were. It's never rounded up to look bad.
pub fn factor(miss: Miss) -> Text {
  times = blame.factor(miss)
  if blame.is_bad(miss) { return "{count(three_digits(times))}×" }
  "{min(times, 9.9).to_fixed(1)}×"
}

// A factor doesn't hold enough digits to show them all.
fn three_digits(value: F64) -> F64 {
  unit = (10.0).pow(max(value.log10().floor() - 2.0, 0.0))
  (value / unit).round() * unit
}

// How many times as long one time is as another, with a decimal place if that's under 100.
pub fn ratio(high: Micros, low: Micros) -> Text {
  require low > 0

  times = F64(high) / F64(low)
  "{times.to_fixed(if times < 100.0 { 1 } else { 0 }).without_trailing_zeros().with_commas()}×"
}

pub fn percent(part: Micros, whole: Micros) -> Text {
  if whole <= 0 or part < 0 { "" } else { "{(200 * part + whole) / (2 * whole)}%" }
}

const partial_blocks = ["", "▏", "▎", "▍", "▌", "▋", "▊", "▉"]

// A percentage, and then a bar that's at most `width` long.
pub fn share(part: Micros, whole: Micros, width: Size) -> Text {
  if whole <= 0 or part < 0 { return "" }

  eighths = Int(part * 8 * width / whole)
  "{percent(part, whole).pad_start(4)} {"█".repeat(eighths / 8)}{partial_blocks[eighths % 8]}"
}

expect ms(0) == "0.000" and ms(1_234_005) == "1,234.005" and ms(-20) == "-0.020"
expect count(0.0) == "0" and count(0.25) == "0.25" and count(48_210.0) == "48,210"
expect count(2.5e15) == "2.5e15"
expect factor(blame.miss_of(11.0, 48_210.0)) == "4,380×" and factor(-blame.tenfold) == "10×"
expect factor(blame.miss_of(1000.0, 9999.0)) == "9.9×" and factor(0) == "1.0×"
expect share(3, 8, 4) == " 38% █▌" and share(8, 8, 2) == "100% ██"
expect share(-1, 3, 2) == "" and share(0, 0, 2) == ""
expect ratio(400, 2) == "200×" and ratio(400, 3) == "133×" and ratio(25, 2) == "12.5×"
expect ratio(20, 2) == "10×" and ratio(1_234_000, 1) == "1,234,000×"
