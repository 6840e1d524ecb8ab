import random

test "a step is a source from just the count at which it adds enough" (seed: Int) {
  var rng = random.new(seed)
  for _ in 0..200 {
    // `few` and `many` are in the ratio of all of the inputs' errors together.
    var few = 1, many = 1, inputs = List<Miss>(), was_bad = false
    for _ in 0..1 + rng.below(3) {
      fewer = 1 + rng.below(40)
      more = 2 * fewer + rng.below(30 * fewer)
      inputs.push(miss_of(F64(fewer), F64(more)))
      (few, many, was_bad) = (few * fewer, many * more, was_bad or more >= 10 * fewer)
    }

    least = max(many * if was_bad { 10 } else { 2 }, 10 * few)
    for rows in [least - 1, least] {
      expect is_source(miss_of(F64(few), F64(rows)), inputs) == (rows == least)
      expect is_source(miss_of(F64(rows), F64(few)), inputs.map(input => -input)) == (rows == least)
    }
  }
}
