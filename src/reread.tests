// Plays out merge joins on drawn keys, and counts each row that they fetch, as PostgreSQL does.
import random { Rng }
import ./drawn { Tree, pick }
import ./shorthand { verdicts }

// How many rows each side has with one key.
data Key { outer: Int, inner: Int }

fn draw_keys(edit rng: Rng, outer_counts: [Int]) -> List<Key> {
  List.filled_by(1 + rng.below(5), _ => Key {
    outer: pick(edit rng, outer_counts),
    inner: pick(edit rng, [1, 3, 200]),
  })
}

// The join, its outer scan and its inner side. The planner knew all but how many inner rows there
// are.
fn merge(edit rng: Rng, keys: [Key], inner_expected: Int) -> Text {
  outer = keys.sum(key => key.outer)
  pairs = keys.sum(key => key.outer * key.inner)
  fetched = keys.sum(key => max(key.outer, 1) * key.inner)
  removed = pick(edit rng, [0, pairs / 2, pairs])
  filter = pick(edit rng, ["Join Filter", "Filter"])

  var inner = Tree { line: "Index Scan using i on b | {inner_expected} {fetched}" }
  if rng.chance(0.3) {
    inner = Tree { line: "Result | {inner_expected} {fetched}", children: [inner] }
  }

  join = Tree {
    line: "Merge {pick(edit rng, ["", "Left "])}Join | {max(pairs - removed, 1)} {pairs - removed}",
    details: if removed == 0 { [] } else { ["Rows Removed by {filter}: {removed}"] },
    children: [Tree { line: "Index Scan using j on a | {max(outer, 1)} {outer}" }, inner],
  }

  join.text()
}

test "however often a merge join rereads rows, no right estimate is blamed" (seed: Int) {
  var rng = random.new(seed)
  keys = draw_keys(edit rng, [0, 1, 2, 30, 5000])
  expect not verdicts(merge(edit rng, keys, keys.sum(key => key.inner))).has(:source)
}

test "an inner side is blamed if ten times too many of its rows matched nothing" (seed: Int) {
  var rng = random.new(seed)
  keys = draw_keys(edit rng, [0, 1, 2, 30, 5000])
  expected = keys.sum(key => key.inner)
  unmatched: List<Key> = [Key { outer: 0, inner: 10 * expected }]
  expect verdicts(merge(edit rng, keys + unmatched, expected)).last() == :source
}

test "only an inner scan that the join can have gone back over is let off" {
  (outer, inner) =
    ("\n  ->  Index Scan using j on a | 50 50", "\n  ->  Index Scan using i on b | 10 900")
  expect verdicts("Merge Join | 900 900{outer}{inner}") == [:close, :close, :reread]
  expect verdicts("Merge Right Anti Join | 1 1{outer}{inner}").last() == :reread

  text = each(
    "Merge Join | 900 900{inner}{outer}",
    "Hash Join | 900 900{outer}{inner}",
    "Merge Join | 900 900{outer.replace("50", "1")}{inner}",
    "Merge Join | 800 800{outer}{inner}",
    "Merge Semi Join | 900 900{outer}{inner}",
    "Merge Join | 900 900\n  Inner Unique: true{outer}{inner}",
    "Merge Join | 900 900{outer}\n  ->  Unique | 10 900",
    "Merge Join | 900 900{outer}\n  ->  Materialize | 10 900\n        ->  Seq Scan on b | 10 900",
  )
  expect verdicts(text).count(verdict => verdict is :source) == 1
}
