import random
import ./designs { random_design }

test "dissolving any parts at once is the same as dissolving them in turn" (seed: u32) {
  var rng = random.new(seed), expected = random_design(seed), kept = List<Int>()
  for part in reverse 0..expected.parts.size {
    if rng.chance(0.3) {
      kept.insert(0, part)
    } else {
      expected.dissolve(List.filled_by(expected.parts.size, other => other == part))
    }
  }

  expect designs.after(random_design(seed), (edit font) => font.keep_only(kept)) == expected
}
