// All the rules hold together, even on maps that can't be closed up.
import random
import ../testing/checks { stitch_and_check }
import ../testing/generators { crowd, jumble, patchwork }

test "the rules hold for shapes that are thrown together" {
  for seed in 0..3000 {
    var rng = random.new(seed)
    _ = stitch_and_check(jumble(edit rng), rng.below(7))
  }
}

// Unlike the fixed seeds above, these change under `stet test --for`.
test "the rules hold for shapes that are thrown together from any seed" (seed: u64) {
  var rng = random.new(seed)
  for _ in 0..100 { _ = stitch_and_check(jumble(edit rng), rng.below(7)) }
}

test "the rules hold for shapes that lie along each other" (seed: u64) {
  var rng = random.new(seed)
  for _ in 0..50 { _ = stitch_and_check(crowd(edit rng), rng.below(5)) }
}

test "the rules hold for a map whose errors are often beyond the tolerance" {
  for seed in 0..20 {
    var rng = random.new(seed)
    _ = stitch_and_check(patchwork(edit rng, error: 4, extra_points: 12), 6)
  }
}
